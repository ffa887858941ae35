import system { FakeStdout }

test "each order and payment is accounted for" {
  var stdout = FakeStdout.new()
  with Console = edit stdout { expect main() == 0 }
  expect stdout.out.utf8_lossy().lines() == [
    "B2: $15 paid for the teapot",
    "A1: $40 paid for the kettle",
    "C3: the tray wasn't paid for in time",
    "refused: an item from 1970-01-01T00:05:00.000Z came after its stream had promised nothing "
      + "before 1970-01-01T00:14:00.000Z",
    "C3: $9 matches no order",
    "both feeds have ended",
    "E5: the mug wasn't paid for in time",
    "with one payment for each order:",
    "F6: $13 matches no order",
    "F6: $12 paid for the jug",
    "with one order for each payment too:",
    "Ada: $8 paid for the bowl",
    "Ada: $3 paid for the spoon",
  ]
}
