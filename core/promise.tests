const noon = Moment.from_seconds(12 * 3600)

test "an item may still come at exactly the promised time" {
  expect not has_passed(:nothing_before(noon), noon.micros())
  expect has_passed(:nothing_before(noon), noon.micros() - 1)
}

test "a promise can't be taken back" {
  expect stronger(:nothing_before(noon), :nothing_before(noon - 1s)) == :nothing_before(noon)
  expect stronger(:ended, :nothing_before(noon)) == :ended
}
