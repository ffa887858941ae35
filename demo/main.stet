// A program that uses the package. Each order has to be paid within ten minutes. Orders and
// payments come on separate feeds, and an item may come up to two minutes behind a newer one. The
// payment for D4 breaks that promise.

import gapjoin { Gap, Join, Outcome }

data Order { product: Text }
data Payment { dollars: Int }

Order is Ordered
Payment is Ordered

type Message = order(Text, Order) | payment(Text, Payment)

const max_disorder = 2m

// Each message has the minute at which it happened. They're listed in the order that they arrive.
fn messages() -> List<(Int, Message)> {
  [
    (0, :order("A1", Order { product: "kettle" })),
    (4, :payment("B2", Payment { dollars: 15 })),
    (3, :order("B2", Order { product: "teapot" })),
    (2, :order("C3", Order { product: "tray" })),
    (7, :payment("A1", Payment { dollars: 40 })),
    (16, :payment("C3", Payment { dollars: 9 })),
    (5, :payment("D4", Payment { dollars: 25 })),
    (20, :order("E5", Order { product: "mug" })),
  ]
}

fn receive(
  edit join: Join<Text, Order, Payment>,
  time: Moment,
  message: Message,
) -> List<Outcome<Text, Order, Payment>> {
  match message {
    :order(id, order) => join.add_left(id, time, order)
    :payment(id, payment) => join.add_right(id, time, payment)
  }
}

fn report(outcomes: [Outcome<Text, Order, Payment>]) {
  for outcome in outcomes {
    Console.print(match outcome {
      :pair(order, paid) => "{order.key}: ${paid.value.dollars} paid for the {order.value.product}"
      :unmatched_left(order) => "{order.key}: the {order.value.product} wasn't paid for in time"
      :unmatched_right(paid) => "{paid.key}: ${paid.value.dollars} matches no order"
    })
  }
}

// A nearest join gives an order just one payment, so a second one shows up as unmatched. Stet only
// proves the claim on `Join.nearest` if each program in this package calls it.
fn find_double_payment() {
  var join = Join<Text, Order, Payment>.nearest(Gap.right_after(10m))
  start = Moment.epoch()
  report(join.add_left("F6", start, Order { product: "jug" }))
  report(join.add_right("F6", start + 3m, Payment { dollars: 13 }))
  report(join.add_right("F6", start + 1m, Payment { dollars: 12 }))
  report(join.finish())
}

// Here the key is a customer, and each payment pays for one order. A nearest join would give both
// orders the first payment.
fn pay_in_turn() {
  var join = Join<Text, Order, Payment>.one_to_one(Gap.right_after(10m))
  start = Moment.epoch()
  report(join.add_left("Ada", start, Order { product: "bowl" }))
  report(join.add_left("Ada", start + 2m, Order { product: "spoon" }))
  report(join.add_right("Ada", start + 3m, Payment { dollars: 8 }))
  report(join.add_right("Ada", start + 5m, Payment { dollars: 3 }))
  report(join.finish())
}

fn main() {
  var join = Join<Text, Order, Payment>.all_pairs(Gap.right_after(10m))
  report(join.set_left_lag(max_disorder))
  report(join.set_right_lag(max_disorder))
  for (minute, message) in messages() {
    outcomes = receive(edit join, Moment.epoch() + minute * 1m, message) catch late {
      Console.print("refused: {late}")
      continue
    }

    report(outcomes)
  }

  Console.print("both feeds have ended")
  report(join.finish())

  Console.print("with one payment for each order:")
  find_double_payment()

  Console.print("with one order for each payment too:")
  pay_in_turn()
}
