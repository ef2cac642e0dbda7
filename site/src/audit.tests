import ./samples { SmallPoll, poll_of }
import ./sharing { Sharing }

test "six equal cells, rounded one by one, break every subtotal" {
  poll = poll_of([[1, 1, 1], [1, 1, 1]])
  audit = Audit.of(poll, figure => ordinary_percent(poll, figure))
  expect (audit.cells, audit.rows, audit.columns) == (102, 100, 99)
  expect audit.mismatches == [:row(0), :row(1), :column(0), :column(1), :column(2)]
  expect not audit.adds_up()
}

expect ordinary_percent(poll_of([[1, 7]]), :column(0)) == 13

test "a sharing passes the audit" (small: SmallPoll) {
  sharing = Sharing(small.poll())
  expect Audit.of(sharing.poll, figure => sharing.sprinkles(figure)).adds_up()
}
