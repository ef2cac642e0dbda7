import ./model
import ./samples { MediumPoll, SmallPoll, poll_of }
import ./sharing { Sharing }

test "six equal cells, rounded one by one, break every subtotal" {
  poll = poll_of([[1, 1, 1], [1, 1, 1]])
  audit = Audit.of(poll, figure => ordinary_percent(poll, figure))
  expect (audit.cells, audit.rows, audit.columns) == (102, 100, 99)
  expect audit.mismatches == [:row(0), :row(1), :column(0), :column(1), :column(2)]
  expect not audit.adds_up()
}

expect ordinary_percent(poll_of([[1, 7]]), :column(0)) == 13

test "a sharing passes the audit" (small: SmallPoll) {
  sharing = Sharing(small.poll())
  expect Audit.of(sharing.poll, figure => sharing.sprinkles(figure)).adds_up()
}

test "an audit finds just the totals that aren't the sum of their cells" (drawn: MediumPoll) {
  poll = drawn.poll()
  shown = poll.figures().map(figure => ordinary_percent(poll, figure))
  cells = shown[..poll.height() * poll.width()].chunks(poll.width()).map(row => row.list())
  sums = model.with_totals(cells)
  wrong = List.filled_by(sums.size - 1, at => at).filter(at => shown[at] != sums[at])
  audit = Audit.of(poll, figure => ordinary_percent(poll, figure))
  expect audit.mismatches == wrong.map(at => poll.figures()[at])
  expect audit.adds_up() == (shown == sums)
}
