import ./model
import ./poll { Count }
import ./samples { MediumPoll, SmallPoll, figures_of, poll_of }

fn differences(a: [Int], b: [Int]) -> List<Int> {
  List.filled_by(a.size, at => at).filter(at => a[at] != b[at])
}

const top_left = Cell { row: 0, column: 0 }
const top_right = Cell { row: 0, column: 1 }
const bottom_left = Cell { row: 1, column: 0 }
const bottom_right = Cell { row: 1, column: 1 }

test "when every total is whole, a choice takes two trades round a rectangle" {
  sharing = Sharing(poll_of([[104, 296], [196, 404]]))
  found = alternative(sharing, :cell(top_left), []) else panic("10.4 isn't whole")
  expect figures_of(found.after) == [11, 29, 19, 41, 40, 60, 30, 70, 100]
  expect found.changed_totals().is_empty()
  expect found.trades == [
    Trade { giver: bottom_left, taker: top_left, mends: none },
    Trade { giver: top_right, taker: bottom_right, mends: :one_short(:row(1)) },
  ]
}

test "a total is switched by a trade with another line" {
  sharing = Sharing(poll_of([[104, 300], [200, 396]]))
  found = alternative(sharing, :row(0), []) else panic("40.4 isn't whole")
  expect figures_of(found.after) == [11, 30, 20, 39, 41, 59, 31, 69, 100]
  expect found.trades == [Trade { giver: bottom_right, taker: top_left, mends: none }]
}

test "an empty cell and a whole percentage have no alternative" {
  sharing = Sharing(poll_of([[0, 3], [1, 2]]))
  expect alternative(sharing, :cell(top_left), []) is none
  expect alternative(sharing, :cell(top_right), []) is none
  expect alternative(sharing, :everyone, []) is none
}

// Makes some choices first, so that the sharing isn't always a closest one.
fn after_choices(small: SmallPoll, draws: [u8]) -> Sharing {
  var sharing = Sharing(small.poll())
  figures = sharing.poll.figures()
  for draw in draws { _ = sharing.switch(figures[Int(draw) % figures.size], []) }
  sharing
}

test "a chain changes the fewest figures, and then stays closest" (
  small: SmallPoll,
  draws: [u8; 2],
) {
  sharing = after_choices(small, draws)
  now = figures_of(sharing)
  tables = model.honest_tables(sharing.poll.counts)
  for at, figure in sharing.poll.figures() {
    best = tables
      .filter(table => table.figures[at] != now[at])
      .map(table => (differences(table.figures, now).size, table.distance))
      .min_by(rank => rank)
    expect alternative(sharing, figure, []).map(it => (it.changed.size, it.after.distance()))
      == best
  }
}

test "a chain leaves an earlier choice alone whenever it can" (small: SmallPoll, draw: u8) {
  sharing = after_choices(small, [draw])
  (figures, now) = (sharing.poll.figures(), figures_of(sharing))
  kept = Int(draw) % figures.size
  tables =
    model.honest_tables(sharing.poll.counts).filter(table => table.figures[kept] == now[kept])
  for at, figure in figures {
    found = alternative(sharing, figure, [figures[kept]]) else continue
    expect found.changed.has(figures[kept]) == tables.all(table => table.figures[at] == now[at])
  }
}

// Returns how many trades there were.
fn expect_trades_work(sharing: Sharing, figure: Figure) -> Int {
  found = alternative(sharing, figure, []) else return 0
  (height, width) = (sharing.poll.height(), sharing.poll.width())
  var cells = figures_of(sharing)[..height * width].chunks(width).map(row => row.list())
  for trade in found.trades {
    if trade.mends is some(upset) { expect_upset(upset, model.with_totals(cells), found.after) }
    cells[trade.giver.row][trade.giver.column] -= 1
    cells[trade.taker.row][trade.taker.column] += 1
  }

  expect model.with_totals(cells) == figures_of(found.after)
  found.trades.size
}

test "making the trades, one by one, gives the new table" (small: SmallPoll, draws: [u8; 2]) {
  sharing = after_choices(small, draws)
  for figure in sharing.poll.figures() { _ = expect_trades_work(sharing, figure) }
}

test "so it does for larger polls" (drawn: MediumPoll) {
  sharing = Sharing(drawn.poll())
  for figure in sharing.poll.figures() { _ = expect_trades_work(sharing, figure) }
}

// The only people are on a staircase that wraps round, and every total is whole.
test "the longest chain goes through every row and every column" {
  var counts = List.filled(25, List.filled(25, Count(0)))
  for at in 0..25 {
    counts[at][at] = 3
    counts[at][(at + 1) % 25] = 7
  }

  expect expect_trades_work(Sharing(poll_of(counts)), :cell(top_left)) == 25
}

fn expect_upset(upset: Upset, so_far: [Int], after: Sharing) {
  (line, excess) = match upset {
    :one_over(line) => (line, 1)
    :one_short(line) => (line, -1)
  }

  at = after.poll.figures().find(line) else panic("the line is in the poll")
  expect so_far[at] == after.sprinkles(line) + excess
}
