// Writes a poll into a ledger. The totals go in one more row and one more column.
import ./poll { Cell, Figure, Poll }
import ./rounding/ledger { Exact, Ledger, Spot, is_zero_sum }

pub fn spot_of(poll: Poll, figure: Figure) -> Spot {
  match figure {
    :cell(cell) => Spot { row: cell.row, column: cell.column }
    :row(row) => Spot { row, column: poll.width() }
    :column(column) => Spot { row: poll.height(), column }
    :everyone => Spot { row: poll.height(), column: poll.width() }
  }
}

pub fn figure_at(poll: Poll, spot: Spot) -> Figure {
  require spot.row <= poll.height() and spot.column <= poll.width()
  claim poll.has(result) and spot_of(poll, result) == spot

  Spot { row, column } = spot
  match (row < poll.height(), column < poll.width()) {
    (true, true) => :cell(Cell { row, column })
    (true, false) => :row(row)
    (false, true) => :column(column)
    (false, false) => :everyone
  }
}

// A subtotal is written as a negative number, so that it cancels the cells in its line.
pub table sign(figure: Figure) -> Int {
  :cell(_) or :everyone => 1
  :row(_) or :column(_) => -1
}

// The amount is a percentage, multiplied by the poll's total so that it's exact.
fn amount_at(poll: Poll, spot: Spot) -> Exact {
  require spot.row <= poll.height() and spot.column <= poll.width()

  figure = figure_at(poll, spot)
  sign(figure) * 100 * poll.people(figure)
}

pub spec fn is_ledger_of(ledger: Ledger, poll: Poll) -> Bool {
  ledger.unit == poll.total()
    and ledger.width == poll.width() + 1
    and has_amounts(ledger.exact, poll)
}

spec fn has_amounts(exact: [List<Exact>], poll: Poll) -> Bool {
  exact.size == poll.height() + 1 and every row in 0..exact.size {
    exact[row].size == poll.width() + 1 and every column in 0..=poll.width() {
      exact[row][column] == amount_at(poll, Spot { row, column })
    }
  }
}

pub fn ledger_of(poll: Poll) -> Ledger {
  claim is_ledger_of(result, poll) and result.is_nearest()
  claim never panics

  exact = List.filled_by(poll.height() + 1, row => {
    List.filled_by(poll.width() + 1, column => amount_at(poll, Spot { row, column }))
  })

  proof lines_cancel(exact, poll)
  Ledger(exact, poll.width() + 1, poll.total())
}

proof fn lines_cancel(exact: [List<Exact>], poll: Poll) {
  require has_amounts(exact, poll)
  claim is_zero_sum(exact, poll.height() + 1, poll.width() + 1, poll.total())

  prove every row in 0..poll.height() { exact[row].sum() == 0 } by { row_cancels(exact, poll, row) }

  last_row_cancels(exact, poll)
  prove every column in 0..=poll.width() { exact.sum(row => row[column]) == 0 } by {
    column_cancels(exact, poll, column)
  }
}

proof fn row_cancels(exact: [List<Exact>], poll: Poll, row: Size) {
  require has_amounts(exact, poll) and row < poll.height()
  claim exact[row].sum() == 0

  prove every count in 0..=poll.width() {
    exact[row][..count].sum() == 100 * poll.counts[row][..count].sum(people => Int(people))
  }
}

proof fn last_row_cancels(exact: [List<Exact>], poll: Poll) {
  require has_amounts(exact, poll)
  claim exact[poll.height()].sum() == 0

  last_row_so_far(exact, poll, poll.width())
  prove every count in 0..=poll.height() {
    people_within(poll, count, poll.width())
      == poll.counts[..count].sum(row => row.sum(people => Int(people)))
  }
}

// The people in the first `height` rows and the first `width` columns.
pub spec fn people_within(poll: Poll, height: Size, width: Size) -> Int {
  require height <= poll.height() and width <= poll.width()

  poll.counts[..height].sum(row => row[..width].sum(people => Int(people)))
}

proof fn last_row_so_far(exact: [List<Exact>], poll: Poll, width: Size) {
  require has_amounts(exact, poll) and width <= poll.width()
  claim exact[poll.height()][..width].sum() == -100 * people_within(poll, poll.height(), width)

  if width == 0 { return }
  last_row_so_far(exact, poll, width - 1)
  one_more_column(poll, poll.height(), width - 1)
  prove exact[poll.height()][width - 1] == -100 * poll.people(:column(width - 1))
  prove poll.counts[..poll.height()] == poll.counts
}

pub proof fn one_more_column(poll: Poll, height: Size, column: Size) {
  require height <= poll.height() and column < poll.width()
  claim people_within(poll, height, column + 1)
    == people_within(poll, height, column) + poll.counts[..height].sum(row => Int(row[column]))

  if height > 0 { one_more_column(poll, height - 1, column) }
}

proof fn column_cancels(exact: [List<Exact>], poll: Poll, column: Size) {
  require has_amounts(exact, poll) and column <= poll.width()
  claim exact.sum(row => row[column]) == 0

  if column < poll.width() {
    prove every count in 0..=poll.height() {
      exact[..count].sum(row => row[column])
        == 100 * poll.counts[..count].sum(row => Int(row[column]))
    }
  } else {
    prove every count in 0..=poll.height() {
      exact[..count].sum(row => row[column])
        == -100 * poll.counts[..count].sum(row => row.sum(people => Int(people)))
    }
  }
}
