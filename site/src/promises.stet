// The brief's rules about sprinkles, each proved of every Sharing that the page could ever hold.
import ./poll { Cell, Figure }
import ./sharing { Sharing }

pub spec fn on_cells_in_row(sharing: Sharing, row: Int) -> Int {
  require 0 <= row < sharing.poll.height()

  range_list(0, sharing.poll.width()).sum(column => sharing.sprinkles(:cell(Cell { row, column })))
}

pub spec fn on_cells_in_column(sharing: Sharing, column: Int) -> Int {
  require 0 <= column < sharing.poll.width()

  range_list(0, sharing.poll.height()).sum(row => sharing.sprinkles(:cell(Cell { row, column })))
}

pub proof fn there_are_one_hundred(sharing: Sharing) {
  claim range_list(0, sharing.poll.height()).sum(row => on_cells_in_row(sharing, row)) == 100

  totals_add_up(sharing)
  prove every row in 0..sharing.poll.height() {
    on_cells_in_row(sharing, row) == sharing.sprinkles(:row(row))
  } by {
    row_adds_up(sharing, row)
  }
}

pub proof fn is_rounded_down_or_up(sharing: Sharing, figure: Figure) {
  require sharing.poll.has(figure)

  spec down = 100 * sharing.poll.people(figure) / sharing.poll.total()
  spec is_whole = 100 * sharing.poll.people(figure) % sharing.poll.total() == 0
  claim match sharing.rounded(figure) {
    :exactly => is_whole and sharing.sprinkles(figure) == down
    :down => not is_whole and sharing.sprinkles(figure) == down
    :up => not is_whole and sharing.sprinkles(figure) == down + 1
  }
}

pub proof fn empty_gets_none(sharing: Sharing, figure: Figure) {
  require sharing.poll.has(figure) and sharing.poll.people(figure) == 0
  claim sharing.sprinkles(figure) == 0
}

pub proof fn row_adds_up(sharing: Sharing, row: Size) {
  require row < sharing.poll.height()
  claim on_cells_in_row(sharing, row) == sharing.sprinkles(:row(row))

  sharing.ledger.row_cancels(row)
}

pub proof fn column_adds_up(sharing: Sharing, column: Size) {
  require column < sharing.poll.width()
  claim on_cells_in_column(sharing, column) == sharing.sprinkles(:column(column))

  sharing.ledger.column_cancels(column)
}

pub proof fn totals_add_up(sharing: Sharing) {
  claim sharing.sprinkles(:everyone) == 100
  claim range_list(0, sharing.poll.height()).sum(row => sharing.sprinkles(:row(row))) == 100
  claim range_list(0, sharing.poll.width()).sum(column => sharing.sprinkles(:column(column))) == 100

  sharing.ledger.row_cancels(sharing.poll.height())
  sharing.ledger.column_cancels(sharing.poll.width())
}

// What would embarrass an editor: a figure that's negative or over 100, or a group that's shown as
// two points smaller than one with fewer people.
pub proof fn nothing_looks_absurd(sharing: Sharing, larger: Figure, smaller: Figure) {
  require sharing.poll.has(larger) and sharing.poll.has(smaller)
  require sharing.poll.people(larger) >= sharing.poll.people(smaller)
  claim 0 <= sharing.sprinkles(larger) <= 100
  claim sharing.sprinkles(larger) >= sharing.sprinkles(smaller) - 1
}

// Every table that keeps the rules is a Sharing, and the page starts with one that's as close to
// the truth as any of them.
pub proof fn none_is_closer_than_the_first(other: Sharing) {
  claim Sharing(other.poll).distance() <= other.distance()
}
