// Each cell is one doughnut, and the doughnuts that share an answer sit on one tray. A grouping
// only chooses where each one sits, so it has no way to move a sprinkle from one to another.
import json { Json }
import ./poll { Cell, Figure, Poll, Question }
import ./sharing { Sharing }

pub data Doughnut { key cell: Cell, sprinkles: Int, is_iced: Bool }

pub fn doughnuts(sharing: Sharing) -> List<Doughnut> {
  claim result.map(doughnut => doughnut.cell) == sharing.poll.cells()
  claim every doughnut in result {
    doughnut.sprinkles == sharing.sprinkles(:cell(doughnut.cell))
      and doughnut.is_iced == (sharing.poll.counts[doughnut.cell.row][doughnut.cell.column] != 0)
  }

  sharing.poll.cells().map(cell => Doughnut {
    cell,
    sprinkles: sharing.sprinkles(:cell(cell)),
    is_iced: sharing.poll.people(:cell(cell)) > 0,
  })
}

pub type Grouping = by_rows | by_columns
pub Grouping is Json

// The question that has a tray for each answer.
pub fn Grouping.down(self, poll: Poll) -> read Question {
  if self == :by_rows { poll.rows } else { poll.columns }
}

// The question whose answers go along each tray.
pub fn Grouping.across(self, poll: Poll) -> read Question {
  if self == :by_rows { poll.columns } else { poll.rows }
}

// Doughnuts are numbered from 1 both ways. The totals come before them, in tray 0 and in place 0.
pub data Seat { tray: Size, place: Size }

pub fn seat_of(figure: Figure, grouping: Grouping) -> Seat {
  (row, column) = match figure {
    :cell(cell) => (cell.row + 1, cell.column + 1)
    :row(row) => (row + 1, 0)
    :column(column) => (0, column + 1)
    :everyone => (0, 0)
  }

  match grouping {
    :by_rows => Seat { tray: row, place: column }
    :by_columns => Seat { tray: column, place: row }
  }
}

pub proof fn no_seat_is_shared(a: Figure, b: Figure, grouping: Grouping) {
  claim (seat_of(a, grouping) == seat_of(b, grouping)) == (a == b)
}

// Under either grouping, a doughnut is on the tray of one of its answers, and below the other.
pub proof fn sits_with_its_answers(cell: Cell) {
  claim seat_of(:cell(cell), :by_rows) == Seat {
    tray: seat_of(:row(cell.row), :by_rows).tray,
    place: seat_of(:column(cell.column), :by_rows).place,
  }

  claim seat_of(:cell(cell), :by_columns) == Seat {
    tray: seat_of(:column(cell.column), :by_columns).tray,
    place: seat_of(:row(cell.row), :by_columns).place,
  }
}

expect seat_of(:cell(Cell { row: 0, column: 2 }), :by_rows) == Seat { tray: 1, place: 3 }
expect seat_of(:cell(Cell { row: 0, column: 2 }), :by_columns) == Seat { tray: 3, place: 1 }
expect seat_of(:column(2), :by_columns) == Seat { tray: 3, place: 0 }
