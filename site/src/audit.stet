// Adds up a table of percentages as a suspicious reader would.
import ./poll { Cell, Figure, Poll }

// What a spreadsheet would show: the nearest whole percentage, with a half going up.
pub fn ordinary_percent(poll: Poll, figure: Figure) -> Int {
  require poll.has(figure)
  claim -poll.total() < 2 * (result * poll.total() - 100 * poll.people(figure)) <= poll.total()

  nearest_percent(poll.people(figure), poll.total())
}

pub fn nearest_percent(count: Int, people: Int) -> Int {
  require 0 <= count <= people and people > 0
  claim -people < 2 * (result * people - 100 * count) <= people

  (200 * count + people) / (2 * people)
}

// `mismatches` are the totals of rows and columns that aren't the sum of their cells.
pub data Audit { cells: Int, rows: Int, columns: Int, mismatches: List<Figure> }

pub fn Audit.of(poll: Poll, percent: fn(Figure) -> Int) -> Audit {
  (figures, cells) = (poll.figures(), poll.cells())
  rows = figures.filter(figure => figure is :row(_))
  columns = figures.filter(figure => figure is :column(_))
  Audit {
    cells: cells.sum(cell => percent(:cell(cell))),
    rows: rows.sum(row => percent(row)),
    columns: columns.sum(column => percent(column)),
    mismatches: (rows + columns).filter(line => {
      percent(line) != cells.filter(cell => is_in(cell, line)).sum(cell => percent(:cell(cell)))
    }),
  }
}

fn is_in(cell: Cell, line: Figure) -> Bool {
  line == :row(cell.row) or line == :column(cell.column)
}

pub fn Audit.adds_up(self) -> Bool {
  (@cells, @rows, @columns) == (100, 100, 100) and @mismatches.is_empty()
}
