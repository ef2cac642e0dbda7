// A poll counts people by their answers to two questions.
import json { Json }

// More doughnuts than this would be too many to draw, for only a hundred sprinkles.
pub const max_answers = 30

// A pasted count can be no larger, but a cell may stand for many of those.
pub const max_count = 9_999_999_999
pub const max_people = max_count * max_answers * max_answers

pub type Count = Int where 0 <= it <= max_people
pub type Answer = Int where 0 <= it < max_answers

// A question that wasn't named in the paste has a title that's made up, such as "Column".
pub data Question { title: Text, answers: List<Text>, is_named: Bool = true }
  where 1 <= answers.size <= max_answers

pub data Cell { row: Answer, column: Answer }
pub Cell is Json

// Anything in the table that has a percentage.
pub type Figure = cell(Cell) | row(Answer) | column(Answer) | everyone
pub Figure is Json

pub type Poll {
  pub readonly rows: Question,
  pub readonly columns: Question,
  pub readonly counts: List<List<Count>>,
}
  claim @counts.size == @rows.answers.size
  claim every row in @counts { row.size == @columns.answers.size }
  claim 0 < add_up(@counts) <= max_people

// Returns none if nobody was counted, since there are then no percentages. It does so too for more
// than `max_people`, which no paste can have.
pub fn Poll.of(
  take rows: Question,
  take columns: Question,
  take counts: List<List<Count>>,
) -> Poll? {
  require counts.size == rows.answers.size
  require counts.all(row => row.size == columns.answers.size)

  spec people = (old counts).sum(row => row.sum(count => Int(count)))
  claim (result is none) == (people == 0 or people > max_people)
  claim if result is some(poll) {
    (poll.rows, poll.columns, poll.counts) == (rows, columns, counts) and poll.total() == people
  }

  claim never panics

  if not (0 < add_up(counts) <= max_people) { return none }
  Poll { rows, columns, counts }
}

fn add_up(counts: [List<Count>]) -> Int { counts.sum(row => row.sum(count => Int(count))) }

pub fn Poll.height(self) -> Size { @rows.answers.size }
pub fn Poll.width(self) -> Size { @columns.answers.size }

pub fn Poll.has(self, figure: Figure) -> Bool {
  match figure {
    :cell(cell) => cell.row < @height() and cell.column < @width()
    :row(row) => row < @height()
    :column(column) => column < @width()
    :everyone => true
  }
}

// It's still the same poll if a name has been corrected, but not if an answer has moved to another
// place, since her choices go by places.
pub fn Poll.is_same_poll(self, other: Poll) -> Bool {
  @counts == other.counts and none_moved(@rows, other.rows) and none_moved(@columns, other.columns)
}

fn none_moved(from: Question, to: Question) -> Bool {
  to.answers.all(
    name => not from.answers.has(name) or from.answers.find(name) == to.answers.find(name)
  )
}

pub fn Poll.total(self) -> Int { add_up(@counts) }

pub fn Poll.people(self, figure: Figure) -> Int {
  require @has(figure)
  claim 0 <= result <= @total() <= max_people

  match figure {
    :cell(cell) => @counts[cell.row][cell.column]
    :row(row) => @counts[row].sum(count => Int(count))
    :column(column) => @counts.sum(row => Int(row[column]))
    :everyone => @total()
  }
}

pub fn Poll.cells(self) -> List<Cell> {
  claim every cell: Cell { result.count_of(cell) == Int(@has(:cell(cell))) }
  claim result == cells_in(@height(), @width())

  var cells = List<Cell>()
  for row in 0..@height() {
    invariant cells == cells_in(row, @width())

    for column in 0..@width() {
      invariant cells == cells_in(row, @width()) + cells_in_row(row, column)
      invariant every cell: Cell {
        cells.count_of(cell) == Int(@has(:cell(cell)) and (cell.row, cell.column) < (row, column))
      }

      cells.push(Cell { row, column })
    }
  }

  cells
}

pub spec fn cells_in(height: Size, width: Size) -> [Cell] {
  require height <= max_answers and width <= max_answers
  claim result.size <= height * max_answers

  if height == 0 {
    []
  } else {
    cells_in(height - 1, width) + cells_in_row(height - 1, width)
  }
}

pub spec fn cells_in_row(row: Answer, width: Size) -> [Cell] {
  require width <= max_answers

  range_list(0, width).map(column => Cell { row, column })
}

pub fn Poll.figures(self) -> List<Figure> {
  claim every figure in result { @has(figure) }
  claim result.size <= (max_answers + 1) * (max_answers + 1)
  claim result
    == cells_in(@height(), @width()).map(cell => Figure.cell(cell))
      + range_list(0, @height()).map(row => Figure.row(row))
      + range_list(0, @width()).map(column => Figure.column(column))
      + [Figure.everyone]

  @cells().map(cell => Figure.cell(cell))
    + List.filled_by(@height(), row => Figure.row(row))
    + List.filled_by(@width(), column => Figure.column(column))
    + [Figure.everyone]
}
