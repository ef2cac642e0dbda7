// Polls for tests to share.
import random
import ./choice { Choice }
import ./choices { Chosen }
import ./groups/groups { Group, Share }
import ./poll { Count, Figure, Poll, Question, max_count }
import ./sharing { Sharing }

// Maple, Lemon and Plain are small among these 411 people.
pub const write_ins =
  "Age / Flavor,Glazed,Maple,Jam,Lemon,Cocoa,Plain\nYoung,78,5,59,6,57,5\nOld,44,5,87,4,58,3"

// The rows are named "R1", "R2" and so on, and the columns "C1", "C2".
pub fn poll_of(counts: List<List<Count>>) -> Poll {
  rows = Question { title: "Row", answers: List.filled_by(counts.size, at => "R{at + 1}") }
  columns = Question { title: "Column", answers: List.filled_by(counts[0].size, at => "C{at + 1}") }
  Poll.of(rows, columns, counts) else panic("a test's poll counts somebody")
}

// Small counts give many ties, empty cells and whole percentages, and large ones give few.
pub type Side = Int where 1 <= it <= 3
pub data SmallPoll { height: Side, width: Side, counts: [u8; 9], is_sparse: Bool }

pub fn SmallPoll.poll(self) -> Poll {
  var counts: List<List<Count>> = List.filled_by(@height, row => {
    List.filled_by(@width, column => {
      count = Count(@counts[row * 3 + column])
      if @is_sparse { count % 4 } else { count }
    })
  })

  if counts.all(row => row.all(count => count == 0)) { counts[0][0] = 1 }
  poll_of(counts)
}

// How a poll's counts are scattered. `near_ties` differ by only a few people in billions.
pub type Spread = few | hundreds | billions | near_ties | lopsided

pub fn scattered(height: Int, width: Int, spread: Spread, seed: u16) -> Poll {
  var rng = random.new(seed)
  var counts = List.filled(height, List.filled(width, Count(0)))
  for edit row in counts {
    for edit count in row {
      count = match spread {
        :few => rng.below(4)
        :hundreds => rng.below(500)
        :billions => rng.below(max_count + 1)
        :near_ties => max_count - rng.below(4)
        :lopsided => rng.below(10.pow(rng.below(11)))
      }
    }
  }

  if counts.all(row => row.all(count => count == 0)) { counts[0][0] = 1 }
  poll_of(counts)
}

// One or two large answers to each question, among a few that are small.
pub fn with_tails(seed: Int) -> Poll {
  var rng = random.new(seed)
  var rows = [40, 1 + 30 * rng.below(2), 1, 1], columns = [40, 30, 1, 1, 1 + 20 * rng.below(2)]
  rng.shuffle(edit rows)
  rng.shuffle(edit columns)
  poll_of(rows.map(row => columns.map(column => Count(row * column + rng.below(30)))))
}

// Too large to try every rounding of, and small enough to draw many.
pub type LongerSide = Int where 1 <= it <= 7
pub data MediumPoll { height: LongerSide, width: LongerSide, spread: Spread, seed: u16 }

pub fn MediumPoll.poll(self) -> Poll { scattered(@height, @width, @spread, @seed) }

pub fn figures_of(sharing: Sharing) -> List<Int> {
  sharing.poll.figures().map(figure => sharing.sprinkles(figure))
}

pub fn drawn_figure(poll: Poll, draw: u8) -> Figure {
  figures = poll.figures()
  figures[Int(draw) % figures.size]
}

pub fn drawn_figures(poll: Poll, draws: [u8]) -> List<Figure> {
  draws.map(draw => drawn_figure(poll, draw))
}

pub fn as_choices(figures: [Figure]) -> List<Choice> { figures.map(it => Choice.figure(it)) }

// The counter after she has chosen each of these figures in turn.
pub fn traded(closest: Sharing, figures: [Figure]) -> Chosen {
  choices.replay(closest, choices.choose_all(closest, as_choices(figures)))
}

// A figure on the counter, or a cell's share of its row or of its column.
pub fn drawn_choice(poll: Poll, draw: u8) -> Choice {
  cells = poll.cells()
  cell = cells[Int(draw / 3) % cells.size]
  match draw % 3 {
    0 => :share(Share {
      group: Group { grouping: :by_rows, answer: cell.row },
      answer: cell.column,
    })
    1 => :share(Share {
      group: Group { grouping: :by_columns, answer: cell.column },
      answer: cell.row,
    })
    else => :figure(drawn_figure(poll, draw / 3))
  }
}
