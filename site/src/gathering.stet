// Shows a question's small answers as one, "Other". The rest of the page then has an ordinary poll.
import json { Json }
import ./poll { Answer, Count, Poll, Question, max_answers }
import ./trays { Grouping }

// Each question has a box, which goes by the grouping that has a tray for each of its answers.
pub data Boxes { rows: Bool = false, columns: Bool = false }
pub Boxes is Json

pub fn Boxes.is_ticked(self, question: Grouping) -> Bool {
  if question == :by_rows { @rows } else { @columns }
}

pub fn Boxes.with_box(self, question: Grouping, is_ticked: Bool) -> Boxes {
  if question == :by_rows { Boxes { ..self, rows: is_ticked } } else { Boxes { ..self, columns: is_ticked } }
}

pub fn Boxes.is_within(self, other: Boxes) -> Bool {
  (other.rows or not @rows) and (other.columns or not @columns)
}

// The pasted answers that one answer on the counter stands for, in her order.
pub type Members = List<Answer>

// What ticking a question's box would gather. It's empty if the box is disabled.
pub fn gatherable(pasted: Poll, question: Grouping) -> Members {
  answers = question.down(pasted).answers
  found = all_of(answers.size).filter(answer => {
    people = pasted.people(if question == :by_rows { :row(answer) } else { :column(answer) })
    20 * people < pasted.total() or answers[answer].equals_no_case_ascii("Other")
  })

  if 2 <= found.size < answers.size { found } else { [] }
}

fn all_of(size: Size) -> Members {
  require size <= max_answers

  List.filled_by(size, answer => answer)
}

// `rows` and `columns` have the members of each answer in `poll`. `boxes` has only those that are
// ticked and not disabled.
pub type Gathered {
  pub readonly poll: Poll,
  pub readonly rows: List<Members>,
  pub readonly columns: List<Members>,
  pub readonly boxes: Boxes,
}

pub fn Gathered.new(pasted: Poll, ticked: Boxes) -> Gathered {
  other_rows: Members = if ticked.rows { gatherable(pasted, :by_rows) } else { [] }
  other_columns: Members = if ticked.columns { gatherable(pasted, :by_columns) } else { [] }
  (rows, columns) = (shown(pasted.height(), other_rows), shown(pasted.width(), other_columns))
  counts = rows.map(down => columns.map(across => Count(people_among(pasted, down, across))))
  poll = Poll.of(renamed(pasted.rows, rows), renamed(pasted.columns, columns), counts)
  Gathered {
    poll: poll else panic("everybody is still counted"),
    rows,
    columns,
    boxes: Boxes { rows: not other_rows.is_empty(), columns: not other_columns.is_empty() },
  }
}

fn shown(size: Size, other: Members) -> List<Members> {
  require size <= max_answers

  own: List<Members> = all_of(size).filter(answer => not other.has(answer)).map(answer => [answer])
  if other.is_empty() { own } else { own + [other] }
}

fn people_among(pasted: Poll, rows: [Answer], columns: [Answer]) -> Int {
  rows.sum(row => columns.sum(column => Int(pasted.counts[row][column])))
}

fn renamed(pasted: Question, answers: [Members]) -> Question {
  names: List<Text> =
    answers.map(members => if members is [only] { pasted.answers[only] } else { "Other" })
  Question { ..pasted, answers: names }
}
