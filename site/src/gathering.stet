// Shows a question's small answers as one, "Other". The rest of the page then has an ordinary poll.
import json { Json }
import ./headcount { are_as_pasted, has_each_once, has_sums, sum_among }
import ./poll { Answer, Count, Figure, Poll, Question, max_answers, max_people }
import ./trays { Grouping }

// Each question has a box, which goes by the grouping that has a tray for each of its answers.
pub data Boxes { rows: Bool = false, columns: Bool = false }
pub Boxes is Json

pub fn Boxes.is_ticked(self, question: Grouping) -> Bool {
  if question == :by_rows { @rows } else { @columns }
}

pub fn Boxes.with_box(self, question: Grouping, is_ticked: Bool) -> Boxes {
  if question == :by_rows {
    Boxes { ..self, rows: is_ticked }
  } else {
    Boxes { ..self, columns: is_ticked }
  }
}

pub fn Boxes.is_within(self, other: Boxes) -> Bool {
  (other.rows or not @rows) and (other.columns or not @columns)
}

// The pasted answers that one answer on the counter stands for, in her order.
pub type Members = List<Answer>

// What ticking a question's box would gather. It's empty if the box is disabled.
pub fn gatherable(pasted: Poll, question: Grouping) -> Members {
  claim result == to_gather(pasted, question)
  claim never panics

  answers = question.down(pasted).answers
  found = all_of(answers.size).filter(answer => {
    people = pasted.people(if question == :by_rows { :row(answer) } else { :column(answer) })
    20 * people < pasted.total() or answers[answer].equals_no_case_ascii("Other")
  })

  if 2 <= found.size < answers.size { found } else { [] }
}

// This is written from the rule's own words.
spec fn to_gather(pasted: Poll, question: Grouping) -> [Answer] {
  names = question.down(pasted).answers
  joining = all_of(names.size).filter(answer => {
    total: Figure = if question == :by_rows { :row(answer) } else { :column(answer) }
    100 * pasted.people(total) < 5 * pasted.total() or names[answer].equals_no_case_ascii("other")
  })

  if joining.size < 2 or joining.size == names.size { [] } else { joining }
}

pub fn all_of(size: Size) -> Members {
  require size <= max_answers
  claim result.size == size and every at in 0..size { result[at] == at }

  List.filled_by(size, answer => answer)
}

// `rows` and `columns` have the members of each answer in `poll`. `boxes` has only those that are
// ticked and not disabled.
pub type Gathered {
  pub readonly poll: Poll,
  pub readonly rows: List<Members>,
  pub readonly columns: List<Members>,
  pub readonly boxes: Boxes,
}
  claim @rows.size == @poll.height() and @columns.size == @poll.width()
  claim are_distinct(@rows) and are_distinct(@columns)

spec fn are_distinct(shown: [Members]) -> Bool {
  every later in 0..shown.size {
    every earlier in 0..later { shown[earlier] != shown[later] }
  }
}

pub fn Gathered.new(pasted: Poll, ticked: Boxes) -> Gathered {
  // Everybody is counted once, under their own answer or under Other.
  claim result.poll.total() == pasted.total()
  claim has_each_once(result.rows, pasted.height())
    and has_each_once(result.columns, pasted.width())
  claim has_sums(result.poll.counts, pasted, result.rows, result.columns)
  claim are_named(result.poll.rows, result.rows, pasted.rows)
  claim are_named(result.poll.columns, result.columns, pasted.columns)

  // Other has just what its box gathers.
  claim ends_with_other(result.rows, if ticked.rows { to_gather(pasted, :by_rows) } else { [] })
  claim ends_with_other(
    result.columns,
    if ticked.columns { to_gather(pasted, :by_columns) } else { [] },
  )
  claim if not ticked.rows and not ticked.columns { result.poll == pasted }
  claim never panics

  other_rows: Members = if ticked.rows { gatherable(pasted, :by_rows) } else { [] }
  other_columns: Members = if ticked.columns { gatherable(pasted, :by_columns) } else { [] }
  (rows, columns) = (shown(pasted.height(), other_rows), shown(pasted.width(), other_columns))
  boxes = Boxes { rows: not other_rows.is_empty(), columns: not other_columns.is_empty() }
  poll = merged(pasted, rows, columns)
  if not ticked.rows and not ticked.columns {
    proof headcount.same_counts(poll.counts, pasted, rows, columns)
  }

  Gathered { poll, rows, columns, boxes }
}

fn merged(pasted: Poll, rows: [Members], columns: [Members]) -> Poll {
  proved require 1 <= rows.size <= max_answers and 1 <= columns.size <= max_answers
  proved require has_each_once(rows, pasted.height()) and has_each_once(columns, pasted.width())
  claim result.total() == pasted.total() and has_sums(result.counts, pasted, rows, columns)
  claim are_named(result.rows, rows, pasted.rows)
    and are_named(result.columns, columns, pasted.columns)
  claim never panics

  proof headcount.nobody_is_lost(pasted, rows, columns)
  counts = rows.map(down => columns.map(across => Count(people_among(pasted, down, across))))
  proof headcount.sums_add_up(counts, pasted, rows, columns)
  prove every row in counts { row.size == columns.size }
  prove counts.sum(row => row.sum(count => Int(count))) == pasted.total()
  prove 0 < pasted.total() <= max_people
  poll = Poll.of(renamed(pasted.rows, rows), renamed(pasted.columns, columns), counts)
  poll else panic("everybody is still counted")
}

fn shown(size: Size, other: Members) -> List<Members> {
  require 1 <= size <= max_answers
  proved require other.size != 1
    and every answer: Answer { other.count_of(answer) <= Int(answer < size) }
  claim 1 <= result.size <= size
  claim has_each_once(result, size) and are_distinct(result) and ends_with_other(result, other)
  claim if other.is_empty() { are_as_pasted(result, size) }

  own = all_of(size).filter(answer => not other.has(answer))
  var answers: List<Members> = own.map(answer => [answer])
  prove every count in 0..=own.size {
    answers[..count].flat_map(members => members) == own[..count]
  }

  if not other.is_empty() { answers.push(other) }
  prove answers.flat_map(members => members) == own + other
  prove every answer: Answer { all_of(size).count_of(answer) == Int(answer < size) }
  prove is_permutation(own + other, all_of(size))
  answers
}

// The answers before Other each stand for themselves, in her order.
spec fn ends_with_other(shown: [Members], other: [Answer]) -> Bool {
  own = shown.size - Int(not other.is_empty())
  (other.is_empty() or own >= 0 and shown[own] == other)
    and (every at in 0..own { shown[at].size == 1 })
    and every at in 1..own { shown[at - 1][0] < shown[at][0] }
}

fn people_among(pasted: Poll, rows: [Answer], columns: [Answer]) -> Int {
  require rows.all(row => row < pasted.height()) and columns.all(column => column < pasted.width())
  proved require rows.size <= max_answers and columns.size <= max_answers
  claim result == sum_among(pasted, rows, columns)
  claim terminates
  claim never panics

  rows.sum(row => columns.sum(column => Int(pasted.counts[row][column])))
}

fn renamed(pasted: Question, answers: [Members]) -> Question {
  proved require 1 <= answers.size <= max_answers
  proved require every members in answers {
    every answer in members { answer < pasted.answers.size }
  }

  claim are_named(result, answers, pasted)
  claim never panics

  names: List<Text> =
    answers.map(members => if members is [only] { pasted.answers[only] } else { "Other" })
  Question { ..pasted, answers: names }
}

spec fn are_named(question: Question, shown: [Members], pasted: Question) -> Bool {
  (question.title, question.is_named) == (pasted.title, pasted.is_named)
    and question.answers.size == shown.size
    and every at in 0..shown.size {
      question.answers.get(at)
        == if shown[at].size == 1 { pasted.answers.get(shown[at][0]) } else { "Other" }
    }
}
