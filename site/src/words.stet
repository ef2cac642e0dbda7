// How figures are named and numbers are written.
import ./groups/groups { Share, answer_total }
import ./poll { Figure, Poll, Question }

pub fn name(poll: Poll, figure: Figure) -> Text {
  match figure {
    :cell(cell) => "{poll.rows.answers[cell.row]} · {poll.columns.answers[cell.column]}"
    :row(row) => total_name(poll.rows, row, poll.columns, "row")
    :column(column) => total_name(poll.columns, column, poll.rows, "column")
    :everyone => "Everyone"
  }
}

pub fn answer_name(poll: Poll, share: Share) -> Text {
  name(poll, answer_total(share.group.grouping, share.answer))
}

pub fn share_name(poll: Poll, share: Share) -> Text {
  "{answer_name(poll, share)} within {name(poll, share.group.total())}"
}

// Both questions may have an answer such as Yes, and its totals then say which is meant.
fn total_name(question: Question, at: Int, other: Question, kind: Str) -> Text {
  answer = question.answers[at]
  if answer != "Everyone" and not other.answers.has(answer) { return answer }
  "{answer} ({if question.title == other.title { kind } else { question.title }})"
}

// Writes a quotient to two places. It's cut off and not rounded, so that 6.999 never looks like 7,
// and it ends in "…" if there's more.
pub fn decimal(amount: Int, divisor: Int) -> Text {
  (whole, hundredths) = (amount / divisor, amount % divisor * 100 / divisor)
  if amount % divisor * 100 % divisor != 0 { return "{whole}.{hundredths.zero_pad(2)}…" }
  if hundredths == 0 { return "{whole}" }
  if hundredths % 10 == 0 {
    "{whole}.{hundredths / 10}"
  } else {
    "{whole}.{hundredths.zero_pad(2)}"
  }
}

pub fn percent_of(count: Int, whole: Int) -> Text { "{decimal(100 * count, whole)}%" }

// A figure that has somebody in it mustn't look like an empty one.
pub fn honest_percent(percent: Int, count: Int) -> Text {
  if percent == 0 and count > 0 { "<1%" } else { "{percent}%" }
}

// A difference between two distances from the truth, which are multiplied by `whole`.
pub fn points(distance: Int, whole: Int) -> Text {
  "{decimal(distance, whole)} {if distance == whole { "point" } else { "points" }}"
}

pub fn people(count: Int) -> Text { count.with_noun("person", "people") }

// Breaks a name into at most two lines of `room` characters, and ends it with "…" if it's cut.
pub fn wrapped(text: Str, room: Int) -> List<Text> {
  var lines = List<Text>()
  for word in text.words() {
    last = lines.size - 1
    if last >= 0 and (last == 1 or lines[last].char_count() + 1 + word.char_count() <= room) {
      lines[last] += " {word}"
    } else {
      lines.push(word)
    }
  }

  lines.map(line => shortened(line, room))
}

fn shortened(text: Str, room: Int) -> Text {
  if text.char_count() <= room { return text }
  var kept = Text("")
  for char in text.chars {
    if kept.char_count() < room - 1 { kept.push_char(char) }
  }

  "{kept.trim()}…"
}

expect [decimal(6999, 1000), decimal(7001, 1000), decimal(7, 1)] == ["6.99…", "7.00…", "7"]
expect [decimal(25, 2), decimal(141, 20), decimal(0, 3)] == ["12.5", "7.05", "0"]
expect wrapped("65 and up", 9) == ["65 and up"]
expect wrapped("65 and up", 8) == ["65 and", "up"]
expect wrapped("Crème brûlée with sea salt", 12) == ["Crème brûlée", "with sea sa…"]
expect wrapped("Strawberry", 6) == ["Straw…"]
