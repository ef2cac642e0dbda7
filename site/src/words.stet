// How figures are named and numbers are written.
import ./poll { Figure, Poll }

pub fn name(poll: Poll, figure: Figure) -> Text {
  match figure {
    :cell(cell) => "{poll.rows.answers[cell.row]} · {poll.columns.answers[cell.column]}"
    :row(row) => poll.rows.answers[row]
    :column(column) => poll.columns.answers[column]
    :everyone => "Everyone"
  }
}

// Breaks a name into at most two lines of `room` characters, and ends it with "…" if it's cut.
pub fn wrapped(text: Str, room: Int) -> List<Text> {
  var lines = List<Text>()
  for word in text.words() {
    last = lines.size - 1
    if last >= 0 and (last == 1 or lines[last].char_count() + 1 + word.char_count() <= room) {
      lines[last] += " {word}"
    } else {
      lines.push(word)
    }
  }

  lines.map(line => shortened(line, room))
}

fn shortened(text: Str, room: Int) -> Text {
  if text.char_count() <= room { return text }
  var kept = Text("")
  for char in text.chars {
    if kept.char_count() < room - 1 { kept.push_char(char) }
  }

  "{kept.trim()}…"
}

expect wrapped("65 and up", 9) == ["65 and up"]
expect wrapped("65 and up", 8) == ["65 and", "up"]
expect wrapped("Crème brûlée with sea salt", 12) == ["Crème brûlée", "with sea sa…"]
expect wrapped("Strawberry", 6) == ["Straw…"]
