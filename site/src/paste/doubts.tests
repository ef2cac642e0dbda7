// A slip in copying can leave the very text of another table. The form has to say what it took.
import ../poll { Count, Poll }
import ../samples { SmallPoll }
import ./reading { Reading, read }
import ./writing { Entries, Style, entries_of }

// `hint` is in the warning that would lead her to the slip.
table Slip         | hint: Str {
  lost_column_name | "a name is missing"
  lost_row_names   | "the rows' names"
  heading          | "count everyone twice"
  footnote         | "footnote"
}

fn Slip.made_in(self, take lines: Entries, place: u8) -> Entries {
  blanks = List.filled(lines[0].size - 1, Text(""))
  match self {
    :lost_column_name => _ = lines[0].remove(1 + Int(place) % blanks.size)
    :lost_row_names => for edit line in lines { _ = line.remove(0) }
    :heading => lines.insert(1 + Int(place) % (lines.size - 1), [Text("Sex")] + blanks)
    :footnote => lines.push([Text("Source")] + blanks)
  }

  lines
}

// What else a paste may have, none of which changes its table.
data Setting { has_corner: Bool, has_title: Bool, has_margin: Bool, has_dashes: Bool }

fn Setting.entries(self, poll: Poll) -> Entries {
  var lines = entries_of(poll)
  if not @has_corner { lines[0][0] = "" }
  lines.map(line => line.map(entry => if @has_dashes and entry == "0" { "-" } else { entry }))
}

fn Setting.write(self, lines: Entries, style: Style) -> Text {
  table = style.write(if @has_margin { lines.map(line => [Text("")] + line) } else { lines })
  if @has_title { "Poll\n{table}" } else { table }
}

// In Markdown, a row of dashes that has lost its name is a ruler. Nobody is lost with it.
fn is_read_rightly(poll: Poll, meant: Poll) -> Bool {
  (found, wanted) = (poll.counts.filter(has_people), meant.counts.filter(has_people))
  (found, poll.columns.answers) == (wanted, meant.columns.answers)
    and poll.height() <= meant.height()
}

fn has_people(row: List<Count>) -> Bool { row.any(count => count > 0) }

test "a table that a slip would misread is refused, or has a warning that leads to the slip" (
  small: SmallPoll,
  setting: Setting,
  place: u8,
) {
  (slip, style) = (Slip.all[each(0..Slip.all.size)], Style.all[each(0..Style.all.size)])
  meant = small.poll()
  lines = slip.made_in(setting.entries(meant), place)
  paste = setting.write(lines, style)
  trace(paste)
  Reading { poll, notes } = read(paste) catch _ { return }
  if is_read_rightly(poll, meant) { return }
  warnings = notes.filter(note => not note.is_harmless)
  expect not warnings.is_empty()

  // A first line with one name left may be a title, and lined-up text has no blanks. So these are
  // warned of as something else.
  if slip == :lost_column_name and lines[0].count(name => not name.is_empty()) < 2 { return }
  if slip is :heading | :footnote and not style.keeps_blanks { return }
  expect warnings.any(note => note.text.contains(slip.hint))
}

test "a table with no slip is read rightly, and isn't said to have one" (
  small: SmallPoll,
  setting: Setting,
) {
  paste = setting.write(setting.entries(small.poll()), Style.all[each(0..Style.all.size)])
  reading = read(paste)
  expect reading.poll.counts == small.poll().counts
  expect (paste, reading.notes.filter(note => Slip.all.any(slip => note.text.contains(slip.hint))))
    == (paste, [])
}

test "a line above the table that can't be seen doesn't hide the indent of the names" {
  expect read("\u{200b}  \n       Glazed  Jam\nYoung  10  20\nOld  5  6").notes == []
}
