// The rules about totals, tried on drawn tables.
import unicode
import ../samples { SmallPoll }
import ./problems { Problem }
import ./reading { Reading, read }
import ./writing { Entries, Style, entries_of }

fn flipped(lines: Entries) -> Entries {
  List.filled_by(lines[0].size, column => lines.map(line => line[column]))
}

fn number(entry: Str) -> Int { entry.to_int() else panic("it's a count") }

// The true totals of all the rows.
fn sums(lines: Entries) -> List<Text> {
  flipped(lines)[1..].map(column => "{column[1..].sum(entry => number(entry))}")
}

fn pick(choices: [Str], choice: u8) -> Text { choices[Int(choice) % choices.size] }

// A row or column of true totals, under any name like a total's, at any place in the table.
data Added { word: u8, marks: u8, rest: u8, capitals: u8, has_name: Bool, place: u8 }

fn Added.name(self, style: Style) -> Text {
  if style.keeps_blanks and not @has_name { return "" }
  word = pick(["Total", "Totals", "All", "Overall", "Everyone", "Sum", "Base"], @word)
  @dressed(word, style)
}

// Any word of a subtotal's name may give it away.
fn Added.subtotal_name(self, style: Style, is_first: Bool) -> Text {
  words = ["Total", "Totals", "Subtotal", "Subtotals", "Sub-total", "Sub-totals", "Net"]
  name = @dressed(pick(words, @word), style)
  if is_first { name } else { "Young{if style == :spaces { ":" } else { " " }}{name}" }
}

fn Added.dressed(self, word: Str, style: Style) -> Text {
  rest = if style == :spaces { Text("") } else { pick(["", " ages", " (n = 41)"], @rest) }
  name = pick(["W+", "W:+", "**W+**", "_W_+", "(W)+", "“W+”", "`W+`."], @marks)
    .replace("W", word)
    .replace("+", rest)
  [name, unicode.upper(name), unicode.lower(name)][Int(@capitals) % 3]
}

// Adds the row, and returns where it went.
fn Added.add_to(self, edit lines: Entries, style: Style) -> Int {
  at = lines.size - Int(@place) % lines.size
  lines.insert(at, [@name(style)] + sums(lines))
  at
}

fn shown(kind: Str, name: Str, at: Int) -> Text {
  if name.is_empty() { "{if kind == "row" { "Row" } else { "Column" }} {at}" } else { name }
}

fn left_out(kind: Str, name: Str, at: Int) -> Note {
  Note {
    text: "The {kind} “{shown(kind, name, at)}” is left out, since totals are worked out afresh.",
    is_harmless: true,
  }
}

test "adding true totals changes no figure, and the form says that they're left out" (
  small: SmallPoll,
  row: Added,
  column: Added,
) {
  (style, has_row, has_column) =
    (Style.all[each(0..Style.all.size)], each(true, false), each(true, false))
  var lines = entries_of(small.poll())
  var notes = read(style.write(lines)).notes
  row_at = if has_row { row.add_to(edit lines, style) } else { 0 }
  if has_row { notes.push(left_out("row", row.name(style), row_at)) }
  if has_column {
    lines = flipped(lines)
    at = column.add_to(edit lines, style)
    notes.push(left_out("column", column.name(style), at))
    if has_row and style.keeps_blanks and each(false, true) { lines[at][row_at] = "" }
    lines = flipped(lines)
  }

  reading = read(style.write(lines))
  expect reading.poll == small.poll()
  expect reading.notes.sorted_by(note => note.text) == notes.sorted_by(note => note.text)
}

test "whatever its counts, nothing that's named like a total or a subtotal is added in unseen" (
  small: SmallPoll,
  added: Added,
  style: Style,
  error: u8,
) {
  kind = each("row", "column")
  name =
    each(added.name(style), added.subtotal_name(style, true), added.subtotal_name(style, false))
  var lines = entries_of(small.poll())
  if kind == "column" { lines = flipped(lines) }

  // It adds up the rows above it, and may be a little off.
  at = 2 + Int(added.place) % (lines.size - 1)
  lines.insert(at, [name] + sums(lines[..at]))
  lines[at][1] = "{number(lines[at][1]) + Int(error) % 3}"
  reading = read(style.write(if kind == "row" { lines } else { flipped(lines) }))
  adds_up = lines[at][1..] == sums(lines[..at] + lines[at + 1..])
  is_added_in = reading.poll != small.poll()
  [said] = reading.notes.filter(
    note => note.text.starts_with("The {kind} “{shown(kind, name, at)}”")
  ) else panic("“{name}” has one note")
  expect said.text.contains(if is_added_in { "delete it" } else { "is left out" })
  expect said.is_harmless == (not is_added_in and adds_up)
}

// Each name is an answer's, a subtotal's or a total's, whatever its counts turn out to be.
const answer_names: List<Str> = ["Young", "N", "Allergic", "Not at all", "Netball", "All-nighters"]
const subtotal_names: List<Str> = ["Subtotal", "Under 45 total", "NET: Under 45"]
const total_names: List<Str> = ["All ages", "Base", "Everyone:", "Total", "**Totals**"]

// A row may repeat the one above it, or add up all that are above it.
type Filling = own([u8; 3]) | repeat | sum
data Drawn { name: u8, filling: Filling, goes_first: Bool }
type DrawnRows = List<Drawn> where 1 <= it.size <= 6

fn table_of(rows: DrawnRows) -> Entries {
  var lines: Entries = [["Age", "A", "B", "C"], ["Old", "1", "2", "4"]]
  var names = answer_names + subtotal_names + total_names
  for row in rows {
    counts: List<Text> = match row.filling {
      :own(own) => own.map(count => "{count % 3}")
      :repeat => lines[lines.size - 1][1..]
      :sum => sums(lines)
    }

    name = Text(names.remove(Int(row.name) % names.size))
    lines.insert(if row.goes_first { 1 } else { lines.size }, [name] + counts)
  }

  lines
}

fn adds_up_the_rest(lines: Entries, name: Str) -> Bool {
  rest = lines.filter(line => line[0] != name)
  lines.any(line => line[0] == name and line[1..] == sums(rest))
}

fn counted(kind: Str, name: Str) -> Note {
  Note {
    text: "The {kind} “{name}” is counted as people. If it's a total or a subtotal, delete it.",
  }
}

test "nothing is left out, or counted twice, without the form saying so" (rows: DrawnRows) {
  (pasted, kind) = (table_of(rows), each("row", "column"))
  reading = read(Style.commas.write(if kind == "row" { pasted } else { flipped(pasted) }))
  kept = if kind == "row" { entries_of(reading.poll) } else { flipped(entries_of(reading.poll)) }
  for line in pasted[1..] {
    name = line[0]
    said = reading.notes.filter(note => note.text.starts_with("The {kind} “{name}”"))
    is_suspect = kept.size > 2 and (total_names + subtotal_names).has(name)
    if not kept.has(line) {
      expect total_names.has(name) and said.size == 1 and said[0].text.contains("is left out")
    } else if [pasted, kept].any(lines => lines.size > 3 and adds_up_the_rest(lines, name)) {
      // A row isn't a total just because it equals its own total, which was left out.
      is_alone = kept[1..].all(other => other == line or other[1..].all(entry => entry == "0"))
      expect is_alone or said.size == 1 and said[0].text.contains("counted twice")
      if is_suspect { expect said.size == 1 }
    } else if said.any(note => note.text.contains("counted twice")) {
      // It can only have been the sum of the rest at some point between two totals' removal.
      expect said.size == 1 and pasted.size - kept.size >= 2
    } else {
      expect said == if is_suspect { [counted(kind, name)] } else { [] }
    }
  }

  // What's left has no total in it.
  expect kept.size == 2 or not total_names.any(name => adds_up_the_rest(kept, name))
}

// Tells in brief what becomes of a paste whose lines are separated by " / ".
fn outcome(paste: Str) -> Text {
  Reading { poll, notes } = read(paste.replace(" / ", "\n"))
  told = notes.map(note => {
    name = (note.text.cut_text("“").1 else "").cut_text("”").0
    if note.text.contains("afresh") {
      "-{name}"
    } else if note.text.contains("isn't") {
      "-{name}?"
    } else if note.text.contains("subtotal") {
      "{name}?"
    } else {
      "{name}!"
    }
  })

  (["{poll.total()}"] + told).join(", ")
}

// After the number of people, "-" marks what's left out. "?" marks what's named like a total but
// doesn't add up, and "!" a sum of the rest that's kept.
test outcome {
  ",A,B,Total / X,1,2,3 / Y,4,6,10 / Total,5,8,"          => "13, -Total, -Total"
  ",A,B,Total / X,1,2,3 / Y,4,6,10 / Total,5,8,-"         => "13, -Total, -Total"
  ",A,B,Total / X,1,2,3 / Y,4,6,10 / Total,5,8,0"         => "13, -Total?, -Total"
  ",A,All day / X,1,2 / Y,4,6 / All ages,5,"              => "18, All ages?, All day?"
  ",A,B / X,1,1 / Y,4,4 / All ages,5,"                    => "15, All ages?"
  ",A,B,N / X,1,2,3 / Y,4,6,10 / All ages,5,8,"           => "39, All ages!, N!"
  ",A,B,N / X,1,2,3 / Y,4,6,10 / Total,5,8,"              => "26, -Total?, N!"
  ",A,B,Total / X,1,2,3 / Y,4,6,11 / All ages,5,8,13"     => "13, -Total?, -All ages"
  ",A / X,1 / Y,4 / **Grand total**,6"                    => "5, -**Grand total**?"
  ",A / X,1 / Y,4 / Total respondents,6"                  => "11, Total respondents?"
  ",A / X,1 / Y,4 / Total(n),5"                           => "5, -Total(n)"
  ",A / X,1 / Y,4 / All-nighters,5"                       => "10, All-nighters!"
  ",A / X,1 / Y,4 / ★★★,5"                                => "10, ★★★!"
  ",A / Total,5 / X,1 / Y,4 / All ages,5"                 => "5, -Total?, -All ages"
  ",A / Base,5 / X,1 / Y,4 / All ages,5"                  => "5, -All ages, -Base"
  ",A / All day,5 / All night,5 / Never,5"                => "15, All day?, All night?"
  ",A / All who looked,12 / Partial,3 / Total,4 / None,5" => "8, -Total?, -All who looked"
  ",A / Grand total,12 / Partial,3 / Total,4 / None,5"    => "8, -Total?, -Grand total?"
  ",A / X,1 / Y,4 / Total,5 / All ages,10"                => "5, -Total?, -All ages"
  ",A / Total,2 / Grand total,2 / All,2 / None,0"         => "2, -Grand total?, -Total, All?"
  ",A / N,12 / Partial,3 / Total,4 / None,5"              => "20, -Total?, N!"
  ",A / Total,5 / All adults,5"                           => "5, -Total"
  ",A / All of it,5 / None,0 / All readers,5"             => "5, -All readers, All of it?"
  "Age,A / ,1 / ,2 / ,3"                                  => "6, Row 3!"
  "Age,A / ,1 / ,2 / ,3 / Total,6"                        => "6, -Total, Row 3!"
  "Age,A / ,1 / ,2 / ,4 / Total,7"                        => "7, -Total"
  ",A / X,1 / Y,4 / Net,5"                                => "10, Net!"
  ",A / X,5 / Subtotal,5"                                 => "10, Subtotal?"
  ",A / Subtotal,5 / Total,5"                             => "5, -Total"
  ",A / X,1 / Y,4 / Sub total,6"                          => "11, Sub total?"
  ",A / X,1 / Y,4 / Net-zero,6"                           => "11"
}

test "totals don't count toward the limit of thirty rows and columns" {
  names = List.filled_by(30, at => "No. {at + 1}")
  rows = names.map(name => "{name}{",10000000".repeat(30)},300000000")
  reading = read(",{names.join(",")},All\n{rows.join("\n")}\nAll ages{",300000000".repeat(30)},")
  expect reading.poll.total() == 9_000_000_000 and reading.notes.size == 2
}

test "a long export with many totals is refused without a long search" {
  rows = List.filled_by(10_000, at => "Men,{at},3\nWomen,2,{at}\nTotal,{at + 2},{at + 3}")
  expect read("Sex,Yes,No\n{rows.join("\n")}") fails Problem.too_many
}
