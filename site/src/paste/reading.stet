// Reads a poll from the text that someone pasted.
import unicode
import ../poll { Count, Poll, Question, max_answers }
import ./problems { Problem }
import ./splitting { Lines }
import ./totals { Heading, Sheet }

// The notes tell the person what was assumed or left out.
pub data Reading { poll: Poll, notes: List<Text> }

pub fn read(text: Str) -> Reading fails Problem {
  var lines = without_blank_columns(splitting.split(text)), notes = List<Text>()
  if lines.is_empty() { fail Problem.nothing }
  drop_title(edit lines, edit notes)
  find_names(edit lines, edit notes)

  // Between commas, rows that are too long more likely have counts such as 1,200 in them.
  if not text.lines().all(line => line.is_blank() or line.has(',')) { restore_corner(edit lines) }

  sheet = read_sheet(lines).without_totals(edit notes)
  Reading { poll: poll_in(sheet, lines[0][0]), notes }
}

// A title is alone on its line, above the columns' names.
fn drop_title(edit lines: Lines, edit notes: List<Text>) {
  if lines.size < 3 or lines[0][1..].any(entry => not entry.is_empty()) { return }
  if are_counts(lines[1][1..]) { return }
  notes.push("“{lines[0][0]}” is taken for a title, and left out.")
  _ = lines.remove(0)
}

// A table of bare numbers gets blank names, which are filled in later.
fn find_names(edit lines: Lines, edit notes: List<Text>) {
  if is_number(lines[0][0]) and lines.all(line => are_counts(line)) {
    lines = [List.filled(lines[0].size + 1, Text(""))] + lines.map(line => [Text("")] + line)
  } else if lines[0].size > 1 and lines[0][1..].all(entry => is_number(entry)) {
    notes.push("The numbers on the first line are taken as the columns' names.")
  }
}

// A blank corner is easily lost in copying, which leaves the first line one entry short.
fn restore_corner(edit lines: Lines) {
  if lines.size > 1 and lines[1..].all(line => line.size == lines[0].size + 1) {
    lines[0].insert(0, "")
  }
}

// A selection in a spreadsheet often takes in an empty column or two.
fn without_blank_columns(take lines: Lines) -> Lines {
  width = lines.map(line => line.size).max() else 0
  for column in reverse 0..width {
    if lines.any(line => line.get(column) is some(entry) and not entry.is_empty()) { continue }
    for edit line in lines {
      if column < line.size { _ = line.remove(column) }
    }
  }

  lines
}

fn read_sheet(lines: Lines) -> Sheet {
  if lines.size < 2 or lines[0].size < 2 { fail Problem.no_table }
  columns = named(lines[0][1..], "Column")
  rows = named(lines[1..].map(line => line[0]), "Row")
  var counts = List<List<Count?>>()
  for at, row in rows {
    entries = lines[at + 1][1..]
    if entries.size != columns.size { fail Problem.uneven(row.name, entries.size, columns.size) }
    counts.push(List.filled_by(entries.size, column => {
      entry = entries[column]
      count = read_count(entry) else fail Problem.bad_count(row.name, columns[column].name, entry)
      if is_blank(entry) { none } else { some(count) }
    }))
  }

  Sheet { rows, columns, counts }
}

fn named(names: [Text], kind: Str) -> List<Heading> {
  List.filled_by(names.size, at => {
    is_given = not names[at].is_empty()
    Heading { name: if is_given { names[at] } else { "{kind} {at + 1}" }, is_given }
  })
}

fn are_counts(entries: [Text]) -> Bool { entries.all(entry => read_count(entry) is not none) }

fn is_number(entry: Str) -> Bool {
  not entry.is_empty() and entry[0].is_digit() and read_count(entry) is not none
}

fn is_blank(entry: Str) -> Bool { entry is "" | "-" | "–" | "—" }

// A point is never taken to group thousands, since 1.250 may be a weighted count.
fn read_count(entry: Str) -> Count? {
  if is_blank(entry) { return 0 }
  var grouped = Text(entry)
  for mark in [" ", "\u{a0}", "\u{202f}", "'", "’"] { grouped = grouped.replace(mark, ",") }
  groups = grouped.split(',').list()
  is_grouped = 1 <= groups[0].size <= 3 and groups[1..].all(group => group.size == 3)
  if groups.size > 1 and not is_grouped { return none }
  Count.of(try groups.join("").parse_digits(10))
}

// The corner of the table may name the two questions, as in "Age / Flavor".
fn poll_in(sheet: Sheet, corner: Str) -> Poll {
  (first, second) = corner.cut(if corner.has('\\') { '\\' } else { '/' })
  rows = question(first, "Row", sheet.rows)
  columns = question(second else "", "Column", sheet.columns)
  counts = sheet.counts.map(row => row.map(count => Count(count else 0)))
  Poll.of(rows, columns, counts) else fail Problem.nobody
}

fn question(title: Str, fallback: Str, headings: [Heading]) -> Question {
  answers = headings.map(heading => heading.name)
  if answers.size > max_answers { fail Problem.too_many }
  var seen = Set<Text>()
  for answer in answers {
    if not seen.add(unicode.name_key(answer)) { fail Problem.repeated(answer) }
  }

  Question { title: if title.is_blank() { fallback } else { title.trim() }, answers }
}
