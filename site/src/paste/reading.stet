// Reads a poll from the text that someone pasted.
import unicode
import ../poll { Count, Poll, Question, max_answers }
import ./problems { Problem }
import ./splitting { Lines }

// The notes tell the person what was assumed or left out.
pub data Reading { poll: Poll, notes: List<Text> }

// A table whose counts have been read, and whose size hasn't been checked yet.
data Sheet { rows: List<Text>, columns: List<Text>, counts: List<List<Count>> }

pub fn read(text: Str) -> Reading fails Problem {
  var lines = without_blank_columns(splitting.split(text)), notes = List<Text>()
  if lines.is_empty() { fail Problem.nothing }
  drop_title(edit lines, edit notes)
  find_names(edit lines, edit notes)

  // Between commas, rows that are too long more likely have counts such as 1,200 in them.
  if not text.lines().all(line => line.is_blank() or line.has(',')) { restore_corner(edit lines) }

  var sheet = read_sheet(lines)
  sheet = sheet.without_totals("row", edit notes).transposed()
  sheet = sheet.without_totals("column", edit notes).transposed()
  Reading { poll: sheet.poll(lines[0][0]), notes }
}

// A title is alone on its line, above the columns' names.
fn drop_title(edit lines: Lines, edit notes: List<Text>) {
  if lines.size < 3 or lines[0][1..].any(entry => not entry.is_empty()) { return }
  if are_counts(lines[1][1..]) { return }
  notes.push("“{lines[0][0]}” is taken for a title, and left out.")
  _ = lines.remove(0)
}

// A table of bare numbers gets blank names, which are filled in later.
fn find_names(edit lines: Lines, edit notes: List<Text>) {
  if is_number(lines[0][0]) and lines.all(line => are_counts(line)) {
    lines = [List.filled(lines[0].size + 1, Text(""))] + lines.map(line => [Text("")] + line)
  } else if lines[0].size > 1 and lines[0][1..].all(entry => is_number(entry)) {
    notes.push("The numbers on the first line are taken as the columns' names.")
  }
}

// A blank corner is easily lost in copying, which leaves the first line one entry short.
fn restore_corner(edit lines: Lines) {
  if lines.size > 1 and lines[1..].all(line => line.size == lines[0].size + 1) {
    lines[0].insert(0, "")
  }
}

// A selection in a spreadsheet often takes in an empty column or two.
fn without_blank_columns(take lines: Lines) -> Lines {
  width = lines.map(line => line.size).max() else 0
  for column in reverse 0..width {
    if lines.any(line => line.get(column) is some(entry) and not entry.is_empty()) { continue }
    for edit line in lines {
      if column < line.size { _ = line.remove(column) }
    }
  }

  lines
}

fn read_sheet(lines: Lines) -> Sheet {
  if lines.size < 2 or lines[0].size < 2 { fail Problem.no_table }
  columns = named(lines[0][1..], "Column")
  rows = named(lines[1..].map(line => line[0]), "Row")
  var counts = List<List<Count>>()
  for at, row in rows {
    entries = lines[at + 1][1..]
    if entries.size != columns.size { fail Problem.uneven(row, entries.size, columns.size) }
    counts.push(List.filled_by(entries.size, column => {
      read_count(entries[column]) else fail Problem.bad_count(row, columns[column], entries[column])
    }))
  }

  Sheet { rows, columns, counts }
}

fn named(names: [Text], kind: Str) -> List<Text> {
  List.filled_by(names.size, at => if names[at].is_empty() { "{kind} {at + 1}" } else { names[at] })
}

fn are_counts(entries: [Text]) -> Bool { entries.all(entry => read_count(entry) is not none) }

fn is_number(entry: Str) -> Bool {
  not entry.is_empty() and entry[0].is_digit() and read_count(entry) is not none
}

// A point is never taken to group thousands, since 1.250 may be a weighted count.
fn read_count(entry: Str) -> Count? {
  if entry is "" | "-" | "–" | "—" { return 0 }
  var grouped = Text(entry)
  for mark in [" ", "\u{a0}", "\u{202f}", "'", "’"] { grouped = grouped.replace(mark, ",") }
  groups = grouped.split(',').list()
  is_grouped = 1 <= groups[0].size <= 3 and groups[1..].all(group => group.size == 3)
  if groups.size > 1 and not is_grouped { return none }
  Count.of(try groups.join("").parse_digits(10))
}

fn Sheet.transposed(self) -> Sheet {
  counts = List.filled_by(@columns.size, column => @counts.map(row => row[column]))
  Sheet { rows: @columns, columns: @rows, counts }
}

// Totals that were pasted would count everybody twice. "All" can also be an answer, as in "All,
// some or none", so it's only taken for a total if it's the sum of the rest.
fn Sheet.without_totals(take self, kind: Str, edit notes: List<Text>) -> Sheet {
  for at in reverse 0..@rows.size {
    name = unicode.name_key(@rows[at])
    is_total = name is "total" | "totals" | "grand total" | "row total" | "column total"
    may_be_total = is_total or name is "all" | "overall" | "everyone" | "sum" | "base"
    if @rows.size < 2 or not may_be_total { continue }
    if @is_sum_of_rest(at) {
      notes.push("The {kind} “{@rows[at]}” is left out, since totals are worked out afresh.")
    } else if is_total {
      notes.push(
        "The {kind} “{@rows[at]}” is left out. It isn't the sum of the rest, so check the counts."
      )
    } else {
      continue
    }

    _ = @rows.remove(at)
    _ = @counts.remove(at)
  }

  self
}

fn Sheet.is_sum_of_rest(self, at: Int) -> Bool {
  @transposed().counts.all(column => column.sum(count => Int(count)) == 2 * column[at])
}

// The corner of the table may name the two questions, as in "Age / Flavor".
fn Sheet.poll(self, corner: Str) -> Poll {
  (first, second) = corner.cut(if corner.has('\\') { '\\' } else { '/' })
  rows = question(first, "Row", @rows)
  columns = question(second else "", "Column", @columns)
  Poll.of(rows, columns, @counts) else fail Problem.nobody
}

fn question(title: Str, fallback: Str, answers: List<Text>) -> Question {
  if answers.size > max_answers { fail Problem.too_many }
  var seen = Set<Text>()
  for answer in answers {
    if not seen.add(unicode.name_key(answer)) { fail Problem.repeated(answer) }
  }

  Question { title: if title.is_blank() { fallback } else { title.trim() }, answers }
}
