// Reads a poll from the text that someone pasted.
import unicode
import ../poll { Count, Poll, Question, max_answers }
import ./counts { are_counts, is_blank, is_number, read_count, starts_with_digit }
import ./doubts
import ./note { Note }
import ./problems { Problem }
import ./splitting { Form, Lines }
import ./totals { Heading, Sheet, max_pasted }

// The notes tell the person what was assumed or left out.
pub data Reading { poll: Poll, notes: List<Note> }

pub fn read(text: Str) -> Reading fails Problem {
  written = splitting.written_lines(text)
  in_table = if has_title_of_other_form(text, written) { written[1..] } else { written[..] }
  form = splitting.form_of(in_table)
  var lines = entries_in(text, form), notes = List<Note>()
  if lines.is_empty() { fail Problem.nothing }
  drop_title(edit lines, edit notes)
  indents = written[max(written.size - lines.size, 0)..].map(line => indent_of(line))
  pasted_names = if is_bare(lines) { none } else { some(lines[0]) }
  if pasted_names is none { lines = with_blank_names(lines) }

  // Between commas, rows that are too long more likely have counts such as 1,200 in them.
  is_short = form != :separated(',') and has_short_first_line(lines)
  if is_short { lines[0].insert(0, "") }

  sheet = read_sheet(lines).without_totals(edit notes)
  poll = poll_in(sheet, lines[0][0])
  found: List<Text?> = [
    if pasted_names is some(names) { doubts.about_names(names, sheet) } else { none },
    doubts.about_row_names(sheet),
    doubts.about_splitting(form, lines, poll, indents[0] > 0),
    if is_short { doubts.about_short_line(lines[0][1], form, indents) } else { none },
  ]

  for doubt in found.filter_map(it => it) + doubts.about_blank_rows(lines) {
    notes.push(Note { text: doubt })
  }

  Reading { poll, notes }
}

fn indent_of(line: Str) -> Int { line.bytes.skip(0, ascii_set(" ")) }

fn entries_in(text: Str, form: Form) -> Lines { without_blank_columns(splitting.split(text, form)) }

// The first line usually says how a table is split, but a title that was typed above it doesn't.
fn has_title_of_other_form(text: Str, written: [Str]) -> Bool {
  if written.size < 3 { return false }
  (own_form, form_below) = (splitting.form_of(written), splitting.form_of(written[1..]))
  if own_form == form_below { return false }

  // A quotation mark that's out of place is reported later, once the form is settled.
  own = entries_in(text, own_form) catch _ { Lines() }
  below = entries_in(text, form_below) catch _ { entries_in(text.replace("\"", ""), form_below) }

  // The second line may mislead too, with a comma in a count or a semicolon in a name.
  if starts_with_names(own, own_form) or not has_title(below) { return false }
  if has_title(own) and are_rows(own[2..]) { return are_rows(below[2..]) }
  below[2..].any(line => line.size > 1)
}

// Any title may have spaces, so a line that's split by those needs counts that fit right under it.
fn starts_with_names(lines: Lines, form: Form) -> Bool {
  [first, second, ..] = lines else return false
  if are_rows([second]) and 0 <= second.size - first.size <= 1 { return true }
  have_numbers = lines[1..].all(line => line[1..].any(entry => starts_with_digit(entry)))
  form != :spaces and not is_alone(first) and have_numbers
}

fn drop_title(edit lines: Lines, edit notes: List<Note>) {
  if not has_title(lines) { return }
  notes.push(Note {
    text: "“{lines[0][0]}” is taken for a title, and left out.",
    is_harmless: true,
  })

  _ = lines.remove(0)

  // A table may start to the right of its title. But a lone row of counts may just have no name.
  if lines.size > 2 or not are_counts(lines[1]) { lines = without_blank_columns(lines) }
}

// A title is alone on its line, above the columns' names.
fn has_title(lines: Lines) -> Bool {
  [title, names, row, ..] = lines else return false
  if not is_alone(title) { return false }
  if not are_counts(names[1..]) { return true }
  if row.size < 2 or is_bare(without_blank_columns(lines[1..])) { return false }

  // Names such as 2025 and 2026 could be a row of counts. They're taken for one unless they have a
  // blank corner, or the first line can't name their columns: as "Age,," does, or "Votes" for one.
  has_blank_corner = names[0].is_empty() and not row[0].is_empty()
  has_blank_corner or title.size == 1 and (names.size, row.size) != (2, 2)
}

fn is_alone(line: [Text]) -> Bool { line[1..].all(entry => entry.is_empty()) }

fn are_rows(lines: [List<Text>]) -> Bool {
  lines.all(line => line.size > 1 and are_counts(line[1..]))
}

fn is_bare(lines: Lines) -> Bool {
  is_number(lines[0][0]) and lines.all(line => are_counts(line))
}

// A table of bare numbers gets blank names, which are filled in later.
fn with_blank_names(lines: Lines) -> Lines {
  [List.filled(lines[0].size + 1, Text(""))] + lines.map(line => [Text("")] + line)
}

// A blank corner is easily lost in copying, which leaves the first line one entry short.
fn has_short_first_line(lines: Lines) -> Bool {
  lines.size > 1 and lines[1..].all(line => line.size == lines[0].size + 1)
}

// A selection in a spreadsheet often takes in an empty column or two.
fn without_blank_columns(take lines: Lines) -> Lines {
  width = lines.map(line => line.size).max() else 0
  for column in reverse 0..width {
    if lines.any(line => line.get(column) is some(entry) and not entry.is_empty()) { continue }
    for edit line in lines {
      if column < line.size { _ = line.remove(column) }
    }
  }

  lines
}

fn read_sheet(lines: Lines) -> Sheet {
  if lines.size < 2 or lines[0].size < 2 { fail Problem.no_table }
  columns = named(lines[0][1..], "Column")
  rows = named(lines[1..].map(line => line[0]), "Row")
  var counts = List<List<Count?>>()
  for at, row in rows {
    entries = lines[at + 1][1..]
    if entries.size != columns.size { fail Problem.uneven(row.name, entries.size, columns.size) }
    counts.push(List.filled_by(entries.size, column => {
      entry = entries[column]
      count = read_count(entry) else fail Problem.bad_count(row.name, columns[column].name, entry)
      if is_blank(entry) { none } else { some(count) }
    }))
  }

  if max(rows.size, columns.size) > max_pasted { fail Problem.too_many }
  Sheet { rows, columns, counts }
}

fn named(names: [Text], kind: Str) -> List<Heading> {
  List.filled_by(names.size, at => {
    is_given = not names[at].is_empty()
    Heading { name: if is_given { names[at] } else { "{kind} {at + 1}" }, is_given }
  })
}

// The corner of the table may name the two questions, as in "Age / Flavor". A name may have a slash
// of its own, so the mark that's least likely to be part of one divides them.
fn poll_in(sheet: Sheet, corner: Str) -> Poll {
  divider = [" / ", "\\"].first_where(mark => corner.contains(mark)) else "/"
  (first, second) = corner.cut_text(divider)
  rows = question(first, "Row", sheet.rows)
  columns = question(second else "", "Column", sheet.columns)
  counts = sheet.counts.map(row => row.map(count => Count(count else 0)))
  Poll.of(rows, columns, counts) else fail Problem.nobody
}

fn question(title: Str, fallback: Str, headings: [Heading]) -> Question {
  answers = headings.map(heading => heading.name)
  if answers.size > max_answers { fail Problem.too_many }
  var seen = Set<Text>()
  for answer in answers {
    if not seen.add(unicode.name_key(answer)) { fail Problem.repeated(answer) }
  }

  is_named = not title.is_blank()
  Question { title: if is_named { title.trim() } else { fallback }, answers, is_named }
}
