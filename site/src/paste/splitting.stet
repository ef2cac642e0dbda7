// Splits pasted text into lines of entries, whichever program it was copied from.
import csv
import unicode
import ./counts { are_counts }
import ./problems { Problem }

pub type Lines = List<List<Text>>

// Lined-up text has wide gaps or single spaces.
pub type Form = separated(csv.Separator) | bars | wide_gaps | spaces

pub fn written_lines(text: Str) -> List<Str> {
  text.lines().filter(line => not unicode.trim(line).is_empty())
}

const marks: List<csv.Separator> = ['|', ';', ',']

pub fn form_of(lines: [Str]) -> Form {
  first = lines.first() else return :spaces
  if lines.any(line => line.has('\t')) { return :separated('\t') }
  rows = if lines.size > 1 { lines[1..] } else { lines }
  if first.contains("  ") and rows.all(row => is_lined_up(row)) { return gaps_in(lines) }

  match likeliest_mark(lines) {
    none => gaps_in(lines)
    some('|') => :bars
    some(mark) => :separated(mark)
  }
}

// The first line may have other marks in its names, but only one is all through every line.
fn likeliest_mark(lines: [Str]) -> csv.Separator? {
  found = marks.filter(mark => lines[0].has(mark))
  found.max_by(mark => lines.map(line => line.bytes.count(byte => byte == mark)).min() else 0)
}

// If only a gap comes before a row's last counts, any mark in it is part of a name or a count.
fn is_lined_up(row: Str) -> Bool {
  (before, some(last)) = row.trim_end().cut_last_text("  ") else return false
  are_counts(last.words().list().map(word => Text(word)))
    and not marks.any(mark => before.trim().ends_with([mark]))
}

// If every line has a wide gap, a single space is part of a name or a count.
fn gaps_in(lines: [Str]) -> Form {
  if lines.all(line => line.contains("  ")) and not is_squeezed(lines) {
    :wide_gaps
  } else {
    :spaces
  }
}

// A program may print columns only one space apart, with each count ending under its column's name.
fn is_squeezed(lines: [Str]) -> Bool {
  words = lined_up(lines, " ")
  corner = if lines[0].starts_with(" ") { 0 } else { 1 }
  words.map(line => line.size) != lined_up(lines, "  ").map(line => line.size)
    and words[1..].all(row => row.is_empty() or are_counts(row[1..]))
    and lines[1..].all(
      row => row.is_blank() or word_ends(row)[1..] == word_ends(lines[0])[corner..]
    )
}

fn word_ends(line: Str) -> List<Int> {
  var ends = List<Int>(), at = 0
  for word in line.split(' ') {
    at += word.char_count() + 1
    if not word.is_empty() { ends.push(at) }
  }

  ends
}

// The entries are trimmed, and lines and columns that have nothing in them are left out.
pub fn split(text: Str, form: Form) -> Lines {
  lines = written_lines(text)
  entries = match form {
    :separated(separator) => separated(text, separator)
    :bars => lines.filter(line => not is_ruler(line)).map(line => between_bars(line))
    :wide_gaps => lined_up(lines, "  ")
    :spaces => lined_up(lines, " ")
  }

  trimmed: Lines = entries.map(line => line.map(entry => one_line(entry)))
  without_blank_columns(trimmed.filter(line => line.any(entry => not entry.is_empty())))
}

// A selection in a spreadsheet often takes in an empty column or two.
pub fn without_blank_columns(take lines: Lines) -> Lines {
  width = lines.map(line => line.size).max() else 0
  for column in reverse 0..width {
    if lines.any(line => line.get(column) is some(entry) and not entry.is_empty()) { continue }
    for edit line in lines {
      if column < line.size { _ = line.remove(column) }
    }
  }

  lines
}

// How far in each of a table's `lines` starts, which only matters in lined-up text. There each is
// one written line. They're counted from the end, so that whatever was left out above the table is
// passed over.
pub fn indents(written: [Str], lines: Lines, form: Form) -> List<Int> {
  if form is not :wide_gaps | :spaces { return [] }
  written[written.size - lines.size..].map(line => line.bytes.skip(0, ascii_set(" ")))
}

// A spreadsheet's cell can have a line break in it.
fn one_line(entry: Str) -> Text { unicode.trim(entry).words().list().join(" ") }

fn separated(text: Str, separator: csv.Separator) -> Lines {
  leniency = csv.Leniency { quotes: :allow_bare, trim_around_quotes: separator != '\t' }
  repaired = csv.repair(with_title_quoted(text, separator, leniency), separator, leniency)
  csv.rows(repaired, separator) catch error { fail Problem.bad_quotes(error.line) }
}

// A title may start with a quotation, as in `"Best doughnut" poll`, which an entry otherwise can't.
fn with_title_quoted(text: Str, separator: csv.Separator, leniency: csv.Leniency) -> Text {
  first = written_lines(text).first() else return text
  if first.split(separator).list()[1..].any(entry => not entry.is_blank()) { return text }
  quoted = csv.repair(first, separator, csv.Leniency { ..leniency, quotes: :allow_stray })
  text.replace_first(first, quoted)
}

// Markdown has a line such as |---|--:| under the names.
fn is_ruler(line: Str) -> Bool { line.bytes.all(byte => byte is '|' | '-' | ':' | ' ') }

fn between_bars(line: Str) -> List<Text> {
  var inner = line.trim()
  inner = inner.strip_prefix("|") else inner
  inner = inner.strip_suffix("|") else inner
  inner.split('|').list().map(entry => Text(entry))
}

fn lined_up(lines: [Str], gap: Str) -> Lines {
  lines.map(line => line.split_text(gap).list().filter(it => not it.is_blank()).map(it => Text(it)))
}
