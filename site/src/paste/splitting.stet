// Splits pasted text into lines of entries, whichever program it was copied from.
import csv
import unicode
import ./problems { Problem }

pub type Lines = List<List<Text>>

// The entries are trimmed, and lines that have nothing in them are left out.
pub fn split(text: Str) -> Lines {
  lines = text.lines().filter(line => not unicode.trim(line).is_empty())
  first = lines.first() else return []
  entries = if lines.any(line => line.has('\t')) {
    separated(text, '\t')
  } else if first.has('|') {
    lines.filter(line => not is_ruler(line)).map(line => between_bars(line))
  } else if first.has(';') {
    separated(text, ';')
  } else if first.has(',') {
    separated(text, ',')
  } else {
    lined_up(lines)
  }

  trimmed: Lines = entries.map(line => line.map(entry => one_line(entry)))
  trimmed.filter(line => line.any(entry => not entry.is_empty()))
}

// A spreadsheet's cell can have a line break in it.
fn one_line(entry: Str) -> Text { unicode.trim(entry).words().list().join(" ") }

fn separated(text: Str, separator: csv.Separator) -> Lines {
  leniency = csv.Leniency { quotes: :allow_bare, trim_around_quotes: separator != '\t' }
  csv.rows(csv.repair(text, separator, leniency), separator) catch error {
    fail Problem.bad_quotes(error.line)
  }
}

// Markdown has a line such as |---|--:| under the names.
fn is_ruler(line: Str) -> Bool { line.bytes.all(byte => byte is '|' | '-' | ':' | ' ') }

fn between_bars(line: Str) -> List<Text> {
  var inner = line.trim()
  inner = inner.strip_prefix("|") else inner
  inner = inner.strip_suffix("|") else inner
  inner.split('|').list().map(entry => Text(entry))
}

// If every line has a wide gap, a single space is part of a name.
fn lined_up(lines: [Str]) -> Lines {
  gap = if lines.all(line => line.contains("  ")) { "  " } else { " " }
  lines.map(line => line.split_text(gap).list().filter(it => not it.is_blank()).map(it => Text(it)))
}
