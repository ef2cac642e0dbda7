// Parts a table from the title above it. The table's form says whether the first line is a title,
// and a title may hide that form, so the two are settled together.
import ./counts { are_counts, starts_with_digit }
import ./first_line { is_bare }
import ./note { Note }
import ./problems { Problem }
import ./splitting { Form, Lines, split, without_blank_columns }

// `lines` and their `indents` are the table's, without the title.
pub data Paste { title: Text?, form: Form, lines: Lines, indents: List<Int> }

pub fn parted(text: Str) -> Paste fails Problem {
  written = splitting.written_lines(text)
  form = splitting.form_of(
    if has_title_of_other_form(text, written) { written[1..] } else { written[..] }
  )
  all = split(text, form)
  if all.is_empty() { fail Problem.nothing }
  title = if has_title(all) { some(all[0][0]) } else { none }
  lines = if title is none { all } else { under_title(all) }
  indents = splitting.indents(written, lines, form)
  Paste { title, form, lines, indents }
}

pub fn notes(paste: Paste) -> List<Note> {
  title = paste.title else return []
  [Note { text: "“{title}” is taken for a title, and left out.", is_harmless: true }]
}

// A title is alone on its line, above the columns' names.
fn has_title(lines: Lines) -> Bool {
  [title, names, row, ..] = lines else return false
  if not is_alone(title) { return false }
  if not are_counts(names[1..]) { return true }
  if row.size < 2 or is_bare(without_blank_columns(lines[1..])) { return false }

  // Names such as 2025 and 2026 could be a row of counts. They're taken for one unless they have a
  // blank corner, or the first line can't name their columns: as "Age,," does, or "Votes" for one.
  has_blank_corner = names[0].is_empty() and not row[0].is_empty()
  has_blank_corner or title.size == 1 and (names.size, row.size) != (2, 2)
}

// A table may start to the right of its title. But a lone row of counts may just have no name.
fn under_title(take lines: Lines) -> Lines {
  _ = lines.remove(0)
  if lines.size > 2 or not are_counts(lines[1]) { without_blank_columns(lines) } else { lines }
}

// The first line usually says how a table is split, but a title that was typed above it doesn't.
fn has_title_of_other_form(text: Str, written: [Str]) -> Bool {
  if written.size < 3 { return false }
  (own_form, form_below) = (splitting.form_of(written), splitting.form_of(written[1..]))
  if own_form == form_below { return false }

  // A quotation mark that's out of place is reported later, once the form is settled.
  own = split(text, own_form) catch _ { Lines() }
  below = split(text, form_below) catch _ { split(text.replace("\"", ""), form_below) }

  // The second line may mislead too, with a comma in a count or a semicolon in a name.
  if starts_with_names(own, own_form) or not has_title(below) { return false }
  if has_title(own) and are_rows(own[2..]) { return are_rows(below[2..]) }
  below[2..].any(line => line.size > 1)
}

// Any title may have spaces, so a line that's split by those needs counts that fit right under it.
fn starts_with_names(lines: Lines, form: Form) -> Bool {
  [first, second, ..] = lines else return false
  if are_rows([second]) and 0 <= second.size - first.size <= 1 { return true }
  have_numbers = lines[1..].all(line => line[1..].any(entry => starts_with_digit(entry)))
  form != :spaces and not is_alone(first) and have_numbers
}

fn is_alone(line: [Text]) -> Bool { line[1..].all(entry => entry.is_empty()) }

fn are_rows(lines: [List<Text>]) -> Bool {
  lines.all(line => line.size > 1 and are_counts(line[1..]))
}
