// Some pastes can be read in two ways, and either reading gives a table that adds up. These notes
// say which was taken, and how to get the other.
import ./counts { are_counts, is_number }
import ./first_line { Mended }
import ./note { Note }
import ./splitting { Lines }
import ./titles { Paste }
import ./totals { PastedTable }

// Each of these is a warning. `table` is what was read from the lines, less any totals.
pub fn about(paste: Paste, mended: Mended, table: PastedTable) -> List<Note> {
  found: List<Text?> = [
    if mended.first_line == :missing { none } else { about_names(paste.lines[0], table) },
    about_row_names(table),
    about_splitting(paste, mended.lines, table),
    if mended.first_line == :short { about_short_line(paste) } else { none },
  ]

  (found.filter_map(it => it) + about_blank_rows(mended.lines)).map(text => Note { text })
}

// Counts may be taken for names. Or the line may be a title or a question, and the names under it
// numbers such as 2025 and 2026.
fn about_names(first_line: [Text], table: PastedTable) -> Text? {
  if could_be_counts(first_line[1..].filter(name => not name.is_empty())) {
    "The numbers on the first line are taken as the columns' names."
  } else if first_line.size == 1 or table.columns.any(column => not column.is_given) {
    "The row “{table.rows[0].name}” is counted as people. If it names the columns, delete the line above it."
  } else {
    none
  }
}

fn about_row_names(table: PastedTable) -> Text? {
  if not could_be_counts(table.rows.filter(row => row.is_given).map(row => row.name)) {
    return none
  }

  "The numbers in the first column are taken for the rows' names. If they're counts, put a column of names before them."
}

fn could_be_counts(names: [Text]) -> Bool { not names.is_empty() and are_counts(names) }

// A first line that's one entry short has lost either its blank corner or a column's name. Lined-up
// text shows a blank corner by starting that line further in than a row.
fn about_short_line(paste: Paste) -> Text? {
  (first_entry, indents) = (paste.lines[0][0], paste.indents)
  entry = if first_entry.is_empty() { Text("A blank") } else { "“{first_entry}”" }
  doubt = "{entry} is taken for a column's name, since the first line is one entry short. If it's the table's corner, a name is missing."
  match paste.form {
    :separated(_) | :bars => doubt
    :wide_gaps | :spaces if indents.any(indent => indent < indents[0]) => none
    :wide_gaps | :spaces => "{doubt} If two have run together, {remedy}."
  }
}

fn about_blank_rows(lines: Lines) -> List<Text> {
  lines[1..]
    .filter(row => not row[0].is_empty() and row[1..].all(entry => entry.is_empty()))
    .map(row => {
      "The row “{row[0]}” has only blanks. If it's a footnote or a heading, delete it. Two breakdowns in one table count everyone twice."
    })
}

// The first of `lines` has the corner and the columns' names.
fn about_splitting(paste: Paste, lines: Lines, table: PastedTable) -> Text? {
  doubts: List<Text?> = match paste.form {
    :spaces => [single_spaces(table)]
    :wide_gaps => [
      joined_counts(lines),
      count_in_name(lines),
      corner(lines[0], paste.indents[0] > 0),
    ]
    :separated(',') => [joined_counts(lines), cut_count(lines)]
    :separated(_) | :bars => []
  }

  doubts.filter_map(doubt => doubt).first()
}

const remedy = "put semicolons between the columns"

fn single_spaces(table: PastedTable) -> Text {
  (row, column, count) = (table.rows[0].name, table.columns[0].name, table.counts[0][0] else 0)
  "Single spaces are taken for gaps, so “{row}” has {count.with_commas()} under “{column}”. If that's wrong, {remedy}."
}

fn joined_counts(lines: Lines) -> Text? {
  count = try lines[1..].flat_map(line => line[1..].list()).first_where(entry => entry.has(' '))
  "“{count}” is taken for one count. If it's more, {remedy}."
}

fn count_in_name(lines: Lines) -> Text? {
  names = lines[1..].map(line => line[0])
  if not names.all(name => name.has(' ') and are_counts([last_word(name)])) { return none }
  "“{names[0]}” is taken for a name. If it ends in a count, {remedy}."
}

// Lined-up text has no blanks, so an empty column leaves the first name over, as if it's the
// corner.
fn corner(names: [Text], is_indented: Bool) -> Text? {
  if not is_indented or names[0].is_empty() { return none }
  "“{names[0]}” is taken for the table's corner. If it names a column, put a dash in each blank."
}

fn cut_count(lines: Lines) -> Text? {
  endings = lines[1..].map(line => last_word(line.join(",").trim_prefix(",")))
  if not endings.all(ending => ending.has(',') and is_number(ending)) { return none }
  "“{endings[0]}” is split at each comma. If it's one count, take its commas out."
}

fn last_word(text: Str) -> Text { text.cut_last(' ').1 else text }
