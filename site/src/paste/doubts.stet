// Some pastes can be read in two ways, and either reading gives a table that adds up. These notes
// say which was taken, and how to get the other.
import ../poll { Poll }
import ./counts { are_counts, is_number }
import ./splitting { Form, Lines }
import ./totals { Sheet }

// Counts may be taken for names. Or the line may be a title or a question, and the names under it
// numbers such as 2025 and 2026.
pub fn about_names(first_line: [Text], sheet: Sheet) -> Text? {
  names = first_line[1..].filter(name => not name.is_empty())
  if not names.is_empty() and are_counts(names) {
    "The numbers on the first line are taken as the columns' names."
  } else if first_line.size == 1 or sheet.columns.any(column => not column.is_given) {
    "The row “{sheet.rows[0].name}” is counted as people. If it names the columns, delete the line above it."
  } else {
    none
  }
}

// The first of `lines` has the columns' names, and `is_indented` if it was pasted with a space
// first.
pub fn about_splitting(form: Form, lines: Lines, poll: Poll, is_indented: Bool) -> Text? {
  doubts: List<Text?> = match form {
    :spaces => [single_spaces(poll)]
    :wide_gaps => [joined_counts(lines), count_in_name(lines), corner(lines[0], is_indented)]
    :separated(',') => [joined_counts(lines), cut_count(lines)]
    :separated(_) | :bars => []
  }

  doubts.filter_map(doubt => doubt).first()
}

const remedy = "put semicolons between the columns"

fn single_spaces(poll: Poll) -> Text {
  (row, column, count) = (poll.rows.answers[0], poll.columns.answers[0], poll.counts[0][0])
  "Single spaces are taken for gaps, so “{row}” has {count.with_commas()} under “{column}”. If that's wrong, {remedy}."
}

fn joined_counts(lines: Lines) -> Text? {
  count = try lines[1..].flat_map(line => line[1..].list()).first_where(entry => entry.has(' '))
  "“{count}” is taken for one count. If it's more, {remedy}."
}

fn count_in_name(lines: Lines) -> Text? {
  names = lines[1..].map(line => line[0])
  if not names.all(name => name.has(' ') and are_counts([last_word(name)])) { return none }
  "“{names[0]}” is taken for a name. If it ends in a count, {remedy}."
}

// Lined-up text has no blanks, so an empty column leaves the first name over, as if it's the
// corner.
fn corner(names: [Text], is_indented: Bool) -> Text? {
  if is_indented and not names[0].is_empty() {
    "“{names[0]}” is taken for the table's corner. If it names a column, put a dash in each blank."
  } else if not is_indented and names[0].is_empty() and not names[1].is_empty() {
    "“{names[1]}” is taken for a column's name. If it's the table's corner, {remedy}."
  } else {
    none
  }
}

fn cut_count(lines: Lines) -> Text? {
  endings = lines[1..].map(line => last_word(line.join(",").trim_prefix(",")))
  if not endings.all(ending => ending.has(',') and is_number(ending)) { return none }
  "“{endings[0]}” is split at each comma. If it's one count, take its commas out."
}

fn last_word(text: Str) -> Text { text.cut_last(' ').1 else text }
