// Mends a table whose first line doesn't have a corner and then the columns' names.
import ./counts { are_counts, is_number }
import ./splitting { Form, Lines }

// A blank corner is easily lost in copying, which leaves the line one entry `short`. Above bare
// numbers it's `missing`, and so are the rows' names.
pub type FirstLine = whole | short | missing

// `lines` start with a corner and the columns' names, whatever `first_line` was like.
pub data Mended { lines: Lines, first_line: FirstLine }

pub fn mended(take lines: Lines, form: Form) -> Mended {
  if is_bare(lines) {
    return Mended { lines: with_blank_names(lines), first_line: :missing }
  }

  // Between commas, rows that are too long more likely have counts such as 1,200 in them.
  if form == :separated(',') or not is_short(lines) { return Mended { lines, first_line: :whole } }
  lines[0].insert(0, "")
  Mended { lines, first_line: :short }
}

pub fn is_bare(lines: Lines) -> Bool {
  is_number(lines[0][0]) and lines.all(line => are_counts(line))
}

// The names are filled in later, as "Row 1" and so on.
fn with_blank_names(lines: Lines) -> Lines {
  [List.filled(lines[0].size + 1, Text(""))] + lines.map(line => [Text("")] + line)
}

fn is_short(lines: Lines) -> Bool {
  lines.size > 1 and lines[1..].all(line => line.size == lines[0].size + 1)
}
