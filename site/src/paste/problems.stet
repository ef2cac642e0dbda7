// What can be wrong with a paste, each in words that say how to mend it.
import ../poll { max_answers, max_count }

pub type Problem =
  | nothing
  | no_table
  | bad_quotes(line: Int)
  | uneven(row: Text, found: Int, wanted: Int)
  | bad_count(row: Text, column: Text, entry: Text)
  | repeated(name: Text)
  | too_many
  | nobody

pub fn Problem.sentence(self) -> Text {
  match self {
    :nothing => "Paste a table of counts, or start from an example."
    :no_table => "Put the columns' names on the first line, and a row of counts on each line below."
    :bad_quotes(line) => "A quotation mark on line {line} is out of place."
    :uneven(row, found, wanted) => "“{row}” has {found.with_noun("count")}, but the first line names {wanted.with_noun("column")}."
    :bad_count(row, column, entry) => "“{row}” has “{entry}” under “{column}”. {advice(entry)}"
    :repeated(name) => "“{name}” appears twice. Give each answer a name of its own."
    :too_many => "The counter has room for {max_answers} rows and {max_answers} columns at most."
    :nobody => "Every count is zero, so there are no percentages to round."
  }
}

fn advice(entry: Str) -> Text {
  if entry.ends_with("%") {
    return "Paste how many people there were, and not their percentage."
  }

  "A count is a whole number from 0 to {max_count.with_commas()}."
}
