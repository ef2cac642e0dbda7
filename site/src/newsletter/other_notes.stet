// The notes under a table that say which answers are in Other.
import ../gathering { Gathered, Members }
import ../poll { Poll, Question }

pub fn of(pasted: Poll, gathered: Gathered) -> List<Text> {
  about(pasted.rows, gathered.rows) + about(pasted.columns, gathered.columns)
}

// A title that was made up, such as "Column", isn't fit to print.
fn about(question: Question, shown: [Members]) -> List<Text> {
  heading = if question.is_named { "Other in {question.title}" } else { "Other" }
  shown
    .filter(members => members.size > 1)
    .map(members => "{heading}: {members.map(answer => question.answers[answer]).join(", ")}.")
}
