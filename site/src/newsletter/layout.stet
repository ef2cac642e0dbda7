// Lays out a poll as a table for print, with its totals at the right and along the bottom.
import ../bookkeeping { figure_at }
import ../poll { Cell, Figure, Poll, Question }
import ../rounding/ledger { Spot }
import ../sharing { Sharing }
import ../trays { Grouping }
import ../words

pub fn headings(poll: Poll, grouping: Grouping) -> List<Text> {
  (down, across) = (grouping.down(poll), grouping.across(poll))
  [corner(down, across)] + across.answers + ["Total"]
}

fn corner(down: Question, across: Question) -> Text {
  match (down.is_named, across.is_named) {
    (true, true) => "{down.title} / {across.title}"
    (true, false) => down.title
    (false, true) => across.title
    (false, false) => ""
  }
}

pub data Line { name: Text, figures: List<Figure> }

pub fn lines(poll: Poll, grouping: Grouping) -> List<Line> {
  names = grouping.down(poll).answers + ["Total"]
  length = grouping.across(poll).answers.size + 1
  List.filled_by(names.size, line => {
    figures = List.filled_by(length, place => {
      (row, column) = if grouping == :by_rows { (line, place) } else { (place, line) }
      figure_at(poll, Spot { row, column })
    })

    Line { name: names[line], figures }
  })
}

// The honest table, for another program to take. Each figure is printed once, with the number that
// it has on the counter, in the line and under the heading that have its own names.
pub fn texts(sharing: Sharing, grouping: Grouping) -> List<List<Text>> {
  claim is_printed(result, sharing, grouping)
  claim never panics

  body = lines(sharing.poll, grouping).map(line => {
    [line.name] + line.figures.map(
      figure => words.honest_percent(sharing.sprinkles(figure), sharing.poll.people(figure))
    )
  })

  [headings(sharing.poll, grouping)] + body + [[source_line(sharing.poll, "everyone")]]
}

pub fn source_line(poll: Poll, base: Str) -> Text {
  "Percentages of {base}. {words.people(poll.total())} answered. Figures are rounded down or up so that they add up."
}

// This is written from a reader's side, so it shares only the last line's words with the code
// above.
pub spec fn is_printed(printed: [List<Text>], sharing: Sharing, grouping: Grouping) -> Bool {
  (rows, columns) = (sharing.poll.rows, sharing.poll.columns)
  (down, across) = if grouping == :by_rows { (rows, columns) } else { (columns, rows) }
  printed.size == down.answers.size + 3
    and (every line in printed[..printed.size - 1] { line.size == across.answers.size + 2 })
    and printed[printed.size - 1] == [source_line(sharing.poll, "everyone")]
    and printed[0][0] == named_questions(down, across)
    and every row in 0..=rows.answers.size {
      every column in 0..=columns.answers.size {
        (line, place) = if grouping == :by_rows { (row, column) } else { (column, row) }
        figure = meeting(sharing.poll, row, column)
        printed[line + 1][0] == (down.answers.get(line) else "Total")
          and printed[0][place + 1] == (across.answers.get(place) else "Total")
          and printed[line + 1][place + 1]
            == in_print(sharing.sprinkles(figure), sharing.poll.people(figure))
      }
    }
}

pub spec fn in_print(percent: Int, people: Int) -> Str {
  if percent != 0 or people == 0 { "{percent}%" } else { "<1%" }
}

pub spec fn named_questions(down: Question, across: Question) -> Str {
  if not down.is_named {
    return if across.is_named { across.title } else { "" }
  }

  if across.is_named { "{down.title} / {across.title}" } else { down.title }
}

spec fn meeting(poll: Poll, row: Size, column: Size) -> Figure {
  if row < poll.height() and column < poll.width() { return :cell(Cell { row, column }) }
  if row < poll.height() { return :row(row) }
  if column < poll.width() { :column(column) } else { :everyone }
}
