// Lays out a poll as a table for print, with its totals at the right and along the bottom.
import ../audit { ordinary_percent }
import ../bookkeeping { figure_at }
import ../poll { Figure, Poll }
import ../rounding/ledger { Spot }
import ../sharing { Sharing }
import ../trays { Grouping }
import ../words

pub table Version | title: Str {
  honest          | "Honest"
  ordinary        | "One by one"
  truth           | "Unrounded"
  counts          | "Counts"
}

pub fn Version.entry(self, sharing: Sharing, figure: Figure) -> Text {
  match self {
    :honest => "{sharing.sprinkles(figure)}%"
    :ordinary => "{ordinary_percent(sharing.poll, figure)}%"
    :truth => words.true_percent(sharing.poll, figure)
    :counts => sharing.poll.people(figure).with_commas()
  }
}

pub fn headings(poll: Poll, grouping: Grouping) -> List<Text> {
  (down, across) = (grouping.down(poll), grouping.across(poll))
  ["{down.title} / {across.title}"] + across.answers + ["Total"]
}

pub data Line { name: Text, figures: List<Figure> }

pub fn lines(poll: Poll, grouping: Grouping) -> List<Line> {
  names = grouping.down(poll).answers + ["Total"]
  length = grouping.across(poll).answers.size + 1
  List.filled_by(names.size, line => {
    figures = List.filled_by(length, place => {
      (row, column) = if grouping == :by_rows { (line, place) } else { (place, line) }
      figure_at(poll, Spot { row, column })
    })

    Line { name: names[line], figures }
  })
}

// The honest table, for another program to take.
pub fn texts(sharing: Sharing, grouping: Grouping) -> List<List<Text>> {
  body = lines(sharing.poll, grouping).map(line => {
    [line.name] + line.figures.map(figure => Version.honest.entry(sharing, figure))
  })

  [headings(sharing.poll, grouping)] + body
}
