// The four versions of either table.
import ../audit { nearest_percent }
import ../words

pub table Version | title: Str {
  honest          | "Honest"
  ordinary        | "One by one"
  truth           | "Unrounded"
  counts          | "Counts"
}

// Writes `count` out of `people`, which the honest table has rounded to `percent`.
pub fn Version.write(self, percent: Int, count: Int, people: Int) -> Text {
  match self {
    :honest => words.honest_percent(percent, count)
    :ordinary => "{nearest_percent(count, people)}%"
    :truth => words.percent_of(count, people)
    :counts => count.with_commas()
  }
}
