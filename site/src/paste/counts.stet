// Reads counts as people write them.
import ../poll { Count, max_count }

pub fn are_counts(entries: [Text]) -> Bool { entries.all(entry => read_count(entry) is not none) }

pub fn is_number(entry: Str) -> Bool { starts_with_digit(entry) and read_count(entry) is not none }

pub fn starts_with_digit(entry: Str) -> Bool { not entry.is_empty() and entry[0].is_digit() }

pub fn is_blank(entry: Str) -> Bool { entry is "" | "-" | "–" | "—" }

// A point is never taken to group thousands, since 1.250 may be a weighted count.
pub fn read_count(entry: Str) -> Count? {
  if is_blank(entry) { return 0 }
  var grouped = Text(entry)
  for mark in [" ", "\u{a0}", "\u{202f}", "'", "’"] { grouped = grouped.replace(mark, ",") }
  groups = grouped.split(',').list()
  is_grouped = 1 <= groups[0].size <= 3 and groups[1..].all(group => group.size == 3)
  if groups.size > 1 and not is_grouped { return none }
  count = try groups.join("").parse_digits(10)
  if count <= max_count { Count(count) } else { none }
}
