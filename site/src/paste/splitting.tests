// However a table is laid out, its counts aren't joined, cut or moved without the form saying so.
import random
import ../poll { Count, Poll }
import ./reading { read }
import ./writing { Entries, Style }

const row_names: List<Text> = [
  "Young", "Older", "Old", "Under 25", "Above 25", "25 to 44", "Year 7", "Ayr, North", "In; out",
]

const column_names: List<Text> = [
  "No", "Jam", "Yes", "Glazed", "Sea salt", "Not yet", "No, thanks", "Yes; often", "Jam | jelly",
]

data Table { rows: List<Text>, columns: List<Text>, counts: List<List<Count>> }

fn drawn(seed: u16) -> Table {
  var rng = random.new(seed), rows = row_names, columns = column_names
  rng.shuffle(edit rows)
  rng.shuffle(edit columns)
  rows.truncate(1 + rng.below(3))
  columns.truncate(2 + rng.below(2))
  limit = 10.pow(1 + rng.below(4))
  var counts = rows.map(_ => columns.map(_ => Count(rng.below(limit) * min(rng.below(6), 1))))
  counts[0][0] = max(counts[0][0], 1)
  Table { rows, columns, counts }
}

fn Table.entries(self, corner: Str, thousands: Str, zero: Str) -> Entries {
  body = List.filled_by(@rows.size, at => {
    [@rows[at]] + @counts[at].map(count => {
      if count == 0 { Text(zero) } else { count.with_commas().replace(",", thousands) }
    })
  })

  [[Text(corner)] + @columns] + body
}

fn table_in(poll: Poll) -> Table {
  Table { rows: poll.rows.answers, columns: poll.columns.answers, counts: poll.counts }
}

type Alignment = left | right | ragged

fn Alignment.write(self, lines: Entries, gap: Str) -> Text {
  written = lines.map(line => {
    padded = List.filled_by(line.size, at => {
      width = lines.map(other => other[at].char_count()).max() else 0
      match self {
        :ragged if at > 0 => line[at]
        :right if at > 0 => line[at].pad_start(width)
        else => line[at].pad_end(width)
      }
    })

    Text(padded.join(gap).trim_end())
  })

  written.join("\n")
}

test "text with wide gaps is read as it was written, whatever is in its names and counts" (
  seed: u16,
  alignment: Alignment,
) {
  table = drawn(seed)
  lines = table.entries(each("", "Age", "Year / Flavor"), each("", ",", " "), each("0", "-"))
  expect table_in(read(alignment.write(lines, "  ")).poll) == table
}

test "a name may hold any separator but its table's own" (seed: u16) {
  (table, style) = (drawn(seed), each(Style.commas, Style.padded_commas, Style.semicolons))
  lines = table.entries("Age", each("", ","), "0").map(line => {
    line.map(entry => if entry.contains(style.gap.trim()) { "\"{entry}\"" } else { entry })
  })

  expect table_in(read(style.write(lines)).poll) == table
}

test "lined-up text that isn't read as it was written is refused, or has a note" (
  seed: u16,
  alignment: Alignment,
) {
  table = drawn(seed)

  // With both blanks and single spaces, a paste can be the very text of another sound table.
  (zero, gap) = each(("0", " "), ("-", " "), ("0", "  "), ("-", "  "), ("", "  "))
  lines = table.entries(each("", "Age", "Year / Flavor"), each("", ",", " "), zero)
  paste = alignment.write(lines, gap)
  trace(paste)
  reading = read(paste) catch _ { return }
  warnings = reading.notes.filter(note => not note.is_harmless).map(note => note.text)
  if warnings.all(text => text.contains("sum of the rest") or text.contains("subtotal")) {
    expect (paste, table_in(reading.poll)) == (paste, table)
  }
}

test "a table that's padded before its separators isn't taken for lined-up text" {
  mark = each("|", ";", ",")
  poll = read("Age    {mark} Jam\nYoung  {mark} 1 200").poll
  expect table_in(poll) == Table { rows: ["Young"], columns: ["Jam"], counts: [[1200]] }
}

test "a line of lined-up text that has only a zero-width space is passed over" {
  (names, row) = ("      Glazed Jam", "Young    100 200")
  expect read("{names}\n  \u{200b}\n{row}").poll == read("{names}\n{row}").poll
}
