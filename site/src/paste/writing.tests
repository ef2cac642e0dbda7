// Writes tables as other programs would, for tests to paste.
import ../poll { Poll }

pub type Entries = List<List<Text>>

pub table Style | gap: Str | keeps_blanks: Bool {
  tabs          | "\t"     | true
  commas        | ","      | true
  padded_commas | ",  "    | true
  semicolons    | ";"      | true
  markdown      | " | "    | true
  wide_gaps     | "   "    | false
  spaces        | " "      | false
}

pub fn Style.write(self, lines: Entries) -> Text {
  var written = lines.map(line => line.join(@gap))
  if self == :markdown {
    written = written.map(line => "| {line} |")
    written.insert(1, "|{"--:|".repeat(lines[0].size)}")
  }

  written.join("\n")
}

pub fn entries_of(poll: Poll) -> Entries {
  rows = List.filled_by(poll.height(), at => {
    [poll.rows.answers[at]] + poll.counts[at].map(count => "{count}")
  })

  [["{poll.rows.title}/{poll.columns.title}"] + poll.columns.answers] + rows
}
