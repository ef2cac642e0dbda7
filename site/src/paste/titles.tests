// The rule about titles, tried above drawn tables.
import ../samples { SmallPoll }
import ./problems { Problem }
import ./reading { Reading, read }
import ./writing { Entries, Style, entries_of }

type Outcome = ready(Reading) | refused(Problem)

fn outcome(text: Str) -> Outcome {
  :ready(read(text)) catch problem { :refused(problem) }
}

const scraps: List<Text> = ["poll", "2026", " ", "  ", ",", ";", "|", ":", "#", "é", "\"best\""]
type Picks = List<u8> where it.size <= 6

// Returns a title that has anything in it but the table's own gap.
fn title_of(picks: Picks, style: Style) -> Text {
  gap: Str = match style {
    :spaces => " "
    :wide_gaps => "  "
    else => style.gap.trim_chars(ascii_set(" "))
  }

  var title = Text("")
  for pick in picks {
    longer = title + scraps[Int(pick) % scraps.size]
    if not longer.contains(gap) and not longer.contains("\"\"") { title = longer }
  }

  "{title.trim_start()}Q1"
}

type Corner = named | blank | missing
type Flaw = sound | bad_count | short_row | open_quote
data Variety { corner: Corner, flaw: Flaw, has_long_names: Bool, is_indented: Bool }

fn Variety.write(self, small: SmallPoll, style: Style) -> Text {
  var lines = entries_of(small.poll())
  last = lines.size - 1
  if @has_long_names and style != :spaces {
    for edit line in lines[1..] { line[0] += " and over" }
    for edit name in lines[0][1..] { name += " to 25" }
  }

  match @flaw {
    :sound => {}
    :bad_count => lines[last][1] = "12%"
    :short_row => lines.push(["Last"])
    :open_quote => lines[last][0] = "\"Last"
  }

  if @corner == :blank and style.keeps_blanks { lines[0][0] = "" }
  if @corner == :missing and style is :tabs | :semicolons | :spaces { _ = lines[0].remove(0) }
  if @is_indented and style.keeps_blanks { lines = lines.map(line => [Text("")] + line) }
  style.write(lines)
}

test "a title changes nothing about how a table is read or refused, but for its note" (
  small: SmallPoll,
  variety: Variety,
  picks: Picks,
) {
  (style, under) = (Style.all[each(0..Style.all.size)], each("\n", "\n\n", "\r\n \r\n"))
  (title, table) = (title_of(picks, style), variety.write(small, style))
  note = "“{title.words().list().join(" ")}” is taken for a title, and left out."
  titled = outcome("{title}{under}{table}")
  match outcome(table) {
    :ready(alone) =>
      expect titled == :ready(Reading { poll: alone.poll, notes: [note] + alone.notes })
    :refused(:bad_quotes(line)) => expect titled == :refused(:bad_quotes(line + under.count("\n")))
    :refused(:no_table) => expect titled is :refused(_)
    :refused(problem) => expect titled == :refused(problem)
  }
}

test "a line of names is never taken for a title" (small: SmallPoll, picks: Picks) {
  style = Style.all[each(0..Style.all.size)]
  var lines = entries_of(small.poll())
  for edit line in lines[1..] { line[0] += title_of(picks, style).replace("\"", "") }

  // A bar or a semicolon in the first row doesn't say how the table is split.
  reading = read(style.write(lines))
  expect reading.poll.counts == small.poll().counts
  expect not reading.notes.any(note => note.contains("title"))
}
