// The rule about titles, tried above drawn tables.
import ../samples { SmallPoll }
import ./note { Note }
import ./problems { Problem }
import ./reading { Reading, read }
import ./writing { Entries, Style, entries_of }

type Outcome = ready(Reading) | refused(Problem)

fn outcome(text: Str) -> Outcome {
  :ready(read(text)) catch problem { :refused(problem) }
}

const scraps: List<Text> = ["poll", "2026", " ", "  ", ",", ";", "|", ":", "#", "é", "\"best\""]
type Draws = List<u8> where it.size <= 6

// Returns a title that has anything in it but the table's own gap.
fn title_of(draws: Draws, style: Style) -> Text {
  gap: Str = match style {
    :spaces => " "
    :wide_gaps => "  "
    else => style.gap.trim_chars(ascii_set(" "))
  }

  var title = Text("")
  for draw in draws {
    longer = title + scraps[Int(draw) % scraps.size]
    if not longer.contains(gap) and not longer.contains("\"\"") { title = longer }
  }

  "{title.trim_start()}Q1"
}

type Corner = named | blank | missing
type Flaw = sound | bad_count | short_row | open_quote
data Variety { corner: Corner, flaw: Flaw, has_long_names: Bool, is_indented: Bool }

fn Variety.write(self, small: SmallPoll, style: Style) -> Text {
  var lines = entries_of(small.poll())
  last = lines.size - 1
  if @has_long_names and style != :spaces {
    for edit line in lines[1..] { line[0] += " and over" }
    for edit name in lines[0][1..] { name += " to 25" }
  }

  match @flaw {
    :sound => {}
    :bad_count => lines[last][1] = "12%"
    :short_row => lines.push(["Last  "])  // Without a wide gap, it would change the table's form.
    :open_quote => lines[last][0] = "\"Last"
  }

  if @corner == :blank and style.keeps_blanks { lines[0][0] = "" }

  // Semicolons are only known by the first line, so that has to have one left.
  can_lose_corner = style is :tabs | :spaces or style == :semicolons and lines[0].size > 2
  if @corner == :missing and can_lose_corner { _ = lines[0].remove(0) }
  if @is_indented and style.keeps_blanks { lines = lines.map(line => [Text("")] + line) }
  style.write(lines)
}

test "a title changes nothing about how a table is read or refused, but for its note" (
  small: SmallPoll,
  variety: Variety,
  draws: Draws,
) {
  (style, under) = (Style.all[each(0..Style.all.size)], each("\n", "\n\n", "\r\n \r\n"))
  (title, table) = (title_of(draws, style), variety.write(small, style))
  note = Note {
    text: "“{title.words().list().join(" ")}” is taken for a title, and left out.",
    is_harmless: true,
  }

  titled = outcome("{title}{under}{table}")
  match outcome(table) {
    :ready(alone) =>
      expect titled == :ready(Reading { poll: alone.poll, notes: [note] + alone.notes })
    :refused(:bad_quotes(line)) => expect titled == :refused(:bad_quotes(line + under.count("\n")))
    :refused(:no_table) => expect titled is :refused(_)
    :refused(problem) => expect titled == :refused(problem)
  }
}

test "a line of names is never taken for a title" (small: SmallPoll, draws: Draws) {
  style = Style.all[each(0..Style.all.size)]
  var lines = entries_of(small.poll())
  for edit line in lines[1..] { line[0] += title_of(draws, style).replace("\"", "") }

  // A bar or a semicolon in the first row doesn't say how the table is split.
  reading = read(style.write(lines))
  expect reading.poll.counts == small.poll().counts
  expect not reading.notes.any(note => note.text.contains("title"))
}

// Tells in brief what becomes of a paste whose lines are separated by " / ".
fn title_and_names(paste: Str) -> Text {
  Reading { poll, notes } = read(paste.replace(" / ", "\n"))
  title =
    notes.first_where(note => note.text.contains("title"))?.text.cut_text(" is taken").0 else "none"
  "{title}: {poll.columns.answers.join("+")}"
}

test title_and_names {
  "Poll,, / Age,A,B / X,1,2"                             => "“Poll”: A+B"
  "Poll,, / Age; years,A,B / X; Y,1,2"                   => "“Poll”: A+B"
  ",, / Poll / Age,A,B / X,1,2"                          => "“Poll”: A+B"
  "\"Poll, 2026\" / Age,A,B / X,1,2"                     => "“Poll, 2026”: A+B"
  "\"Reader\npoll\"\t\t / Age\tA\tB / X\t1\t2"           => "“Reader poll”: A+B"
  "\"Best\" poll / Age,A,B / X,1,2"                      => "“\"Best\" poll”: A+B"
  "Poll, 2026 / \"Age\";\"A\" / \"X\";1,200"             => "“Poll, 2026”: A"
  "Poll, 2026 / Age, years;A / X, Y;1"                   => "“Poll, 2026”: A"
  "Reader poll / Age  18-24  25+ / X  1  2"              => "“Reader poll”: 18-24+25+"
  "Poll / Age  Jam,plain  B / X  1,200  2"               => "“Poll”: Jam,plain+B"
  "Poll / Age  Jam,plain / X  1,200 / Y  3"              => "“Poll”: Jam,plain"
  "2026 / Age,A / X,1"                                   => "“2026”: A"
  "Poll / \tAge\tA / \t18\t1 / \t19\t3"                  => "“Poll”: A"
  "Poll\t\t / \tYes\tNo / \t30\t20"                      => "“Poll”: Yes+No"

  // The columns' names may be numbers.
  "Reader poll / Town,2025,2026 / Ayr,3,4"               => "“Reader poll”: 2025+2026"
  "Reader poll / Town, 2025, 2026 / Ayr, 3, 4"           => "“Reader poll”: 2025+2026"
  "Reader poll / Town\t2025\t2026 / Ayr\t3\t4"           => "“Reader poll”: 2025+2026"
  "Reader poll / |Town|2025|2026| / |-|-|-| / |Ayr|3|4|" => "“Reader poll”: 2025+2026"
  "Reader poll\t\t / \t2025\t2026 / Ayr\t3\t4"           => "“Reader poll”: 2025+2026"

  // But a line that can name the columns of counts under it does.
  "Votes / Jam\t3 / Glazed\t4"                           => "none: Votes"
  "Yes No / X  1  2 / Y  3  4"                           => "none: Yes+No"
  "Age Yes No / X  1  2 / Y  3  4"                       => "none: Yes+No"
  "Age,, / ,1,2 / ,3,4"                                  => "none: Column 1+Column 2"
}

test "a line that isn't a title is refused along with its table" {
  (paste, problem) = each(
    ("Poll, 2026 / Age,A,B / X,1,2", Problem.uneven("Age", 2, 1)),
    ("Reader poll / Age A B / X 1 2", Problem.bad_count("Age", "Reader", "A")),
    ("Poll / 1,2 / 3,4", Problem.no_table),
    ("Poll / Age,A,B", Problem.no_table),
    ("Poll / Spring / Age,A,B / X,1,2", Problem.no_table),
    ("Votes / Jam,3 / Glazed,4", Problem.no_table),
    ("Votes / Jam;3 / \"Glazed;4", Problem.no_table),
    ("Age  A  B  C / X  1,200  3 / Y  2,300  400", Problem.uneven("X", 2, 3)),
    ("Age,A,B / X; Y,1,x / Z; W,3,4", Problem.bad_count("X; Y", "B", "x")),
  )
  expect outcome(paste.replace(" / ", "\n")) == :refused(problem)
}
