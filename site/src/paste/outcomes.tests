// What the form says of pastes that have more in them than counts, and what's then served.
import test_tabs { css, open_tab }
import ../examples { Example }

with test_tabs

data Served { said: List<Text>, table: Text }

fn served(text: Str) -> Served {
  tab = open_tab("/")
  tab.click("Paste your counts")
  tab.type("Counts", text)
  said = tab.texts(css("#outcome p"))
  if tab.is_disabled("Serve the doughnuts") { return Served { said, table: "" } }

  // Whatever is pasted, the warnings come first, and the headline is green just when there are
  // none.
  warnings = said.filter(line => line.starts_with("Warning: "))
  expect said[1..].starts_with(warnings) and tab.texts(css("#outcome .caution")) == warnings
  expect tab.count(css("#outcome .ready")) == Int(warnings.is_empty())
  tab.click("Serve the doughnuts")
  Served { said, table: tab.texts(css(".entry")).join(" ") }
}

// Young has 10 and 20 people, and Old has 5 and 6.
fn small_poll(notes: [Text]) -> Served {
  Served {
    said: [Text("41 people, in 2 rows and 2 columns.")] + notes,
    table: "24% 49% 73% 12% 15% 27% 36% 64% 100%",
  }
}

fn left_out(kind: Str, name: Str) -> Text {
  "The {kind} “{name}” is left out, since totals are worked out afresh."
}

fn warning(kind: Str, name: Str) -> Text {
  "Warning: The {kind} “{name}” is the sum of the rest. If it's a total, delete it, or everyone is counted twice."
}

test "totals are left out under any name like a total's" {
  (row, column) = each(
    ("All ages", "All flavors"),
    ("Total:", "Total:"),
    ("Total respondents", "Total respondents"),
    ("**Total**", "**Total**"),
  )
  expect served("Age,Glazed,Jam,{column}\nYoung,10,20,30\nOld,5,6,11\n{row},15,26,41")
    == small_poll([left_out("row", row), left_out("column", column)])
}

test "totals that have no name are left out" {
  expect served("Age,Glazed,Jam,\nYoung,10,20,30\nOld,5,6,11\n,15,26,{each("41", "")}")
    == small_poll([left_out("row", "Row 3"), left_out("column", "Column 3")])
}

test "any other sum of the rest is served, with a warning" {
  (text, size, kind, name) = each(
    (
      "Age,Glazed,Jam,N\nYoung,10,20,30\nOld,5,6,11",
      "82 people, in 2 rows and 3 columns.",
      "column",
      "N",
    ),
    ("1,2\n2,3\n3,5", "16 people, in 3 rows and 2 columns.", "row", "Row 3"),
    (
      "Nuts,Yes,No\nLike,3,2\nDislike,2,3\nAllergic,5,5",
      "20 people, in 3 rows and 2 columns.",
      "row",
      "Allergic",
    ),
  )
  Served { said, table } = served(text)
  expect said == [size, warning(kind, name)] and table.ends_with("100%")
}

test "two equal rows get no note" {
  expect served(Example.tie.text).said == ["60 people, in 2 rows and 3 columns."]
}

test "an answer that only sounds like a total is kept, with a warning" {
  expect served("Read,Yes,No\nAll of it,4,1\nSome,3,2\nNone,2,3").said
    == ["15 people, in 3 rows and 2 columns.", counted("row", "All of it")]
}

fn counted(kind: Str, name: Str) -> Text {
  "Warning: The {kind} “{name}” is counted as people. If it's a total or a subtotal, delete it."
}

test "a total that's one off is served as people, with a warning" {
  (pasted, name) = each(("All ages", "All ages"), ("", "Row 3"))
  expect served("Age,Glazed,Jam\nYoung,10,20\nOld,5,6\n{pasted},15,27") == Served {
    said: ["83 people, in 3 rows and 2 columns.", counted("row", name)],
    table: "12% 24% 36% 6% 7% 13% 18% 33% 51% 36% 64% 100%",
  }
}

test "a row and a column that are one off each get a warning" {
  paste = "Age,Glazed,Jam,All flavors\nYoung,10,20,31\nOld,5,6,11\nAll ages,15,27,42"
  expect served(paste).said == [
    "167 people, in 3 rows and 3 columns.",
    counted("row", "All ages"),
    counted("column", "All flavors"),
  ]
}

fn with_subtotal(line: Str) -> Text { "Age,Glazed,Jam\nYoung,10,20\nMiddle,5,6\n{line}Old,4,5" }

test "a subtotal is served as people, with a warning" {
  name = each("Subtotal", "Subtotals", "Sub-totals", "Under 45 total", "NET: Under 45")
  expect served(with_subtotal("{name},15,26\n")).said
    == ["91 people, in 4 rows and 2 columns.", counted("row", name)]
}

test "a subtotal under any other name gets no note, and nor does one that's been deleted" {
  expect served(with_subtotal("Under 45,15,26\n")).said == ["91 people, in 4 rows and 2 columns."]
  expect served(with_subtotal("")).said == ["50 people, in 3 rows and 2 columns."]
}

test "a subtotal that's the sum of the rest gets only the warning about that" {
  expect served("Age,Glazed,Jam\nYoung,10,20\nOld,5,6\nSub-total,15,26").said
    == ["82 people, in 3 rows and 2 columns.", warning("row", "Sub-total")]
}

test "a word that only starts like a total's gets no note, and nor does the only column" {
  expect served("Sleep,Yes,No\nAll-nighters,4,1\nSubscribers,3,2\nTotally rested,2,3").said
    == ["15 people, in 3 rows and 2 columns."]
  expect served("Flavor,Total\nGlazed,10\nJam,20").said == ["30 people, in 2 rows and 1 column."]
}

test "a wrong total is pointed out, even with punctuation round its name" {
  expect served("Age,Glazed,Jam\nYoung,10,20\nOld,5,6\nTotal:,15,27") == small_poll([
    "Warning: The row “Total:” is left out. It isn't the sum of the rest, so check the counts.",
  ])
}

fn title_note(title: Str) -> Text { "“{title}” is taken for a title, and left out." }

test "a title is left out, above a table of any form" {
  table = each(
    "Age,Glazed,Jam\nYoung,10,20\nOld,5,6",
    "\n| Age | Glazed | Jam |\n|---|--:|--:|\n| Young | 10 | 20 |\n| Old | 5 | 6 |",
    "Age    Glazed  Jam\nYoung  10      20\nOld    5       6",
  )
  expect served("Reader poll\n{table}") == small_poll([title_note("Reader poll")])
}

test "a total that adds up gets only a harmless note" {
  expect served("Age,Glazed,Jam\nYoung,10,20\nOld,5,6\nAll ages,15,26")
    == small_poll([left_out("row", "All ages")])
}

test "a warning comes before the harmless notes" {
  table = "Age,Glazed,Jam,N\nYoung,10,20,30\nOld,5,6,11\nTotal,15,26,41"
  (size, total) = (Text("82 people, in 2 rows and 3 columns."), left_out("row", "Total"))
  expect served(table).said == [size, warning("column", "N"), total]
  expect served("Poll\n{table}").said == [size, warning("column", "N"), title_note("Poll"), total]
}

test "a title may hold a comma if the table isn't split by commas" {
  expect served("Poll, 2026\nAge;Glazed;Jam\nYoung;10;20\nOld;5;6\nAll ages;15;26")
    == small_poll([title_note("Poll, 2026"), left_out("row", "All ages")])
}

test "lined-up text may have commas in its counts and names" {
  paste = each(
    "1,200  300\n2,400  500",
    "Age    Yes, please  No\nYoung  1,200        300\nOld    2,400        500",
  )
  expect served(paste).said == ["4,400 people, in 2 rows and 2 columns."]
}

test "a name in a CSV may have a semicolon or a bar" {
  expect served("Age,{each("\"Yes; often\"", "Jam | jelly")},No\nYoung,10,20\nOld,5,6")
    == small_poll([])
}

fn spaces_note(first_count: Str) -> Text {
  "Warning: Single spaces are taken for gaps, so {first_count}. If that's wrong, put semicolons between the columns."
}

test "columns that line up may be only one space apart" {
  expect served("      Glazed Jam\nYoung    100 200\nOld      150 600").said
    == ["1,050 people, in 2 rows and 2 columns.", spaces_note("“Young” has 100 under “Glazed”")]
}

test "a name with a space in it leaves the first line short, and the form says both" {
  expect served("Age Yes No\nUnder 25 10 20\nOver 25 30 40").said[1..]
    == [spaces_note("“Under” has 25 under “Age”"), lined_up_short_note("Age")]
}

test "the form says how it has split a paste that could be split another way" {
  (paste, note) = each(
    (
      "Age  Glazed Jam\nYoung  100 200\nOld  150 600",
      Text(
        "Warning: “100 200” is taken for one count. If it's more, put semicolons between the columns."
      ),
    ),
    (
      "      Yes  No\nYoung  10\nOld        40",
      Text(
        "Warning: “Yes” is taken for the table's corner. If it names a column, put a dash in each blank."
      ),
    ),
    (
      "1,200\n3,050",
      Text("Warning: “1,200” is split at each comma. If it's one count, take its commas out."),
    ),
  )
  expect served(paste).said[1..] == [note]
}

test "a row of counts isn't taken for names unseen, even if it has a blank or a dash" {
  zero = each("-", "")
  unnamed: List<Text> = if zero.is_empty() { [counted("column", "Column 2")] } else { [] }
  expect served("Young\t10\t{zero}\nOld\t5\t6\nMid\t3\t3").said
    == [Text("17 people, in 2 rows and 2 columns.")]
      + unnamed
      + [Text("Warning: The numbers on the first line are taken as the columns' names.")]
}

test "names that are numbers aren't counted as people unseen" {
  (paste, unnamed_columns, is_short) = each(
    ("Reader poll\t\t\nTown\t2025\t2026\nAyr\t30\t40\nOban\t20\t10", 0, false),
    ("\tRating\t\t\nTown\t1\t2\t3\nAyr\t4\t5\t7\nOban\t8\t1\t1", 2, false),
    ("Reader poll\nTown\t2025\nAyr\t30\nOban\t20", 0, true),
  )
  short: List<Text> = if is_short { [short_line_note("Reader poll")] } else { [] }
  expect served(paste).said[1..]
    == List.filled_by(unnamed_columns, at => counted("column", "Column {at + 2}"))
      + [
        Text(
          "Warning: The row “Town” is counted as people. If it names the columns, delete the line above it."
        ),
      ]
      + short
}

fn short_line_note(name: Str) -> Text {
  "Warning: “{name}” is taken for a column's name, since the first line is one entry short. If it's the table's corner, a name is missing."
}

fn lined_up_short_note(name: Str) -> Text {
  "{short_line_note(name)} If two have run together, put semicolons between the columns."
}

test "a corner isn't taken for a column's name unseen" {
  paste = each(
    "Age / Flavor;Glazed;Jam\nYoung;10;20;40\nOld;5;6;19",
    "Age / Flavor\tGlazed\tJam\nYoung\t10\t20\t40\nOld\t5\t6\t19",
    "| Age / Flavor | Glazed | Jam |\n|--|--|--|\n| Young | 10 | 20 | 40 |\n| Old | 5 | 6 | 19 |",
  )
  expect served(paste) == Served {
    said: ["100 people, in 2 rows and 3 columns.", short_line_note("Age / Flavor")],
    table: "10% 20% 40% 70% 5% 6% 19% 30% 15% 26% 59% 100%",
  }
}

test "lined-up text says that a name may be missing too" {
  expect served("Age / Flavor  Glazed  Jam\nYoung  10  20  40\nOld  5  6  19").said[1..]
    == [lined_up_short_note("Age / Flavor")]
}

test "a short first line is refused with commas, and a whole one gets no note" {
  expect served("Age / Flavor,Glazed,Jam\nYoung,10,20,40\nOld,5,6,19").said
    == ["“Young” has 3 counts, but the first line names 2 columns."]
  expect served("Age / Flavor;Glazed;Jam;Cocoa\nYoung;10;20;40\nOld;5;6;19") == Served {
    said: ["100 people, in 2 rows and 3 columns."],
    table: "10% 20% 40% 70% 5% 6% 19% 30% 15% 26% 59% 100%",
  }

  expect served("\tGlazed\tJam\nYoung\t10\t20\nOld\t5\t6") == small_poll([])
}

const row_names_note: Text = "Warning: The numbers in the first column are taken for the rows' names. If they're counts, put a column of names before them."

test "a column of counts isn't taken for the rows' names unseen" {
  expect served("Glazed\tJam\tCocoa\n58\t82\t92\n75\t110\t62").said
    == ["346 people, in 2 rows and 2 columns.", row_names_note]
  expect served("Stars,Yes,No\n1,10,20\n2,5,6") == small_poll([row_names_note])
  expect served(each("Age\tGlazed\tJam\n18-24\t10\t20\n25+\t5\t6", "10\t20\n5\t6"))
    == small_poll([])
}

fn blank_row_note(name: Str) -> Text {
  "Warning: The row “{name}” has only blanks. If it's a footnote or a heading, delete it. Two breakdowns in one table count everyone twice."
}

test "a heading or a footnote isn't taken for an answer unseen" {
  expect served("Who;Yes;No\nAge;;\nYoung;10;20\nOld;30;40\nSex;;\nMen;25;25\nWomen;15;35").said
    == ["200 people, in 6 rows and 2 columns.", blank_row_note("Age"), blank_row_note("Sex")]
  (table, size) =
    ("Age\tGlazed\tJam\nYoung\t10\t20\nOld\t5\t6", Text("41 people, in 3 rows and 2 columns."))
  expect served("{table}\nSource: our readers\t\t").said
    == [size, blank_row_note("Source: our readers")]
  expect served("{table}\nMid\t{each("0\t-", "-\t", "\t0")}").said == [size]
  expect served("Reader poll\t\t\n{table}") == small_poll([title_note("Reader poll")])
}

test "several doubts are told in order, and then the title and the total" {
  expect served("Poll\nStars;Yes;No\n1;10;20;4\n2;5;6;5\n3;;;\nTotal;15;26;9").said == [
    "50 people, in 3 rows and 3 columns.",
    row_names_note,
    short_line_note("Stars"),
    blank_row_note("3"),
    title_note("Poll"),
    left_out("row", "Total"),
  ]
}

test "under a title, it's the indent of the names that shows a blank corner" {
  (names, title) = ("Glazed  Jam\nYoung  10  20\nOld  5  6", title_note("Reader poll"))
  expect served("Reader poll\n\n{names}") == small_poll([lined_up_short_note("Glazed"), title])
  expect served("Reader poll\n\n       {names}") == small_poll([title])
}
