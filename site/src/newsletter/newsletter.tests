import test_tabs { BrowserTab, css, open_tab }
import ../poll { Poll }
import ../reading_back {
  doughnut, entry, handed_lines, handed_over, label, open_saved, open_served,
}
import ../samples { MediumPoll, as_choices, drawn_figures, scattered }
import ../saved_forms { SavedForm }
import ../sharing { Sharing }
import ../words

with test_tabs

// The true percentages are 10.6, 20.7 and 5.5 for tea, and 30.4, 32.8 and 0 for coffee.
const drinks = "Drink / Time,Dawn,Noon,Dusk\nTea,106,207,55\nCoffee,304,328,0"

fn entries(tab: BrowserTab, kind: Str = "") -> Text { tab.texts(css(".entry{kind}")).join(" ") }

test "each version of the table has its own figures" {
  tab = open_served(drinks)
  expect tab.texts(css("thead th")) == ["Drink / Time", "Dawn", "Noon", "Dusk", "Total"]
  expect tab.texts(css("tbody b")) == ["Tea", "Coffee", "Total"]
  expect entries(tab) == "11% 21% 5% 37% 30% 33% 0% 63% 41% 54% 5% 100%"
  expect entries(tab, ".up") == "11% 21% 37% 33% 54%"
  tab.click("One by one")
  expect entries(tab) == "11% 21% 6% 37% 30% 33% 0% 63% 41% 54% 6% 100%"
  expect entries(tab, ".wrong") == "37% 100%" and entries(tab, ".up") == ""
  tab.click("Unrounded")
  expect entries(tab) == "10.6% 20.7% 5.5% 36.8% 30.4% 32.8% 0% 63.2% 41% 53.5% 5.5% 100%"
  tab.click("Counts")
  expect entries(tab) == "106 207 55 368 304 328 0 632 410 535 55 1,000"
}

// The percentages are 10.4, 39.4, 20.4 and 29.8, and each set of totals is right by itself.
test "the grand total isn't underlined if both sets of totals add up to it" {
  tab = open_served("104,394\n204,298")
  tab.click("One by one")
  expect entries(tab) == "10% 39% 50% 20% 30% 50% 31% 69% 100%"
  expect entries(tab, ".wrong") == "50% 31%"
}

test "the honest table is what's copied, as it's grouped and with the editor's choices" {
  tab = open_served(drinks)
  tab.click(label("Dusk"))
  tab.click("Make this trade")
  tab.click("Time")
  tab.click("One by one")
  tab.click("Copy the honest table")
  expect (tab.copied() else "").lines() == [
    "Time / Drink\tTea\tCoffee\tTotal",
    "Dawn\t11%\t30%\t41%",
    "Noon\t20%\t33%\t53%",
    "Dusk\t6%\t0%\t6%",
    "Total\t37%\t63%\t100%",
    "Percentages of everyone. 1,000 people answered. Figures are rounded down or up so that they add up.",
  ]
}

test "the saved file has the same table, and no formula for a spreadsheet to run" {
  tab = open_served("Q;=1+1;No, thanks\nCafé;1;2")
  tab.click("Save it as CSV")
  expect tab.downloads()[0].text()
    == "\u{feff}\"Q\",\"'=1+1\",\"No, thanks\",\"Total\"\r\nCafé,33%,67%,100%\r\nTotal,33%,67%,100%\r\n{source("everyone", "3 people")}\r\n"
}

fn source(base: Str, people: Str) -> Text {
  "Percentages of {base}. {people} answered. Figures are rounded down or up so that they add up."
}

// The honest table on the page, if it's also what's handed over while another version is shown.
fn as_printed(tab: BrowserTab) -> List<List<Text>> {
  people = tab.texts(css("aside h2"))[0].cut_text(", 100 sprinkles").0
  (headings, names) = (tab.texts(css("thead th")), tab.texts(css("tbody b")))
  figures = tab.texts(css(".entry")).chunks(headings.size - 1).map(line => line.list())
  shown = [headings] + List.filled_by(names.size, at => [names[at]] + figures[at])
  tab.click("Counts")
  expect handed_over(tab) == shown + [[source("everyone", people)]]
  shown
}

// Each figure's name and number, in the counter's words.
fn read_out(table: [List<Text>], is_by_rows: Bool) -> List<Text> {
  var found = List<Text>()
  for line in table[1..] {
    for at in 1..line.size {
      both = if is_by_rows { [line[0], table[0][at]] } else { [table[0][at], line[0]] }
      names = both.filter(name => name != "Total")
      found.push("{if names.is_empty() { "Everyone" } else { names.join(" · ") }}: {line[at]}")
    }
  }

  found.sorted()
}

fn on_counter(tab: BrowserTab) -> List<Text> {
  List
    .filled_by(tab.count(css(".label")), at => {
      tab.attribute(css(".label:nth-of-type({at + 1})"), "aria-label") else ""
    })
    .sorted()
}

// In print, a figure is only 0% if nobody is in it.
fn fit_to_print(poll: Poll, figures: [Text]) -> List<Text> {
  empty = poll.figures().filter(it => poll.people(it) == 0).map(it => "{words.name(poll, it)}: 0%")
  figures.map(it => if empty.has(it) { it } else { it.replace(": 0%", ": <1%") }).sorted()
}

test "what's shown, copied and saved has the counter's figures, by name" (
  drawn: MediumPoll,
  draws: [u8; 3],
  form: SavedForm,
  is_by_rows: Bool,
) {
  poll = drawn.poll()
  tab = open_saved(poll, as_choices(drawn_figures(poll, draws)), form: form)
  tab.click(css(".grouping button", text: if is_by_rows { "Row" } else { "Column" }))
  table = as_printed(tab)
  expect table[0][0] == if is_by_rows { "Row / Column" } else { "Column / Row" }
  expect read_out(table, is_by_rows) == fit_to_print(poll, on_counter(tab))
}

test "the largest table is copied and saved in full" {
  set_time_limit(120s)
  poll = scattered(30, 30, :billions, 1)
  served = Sharing(poll)
  figures = poll.figures().map(it => "{words.name(poll, it)}: {served.sprinkles(it)}%")
  expect read_out(as_printed(open_saved(poll)), true) == fit_to_print(poll, figures)
}

test "awkward names are copied and saved as they are on the counter" {
  tab = open_served(
    "|Q|=1+1|No, thanks|5\" ring|-ish|\n|\"Café\"|1|2|3|5|\n|'90s; @home|8|13|21|34|"
  )
  is_by_rows = each(true, false)
  tab.click(if is_by_rows { "Q" } else { "Column" })
  expect read_out(as_printed(tab), is_by_rows) == on_counter(tab)
  expect on_counter(tab).has("\"Café\" · 5\" ring: 4%")
}

test "the corner has only the questions that were named" {
  (corner, by_rows, by_columns) = each(
    ("Age", "Age", "Age"),
    ("/ Flavor", "Flavor", "Flavor"),
    ("", "", ""),
    ("Age / Column", "Age / Column", "Column / Age"),
  )
  tab = open_served("{corner},Glazed,Jam\nYoung,10,20\nOld,5,6")
  is_by_rows = each(true, false)
  tab.click(css(".grouping button:{if is_by_rows { "first" } else { "last" }}-child"))
  expect as_printed(tab)[0][0] == if is_by_rows { by_rows } else { by_columns }
}

test "a cell that's rounded to 0 is told from an empty one, in print and on the counter" {
  tab = open_served("Age,Glazed,Jam,Plain\nYoung,1,0,299\nOld,50,70,80")
  expect as_printed(tab)[1] == ["Young", "<1%", "0%", "60%", "60%"]
  tab.click("One by one")
  expect entries(tab).starts_with("0% 0% 60% 60% ")
  expect tab.count(css(".icing")) == 5 and tab.count(css("{doughnut(0, 1)} .icing")) == 0
}

test "so is a total" {
  tab = open_served("1,0,0\n0,0,999")
  expect entries(tab) == "<1% 0% 0% <1% 0% 0% 100% 100% <1% 0% 100% 100%"
}

test "pointing at an entry explains it on the ticket" {
  tab = open_served(drinks)
  tab.hover(css(".entry", text: "21%"))
  expect tab.texts(css("aside h2")) == ["Tea · Noon"]
}

test "but not in a narrow window, where the ticket is above the table and would move it" {
  (width, heading) = each((800, "1,000 people, 100 sprinkles"), (1300, "Tea · Noon"))
  tab = open_served(drinks)
  tab.resize(width, 2000)
  box = tab.bounding_box(entry(0, 1))
  tab.point_at(css("html"), box.x + box.width / 2.0, box.y + box.height / 2.0)
  expect tab.texts(css("aside h2")) == [heading]
}

test "the example in README.md runs as it's shown there" {
  tab = open_tab("/")
  tab.click("Paste your counts")
  tab.paste("Counts", "Age / Flavor,Glazed,Jam,Cocoa\nYoung,14,22,9\nOld,25,8,13")
  expect tab.texts(css("#outcome p")) == ["91 people, in 2 rows and 3 columns."]
  tab.click("Serve the doughnuts")
  expect tab.texts(css("aside h2")) == ["91 people, 100 sprinkles"]
  expect tab.texts(css("dd.ordinary b"))[0] == "99"
  expect handed_lines(tab) == [
    "Age / Flavor|Glazed|Jam|Cocoa|Total",
    "Young|15%|24%|10%|49%",
    "Old|28%|9%|14%|51%",
    "Total|43%|33%|24%|100%",
    source("everyone", "91 people"),
  ]
  tab.click("One by one")
  expect tab.texts(entry(1, 0)) == ["27%"]
}
