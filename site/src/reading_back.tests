// Reads what the page has drawn, for page tests to compare with their own answers.
import csv
import test_tabs { BoundingBox, BrowserTab, css, open_blank_tab, open_tab }
import extra/data_table/clipboard_text
import ./choice { Choice }
import ./poll { Poll }
import ./saved_forms { SavedForm }

pub fn serve(tab: BrowserTab, counts: Str) {
  tab.click("Paste your counts")
  tab.paste("Counts", counts)
  tab.click("Serve the doughnuts")
}

// Opens the page, serves the counts if there are any, and ticks the boxes of these questions.
pub fn open_served(counts: Str, ticked: [Str] = []) -> BrowserTab {
  tab = open_tab("/")
  tab.set_frame_rate(4)
  if not counts.is_empty() { serve(tab, counts) }
  for question in ticked { tab.click(box(question)) }
  tab
}

// Opens the page with the switch at "Each group", and the readers' poll unless counts are given.
pub fn open_groups(counts: Str = "") -> BrowserTab {
  tab = open_served(counts)
  tab.click("Each group")
  tab
}

pub fn open_on_phone(counts: Str) -> BrowserTab {
  tab = open_blank_tab()
  tab.add_touch_screen()
  tab.resize(390, 740)
  tab.visit("/")
  tab.tap("Paste your counts")
  tab.paste("Counts", counts)
  tab.tap("Serve the doughnuts")
  tab
}

pub fn choose(tab: BrowserTab, name: Str) {
  tab.click(label(name))
  tab.click(css("aside .primary"))
}

// Her list of choices. It's only drawn under the receipt, and would seem empty while that's away.
pub fn listed(tab: BrowserTab) -> List<Text> {
  expect tab.count(css("aside .promise")) == 1
  tab.texts(css(".choices li"))
}

pub fn box(question: Str) -> Text { "Gather small answers in {question}" }

// Opens the page as someone would find it who had served this poll and made these choices, on
// today's page or on the oldest.
pub fn open_saved(poll: Poll, choices: [Choice] = [], form: SavedForm = :todays) -> BrowserTab {
  tab = open_tab("/")
  tab.store(:local, "order", form.write(poll, choices))
  tab.set_frame_rate(4)
  tab
}

pub fn doughnut(row: Int, column: Int) -> Text {
  ".doughnut[data-row='{row}'][data-column='{column}']"
}

// The number or the tag that a figure has on the counter.
pub fn label(name: Str) -> Text { css(".label[aria-label^='{name}:']") }

// Counts the sprinkles that are drawn on each cell's doughnut.
pub fn sprinkles(tab: BrowserTab, height: Int, width: Int) -> List<List<Int>> {
  List.filled_by(height, row => {
    List.filled_by(width, column => tab.count(css("{doughnut(row, column)} .sprinkle")))
  })
}

// Where an element is, by the translation that its transform starts with.
pub fn position(tab: BrowserTab, target: Str) -> (Int, Int) {
  transform = tab.attribute(target, "transform") else panic("it has a transform")
  point(transform.cut(')').0.replace("translate(", ""))
}

pub fn is_inside(box: BoundingBox, frame: BoundingBox) -> Bool {
  frame.x <= box.x
    and box.x + box.width <= frame.x + frame.width
    and frame.y <= box.y
    and box.y + box.height <= frame.y + frame.height
}

pub fn point(pair: Str) -> (Int, Int) {
  numbers = pair.words().list()
  (rounded(numbers[0]), rounded(numbers[1]))
}

fn rounded(number: Str) -> Int {
  (number.to_float() else panic("it's a number")).round().to_int_clamped(-9999, 9999)
}

// The name of the figure whose label is nearest to a point.
pub fn name_near(tab: BrowserTab, point: (Int, Int)) -> Text {
  labels = List.filled_by(tab.count(css(".label")), at => css(".label:nth-of-type({at + 1})"))
  nearest = labels.min_by(target => {
    (x, y) = position(tab, target)
    (x - point.0).pow(2) + (y - point.1).pow(2)
  })

  (tab.attribute(nearest else panic("there are labels"), "aria-label") else "").cut(':').0
}

// The figures that the marks in a group are drawn on.
pub fn marked(tab: BrowserTab, group: Str) -> List<Text> {
  List.filled_by(tab.count(css("{group} > g")), at => {
    name_near(tab, position(tab, css("{group} > g:nth-of-type({at + 1})")))
  })
}

// The newsletter's table, with a line of text for each of its own.
pub fn table_lines(tab: BrowserTab) -> List<Text> {
  (names, entries) = (tab.texts(css("tbody b")), tab.texts(css(".entry")))
  figures = entries.chunks(entries.size / names.size).map(line => line.join(" "))
  List.filled_by(names.size, at => "{names[at]}: {figures[at]}")
}

// A figure in the newsletter's table. Its line and its place there are counted from 0.
pub fn entry(line: Int, place: Int) -> Text {
  css("tbody tr:nth-child({line + 1}) > :nth-child({place + 2}) .entry")
}

pub fn choose_entry(tab: BrowserTab, line: Int, place: Int) {
  tab.click(entry(line, place))
  tab.click(css("aside .primary"))
}

// Copies and saves the table, and returns it if a spreadsheet would read the same from both.
pub fn handed_over(tab: BrowserTab) -> List<List<Text>> {
  tab.click("Copy the honest table")
  tab.click("Save it as CSV")
  table = clipboard_text.read(tab.copied() else "")
  expect saved_file(tab).map(line => line.map(it => csv.unescape_formula(it))) == table
  table
}

// The same table in lines such as "Old|5%|5%", if nothing in it was quoted or escaped.
pub fn handed_lines(tab: BrowserTab) -> List<Text> {
  table = handed_over(tab)
  expect (tab.copied() else "").lines().map(line => Text(line))
    == table.map(line => line.join("\t"))
  expect saved_file(tab) == table
  table.map(line => line.join("|"))
}

fn saved_file(tab: BrowserTab) -> List<List<Text>> {
  csv.rows((tab.downloads().last() else panic("a file was saved")).text(), ',')
}
