// Reads what the page has drawn, for page tests to compare with their own answers.
import test_tabs { BrowserTab, css }

pub fn doughnut(row: Int, column: Int) -> Text {
  ".doughnut[data-row='{row}'][data-column='{column}']"
}

// The number or the tag that a figure has on the counter.
pub fn label(name: Str) -> Text { css(".label[aria-label^='{name}:']") }

// Counts the sprinkles that are drawn on each cell's doughnut.
pub fn sprinkles(tab: BrowserTab, height: Int, width: Int) -> List<List<Int>> {
  List.filled_by(height, row => {
    List.filled_by(width, column => tab.count(css("{doughnut(row, column)} .sprinkle")))
  })
}

// Where an element is, by the translation that its transform starts with.
pub fn position(tab: BrowserTab, target: Str) -> (Int, Int) {
  transform = tab.attribute(target, "transform") else panic("it has a transform")
  numbers = transform.cut(')').0.replace("translate(", "").words().list()
  (rounded(numbers[0]), rounded(numbers[1]))
}

fn rounded(number: Str) -> Int {
  (number.to_float() else panic("it's a number")).round().to_int_clamped(-9999, 9999)
}
