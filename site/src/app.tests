import test_tabs { css, open_blank_tab, open_tab, wait }
import ./reading_back { doughnut, label, position, sprinkles }

with test_tabs

// The readers' poll has 321 honest roundings. Trying them all shows that this is the closest.
const flavors: List<List<Int>> = [
  [5, 7, 8, 1, 4],
  [6, 9, 5, 5, 3],
  [8, 7, 4, 6, 2],
  [10, 3, 1, 6, 0],
]

test "the page opens with a hundred sprinkles, and numbers that match them" {
  tab = open_tab("/")
  expect tab.count(css(".sprinkle")) == 100
  expect sprinkles(tab, 4, 5) == flavors
  expect tab.texts(css(".in-hole")) == flavors.flat_map(row => row.map(count => "{count}"))
  expect tab.texts(css(".counter .total"))
    == ["25%", "28%", "27%", "20%", "29%", "26%", "18%", "18%", "9%", "100%"]
}

test "regrouping moves the doughnuts, and no sprinkle leaves its own at any moment" {
  tab = open_tab("/")
  tab.set_frame_rate(10)
  young_strawberry = css(doughnut(0, 2))
  expect position(tab, young_strawberry).1 == position(tab, label("Under 25")).1
  expect position(tab, young_strawberry).0 == position(tab, label("Strawberry")).0
  tab.click("Flavor")
  var has_flipped = false
  for _ in 0..14 {
    wait(200ms)
    expect sprinkles(tab, 4, 5) == flavors
    if tab.count(css(".upside-down")) > 0 { has_flipped = true }
  }

  expect has_flipped and tab.count(css(".tray")) == 5 and tab.count(css(".frying")) == 0
  expect position(tab, young_strawberry).1 == position(tab, label("Strawberry")).1
  expect position(tab, young_strawberry).0 == position(tab, label("Under 25")).0
}

test "a change of mind in the fryer sends the doughnuts back" {
  tab = open_tab("/")
  tab.set_frame_rate(10)
  seat = position(tab, css(doughnut(1, 3)))
  tab.double_click("Flavor")
  wait(1500ms)
  expect position(tab, css(doughnut(1, 3))) != seat
  tab.click("Age")
  wait(2s)
  expect position(tab, css(doughnut(1, 3))) == seat
  expect tab.count(css(".tray")) == 4 and tab.attribute("Age", "aria-pressed") == "true"
}

test "someone who wants less motion gets the new trays at once" {
  tab = open_blank_tab()
  tab.set_reduced_motion(true)
  tab.visit("/")
  tab.click("Flavor")
  expect tab.count(css(".tray")) == 5 and tab.count(css(".frying")) == 0
}
