import test_tabs { css, open_blank_tab, open_tab, wait }
import ./reading_back { doughnut, label, open_served, position, sprinkles }

with test_tabs

// The readers' poll has 321 honest roundings. Trying them all shows that this is the closest.
const flavors: List<List<Int>> = [
  [5, 7, 8, 1, 4],
  [6, 9, 5, 5, 3],
  [8, 7, 4, 6, 2],
  [10, 3, 1, 6, 0],
]

test "the page opens with a hundred sprinkles, and numbers that match them" {
  tab = open_tab("/")
  expect tab.count(css(".sprinkle")) == 100
  expect sprinkles(tab, 4, 5) == flavors
  expect tab.texts(css(".in-hole")) == flavors.flat_map(row => row.map(count => "{count}"))
  expect tab.texts(css(".counter .total"))
    == ["25%", "28%", "27%", "20%", "29%", "26%", "18%", "18%", "9%", "100%"]
}

test "regrouping moves the doughnuts, and no sprinkle leaves its own at any moment" {
  tab = open_tab("/")
  tab.set_frame_rate(10)
  young_strawberry = css(doughnut(0, 2))
  expect position(tab, young_strawberry).1 == position(tab, label("Under 25")).1
  expect position(tab, young_strawberry).0 == position(tab, label("Strawberry")).0
  tab.click("Flavor")
  var has_flipped = false
  for _ in 0..14 {
    wait(200ms)
    expect sprinkles(tab, 4, 5) == flavors
    if tab.count(css(".upside-down")) > 0 { has_flipped = true }
  }

  expect has_flipped and tab.count(css(".tray")) == 5 and tab.count(css(".frying")) == 0
  expect position(tab, young_strawberry).1 == position(tab, label("Strawberry")).1
  expect position(tab, young_strawberry).0 == position(tab, label("Under 25")).0
}

test "a change of mind in the fryer sends the doughnuts back" {
  tab = open_tab("/")
  tab.set_frame_rate(10)
  seat = position(tab, css(doughnut(1, 3)))
  tab.double_click("Flavor")
  wait(1500ms)
  expect position(tab, css(doughnut(1, 3))) != seat
  tab.click("Age")
  wait(2s)
  expect position(tab, css(doughnut(1, 3))) == seat
  expect tab.count(css(".tray")) == 4 and tab.attribute("Age", "aria-pressed") == "true"
}

test "someone who wants less motion gets the new trays at once" {
  tab = open_blank_tab()
  tab.set_reduced_motion(true)
  tab.visit("/")
  tab.click("Flavor")
  expect tab.count(css(".tray")) == 5 and tab.count(css(".frying")) == 0
}

test "the keyboard moves among the figures as they're grouped, and can make a trade" {
  tab = open_tab("/")
  tab.set_frame_rate(4)
  tab.click("Flavor")
  wait(4s)
  for key in ["tab", "left", "right", "down", "end"] { tab.press(key) }
  expect tab.texts(css("aside h2")) == ["65 and up · Glazed"]
  expect tab.count(css(".label[tabindex='0']")) == 1
  for key in ["enter", "tab", "tab", "enter"] { tab.press(key) }
  expect tab.texts(css(".choices li")) == ["65 and up · Glazed is 9"]
}

test "on a phone, the page fits, and a tap brings the ticket into view" {
  tab = open_blank_tab()
  tab.add_touch_screen()
  tab.resize(390, 800)
  tab.visit("/")
  expect not tab.overflows_horizontally(css("html"))
  expect not tab.overflows_horizontally(css(".scroller"))
  tab.tap(label("65 and up · Glazed"))
  ticket = tab.bounding_box(css("aside"))
  expect ticket.y + ticket.height <= 801.0
  expect not ticket.overlaps(tab.bounding_box(label("65 and up · Glazed")))
  expect tab.texts(css("aside h2")) == ["65 and up · Glazed"]
  tab.tap("Let go")
  expect tab.texts(css("aside h2")) == ["1,200 people, 100 sprinkles"]
}

// The counts are scattered, so that few cells tie.
fn large_poll(height: Int, width: Int) -> Text {
  rows = List.filled_by(height, row => {
    List.filled_by(width, column => "{(row * 7919 + column * 104_729 + row * column * 613) % 997}")
  })

  rows.map(row => row.join(",")).join("\n")
}

test "the largest polls are served in full, and have their chains" {
  set_time_limit(120s)
  (height, width) = each((30, 30), (30, 2), (1, 30))
  tab = open_served(large_poll(height, width))
  expect tab.count(css(".doughnut")) == height * width and tab.count(css(".sprinkle")) == 100
  expect tab.count(css(".entry")) == (height + 1) * (width + 1)
  expect tab.is_visible("Each tray has 30 doughnuts. Scroll sideways for the rest →")
    == (width == 30)
  tab.hover(label("Row 1 · Column 2"))
  expect tab.count(css(".trades li")) > 0
}

test "whatever is done to the page, it has a hundred sprinkles" {
  set_time_limit(120s)
  tab = open_tab("/")
  tab.set_frame_rate(4)
  for _ in 0..12 {
    tab.run_random_steps(8)
    expect tab.count(css(".sprinkle")) == 100
  }
}

test "a doughnut's icing matches its column's tag, and its sprinkles match its row's" {
  tab = open_tab("/")
  (icing, color) =
    (".label[aria-label^='Strawberry:'] .swatch", ".label[aria-label^='25 to 44:'] [fill]")
  expect tab.attribute(css("{doughnut(1, 2)} .icing"), "fill")
    == tab.attribute(css(icing), "stroke")
  expect tab.attribute(css("{doughnut(1, 2)} g[fill]"), "fill") == tab.attribute(css(color), "fill")
}

test "the fryer has its baskets and controls, and is no taller than the room above the trays" {
  (width, room) = each((1300, 76.0 / 840.0), (390, 50.0 / 370.0))
  tab = open_blank_tab()
  tab.resize(width, 800)
  tab.visit("/")
  expect tab.count(css(".fryer .grip")) == 2 and tab.count(css(".fryer .dial")) == 2
  expect tab.bounding_box(css(".fryer")).height
    <= room * tab.bounding_box(css(".counter")).width + 1.0
}
