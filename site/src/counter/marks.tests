import test_tabs { css, open_tab, wait }
import ../reading_back { label, marked, name_near, open_saved, point, position }
import ../samples { SmallPoll, as_choices, drawn_figures }
import ../saved_forms { SavedForm }
import ../words

with test_tabs

test "pointing at anything marks every figure that was rounded up" {
  tab = open_tab("/")
  expect marked(tab, ".rounded-up").is_empty()
  tab.hover(label("Everyone"))
  expect marked(tab, ".rounded-up") == [
    "Under 25 · Glazed", "Under 25 · Chocolate", "Under 25 · Strawberry", "Under 25 · Blueberry",
    "25 to 44 · Pistachio", "45 to 64 · Glazed", "45 to 64 · Chocolate", "45 to 64 · Strawberry",
    "65 and up · Glazed", "65 and up · Pistachio", "Under 25", "45 to 64", "Glazed",
  ]
  tab.hover(css("h1"))
  expect marked(tab, ".rounded-up").is_empty()
}

test "after any choices, the marks are on the numbers that are above the truth" (
  small: SmallPoll,
  draws: [u8; 2],
  form: SavedForm,
) {
  poll = small.poll()
  tab = open_saved(poll, as_choices(drawn_figures(poll, draws)), form: form)
  tab.hover(label("Everyone"))
  numbers = tab.texts(css(".label .number")).map(text => text.replace("%", "").to_int() else 0)
  var above = List<Text>()
  for at, figure in poll.figures() {
    if numbers[at] * poll.total() > 100 * poll.people(figure) {
      above.push(words.name(poll, figure))
    }
  }

  expect marked(tab, ".rounded-up") == above and tab.count(css(".entry.up")) == above.size
}

test "a chain is drawn on the right doughnuts and totals, under either grouping" {
  tab = open_tab("/")
  tab.set_frame_rate(4)
  tab.click(each("Age", "Flavor"))
  wait(4s)
  tab.hover(label("45 to 64 · Blueberry"))
  expect marked(tab, ".changes")
    == ["45 to 64 · Blueberry", "Blueberry", "Glazed", "45 to 64 · Glazed"]
  expect tab.texts(css(".changes > g")) == ["+1", "+1", "−1", "−1"]
  expect name_near(tab, position(tab, css(".arrows .head"))) == "45 to 64 · Blueberry"
  start = (tab.attribute(css(".arrows .shaft"), "d") else "").cut('Q').0.replace("M", "")
  expect name_near(tab, point(start)) == "45 to 64 · Glazed"
  expect tab.count(css(".doughnut:not(.bystander)")) == 2
}

test "a held chain is put away while the doughnuts are in the fryer" {
  tab = open_tab("/")
  tab.set_frame_rate(4)
  tab.click(label("65 and up · Glazed"))
  tab.click("Flavor")
  wait(1s)
  expect tab.count(css(".arrows .head")) == 0
  wait(3s)
  expect tab.texts(css(".arrows .order")) == ["1", "2", "3"]
}
