import test_tabs { css, open_tab }
import ../reading_back { label, marked }

with test_tabs

test "pointing at anything marks every figure that was rounded up" {
  tab = open_tab("/")
  expect marked(tab, ".rounded-up").is_empty()
  tab.hover(label("Everyone"))
  expect marked(tab, ".rounded-up") == [
    "Under 25 · Pistachio", "Under 25 · Blueberry",
    "25 to 44 · Glazed", "25 to 44 · Blueberry",
    "45 to 64 · Glazed", "45 to 64 · Chocolate", "45 to 64 · Strawberry",
    "65 and up · Glazed", "65 and up · Strawberry",
    "Under 25", "45 to 64", "Glazed", "Strawberry", "Blueberry",
  ]
  tab.hover(css("h1"))
  expect marked(tab, ".rounded-up").is_empty()
}
