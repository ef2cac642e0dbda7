import test_tabs { BrowserTab, css, open_tab }
import ../reading_back { label, serve, sprinkles }

with test_tabs

fn choose(tab: BrowserTab, name: Str) {
  tab.click(label(name))
  tab.click(css("aside .primary"))
}

const closest: List<List<Int>> = [
  [5, 7, 8, 1, 4],
  [6, 9, 5, 5, 3],
  [8, 7, 4, 6, 2],
  [10, 3, 1, 6, 0],
]

const traded: List<List<Int>> = [[5, 7, 7, 2, 4], [7, 9, 5, 4, 3], [8, 7, 4, 6, 2], [9, 3, 2, 6, 0]]

test "the trades that were shown are made, saved, and can be undone" {
  tab = open_tab("/")
  tab.hover(label("65 and up · Glazed"))
  expect not tab.is_visible("Make these trades")
  tab.click(label("65 and up · Glazed"))
  tab.click("Make these trades")
  expect sprinkles(tab, 4, 5) == traded and tab.is_focused(css("aside"))
  tab.reload()
  expect sprinkles(tab, 4, 5) == traded
  expect tab.texts(css(".choices li")) == ["65 and up · Glazed is 9"]
  expect tab.is_visible(
    "In all, that's 0.66… points further from the truth than the closest table."
  )
  tab.click("Undo")
  expect sprinkles(tab, 4, 5) == closest
  expect tab.is_visible("No honest table is closer to the truth than this one.")
}

test "a later chain goes round an earlier choice" {
  tab = open_tab("/")
  choose(tab, "65 and up · Glazed")
  tab.click(label("25 to 44 · Glazed"))
  expect tab.texts(css(".trades .change")).all(line => not line.contains("65 and up · Glazed"))
  tab.click(css("aside .primary"))
  expect tab.texts(css(".choices li")) == ["65 and up · Glazed is 9", "25 to 44 · Glazed is 6"]
  tab.click("Undo")
  expect sprinkles(tab, 4, 5) == traded
  choose(tab, "65 and up")
  tab.click("Back to the closest")
  expect sprinkles(tab, 4, 5) == closest
}

test "a chain that has to reverse an earlier choice says so" {
  tab = open_tab("/")
  serve(tab, ",Yes,No\nAll,104,896")
  choose(tab, "Yes")
  expect sprinkles(tab, 1, 2) == [[11, 89]]
  tab.click(label("No"))
  expect tab.texts(css(".price, .caution")) == [
    "In all, the figures would be 0.8 points closer to the truth.",
    "This would reverse your choice for Yes.",
  ]
  tab.click("Make this trade")
  expect tab.texts(css(".choices li")) == ["No is 90"]
}

test "a tie is called a tie" {
  tab = open_tab("/")
  serve(tab, ",A,B,C\nX,1,1,1")
  tab.hover(label("X · B"))
  expect tab.texts(css(".price")) == ["It's a tie: the table would be just as close to the truth."]
}

test "new counts start from their own closest table" {
  tab = open_tab("/")
  choose(tab, "Under 25 · Glazed")
  serve(tab, ",Yes,No\nAll,104,896")
  expect sprinkles(tab, 1, 2) == [[10, 90]] and tab.count(css(".choices li")) == 0
}

test "choices made in two tabs are both kept" {
  (tab, other) = (open_tab("/"), open_tab("/"))
  tab.click(label("65 and up · Glazed"))
  other.click(label("45 to 64 · Blueberry"))
  tab.click(css("aside .primary"))
  other.click(css("aside .primary"))
  expect tab.texts(css(".choices li")) == ["65 and up · Glazed is 9", "45 to 64 · Blueberry is 3"]
  expect sprinkles(tab, 4, 5) == sprinkles(other, 4, 5)
}

test "serving the same counts again keeps the choices" {
  tab = open_tab("/")
  choose(tab, "65 and up · Glazed")
  tab.click("Paste your counts")
  tab.click("What's on the counter")
  tab.click("Serve the doughnuts")
  expect sprinkles(tab, 4, 5) == traded
}
