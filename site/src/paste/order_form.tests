import test_tabs { css, open_tab }
import ../reading_back { label, open_served, serve, sprinkles }

with test_tabs

const pets = "Home / Pet\tCat\tDog\tTotal\nFlat\t5\t1\t6\nHouse\t0\t2\t2\nBoat\t1\t0\t1"
const pet_sprinkles: List<List<Int>> = [[56, 11], [0, 22], [11, 0]]

test "pasted counts are served, and are still there after a reload" {
  tab = open_tab("/")
  tab.click("Paste your counts")
  tab.type("Counts", pets)
  expect tab.texts(css("#outcome p")) == [
    "9 people, in 3 rows and 2 columns.",
    "The column “Total” is left out, since totals are worked out afresh.",
  ]
  tab.click("Serve the doughnuts")
  expect sprinkles(tab, 3, 2) == pet_sprinkles and tab.count(css(".sprinkle")) == 100
  expect tab.texts(css(".grouping button")) == ["Home", "Pet"]
  expect tab.texts(css(".summary"))
    == ["You're in luck: this poll adds up even if each figure is rounded by itself."]
  tab.reload()
  expect sprinkles(tab, 3, 2) == pet_sprinkles
  tab.click("Paste your counts")
  expect tab.value("Counts") == "" and tab.is_focused("Counts")
  tab.click("What's on the counter")
  expect tab.value("Counts") == pets
}

test "that her choices would be cleared is a warning too" {
  tab = open_tab("/")
  tab.click(label("65 and up · Glazed"))
  tab.click("Make these trades")
  tab.paste(css("h1"), pets)
  expect tab.texts(css("#outcome p")) == [
    "9 people, in 3 rows and 2 columns.",
    "Warning: This isn't the poll on the counter, so serving it clears your choices.",
    "The column “Total” is left out, since totals are worked out afresh.",
  ]
  expect tab.count(css("#outcome .ready")) == 0 and not tab.is_disabled("Serve the doughnuts")
}

test "a mistake is named, and can't be served" {
  tab = open_tab("/")
  tab.click("Paste your counts")
  tab.type("Counts", ",Cat,Dog\nFlat,5,12%")
  expect tab.texts(css("#outcome"))
    == ["“Flat” has “12%” under “Dog”. Paste how many people there were, and not their percentage."]
  expect tab.is_disabled("Serve the doughnuts")
  tab.click("Clear")
  expect tab.value("Counts") == "" and tab.is_focused("Counts")
  expect tab.is_disabled("Serve the doughnuts")
}

test "closing the form keeps what was typed, and leaves the counter alone" {
  tab = open_tab("/")
  tab.click("Paste your counts")
  tab.type("Counts", pets)
  tab.press("escape")
  expect tab.count(css("dialog")) == 0 and tab.count(css(".doughnut")) == 20
  tab.click("Paste your counts")
  expect tab.value("Counts") == pets
}

test "pasting anywhere on the page opens the form" {
  tab = open_tab("/")
  tab.paste(label("Glazed"), pets)
  expect tab.value("Counts") == pets
}

test "each example can be served" {
  tab = open_tab("/")
  (title, doughnuts) =
    each(("The readers' poll", 20), ("A six-way tie", 6), ("Getting to work", 30))
  tab.click("Paste your counts")
  tab.click(title)
  tab.click("Serve the doughnuts")
  expect tab.count(css(".doughnut")) == doughnuts and tab.count(css(".sprinkle")) == 100
}

test "a poll of one cell has all the sprinkles on one doughnut" {
  tab = open_served("7")
  expect sprinkles(tab, 1, 1) == [[100]]
}

test "a figure that's held is let go when another tab serves a new poll" {
  (tab, other) = (open_tab("/"), open_tab("/"))
  tab.click(label(each("65 and up · Glazed", "Under 25 · Glazed")))
  tab.hover(css("h1"))
  serve(other, pets)
  expect sprinkles(tab, 3, 2) == pet_sprinkles
  expect tab.texts(css("aside h2")) == ["9 people, 100 sprinkles"]
}

test "damaged storage gives the readers' poll" {
  tab = open_tab("/")
  tab.store(:local, "order", each(`{"text":"no counts"}`, "not even JSON"))
  tab.reload()
  expect tab.count(css(".doughnut")) == 20
}

test "counts are served even if the browser won't save them" {
  tab = open_tab("/")
  tab.set_storage_full(true)
  serve(tab, pets)
  expect sprinkles(tab, 3, 2) == pet_sprinkles
}
