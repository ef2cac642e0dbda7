import test_tabs { css, open_tab }
import ../reading_back { label, open_served }

with test_tabs

test "the receipt sets ordinary rounding beside the honest sums" {
  tab = open_tab("/")
  expect tab.texts(css("aside h2")) == ["1,200 people, 100 sprinkles"]
  expect tab.texts(css("dd.ordinary b")) == ["101", "101", "100", "3"]
  expect tab.texts(css("dd.honest b")) == ["100", "100", "100", "0"]
}

test "pointing at a figure tells its true percentage, and how it was rounded" {
  tab = open_tab("/")
  (name, share, verdict, ends) = each(
    ("Under 25 · Pistachio", "20 of 1,200 people is 1.66…%", "Rounded down to 1 sprinkle.", "1 2"),
    ("45 to 64", "321 of 1,200 people is 26.75%", "Rounded up to 27 sprinkles.", "26 27"),
  )
  tab.hover(label(name))
  expect tab.texts(css("aside h2, .share, .verdict")) == [name, share, verdict]
  expect tab.texts(css(".whole")).join(" ") == ends
  expect verdict.contains(" {tab.texts(css(".whole.chosen"))[0]} ")
}

test "an empty cell and a whole percentage say why they can't change" {
  tab = open_tab("/")
  tab.hover(label("65 and up · Blueberry"))
  expect tab.texts(css(".verdict")) == ["Nobody is here, so it never gets a sprinkle."]
  tab.hover(label("Pistachio"))
  expect tab.texts(css(".verdict"))
    == ["Exactly 18 sprinkles. There's nothing to round, so no trade can change it."]
  expect tab.count(css(".ruler")) == 0
}

test "a click holds a figure until it's clicked again, or Escape is pressed" {
  tab = open_tab("/")
  tab.click(label("Glazed"))
  tab.hover(label("Chocolate"))
  expect tab.texts(css("aside h2")) == ["Chocolate"]
  tab.hover(css("h1"))
  expect tab.texts(css("aside h2")) == ["Glazed"]
  if each(true, false) { tab.click(label("Glazed")) } else { tab.press("escape") }
  tab.hover(css("h1"))
  expect tab.texts(css("aside h2")) == ["1,200 people, 100 sprinkles"]
}

test "the ruler puts 26.75 three quarters of the way from 26 to 27" {
  tab = open_tab("/")
  tab.hover(label("45 to 64"))
  expect tab.attribute(css(".truth"), "cx")?.to_float() == 44.0 + 212.0 * 0.75
}

test "the receipt marks a sum that's too small, as well as one that's too large" {
  tab = open_served("1,1,1\n1,1,1")
  expect tab.texts(css("dd.ordinary b")) == ["102", "100", "99", "5"]
  expect tab.texts(css("dd.wrong b")) == ["102", "99", "5"]
}
