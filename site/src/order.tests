// Putting back what a slip has replaced.
import test_tabs { BrowserTab, css, open_tab }
import ./reading_back { choose, label, serve, sprinkles }

with test_tabs

const small_poll = "Age,Glazed,Jam\nYoung,10,20\nOld,5,6"
const closest: List<List<Int>> = [[24, 49], [12, 15]]

fn with_a_choice() -> BrowserTab {
  tab = open_tab("/")
  serve(tab, small_poll)
  expect sprinkles(tab, 2, 2) == closest
  choose(tab, "Young · Glazed")
  expect_her_choice(tab)
  tab
}

fn expect_her_choice(tab: BrowserTab) {
  tab.hover(css("h1"))
  expect sprinkles(tab, 2, 2) == [[25, 48], [12, 15]]
  expect tab.texts(css(".choices li")) == ["Young · Glazed is 25"]
  expect not tab.is_visible("Put it back")
}

test "a poll that an example replaced is put back after a reload, and Undo works on it" {
  tab = with_a_choice()
  serve(tab, Example.tie.text)
  tab.reload()
  expect tab.texts(css(".way-back p")) == ["You had a poll of 41 people, with your choices."]
  tab.click("Put it back")
  expect tab.is_focused(css("aside"))
  expect_her_choice(tab)
  tab.click("Undo")
  expect sprinkles(tab, 2, 2) == closest and not tab.is_visible("Put it back")
}

test "choices that went back to the closest are put back, until she makes a trade" {
  tab = with_a_choice()
  tab.click("Back to the closest")
  expect sprinkles(tab, 2, 2) == closest
  serve(tab, small_poll.replace("Glazed", each("Glazed", "Iced")))
  tab.click("Put it back")
  expect_her_choice(tab)
  tab.click("Back to the closest")
  expect tab.is_visible("Put it back")
  choose(tab, "Old · Jam")
  expect not tab.is_visible("Put it back")
  tab.click("Undo")
  expect not tab.is_visible("Put it back")
}

test "a later slip replaces an earlier one" {
  tab = open_tab("/")
  expect not tab.is_visible("Put it back")
  for text in [small_poll, Example.tie.text, Example.commute.text] { serve(tab, text) }
  expect tab.texts(css(".way-back p")) == ["You had a poll of 60 people."]
  tab.click("Put it back")
  expect tab.count(css(".doughnut")) == 6 and tab.is_visible(label("Night owls · Cocoa"))
  expect not tab.is_visible("Put it back")
}

test "what the page saved before it had the offer still opens, with its choices" {
  tab = open_tab("/")
  saved =
    `{"text":"Age,Glazed,Jam\nYoung,10,20\nOld,5,6","choices":[{"cell":{"row":0,"column":0}}]}`
  tab.store(:local, "order", saved)
  tab.reload()
  expect_her_choice(tab)
}

test "a poll is put back even if the browser won't save it" {
  tab = with_a_choice()
  tab.set_storage_full(true)
  serve(tab, Example.tie.text)
  tab.click("Put it back")
  expect_her_choice(tab)
}
