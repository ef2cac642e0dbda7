// Looking at a group's shares, and trading among them.
import test_tabs { BrowserTab, css, open_blank_tab, open_tab }
import ../examples { Example }
import ../reading_back {
  choose, choose_entry, entry, listed, open_groups, serve, sprinkles, table_lines,
}

with test_tabs

fn said(tab: BrowserTab) -> List<Text> {
  tab.texts(css("aside :is(h2, .share, .verdict, h3, .change, .price, .caution)"))
}

test "a share shows its people, its true value and its one trade, and nothing on the counter" {
  tab = open_groups()
  tab.hover(entry(0, 0))
  expect said(tab) == [
    "Glazed within Under 25",
    "58 of 297 people is 19.52…%",
    "Rounded down to 19%.",
    "To make it 20 instead: 1 trade",
    "From Chocolate 28 → 27",
    "to Glazed 19 → 20",
    "In all, this group's shares would be 0.16… points further from the truth.",
  ]
  expect tab.texts(css(".entry.shown")) == ["19%"] and tab.texts(css(".whole.chosen")) == ["19"]
  expect tab.count(css(".marks, .bystander")) == 0 and not tab.is_visible("Make this trade")
  tab.hover(entry(0, 2))
  expect tab.texts(css(".change")) == ["From Strawberry 31 → 30", "to Glazed 19 → 20"]
}

test "her trades pass over each other, move no sprinkle, and outlast regrouping and a slip" {
  tab = open_groups()
  served = sprinkles(tab, 4, 5)
  choose_entry(tab, 0, 0)
  expect table_lines(tab)[0] == "Under 25: 20% 27% 31% 7% 15% 100% 297"
  expect listed(tab) == ["Glazed is 20% of Under 25"] and tab.is_focused(css("aside"))
  choose_entry(tab, 0, 1)
  expect sprinkles(tab, 4, 5) == served and served[0] == [5, 7, 8, 1, 4]
  tab.click("Flavor")
  expect table_lines(tab)[0] == "Glazed: 17% 22% 27% 34% 100% 344" and listed(tab).size == 2
  tab.click("Age")
  expect table_lines(tab)[0] == "Under 25: 20% 28% 31% 6% 15% 100% 297"
  expect listed(tab) == ["Glazed is 20% of Under 25", "Chocolate is 28% of Under 25"]
  tab.click("Undo")
  groups = table_lines(tab)[..4].list()
  expect groups[0] == "Under 25: 20% 27% 31% 7% 15% 100% 297"

  choose(tab, "Blueberry")
  traded = groups + ["Everyone: 28% 26% 18% 18% 10% 100% 1,200"]
  expect table_lines(tab) == traded
  serve(tab, Example.tie.text)
  tab.reload()
  tab.click("Put it back")
  tab.click("Each group")
  expect table_lines(tab) == traded
  expect listed(tab) == ["Glazed is 20% of Under 25", "Blueberry is 10"]
  tab.click("Undo")
  expect table_lines(tab) == groups + ["Everyone: 29% 26% 18% 18% 9% 100% 1,200"]
  tab.click("Back to the closest")
  expect table_lines(tab)[0] == "Under 25: 19% 28% 31% 7% 15% 100% 297" and listed(tab) == []
  tab.click("Put it back")
  expect listed(tab) == ["Glazed is 20% of Under 25"]
}

test "a line with the counter's totals offers the counter's chain" {
  tab = open_groups(Example.tie.text)
  expect table_lines(tab).all(line => line.contains(": 34% 33% 33% 100% "))
  tab.hover(reading_back.label("Cocoa"))
  on_counter = said(tab)
  tab.click(entry(each(0..3), 1))
  expect said(tab) == on_counter and tab.count(css(".entry.shown")) == 3
  tab.click("Make this trade")
  expect table_lines(tab).all(line => line.contains(": 33% 34% 33% 100% "))
  expect tab.texts(css(".counter .total"))[2..5] == ["33%", "34%", "33%"]
  expect listed(tab) == ["Cocoa is 34"]
  tab.click("Drink")
  expect table_lines(tab) == [
    "Latte*: 50% 50% 100% 20",
    "Cocoa*: 50% 50% 100% 20",
    "Rose tea*: 50% 50% 100% 20",
    "Everyone: 50% 50% 100% 60",
  ]
  for line in 0..4 {
    tab.click(entry(line, line % 2))
    expect tab.is_visible("Let go") and tab.count(css("aside .primary, .trades")) == 0
  }
}

test "a whole share has no trade, and a trade says which choice it would reverse" {
  tab = open_groups("Age,Glazed,Jam,Plain\nYoung,10,10,10\nOld,1,3,4\nKids,0,0,0")
  tab.click(entry(1, 2))
  expect said(tab) == [
    "Plain within Old",
    "4 of 8 people is 50%",
    "Exactly 50%. There's nothing to round, so no trade can change it.",
  ]
  expect tab.count(css("aside .primary, .ruler")) == 0
  tab.click(entry(2, 0))
  expect said(tab) == ["Glazed within Kids", "Nobody is in this group, so it has no shares."]
  choose_entry(tab, 1, 0)
  expect table_lines(tab)[1] == "Old*: 13% 37% 50% 100% 8"
  tab.click(entry(1, 1))
  expect tab.texts(css(".price, .caution")) == [
    "It's a tie: this group's line would be just as close to the truth.",
    "This would reverse your choice for Glazed within Old.",
  ]
  tab.click("Make this trade")
  expect listed(tab) == ["Jam is 38% of Old"]
}

test "a share that's rounded down to 0 is never called 0%" {
  tab = open_groups("Age,Glazed,Jam\nYoung,2,298\nOld,5,6")
  choose_entry(tab, 0, 0)
  expect listed(tab) == ["Glazed is <1% of Young"]
  tab.hover(entry(0, 0))
  expect tab.texts(css(".verdict")) == ["Rounded down to 0, and written <1%."]
}

test "trades in two tabs both stand, and a held share's trade passes over the other tab's" {
  (tab, other) = (open_groups(), open_tab("/"))
  other.click("Each group")
  tab.click(entry(0, 0))
  other.click(entry(0, 4))
  tab.click("Make this trade")
  expect other.texts(css(".change")) == ["From Pistachio 7 → 6", "to Blueberry 15 → 16"]
  other.click("Make this trade")
  for either in [tab, other] {
    expect listed(either) == ["Glazed is 20% of Under 25", "Blueberry is 16% of Under 25"]
    expect table_lines(either)[0] == "Under 25: 20% 27% 31% 6% 16% 100% 297"
  }
}

test "serving again keeps a choice within a group, or warns that it won't" {
  tab = open_groups("Age,Glazde,Jam\nYoung,10,20\nOld,5,6")
  choose_entry(tab, 0, 0)
  serve(tab, "Age,Glazed,Jam\nYoung,10,20\nOld,5,6")
  expect listed(tab) == ["Glazed is 34% of Young"]
  tab.paste(css("h1"), "Age,Glazed,Jam\nYoung,10,21\nOld,5,6")
  expect tab.has_text(css("#outcome"), "clears your choices")
  tab.click("Serve the doughnuts")
  expect listed(tab) == []
}

test "a cell's two shares are told apart, even if its answers have the same name" {
  tab = open_groups("Member / Likes jam,Yes,No\nYes,10,20\nNo,5,6")
  choose_entry(tab, 0, 0)
  tab.click("Likes jam")
  choose_entry(tab, 0, 0)
  expect listed(tab)
    == ["Yes (Likes jam) is 34% of Yes (Member)", "Yes (Member) is 66% of Yes (Likes jam)"]
}

test "a share that's held is let go when it leaves the table" {
  tab = open_groups()
  tab.click(entry(0, 0))
  tab.hover(css("h1"))
  expect tab.is_visible("Make this trade")
  tab.click(each("Flavor", "Everyone"))
  expect tab.texts(css("aside h2")) == ["1,200 people, 100 sprinkles"]
}

test "the keyboard moves among the shares, and can make a trade" {
  tab = open_groups()
  tab.focus("Honest")

  // The versions' panel and the table's frame come first.
  for key in ["tab", "tab", "tab", "up", "down", "end", "left"] { tab.press(key) }
  expect tab.texts(css("aside h2")) == ["Pistachio within 25 to 44"]
  expect tab.count(css(".entry[tabindex='0']")) == 1
  for key in [each("enter", "space"), "tab", "tab", "enter"] { tab.press(key) }
  expect listed(tab) == ["Pistachio is 16% of 25 to 44"] and tab.is_focused(css("aside"))
  serve(tab, Example.tie.text)
  expect tab.count(css(".entry[tabindex='0']")) == 1
}

test "on a phone, a tap brings a share's trade into view, and hides neither it nor the share" {
  tab = open_blank_tab()
  tab.add_touch_screen()
  tab.resize(390, 800)
  tab.visit("/")
  tab.tap("Each group")
  (line, choice) = each((0, "Glazed is 20% of Under 25"), (4, "Glazed is 28"))
  tab.tap(entry(line, 0))
  ticket = tab.bounding_box(css(".for-groups"))
  expect ticket.y >= 0.0 and ticket.y + ticket.height <= 801.0
  expect not ticket.overlaps(tab.bounding_box(entry(line, 0)))
  expect not tab.overflows_horizontally(css("html"))
  tab.tap(entry(line, 0))
  expect tab.count(css(".for-groups")) == 0
  tab.tap(entry(line, 0))
  tab.tap(css("aside .primary"))
  expect listed(tab) == [choice]
}

test "in a narrow window, the table stays still while a share is pointed at" {
  tab = open_blank_tab()
  tab.resize(800, 700)
  tab.visit("/")
  tab.click("Each group")
  tab.hover(entry(4, 6))
  before = (tab.bounding_box(css("main")), tab.bounding_box(css("tbody")))
  for place, name in ["Glazed", "Chocolate"] {
    tab.hover(entry(4, place))
    expect tab.texts(css(".for-groups h2")) == [name]
    expect (tab.bounding_box(css("main")), tab.bounding_box(css("tbody"))) == before
  }
}

test "the arrow keys keep a share clear of the ticket, and of the names beside a wide table" {
  tab = open_blank_tab()
  tab.resize(390, 700)
  tab.visit("/")
  tab.click("Each group")
  tab.focus(entry(0, 0))
  for key in ["down", "down", "down", "down", "end", "left", "left", "left", "left"] {
    tab.press(key)
    share = tab.bounding_box(css(".entry:focus"))
    expect not share.overlaps(tab.bounding_box(css(".for-groups")))
    expect not share.overlaps(tab.bounding_box(css("tbody tr:last-child > :first-child")))
  }
}

test "rounding her own share back is warned of, and Undo brings her first number back" {
  tab = open_groups("Age / Flavor,Glazed,Jam\nYoung,10,20\nOld,5,6")
  tab.click("Flavor")
  expect table_lines(tab)[1] == "Jam*: 77% 23% 100% 26"
  choose_entry(tab, 1, 0)
  tab.click(entry(1, 0))
  expect tab.texts(css(".caution")) == ["This would reverse your choice for Young within Jam."]
  tab.click("Make this trade")
  expect listed(tab) == ["Young is 77% of Jam"]
  tab.click("Undo")
  expect listed(tab) == ["Young is 76% of Jam"] and table_lines(tab)[1] == "Jam*: 76% 24% 100% 26"
}
