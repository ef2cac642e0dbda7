import test_tabs { BrowserTab, css }
import ../reading_back { choose, choose_entry, entry, open_groups }

with test_tabs

const counter_is_closest = "No honest table of sprinkles is closer to the truth than the counter's."

fn said(tab: BrowserTab) -> List<Text> { tab.texts(css(".closeness")) }

// Glazed is 19.528…% of Under 25 and Chocolate 27.609…%, so their trade costs twice the 0.080…
// between those fractions. The under 25s are 26.28…% of Chocolate, and 45 to 64 is 25.64…%.
test "the counter and each group with a choice are compared with their own closest" {
  tab = open_groups()
  expect said(tab) == [counter_is_closest]
  choose_entry(tab, 0, 0)
  under_25 = "Within Under 25, that's 0.16… points further from the truth than the closest shares."
  expect said(tab) == [counter_is_closest, under_25]
  tab.click("Flavor")
  choose_entry(tab, 1, 0)
  tab.click("Everyone")
  tab.click("Age")
  choose(tab, "65 and up · Glazed")
  expect said(tab) == [
    "On the counter, that's 0.66… points further from the truth than the closest table.",
    under_25,
    "Within Chocolate, that's 0.71… points further from the truth than the closest shares.",
  ]
  tab.click("Back to the closest")
  expect said(tab) == ["No honest table is closer to the truth than this one."]
}

test "a tie within a group is as close as any" {
  tab = open_groups("Age,Glazed,Jam,Plain\nYoung,10,10,10\nOld,1,3,4")
  choose_entry(tab, 1, 0)
  choose_entry(tab, 0, 1)
  expect said(tab) == [
    counter_is_closest,
    "Within Old, no honest shares are closer to the truth than these.",
    "Within Young, no honest shares are closer to the truth than these.",
  ]
}

test "beside each group's shares, a chain says that its price is the counter's" {
  tab = open_groups()
  tab.hover(entry(4, 4))
  expect tab.texts(css(".price"))[0].starts_with("In all, the counter's figures would be ")
}
