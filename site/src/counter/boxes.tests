import test_tabs { BrowserTab, css, open_tab }
import ../examples { Example }
import ../reading_back {
  box, choose, choose_entry, label, listed, open_served, serve, sprinkles, table_lines,
}
import ../samples { write_ins }

with test_tabs

fn totals(tab: BrowserTab) -> Text { table_lines(tab).last() else "" }

const as_pasted: List<List<Int>> = [[19, 1, 14, 2, 14, 1], [11, 1, 21, 1, 14, 1]]
const gathered: List<List<Int>> = [[19, 14, 14, 4], [11, 21, 14, 3]]

test "a ticked box shows the small answers as Other, and leaves her paste alone" {
  tab = open_served(write_ins)
  expect sprinkles(tab, 2, 6) == as_pasted
  expect tab.is_disabled(box("Age")) and not tab.is_checked(box("Flavor"))
  tab.click(box("Flavor"))
  expect tab.count(css(".doughnut")) == 8 and sprinkles(tab, 2, 4) == gathered
  expect tab.texts(css("thead th"))[1..] == ["Glazed", "Jam", "Cocoa", "Other", "Total"]
  expect totals(tab) == "Total: 30% 35% 28% 7% 100%"
  tab.click("Counts")
  expect table_lines(tab)[..2] == ["Young: 78 59 57 16 210", "Old: 44 87 58 12 201"]
  tab.hover(label("Old · Other"))
  expect tab.texts(css(".share")) == ["12 of 411 people is 2.91…%"]
  tab.click("Paste your counts")
  tab.click("What's on the counter")
  expect tab.value("Counts") == write_ins
}

test "Other is a share of each group, and a group of its own" {
  tab = open_served(write_ins)
  tab.click(box("Flavor"))
  tab.click("Each group")
  expect table_lines(tab) == [
    "Young: 37% 28% 27% 8% 100% 210",
    "Old: 22% 43% 29% 6% 100% 201",
    "Everyone: 30% 35% 28% 7% 100% 411",
  ]
  tab.click("Flavor")
  test_tabs.wait(4s)
  expect tab.count(css(".tray")) == 4 and table_lines(tab)[3] == "Other*: 57% 43% 100% 28"
  choose_entry(tab, 3, 0)
  expect listed(tab) == ["Young is 58% of Other"]
}

test "a choice carries over with its number, and is saved with the box" {
  tab = open_served(write_ins)
  choose(tab, "Glazed")
  expect totals(tab) == "Total: 29% 2% 36% 3% 28% 2% 100%"
  tab.click(box("Flavor"))
  for _ in 0..2 {
    expect totals(tab) == "Total: 29% 36% 28% 7% 100%" and listed(tab) == ["Glazed is 29"]
    expect tab.is_checked(box("Flavor"))
    tab.reload()
  }

  tab.click(box("Flavor"))
  expect totals(tab) == "Total: 29% 2% 36% 3% 28% 2% 100%" and listed(tab) == ["Glazed is 29"]
}

test "a choice about a small answer is off the list until the box is cleared" {
  tab = open_served(write_ins)
  choose(tab, "Young · Maple")
  tab.click(box("Flavor"))
  expect sprinkles(tab, 2, 4) == gathered and listed(tab) == [] and not tab.is_visible("Undo")
  tab.click(box("Flavor"))
  expect sprinkles(tab, 2, 6)[0] == [19, 2, 14, 1, 14, 1] and listed(tab) == ["Young · Maple is 2"]
}

test "another poll clears the boxes, Put it back restores them, and Undo leaves them" {
  tab = open_served(write_ins)
  tab.click(box("Flavor"))
  choose(tab, "Other")
  expect totals(tab) == "Total: 30% 36% 28% 6% 100%"
  serve(tab, Example.flavors.text)
  for question in ["Age", "Flavor"] {
    expect tab.is_disabled(box(question)) and not tab.is_checked(box(question))
  }

  tab.click("Put it back")
  expect tab.is_checked(box("Flavor")) and totals(tab) == "Total: 30% 36% 28% 6% 100%"
  tab.click(each("Undo", "Back to the closest"))
  expect tab.is_checked(box("Flavor")) and totals(tab) == "Total: 30% 35% 28% 7% 100%"
}

test "the same poll leaves a box ticked, and another clears it even if it has small answers" {
  tab = open_served(write_ins)
  tab.click(box("Flavor"))
  choose(tab, "Other")
  serve(tab, write_ins.replace("Maple", "Syrup"))
  expect tab.is_checked(box("Flavor")) and listed(tab) == ["Other is 6"]
  serve(tab, write_ins.replace("78", "79"))
  expect not tab.is_checked(box("Flavor")) and tab.count(css(".doughnut")) == 12
}

test "an answer that's called Other joins the small ones, and exactly 5% isn't small" {
  tab = open_served("Age / Flavor,Glazed,OTHER,Jam,Lemon,Plain\nYoung,40,6,3,2,0\nOld,41,4,2,2,0")
  tab.click(box("Flavor"))
  expect tab.texts(css("thead th"))[1..] == ["Glazed", "Jam", "Other", "Total"]
  expect sprinkles(tab, 2, 3) == [[40, 3, 8], [41, 2, 6]]
}

test "rows are gathered too, and one small answer isn't enough" {
  tab = open_served("Town / Vote,Yes,No,Unsure\nElm,1,2,1\nAsh,50,40,2\nOak,2,2,0")
  expect tab.is_disabled(box("Vote"))
  tab.click(box("Town"))
  expect table_lines(tab)[..2] == ["Ash: 50% 40% 2% 92%", "Other: 3% 4% 1% 8%"]
}

test "a figure that's held is let go when a box changes, in any tab" {
  (tab, other) = (open_served(write_ins), open_tab("/"))
  tab.click(label("Young · Maple"))
  tab.hover(css("h1"))
  expect tab.is_visible("Let go")
  (if each(true, false) { tab } else { other }).click(box("Flavor"))
  expect tab.is_checked(box("Flavor")) and not tab.is_visible("Let go")
}
