// What becomes of her list when a box changes.
import json
import test_tabs { BrowserTab, css, open_tab }
import ../reading_back { box, choose, choose_entry, label, listed, open_served, serve, table_lines }
import ../samples { write_ins }

with test_tabs

// Changes the box, and returns the list.
fn after_box(tab: BrowserTab) -> List<Text> {
  tab.click(box("Flavor"))
  listed(tab)
}

// Glazed and Jam are 47.3% each. They can both be 48 only while the other three aren't one 5.4%.
const tight = "Age / Flavor,Maple,Glazed,Lemon,Jam,Plain\nAll ages,18,473,18,473,18"

test "a choice that can't be had with those before it waits for the box to change back" {
  tab = open_served(tight)
  for name in ["Glazed", "Jam"] { choose(tab, name) }
  expect after_box(tab) == ["Glazed is 48"]
  expect table_lines(tab)[1] == "Total: 48% 47% 5% 100%"
  expect after_box(tab) == ["Glazed is 48", "Jam is 48"]
}

test "it goes on waiting if Undo clears its way, and carries over the next time" {
  tab = open_served(tight)
  for name in ["Glazed", "Jam"] { choose(tab, name) }
  expect after_box(tab) == ["Glazed is 48"]
  tab.click("Undo")
  tab.reload()
  expect listed(tab) == [] and table_lines(tab)[1] == "Total: 47% 47% 6% 100%"
  expect after_box(tab) == ["Jam is 48"]
  expect after_box(tab) == ["Jam is 48"]
}

test "a choice that was off the list isn't pushed out by one that she made meanwhile" {
  tab = open_served(tight)
  for name in ["Maple", "Lemon"] { choose(tab, name) }
  expect after_box(tab) == []
  for _ in 0..2 { choose(tab, "Jam") }
  expect listed(tab) == ["Jam is 47"]
  expect after_box(tab) == ["Maple is 1", "Lemon is 1"]
  expect after_box(tab) == ["Jam is 47"]
  expect after_box(tab) == ["Maple is 1", "Lemon is 1"]

  // Ticking and clearing has to bring back this list, though Jam's 47 would now fit.
  tab.click("Undo")
  expect listed(tab) == ["Maple is 1"]
  expect after_box(tab) == ["Jam is 47"]
  expect after_box(tab) == ["Maple is 1"]
}

test "a choice that she has reversed doesn't come back with the box" {
  tab = open_served(tight)
  choose(tab, "Glazed")
  expect after_box(tab) == ["Glazed is 48"]
  tab.click(label("Other"))
  expect tab.texts(css(".caution")) == ["This would reverse your choice for Glazed."]
  tab.click(css("aside .primary"))
  expect after_box(tab) == [] and table_lines(tab)[1] == "Total: 2% 47% 2% 47% 2% 100%"
  expect after_box(tab) == ["Other is 6"]
  tab.click("Undo")
  expect listed(tab) == ["Glazed is 48"] and after_box(tab) == ["Glazed is 48"]
}

test "a choice that she has reversed is in no other's way" {
  tab = open_served(tight)
  tab.click(box("Flavor"))
  choose(tab, "Glazed")
  tab.click(box("Flavor"))
  choose(tab, "Jam")
  expect after_box(tab) == ["Glazed is 48"]
  choose(tab, "Glazed")
  expect table_lines(tab)[1] == "Total: 47% 47% 6% 100%"
  both: List<Text> = ["Jam is 48", "Glazed is 47"]
  expect after_box(tab) == both
  tab.click(box("Flavor"))
  if each(false, true) { tab.reload() }
  expect listed(tab) == both and table_lines(tab)[1] == "Total: 47% 48% 5% 100%"
}

test "nor is a share that she has reversed" {
  tab = open_served("{tight.replace("All ages", "Adults")}\nKids,5,60,5,20,5")
  tab.click("Each group")
  tab.click(box("Flavor"))
  choose_entry(tab, 0, 0)
  tab.click(box("Flavor"))
  choose_entry(tab, 0, 3)
  expect after_box(tab) == ["Glazed is 48% of Adults"]
  choose_entry(tab, 0, 0)
  tab.click(box("Flavor"))
  expect after_box(tab) == ["Jam is 48% of Adults", "Glazed is 47% of Adults"]
  expect table_lines(tab)[0] == "Adults: 47% 48% 5% 100% 1,000"
}

test "a choice that she made meanwhile still has first call" {
  tab = open_served(tight)
  tab.click(box("Flavor"))
  choose(tab, "Glazed")
  tab.click(box("Flavor"))
  choose(tab, "Jam")
  tab.click(box("Flavor"))
  choose(tab, "Other")
  expect after_box(tab) == ["Jam is 48"] and after_box(tab) == ["Other is 6"]
}

test "ticking and clearing lets no choice back by itself, though a reversed one was in its way" {
  tab = open_served(tight)
  for name in ["Maple", "Lemon"] { choose(tab, name) }
  tab.click(box("Flavor"))
  for _ in 0..2 { choose(tab, "Jam") }
  tab.click(box("Flavor"))

  // Taking back a trade that wasn't in Jam's way doesn't keep it off for longer.
  if each(false, true) {
    choose(tab, "All ages · Maple")
    tab.click("Undo")
  }

  choose(tab, "Lemon")
  had = (listed(tab), table_lines(tab))
  expect had.0 == ["Maple is 1", "Lemon is 2"] and after_box(tab) == ["Jam is 47"]
  expect (after_box(tab), table_lines(tab)) == had
  tab.click(box("Flavor"))
  choose(tab, "Glazed")
  expect after_box(tab) == ["Maple is 1", "Jam is 47", "Lemon is 2", "Glazed is 48"]
}

test "Undo passes over a choice that's off the list, which keeps its number" {
  tab = open_served(tight)
  for name in ["Glazed", "Maple"] { choose(tab, name) }
  had = listed(tab)
  expect had.size == 2 and after_box(tab) == had[..1]
  tab.click("Undo")
  expect listed(tab) == [] and table_lines(tab)[1] == "Total: 47% 47% 6% 100%"
  expect after_box(tab) == had[1..]
}

test "a share carries over, unless its group becomes exactly like everyone" {
  (old_row, carried) = each(("Old,200,100,4,2,0", false), ("Old,201,100,4,2,0", true))
  tab = open_served("Age / Flavor,Glazed,Jam,Maple,Lemon,Plain\nYoung,100,50,0,1,2\n{old_row}")
  tab.click("Each group")
  choose_entry(tab, 0, 0)
  had = listed(tab)
  expect had == ["Glazed is 66% of Young"]
  expect after_box(tab) == if carried { had } else { [] }
  expect table_lines(tab)[0] == "Young: {if carried { "66% 32%" } else { "65% 33%" }} 2% 100% 153"
  expect after_box(tab) == had
}

test "choices that are off the list are warned of, cleared and put back with the rest" {
  tab = open_served(write_ins)
  choose(tab, "Young · Maple")
  expect after_box(tab) == []
  tab.paste(css("h1"), tight)
  expect tab.has_text(css("#outcome"), "clears your choices")
  tab.click("Close")
  choose(tab, "Other")
  tab.click("Back to the closest")
  expect after_box(tab) == []
  tab.click("Put it back")
  expect listed(tab) == ["Other is 6"] and after_box(tab) == ["Young · Maple is 2"]
}

test "a corrected name that changes what Other is moves no choice to another answer" {
  tab = open_served(write_ins)
  tab.click(box("Flavor"))
  for name in ["Other", "Young · Cocoa"] { choose(tab, name) }
  had = listed(tab)
  serve(tab, write_ins.replace("Jam", "other"))
  expect tab.is_checked(box("Flavor")) and listed(tab) == ["Young · Cocoa is 13"]
  serve(tab, write_ins)
  expect listed(tab) == had and had.size == 2
}

test "a ticked box shows as clear while a corrected name disables it" {
  counts = "Age / Flavor,Glazed,Other,Plain\nYoung,50,48,2"
  tab = open_served(counts)
  tab.click(box("Flavor"))
  serve(tab, counts.replace("Other", "Jam"))
  expect tab.is_disabled(box("Flavor")) and not tab.is_checked(box("Flavor"))
  expect tab.count(css(".doughnut")) == 3 and tab.count(css(".other")) == 0
  serve(tab, counts)
  expect tab.is_checked(box("Flavor")) and tab.count(css(".doughnut")) == 2
}

test "a tab that hasn't heard of a ticked box makes the trade that it showed" {
  tab = open_served(write_ins)
  clear = tab.stored(:local, "order")
  tab.click(box("Flavor"))
  ticked = tab.stored(:local, "order")
  tab.store(:local, "order", clear)
  (name, choice, is_shown) =
    each(("Young · Maple", "Young · Maple is 2", false), ("Cocoa", "Cocoa is 27", true))
  tab.click(label(name))
  tab.store(:local, "order", ticked, is_heard: false)
  tab.click(css("aside .primary"))
  expect tab.is_checked(box("Flavor")) and listed(tab) == if is_shown { [choice] } else { [] }
  expect after_box(tab) == [choice]
}

test "choices that the page saved before it had boxes carry over too" {
  tab = open_tab("/")
  choices = `[{"column":0},{"cell":{"row":0,"column":1}}]`
  tab.store(:local, "order", "\{\"text\":{json.encode(Text(write_ins))},\"choices\":{choices}}")
  tab.reload()
  expect listed(tab) == ["Glazed is 29", "Young · Maple is 2"] and not tab.is_checked(box("Flavor"))
  expect after_box(tab) == ["Glazed is 29"]
  tab.click("Undo")
  expect listed(tab) == [] and after_box(tab) == ["Young · Maple is 2"]
}

test "what the page saved while a reversed choice could be in the way opens with that one back" {
  tab = open_tab("/")
  (clear, ticked) = (`{"rows":false,"columns":false}`, `{"rows":false,"columns":true}`)
  picks = [(1, 48, ticked), (3, 48, clear), (1, 47, ticked)].map(((column, percent, boxes)) => {
    "\{\"subject\":\{\"column\":[{column}]},\"percent\":{percent},\"boxes\":{boxes},\"reversed\":[],\"left_off\":[]}"
  })

  text = json.encode(Text(tight))
  tab.store(:local, "order", "\{\"text\":{text},\"picks\":[{picks.join(",")}],\"boxes\":{ticked}}")
  tab.reload()
  expect listed(tab) == ["Jam is 48", "Glazed is 47"] and tab.is_checked(box("Flavor"))
  expect table_lines(tab)[1] == "Total: 47% 48% 5% 100%"
}

const towns = "Town / Vote,Yes\nElm,18\nAsh,473\nOak,18\nFir,473\nYew,18"

// Fir's choice didn't carry over, and Undo has since taken Ash's back.
const with_fir_left_off = `{"text":"Town / Vote,Yes\nElm,18\nAsh,473\nOak,18\nFir,473\nYew,18","choices":[],"picks":[{"subject":{"row":[3]},"percent":48,"boxes":{"rows":false,"columns":false},"reversed":[],"left_off":[{"rows":true,"columns":false}],"starts_run":false,"is_in_open_run":false}],"boxes":{"rows":true,"columns":false}}`

fn expect_fir_left_off(tab: BrowserTab) {
  expect tab.is_checked(box("Town")) and listed(tab) == []
  expect table_lines(tab)[..3] == ["Ash: 47% 47%", "Fir: 47% 47%", "Other: 6% 6%"]
  for _ in 0..2 {
    tab.click(box("Town"))
    expect listed(tab) == ["Fir is 48"]
  }

  expect table_lines(tab)[..3] == ["Ash: 47% 47%", "Fir: 48% 48%", "Other: 5% 5%"]
}

test "a choice that Undo has left off is still off when its poll is put back" {
  tab = open_served(towns)
  for name in ["Ash", "Fir"] { choose(tab, name) }
  tab.click(box("Town"))
  expect listed(tab) == ["Ash is 48"]
  tab.click("Undo")
  expect tab.stored(:local, "order") == with_fir_left_off
  serve(tab, tight)
  tab.reload()
  tab.click("Put it back")
  expect_fir_left_off(tab)
}

test "and when the page opens with it" {
  tab = open_tab("/")
  tab.store(:local, "order", with_fir_left_off)
  tab.reload()
  expect_fir_left_off(tab)
}
