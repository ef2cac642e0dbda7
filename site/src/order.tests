// Putting back what a slip has replaced.
import random
import test_tabs { BrowserTab, css, open_tab }
import ./reading_back { choose, label, open_served, serve, sprinkles }

with test_tabs

const small_poll = "Age,Glazed,Jam\nYoung,10,20\nOld,5,6"
const small_order = Order { work: format.Flat(Work { text: small_poll }) }
const closest: List<List<Int>> = [[24, 49], [12, 15]]

fn with_a_choice() -> BrowserTab {
  tab = open_served(small_poll)
  expect sprinkles(tab, 2, 2) == closest
  choose(tab, "Young · Glazed")
  expect_her_choice(tab)
  tab
}

fn expect_her_choice(tab: BrowserTab) {
  tab.hover(css("h1"))
  expect sprinkles(tab, 2, 2) == [[25, 48], [12, 15]]
  expect tab.texts(css(".choices li")) == ["Young · Glazed is 25"]
  expect not tab.is_visible("Put it back")
}

test "a poll that an example replaced is put back after a reload, and Undo works on it" {
  tab = with_a_choice()
  serve(tab, Example.tie.text)
  tab.reload()
  expect tab.texts(css(".way-back p")) == ["You had a poll of 41 people, with your choices."]
  tab.click("Put it back")
  expect tab.is_focused(css("aside"))
  expect_her_choice(tab)
  tab.click("Undo")
  expect sprinkles(tab, 2, 2) == closest and not tab.is_visible("Put it back")
}

test "choices that went back to the closest are put back, until she makes a trade" {
  tab = with_a_choice()
  tab.click("Back to the closest")
  expect sprinkles(tab, 2, 2) == closest
  serve(tab, small_poll.replace("Glazed", each("Glazed", "Iced")))
  tab.click("Put it back")
  expect_her_choice(tab)
  tab.click("Back to the closest")
  expect tab.is_visible("Put it back")
  choose(tab, "Old · Jam")
  expect not tab.is_visible("Put it back")
  tab.click("Undo")
  expect not tab.is_visible("Put it back")
}

test "a later slip replaces an earlier one" {
  tab = open_tab("/")
  expect not tab.is_visible("Put it back")
  for text in [small_poll, Example.tie.text, Example.commute.text] { serve(tab, text) }
  expect tab.texts(css(".way-back p")) == ["You had a poll of 60 people."]
  tab.click("Put it back")
  expect tab.count(css(".doughnut")) == 6 and tab.is_visible(label("Night owls · Cocoa"))
  expect not tab.is_visible("Put it back")
}

test "what the page saved before it had the offer still opens, with its choices" {
  tab = open_tab("/")
  saved =
    `{"text":"Age,Glazed,Jam\nYoung,10,20\nOld,5,6","choices":[{"cell":{"row":0,"column":0}}]}`
  tab.store(:local, "order", saved)
  tab.reload()
  expect_her_choice(tab)
}

// The list and the table here are what that page showed.
test "so does what it saved before there were shares, with each kind of figure set aside" {
  tab = open_tab("/")
  text = `"Age,Glazed,Jam,Plain\nYoung,10,20,8\nOld,5,6,4"`
  choices = `[{"cell":{"row":0,"column":0}},"everyone",{"row":1},{"column":1}]`
  earlier = "\{\"text\":{text},\"choices\":{choices}}"
  tab.store(:local, "order", "\{\"text\":\"1,2\",\"choices\":[],\"earlier\":{earlier}}")
  tab.reload()
  tab.click("Put it back")
  expect tab.texts(css(".choices li")) == ["Old is 28", "Jam is 50"]
  expect tab.texts(css(".entry")).join(" ") == "19% 38% 15% 72% 9% 12% 7% 28% 28% 50% 22% 100%"
  expect (tab.stored(:local, "order") else "").contains(choices)
}

test "choices that an older page saved are built on, and undone one at a time" {
  tab = open_tab("/")
  text = `"Age,Glazed,Jam,Plain\nYoung,10,20,8\nOld,5,6,4"`
  share = `{"share":{"group":{"grouping":"by_rows","answer":0},"answer":0}}`
  tab.store(:local, "order", "\{\"text\":{text},\"choices\":[\{\"row\":1},{share},\"everyone\"]}")
  tab.reload()
  choose(tab, "Jam")
  listed: List<Text> = ["Old is 29", "Glazed is 27% of Young", "Jam is 50"]
  for count in reverse 1..=3 {
    expect tab.texts(css(".choices li")) == listed[..count]
    tab.click("Undo")
    tab.reload()
  }

  expect not tab.is_visible("Undo")
}

test "work that's set aside with both forms of choice is offered, and saved just as it was" {
  tab = open_tab("/")
  clear = `{"rows":false,"columns":false}`
  pick = "\{\"subject\":\{\"column\":[1]},\"percent\":63,\"boxes\":{clear},\"reversed\":[],\"left_off\":[],\"starts_run\":true,\"is_in_open_run\":true}"
  (oldest, picks) = each((`{"row":1}`, Text("")), ("", pick), (`{"row":1}`, pick))
  work = "\{\"text\":{json.encode(Text(small_poll))},\"choices\":[{oldest}],\"picks\":[{picks}],\"boxes\":{clear}}"
  tab.store(:local, "order", work)
  serve(tab, "1,2")
  expect tab.texts(css(".way-back p")) == ["You had a poll of 41 people, with your choices."]
  expect tab.stored(:local, "order")
    == "\{\"text\":\"1,2\",\"choices\":[],\"picks\":[],\"boxes\":{clear},\"earlier\":{work}}"
  tab.click("Put it back")
  expect tab.stored(:local, "order") == work
}

test "a tab that hasn't heard of a new poll makes its trade on that" {
  tab = open_tab("/")
  tab.click(label("Under 25 · Glazed"))
  tab.store(:local, "order", json.encode(small_order), is_heard: false)
  tab.click(css("aside .primary"))
  expect_her_choice(tab)
}

test "a poll is put back even if the browser won't save it" {
  tab = with_a_choice()
  tab.set_storage_full(true)
  serve(tab, Example.tie.text)
  tab.click("Put it back")
  expect_her_choice(tab)
}

test "a tab that's behind can't wipe out the offer, or a trade that has ended it" {
  (tab, other) = (with_a_choice(), open_tab("/"))
  chosen = tab.stored(:local, "order")
  other.click("Back to the closest")
  cleared = tab.stored(:local, "order")

  // The first tab still shows her choice, and she clears it there too.
  tab.store(:local, "order", chosen)
  tab.store(:local, "order", cleared, is_heard: false)
  tab.click("Back to the closest")
  tab.click("Put it back")
  expect_her_choice(tab)

  // Now it still shows the offer, though a trade has since been made.
  tab.store(:local, "order", cleared)
  tab.store(:local, "order", chosen, is_heard: false)
  tab.click("Put it back")
  expect_her_choice(tab)
}

// No cell of these is whole, so each has a trade. The first row's name goes in place of the #.
const polls: List<Str> = [
  "Age,Glazed,Jam\n#,10,20\nOld,5,6",
  "Age,Jam,Glazed\n#,10,20\nOld,5,6",
  "Age,Glazed,Jam,Plain\n#,3,8,1\nOld,7,2,2",
]

// What the page has shown of a poll: a table for each trade that Undo can take back, and its first.
data Seen { poll: Int, name: Text, tables: List<List<Text>> }

fn shown(tab: BrowserTab, name: Str) -> List<Text> {
  tab.texts(css(".entry, .choices li")).map(line => line.replace(name, "#"))
}

type Move = serve | trade | undo | closest | put_back | reload

test "whatever she does in two tabs, the offer gives just what she had before her last slip" {
  set_time_limit(120s)
  var rng = random.new(each(0..8))
  tabs = [open_tab("/"), open_tab("/")]
  tabs[0].store(:local, "order", json.encode(small_order))
  tabs[1].reload()
  var seen = Seen { poll: 0, name: "Young", tables: [shown(tabs[0], "Young")] }
  var offer: Seen? = none
  for _ in 0..50 {
    tab = tabs[rng.below(2)]
    match Move.all[rng.below(Move.all.size)] {
      :serve => {
        (poll, name) = (rng.below(polls.size), Text(["Young", "Junior"][rng.below(2)]))
        serve(tab, polls[poll].replace("#", name))
        if poll != seen.poll {
          offer = replace(edit seen, Seen { poll, name, tables: [shown(tab, name)] })
        }

        seen.name = name
      }
      :trade => for _ in 0..=rng.below(3) {
        choose(tab, "Old · {["Glazed", "Jam"][rng.below(2)]}")
        seen.tables.push(shown(tab, seen.name))
        offer = none
      }
      :undo => if seen.tables.size > 1 {
        tab.click("Undo")
        _ = seen.tables.pop()
      }
      :closest => if seen.tables.size > 1 {
        tab.click("Back to the closest")
        offer = seen
        seen.tables.truncate(1)
      }
      :put_back => if offer.take() is some(had) {
        tab.click("Put it back")
        seen = had
      }
      :reload => tab.reload()
    }

    for either in tabs {
      expect shown(either, seen.name) == seen.tables.last() and either.is_visible(label(seen.name))
      expect either.is_visible("Put it back") == (offer is not none)
    }
  }
}
