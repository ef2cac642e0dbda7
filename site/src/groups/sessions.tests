// What must hold of each group's shares, read from the page itself through drawn sessions.
import random
import test_tabs { BrowserTab, css }
import extra/data_table/clipboard_text
import ../poll { Poll }
import ../reading_back { entry, open_saved, sprinkles }
import ../samples { Spread, scattered }
import ../saved_forms { SavedForm }

with test_tabs

fn number(text: Str) -> Int {
  if text == "<1%" {
    0
  } else {
    text.replace("%", "").to_int() else panic("it's a percentage")
  }
}

fn expect_honest(tab: BrowserTab, poll: Poll, is_by_rows: Bool) {
  rows = poll.counts.map(row => row.map(count => Int(count)))
  columns = List.filled_by(poll.width(), column => rows.map(row => row[column]))
  (groups, across) = if is_by_rows { (rows, columns) } else { (columns, rows) }
  lines = tab.texts(css(".entry")).chunks(across.size + 2).map(line => line.list())
  expect lines.size == groups.size + 1
  for at, counts in groups + [across.map(line => line.sum())] {
    (shown, people) = (lines[at], counts.sum())
    expect shown[across.size + 1] == people.with_commas()
    if people == 0 {
      expect shown[..=across.size].all(text => text == "–")
      continue
    }

    expect shown[..across.size].sum(text => number(text)) == 100 and shown[across.size] == "100%"
    for place, count in counts {
      expect (number(shown[place]) * people - 100 * count).abs() < people
      expect (shown[place] == "0%") == (count == 0)
    }
  }

  tags = tab.texts(css(".counter .total")).map(text => number(text))
  expect lines[groups.size][..across.size].map(text => number(text))
    == if is_by_rows { tags[poll.height()..tags.size - 1] } else { tags[..poll.height()] }

  tab.click("Copy the honest table")
  expect clipboard_text.read(tab.copied() else "")[1..=lines.size].map(line => line[1..].list())
    == lines
}

// Makes a share's trade, if it has one, and checks that just the two that were named have moved.
fn trade(tab: BrowserTab, poll: Poll, line: Int, place: Int) {
  (before, served) = (tab.texts(css(".entry")), sprinkles(tab, poll.height(), poll.width()))
  tab.click(entry(line, place))
  is_own = tab.has_text(css("aside h2"), "within")
  offered = tab.texts(css(".change b"))
  if offered.is_empty() { return tab.click("Let go") }
  tab.click(css("aside .primary"))
  if not is_own { return }
  after = tab.texts(css(".entry"))
  moved = List.filled_by(after.size, at => at).filter(at => before[at] != after[at])
  expect moved.map(at => "{number(before[at])} → {number(after[at])}").sorted() == offered.sorted()
  expect sprinkles(tab, poll.height(), poll.width()) == served
}

type Move = trade | total | undo | regroup | switch | reload

test "whatever she chooses, each line is honest, and everyone's is the counter's" {
  set_time_limit(120s)
  seed = each(0..10)
  var rng = random.new(seed), is_by_rows = true
  poll = scattered(1 + rng.below(4), 2 + rng.below(3), Spread.all[seed % 5], u16(seed))
  tab = open_saved(poll, form: SavedForm.all[seed % 2])
  tab.click("Each group")
  for _ in 0..16 {
    (down, across) = if is_by_rows {
      (poll.height(), poll.width())
    } else {
      (poll.width(), poll.height())
    }

    served = sprinkles(tab, poll.height(), poll.width())
    move = Move.all[rng.below(Move.all.size)]
    match move {
      :trade => for _ in 0..3 { trade(tab, poll, rng.below(down), rng.below(across)) }
      :total => trade(tab, poll, down, rng.below(across))
      :undo => if tab.is_visible("Undo") { tab.click("Undo") }
      :regroup => {
        is_by_rows = not is_by_rows
        tab.click(if is_by_rows { "Row" } else { "Column" })
      }
      :switch => for base in ["Everyone", "Each group"] {
        tab.click(base)
        expect sprinkles(tab, poll.height(), poll.width()) == served
      }
      :reload => {
        had = tab.texts(css(".entry, .choices li"))
        tab.reload()
        tab.click("Each group")
        if not is_by_rows { tab.click("Column") }
        expect tab.texts(css(".entry, .choices li")) == had
      }
    }

    expect_honest(tab, poll, is_by_rows)
  }
}

test "the largest table of groups is shown and copied in full, and has its trades" {
  set_time_limit(120s)
  poll = scattered(30, 30, :billions, 1)
  tab = open_saved(poll)
  tab.click("Each group")
  tab.click(entry(29, 29))
  tab.click("Make this trade")
  expect tab.count(css(".choices li")) == 1
  expect_honest(tab, poll, true)
}
