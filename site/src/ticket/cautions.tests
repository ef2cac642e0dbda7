// She's never shown a button that reverses her choice without being told so.
import json
import random
import test_tabs { BoundingBox, BrowserTab, css }
import ../paste/writing { Style, entries_of }
import ../reading_back { entry, label, open_on_phone, open_with_choices }
import ../samples { picked_choice, scattered }

with test_tabs

// How much of a box's height is outside the ticket or the window.
fn hidden_part(box: BoundingBox, paper: BoundingBox, window_height: Int) -> F64 {
  top = max(box.y, max(paper.y, 0.0))
  bottom = min(box.y + box.height, min(paper.y + paper.height, F64(window_height)))
  box.height - max(bottom - top, 0.0)
}

// Whether a warning is as much in view as the button, if that's in view at all.
fn is_told(tab: BrowserTab, window_height: Int) -> Bool {
  (paper, button) = (tab.bounding_box(css(".held .paper")), tab.bounding_box(css(".held .primary")))
  hidden = hidden_part(button, paper, window_height)
  if hidden >= button.height { return true }
  tab.count(css(".held .caution")) > 0
    and tab.bounding_boxes(css(".held .caution")).any(caution => {
      hidden_part(caution, paper, window_height) <= hidden + 1.0 and not caution.overlaps(button)
    })
}

test "on a phone, the warning is in view with its button, wherever the ticket is scrolled to" {
  tab = open_on_phone("Age / Vote,Yes,No\nYoung,2,1\nOld,5,5")
  (base, yes, no, choice, name) = each(
    ("Everyone", label("Yes"), label("No"), "Yes is 53", "Yes"),
    ("Each group", entry(0, 0), entry(0, 1), "Yes is 66% of Young", "Yes within Young"),
  )
  for target in [Text(base), yes, "Make this trade"] { tab.tap(target) }
  expect tab.texts(css(".choices li")) == [choice]
  tab.tap(no)
  expect tab.texts(css(".caution")) == ["This would reverse your choice for {name}."]
  for _ in 0..4 {
    expect is_told(tab, 740) and tab.bounding_box(css(".held .primary")).y < 700.0
    tab.scroll_by(css(".held .paper"), 0.0, 20.0)
  }
}

// So many choices are made that a chain can seldom go round them.
fn open_crowded(seed: u16, name_ending: Str) -> BrowserTab {
  poll = scattered(3, 3, :hundreds, seed)
  choices = List.filled_by(48, at => picked_choice(poll, u8(at)))
  tab = open_with_choices(poll, json.encode(choices))
  var lines = entries_of(poll)
  for edit line in lines[1..] { line[0] += name_ending }
  reading_back.serve(tab, Style.tabs.write(lines))
  tab
}

// Scrolls the ticket to its end, and then the page, asking at each step.
fn is_told_throughout(tab: BrowserTab, window_height: Int) -> Bool {
  var was_told = is_told(tab, window_height)
  for (target, step) in [(css(".held .paper"), 70.0), (css("html"), 45.0)] {
    for _ in 0..6 {
      tab.scroll_by(target, 0.0, step)
      was_told = was_told and is_told(tab, window_height)
    }
  }

  was_told
}

test "in any window, a button takes a choice off her list just when a warning was in view with it" {
  set_time_limit(120s)
  (seed, width, height) = each((u16(1), 390, 740), (2, 320, 568), (3, 740, 360), (4, 1366, 500))
  tab = open_crowded(seed, each("", " who lives outside the village".repeat(6)))
  tab.resize(width, height)
  var rng = random.new(seed)
  for turn in 0..6 {
    tab.click(if turn < 3 { "Everyone" } else { "Each group" })
    had = tab.texts(css(".choices li"))
    (line, place) = (rng.below(3), rng.below(3))
    tab.focus(if turn < 3 { css("#seat-{line + 1}-{place + 1}") } else { entry(line, place) })
    tab.press("enter")
    was_told = is_told_throughout(tab, height)
    tab.click(css(".held .primary"))
    tab.hover(css("h1"))
    now = tab.texts(css(".choices li"))
    expect was_told == had.any(choice => not now.has(choice))
  }
}
