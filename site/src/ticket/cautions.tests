// She's never shown a button that reverses her choice without being told so.
import random
import test_tabs { BrowserTab, css }
import ../paste/writing { Style, entries_of }
import ../reading_back { entry, is_inside, label, open_on_phone, open_saved }
import ../samples { drawn_choice, scattered }
import ../saved_forms { SavedForm }

with test_tabs

// If a warning is level with the button, no edge of the ticket or the window can come between them.
fn is_told(tab: BrowserTab) -> Bool {
  (paper, button) = (tab.bounding_box(css(".held .paper")), tab.bounding_box(css(".held .primary")))
  expect is_inside(button, paper)
  tab.count(css(".held .caution")) > 0
    and tab.bounding_boxes(css(".held .caution")).any(caution => {
      is_level = (caution.y - button.y).abs() < 1.0 and (caution.height - button.height).abs() < 1.0
      is_level and is_inside(caution, paper) and not caution.overlaps(button)
    })
}

test "on a phone, the warning is in view with its button, wherever the ticket is scrolled to" {
  tab = open_on_phone("Age / Vote,Yes,No\nYoung,2,1\nOld,5,5")
  (base, yes, no, choice, name) = each(
    ("Everyone", label("Yes"), label("No"), "Yes is 53", "Yes"),
    ("Each group", entry(0, 0), entry(0, 1), "Yes is 66% of Young", "Yes within Young"),
  )
  for target in [Text(base), yes, "Make this trade"] { tab.tap(target) }
  expect tab.texts(css(".choices li")) == [choice]
  tab.tap(no)
  expect tab.texts(css(".caution")) == ["This would reverse your choice for {name}."]
  for _ in 0..4 {
    expect is_told(tab) and tab.bounding_box(css(".held .primary")).y < 700.0
    tab.scroll_by(css(".held .paper"), 0.0, 20.0)
  }
}

// So many choices are made that a chain can seldom go round them.
fn open_crowded(seed: u16, form: SavedForm) -> BrowserTab {
  poll = scattered(3, 3, :hundreds, seed)
  choices = List.filled_by(48, at => drawn_choice(poll, u8(at)))
  tab = open_saved(poll, choices, form: form)
  var lines = entries_of(poll)
  for edit line in lines[2..] { line[0] += " who lives outside the village".repeat(6) }
  reading_back.serve(tab, Style.tabs.write(lines))
  tab
}

test "in any window, a button takes a choice off her list just when a warning was with it" {
  set_time_limit(120s)
  (seed, width, height) = each((u16(1), 390, 740), (2, 320, 568), (3, 740, 360), (4, 1366, 500))
  tab = open_crowded(seed, each(SavedForm.all))
  tab.resize(width, height)
  var rng = random.new(seed)
  for turn in 0..6 {
    tab.click(if turn < 3 { "Everyone" } else { "Each group" })
    tab.hover(css("h1"))
    had = tab.texts(css(".choices li"))
    (line, place) = (rng.below(3), rng.below(3))
    tab.focus(if turn < 3 { css("#seat-{line + 1}-{place + 1}") } else { entry(line, place) })
    tab.press("enter")
    tab.hover(css("h1"))
    if tab.has_text(css(".held .verdict"), "Exactly") { continue }
    was_told = is_told(tab)
    tab.click(css(".held .primary"))
    tab.hover(css("h1"))
    now = tab.texts(css(".choices li"))
    expect not had.is_empty() and not now.is_empty() and now != had
    expect was_told == had.any(choice => not now.has(choice))
  }
}
