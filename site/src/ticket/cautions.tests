// She's never shown a button that reverses her choice without being told so.
import test_tabs { BoundingBox, BrowserTab, css }
import ../reading_back { entry, label, open_on_phone }

with test_tabs

// How much of a box's height is inside both the ticket and the window.
fn height_in_view(box: BoundingBox, paper: BoundingBox, window_height: Int) -> F64 {
  top = max(box.y, max(paper.y, 0.0))
  bottom = min(box.y + box.height, min(paper.y + paper.height, F64(window_height)))
  max(bottom - top, 0.0)
}

// Returns whether any of the button is in view.
fn expect_told(tab: BrowserTab, window_height: Int) -> Bool {
  (paper, button) = (tab.bounding_box(css(".held .paper")), tab.bounding_box(css(".held .primary")))
  seen = height_in_view(button, paper, window_height)
  expect tab.bounding_boxes(css(".held .caution")).any(caution => {
    hidden = caution.height - height_in_view(caution, paper, window_height)
    hidden <= button.height - seen + 1.0 or seen == 0.0
  })

  seen > 0.0
}

test "on a phone, the warning is in view with its button, wherever the ticket is scrolled to" {
  tab = open_on_phone("Age / Vote,Yes,No\nYoung,2,1\nOld,5,5")
  (base, yes, no, choice, name) = each(
    ("Everyone", label("Yes"), label("No"), "Yes is 53", "Yes"),
    ("Each group", entry(0, 0), entry(0, 1), "Yes is 66% of Young", "Yes within Young"),
  )
  for target in [Text(base), yes, "Make this trade"] { tab.tap(target) }
  expect tab.texts(css(".choices li")) == [choice]
  tab.tap(no)
  expect tab.texts(css(".caution")) == ["This would reverse your choice for {name}."]
  for _ in 0..4 {
    expect expect_told(tab, 740)
    tab.scroll_by(css(".held .paper"), 0.0, 20.0)
  }
}
