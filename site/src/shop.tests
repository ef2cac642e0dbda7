// What becomes of an editor's choices when she serves her poll again.
import test_tabs { css }
import ./paste/writing { Style, entries_of }
import ./reading_back { open_saved }
import ./samples { SmallPoll, as_choices, drawn_figures }
import ./saved_forms { SavedForm }

with test_tabs

type Revision = untouched | title | corner | row_name | column_name | count | swapped_names

test "the same answers and counts keep their figures, and no choice is lost without a warning" (
  small: SmallPoll,
  draws: [u8; 2],
  form: SavedForm,
  revision: Revision,
  style: Style,
) {
  poll = small.poll()
  tab = open_saved(poll, as_choices(drawn_figures(poll, draws)), form: form)
  (figures, listed) = (tab.texts(css(".entry")), tab.count(css(".choices li")))
  var lines = entries_of(poll), above = ""
  match revision {
    :untouched => {}
    :title => above = "Spring\n"
    :corner => lines[0][0] = "Age/Flavor"
    :row_name => lines[1][0] = "Young"
    :column_name => lines[0][1] = "Jam"
    :count => lines[1][1] = "999"
    :swapped_names => lines[0].swap(1, poll.width())
  }

  tab.paste(css("h1"), "{above}{style.write(lines)}\r\n")
  is_warned = tab.has_text(css("#outcome"), "choice")
  tab.click("Serve the doughnuts")
  if revision == :count or revision == :swapped_names and poll.width() > 1 {
    expect tab.count(css(".choices li")) == 0 and is_warned == (listed > 0)
  } else {
    expect tab.texts(css(".entry")) == figures
    expect tab.count(css(".choices li")) == listed and not is_warned
  }
}
