// Writes what a page would have saved, for tests to start from.
import json
import test_tabs
import ./choice { Choice }
import ./choices
import ./gathering { Boxes, Gathered }
import ./order { Order }
import ./paste/writing { Style, entries_of }
import ./picks { Pick }
import ./poll { Poll }
import ./reading_back { choose, choose_entry, open_served }
import ./samples { drawn_choice, poll_of }
import ./sharing { Sharing }

pub type SavedForm = oldest | todays

// What's saved once she has served this poll, and made those of these choices that have a trade.
pub fn SavedForm.write(self, poll: Poll, made: [Choice]) -> Text {
  if self == :oldest {
    return "\{\"text\":{json.encode(pasted(poll))},\"choices\":[{made.map(as_oldest).join(",")}]}"
  }

  var order = Order()
  order.serve(pasted(poll), false)
  if made.is_empty() { return json.encode(order) }
  gathered = Gathered(poll, Boxes {})
  for wish in choices.choose_all(Sharing(poll), made) { order.choose(Pick.of(gathered, wish)) }
  json.encode(order)
}

fn pasted(poll: Poll) -> Text { Style.tabs.write(entries_of(poll)) }

fn as_oldest(choice: Choice) -> Text {
  match choice {
    :figure(figure) => json.encode(figure)
    :share(share) => "\{\"share\":{json.encode(share)}}"
  }
}

test "today's form is just what the page saves" with test_tabs {
  poll = poll_of([[10, 20], [5, 6]])
  tab = open_served(pasted(poll))
  expect tab.stored(:local, "order") == SavedForm.todays.write(poll, [])
  for name in ["R1 · C1", "R1 · C2"] { choose(tab, name) }
  tab.click("Each group")
  choose_entry(tab, 0, 0)
  made = [2, 5, 0].map(draw => drawn_choice(poll, u8(draw)))
  expect tab.stored(:local, "order") == SavedForm.todays.write(poll, made)
}
