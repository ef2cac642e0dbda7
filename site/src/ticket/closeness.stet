// How far her choices have taken the tables from the truth.
import ../display
import ../groups/groups { Group }
import ../shop
import ../words

// The counter and each group are rounded apart, so each is compared with its own closest.
pub fn sentences() -> List<Text> {
  var traded = List<Group>()
  for choice in shop.kept {
    if choice is :share(share) and not traded.has(share.group) { traded.push(share.group) }
  }

  is_alone = traded.is_empty() and display.base == :everyone
  [of_counter(is_alone)] + traded.map(of_group)
}

// The closest table on the counter may not have the closest Everyone line, so "this one" would
// mislead beside each group's shares.
fn of_counter(is_alone: Bool) -> Text {
  extra = if shop.kept_figures.is_empty() {
    0
  } else {
    shop.sharing.distance() - shop.closest.distance()
  }

  if extra == 0 and is_alone {
    return "No honest table is closer to the truth than this one."
  }

  if extra == 0 {
    return "No honest table of sprinkles is closer to the truth than the counter's."
  }

  points = words.points(extra, shop.sharing.poll.total())
  "{if is_alone { "In all" } else { "On the counter" }}, that's {points} further from the truth than the closest table."
}

fn of_group(group: Group) -> Text {
  split = shop.shares(group)?.split else panic("a group with a choice has shares")
  extra = split.extra_distance()
  name = words.name(shop.sharing.poll, group.total())
  if extra == 0 {
    return "Within {name}, no honest shares are closer to the truth than these."
  }

  "Within {name}, that's {words.points(extra, split.people)} further from the truth than the closest shares."
}
