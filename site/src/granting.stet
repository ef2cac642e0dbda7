// Decides what a wish does, in the same way for the counter and for a group's line.
import ./choice { Choice, Wish }

// Numbers that are rounded together, and the places among them that are still as she chose them.
pub trait Tradable: Copy + Owned {
  type Place: Copy + Equal + Owned

  number_at(self, place: Self.Place) -> Int
  kept_places(self) -> List<Self.Place>
  keeping(take self, take places: List<Self.Place>) -> Self

  // Rounds a place the other way, and goes round those that are kept if it can.
  traded_at(take self, place: Self.Place) -> Self
}

// The wish is about `place`, which has another rounding. One that can't be granted changes nothing.
pub fn grant<T: Tradable>(
  take now: T,
  wish: Wish,
  place: T.Place,
  choice_at: fn(T.Place) -> Choice,
) -> T {
  kept = now.kept_places()
  spared = kept.filter(other => other != place and not wish.reversed.has(choice_at(other)))
  if now.number_at(place) == wish.percent { return now.keeping(spared + [place]) }
  offered = now.traded_at(place)
  if offered.number_at(place) != wish.percent { return now }
  left = offered.kept_places()
  if kept.all(other => other == place or left.has(other) == spared.has(other)) { return offered }

  // That isn't the trade that she agreed to, since a box has changed or a choice has been undone.
  // So try again, and go round only the choices that she didn't give up.
  next = now.keeping(spared).traded_at(place)
  still_kept = next.kept_places()
  if wish.origin != :own and not spared.all(other => still_kept.has(other)) { now } else { next }
}
