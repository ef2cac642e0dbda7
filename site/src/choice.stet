// One of her choices takes three forms on its way from a click to the table.
//
// - A `Choice` is what she rounds the other way: a figure or a share, by its place as it's shown.
// - A `Wish` is a choice with her number. choices.stet replays wishes on the closest table, and
//   those that get their numbers and keep them are her list.
// - A `Pick` is a wish as it's saved (picks.stet). It goes by the pasted answers, since a box moves
//   the places. carrying.stet turns her picks back into wishes, for whichever boxes are ticked.
//
// A pick's marks say what has happened to it, and a wish's `origin` says how to replay it.
//
// - A pick gives no wish with boxes that Undo has put in its `left_off`. Otherwise its wish is her
//   `own` if it has the boxes that are ticked now, and `carried` if it has others.
// - Each wish that she hasn't given up is repeated as a `retry` before a pick that `starts_run`
//   with these boxes, and again after the last pick, unless that `is_in_open_run` with them.
import ./groups/groups { Share }
import ./poll { Figure, Poll }

pub type Choice = figure(Figure) | share(Share)

pub fn Choice.is_in(self, poll: Poll) -> Bool {
  match self {
    :figure(figure) => poll.has(figure)
    :share(share) => share.is_in(poll)
  }
}

// `reversed` has the other choices that may be given up for this one.
pub data Wish { choice: Choice, percent: Int, reversed: List<Choice> = [], origin: Origin = :own }

// A wish is her `own` if she made it with the boxes as they are now, and so agreed to its trades.
// One that's `carried` over from other boxes may cost her no choice but those in `reversed`. Nor
// may a `retry`, which repeats a wish from further up, and leaves it in its place in her list.
pub type Origin = own | carried | retry
