// One of her choices takes three forms on its way from a click to the table.
//
// - A `Choice` is what she rounds the other way: a figure or a share, by its place as it's shown.
// - A `Wish` is a choice with her number. choices.stet replays wishes on the closest table, and
//   those that get their numbers and keep them are her list.
// - A `Pick` is a wish as it's saved (picks.stet). It goes by the pasted answers, since a box moves
//   the places. carrying.stet turns her picks back into wishes, for whichever boxes are ticked.
//
// A pick's marks record what has happened to it, and carrying.stet goes by those to work out which
// wishes there are, and the origin of each.
import json { Json }
import ./groups/groups { Share }
import ./poll { Answer, Cell, Figure, Poll }

pub type Choice = figure(Figure) | share(Share)

pub fn Choice.is_in(self, poll: Poll) -> Bool {
  match self {
    :figure(figure) => poll.has(figure)
    :share(share) => share.is_in(poll)
  }
}

// A figure is saved as it was before there were shares, so that older orders still open.
pub type Saved = cell(Cell) | row(Answer) | column(Answer) | everyone | share(Share)
pub Saved is Json

pub Choice is StandIn {
  fn stand_in(self) -> Saved {
    match self {
      :figure(:cell(cell)) => :cell(cell)
      :figure(:row(row)) => :row(row)
      :figure(:column(column)) => :column(column)
      :figure(:everyone) => :everyone
      :share(share) => :share(share)
    }
  }

  fn from_stand_in(take saved: Saved) -> Choice? {
    match saved {
      :cell(cell) => Choice.figure(:cell(cell))
      :row(row) => Choice.figure(:row(row))
      :column(column) => Choice.figure(:column(column))
      :everyone => Choice.figure(:everyone)
      :share(share) => Choice.share(share)
    }
  }
}

// `reversed` has the other choices that may be given up for this one.
pub data Wish { choice: Choice, percent: Int, reversed: List<Choice> = [], origin: Origin = :own }

// A wish is her `own` if she made it with the boxes as they are now, and so agreed to its trades.
// One that's `carried` over from other boxes may cost her no choice but those in `reversed`. Nor
// may a `retry`, which repeats a wish from further up, and leaves it in its place in her list.
pub type Origin = own | carried | retry

test "a choice reads back, and a figure is saved as it always was" (choice: Choice) {
  expect json.try_decode<Choice>(json.encode(choice)) == choice
  if choice is :figure(figure) { expect json.encode(choice) == json.encode(figure) }
}
