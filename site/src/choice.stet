// Something that she can round the other way: a figure on the counter, or a share of a group.
import json { Json }
import ./groups/groups { Share }
import ./poll { Answer, Cell, Figure, Poll }

pub type Choice = figure(Figure) | share(Share)

pub fn Choice.is_in(self, poll: Poll) -> Bool {
  match self {
    :figure(figure) => poll.has(figure)
    :share(share) => share.is_in(poll)
  }
}

// A figure is saved as it was before there were shares, so that older orders still open.
pub type Saved = cell(Cell) | row(Answer) | column(Answer) | everyone | share(Share)
pub Saved is Json

pub Choice is StandIn {
  fn stand_in(self) -> Saved {
    match self {
      :figure(:cell(cell)) => :cell(cell)
      :figure(:row(row)) => :row(row)
      :figure(:column(column)) => :column(column)
      :figure(:everyone) => :everyone
      :share(share) => :share(share)
    }
  }

  fn from_stand_in(take saved: Saved) -> Choice? {
    match saved {
      :cell(cell) => Choice.figure(:cell(cell))
      :row(row) => Choice.figure(:row(row))
      :column(column) => Choice.figure(:column(column))
      :everyone => Choice.figure(:everyone)
      :share(share) => Choice.share(share)
    }
  }
}

// A choice with the number that she chose, and the earlier choices that she gave up for it. One
// that `is_carried` was made with other boxes ticked, so she never agreed to what it would move
// here. One that `is_retry` repeats an earlier wish, and keeps that one's place in her list.
pub data Wish {
  choice: Choice,
  percent: Int,
  reversed: List<Choice> = [],
  is_carried: Bool = false,
  is_retry: Bool = false,
}

test "a choice reads back, and a figure is saved as it always was" (choice: Choice) {
  expect json.try_decode<Choice>(json.encode(choice)) == choice
  if choice is :figure(figure) { expect json.encode(choice) == json.encode(figure) }
}
