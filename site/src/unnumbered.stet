// The oldest form of a saved choice, from before there were boxes. It has a place and no number.
// It stays saved as it is until Undo needs its number, so an older page can still show it.
import json { Json }
import ./choice { Choice }
import ./choices
import ./gathering { Boxes, Gathered }
import ./groups/groups { Share }
import ./picks { Pick }
import ./poll { Answer, Cell }
import ./sharing { Sharing }

pub type Unnumbered = cell(Cell) | row(Answer) | column(Answer) | everyone | share(Share)
pub Unnumbered is Json

fn Unnumbered.choice(self) -> Choice {
  match self {
    :cell(cell) => :figure(:cell(cell))
    :row(row) => :figure(:row(row))
    :column(column) => :figure(:column(column))
    :everyone => :figure(:everyone)
    :share(share) => :share(share)
  }
}

// Finds the numbers by making the trades again, from the closest table with both boxes clear.
pub fn as_picks(closest: Sharing, saved: [Unnumbered]) -> List<Pick> {
  as_pasted = Gathered(closest.poll, Boxes {})
  choices.choose_all(closest, saved.map(it => it.choice())).map(wish => Pick.of(as_pasted, wish))
}

test "a choice reads back, and a figure is saved as it was before there were shares" (
  saved: Unnumbered,
) {
  expect json.try_decode<Unnumbered>(json.encode(saved)) == saved
  if saved.choice() is :figure(figure) { expect json.encode(saved) == json.encode(figure) }
}
