// An editor may prefer another honest table to the closest one. Each of her choices is a figure to
// round the other way.
import ./poll { Figure }
import ./sharing { Sharing }

// `kept` has the figures that are still as she chose them.
pub data Chosen { sharing: Sharing, kept: List<Figure> }

// Choices come back from storage, so any that makes no sense for this poll is skipped.
pub fn replay(closest: Sharing, choices: [Figure]) -> Chosen {
  claim result.sharing.poll == closest.poll

  var sharing = copy closest, kept = List<Figure>()
  for figure in choices {
    if not sharing.poll.has(figure) { continue }
    changed = sharing.switch(figure, kept)
    kept.retain(earlier => not changed.has(earlier))
    if not changed.is_empty() { kept.push(figure) }
  }

  Chosen { sharing, kept }
}
