// Why the cells along a chain can always be paired up as trades. Nothing in this file runs.
import ./bookkeeping { figure_at }
import ./poll { Cell, Figure, Poll }
import ./rounding/chains { is_chain }
import ./rounding/ledger { Line, Step }
import ./sharing { Sharing }

pub spec fn cells_among(figures: [Figure]) -> [Cell] {
  figures.filter_map(figure => if figure is :cell(cell) { cell } else { none })
}

pub proof fn none_is_lost(figures: [Figure], cell: Cell) {
  claim cells_among(figures).count_of(cell) == figures.count_of(:cell(cell))

  if figures.size > 0 { none_is_lost(figures[..figures.size - 1], cell) }
}

// Every other cell was rounded up, and so has a sprinkle to give to its neighbor.
pub spec fn take_turns(sharing: Sharing, cells: [Cell]) -> Bool {
  cells.size % 2 == 0 and (alternate(sharing, cells, true) or alternate(sharing, cells, false))
}

spec fn alternate(sharing: Sharing, cells: [Cell], first_gives: Bool) -> Bool {
  every at in 0..cells.size {
    sharing.poll.has(:cell(cells[at]))
      and (sharing.rounded(:cell(cells[at])) == :up) == (first_gives == (at % 2 == 0))
  }
}

// Whether the next cell that a chain comes to from this line will give. A step at a cell changes
// the answer, and a step at a total doesn't.
spec fn gives_next(poll: Poll, line: Line) -> Bool {
  match line {
    :row(row) => row == poll.height()
    :column(column) => column < poll.width()
  }
}

pub proof fn chain_alternates(sharing: Sharing, steps: [Step], from: Line, to: Line) {
  require is_chain(sharing.ledger, steps, from, to)

  spec poll = sharing.poll
  spec cells = cells_among(steps.map(step => figure_at(poll, step.spot)))
  claim alternate(sharing, cells, gives_next(poll, from))
  claim (cells.size % 2 == 0) == (gives_next(poll, from) == gives_next(poll, to))

  if steps.last() is some(last) {
    chain_alternates(sharing, steps[..steps.size - 1], from, last.from())
  }
}

// A figure has only one other rounding.
pub proof fn moves_by_one(before: Sharing, after: Sharing, figure: Figure) {
  require before.poll == after.poll and before.poll.has(figure)
  require before.sprinkles(figure) != after.sprinkles(figure)
  claim after.sprinkles(figure) - before.sprinkles(figure)
    == if before.rounded(figure) == :up { -1 } else { 1 }
}
