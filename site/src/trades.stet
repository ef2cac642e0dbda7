// Tells what it would take to round a figure the other way, as sprinkles that pass between cells.
import ./poll { Cell, Figure }
import ./sharing { Sharing }

// What an earlier trade has left out of balance, for a later one to mend.
pub type Upset = one_over(Figure) | one_short(Figure)

pub data Trade { giver: Cell, taker: Cell, mends: Upset? }

pub type Alternative {
  pub readonly after: Sharing,
  pub readonly changed: List<Figure>,
  pub readonly trades: List<Trade>,
}

// Returns none if the figure's percentage is whole, since it then has no other rounding.
pub fn alternative(sharing: Sharing, figure: Figure, kept: [Figure]) -> Alternative? {
  require sharing.poll.has(figure)
  claim (result is none) == (sharing.rounded(figure) == :exactly)
  claim if result is some(found) {
    found.after.poll == sharing.poll and found.after.sprinkles(figure) != sharing.sprinkles(figure)
  }

  claim every other: Figure {
    if result is some(found) and sharing.poll.has(other) {
      found.changed.has(other) == (found.after.sprinkles(other) != sharing.sprinkles(other))
    }
  }

  var after = copy sharing
  changed = after.switch(figure, kept)
  if changed.is_empty() { return none }
  trades = pair_up(sharing, cells_in_order(changed))
  Alternative { after, changed, trades }
}

pub fn Alternative.changed_totals(self) -> List<Figure> {
  @changed.filter(figure => figure is not :cell(_))
}

// A chain is a loop. If it starts at a total, the cells on either side of that total are the ones
// that move it, so they go first.
fn cells_in_order(changed: [Figure]) -> List<Cell> {
  var cells = changed.filter_map(figure => if figure is :cell(cell) { cell } else { none })
  if changed[0] is not :cell(_) and cells.pop() is some(last) { cells.insert(0, last) }
  cells
}

// Along a chain, the cells take turns to gain a sprinkle and to lose one.
fn pair_up(sharing: Sharing, cells: [Cell]) -> List<Trade> {
  var trades = List<Trade>()
  for at in 0..cells.size by 2 {
    (first, second) = (cells[at], cells[at + 1])
    first_gives = sharing.rounded(:cell(first)) == :up
    line = if at == 0 { none } else { shared_line(cells[at - 1], first) }
    trades.push(
      if first_gives {
        Trade { giver: first, taker: second, mends: line.map(it => Upset.one_over(it)) }
      } else {
        Trade { giver: second, taker: first, mends: line.map(it => Upset.one_short(it)) }
      }
    )
  }

  trades
}

fn shared_line(a: Cell, b: Cell) -> Figure? {
  if a.row == b.row { return :row(a.row) }
  if a.column == b.column { return :column(a.column) }
  none
}
