// Tells what it would take to round a figure the other way, as sprinkles that pass between cells.
import ./poll { Cell, Figure }
import ./sharing { Sharing }
import ./turns { cells_among, moves_by_one, none_is_lost, take_turns }

// What an earlier trade has left out of balance, for a later one to mend.
pub type Upset = one_over(Figure) | one_short(Figure)

pub data Trade { giver: Cell, taker: Cell, mends: Upset? }

pub type Alternative {
  pub readonly after: Sharing,
  pub readonly changed: List<Figure>,
  pub readonly trades: List<Trade>,
}

// Returns none if the figure's percentage is whole, since it then has no other rounding.
pub fn alternative(sharing: Sharing, figure: Figure, kept: [Figure]) -> Alternative? {
  require sharing.poll.has(figure)
  claim (result is none) == (sharing.rounded(figure) == :exactly)
  claim if result is some(found) {
    found.after.poll == sharing.poll and found.after.sprinkles(figure) != sharing.sprinkles(figure)
  }

  claim every other: Figure {
    if result is some(found) and sharing.poll.has(other) {
      found.changed.has(other) == (found.after.sprinkles(other) != sharing.sprinkles(other))
    }
  }

  claim if result is some(found) { are_trades_between(found.trades, sharing, found.after) }
  claim never panics

  var after = copy sharing
  changed = after.switch(figure, kept)
  if changed.is_empty() { return none }
  prove every other in changed {
    after.sprinkles(other) - sharing.sprinkles(other)
      == if sharing.rounded(other) == :up { -1 } else { 1 }
  } by {
    moves_by_one(sharing, after, other)
  }

  trades = pair_up(sharing, cells_in_order(changed))
  Alternative { after, changed, trades }
}

// Each trade takes one sprinkle from a cell and gives it to another, and no other cell changes.
pub spec fn are_trades_between(trades: [Trade], before: Sharing, after: Sharing) -> Bool {
  before.poll == after.poll
    and (every trade in trades {
      before.poll.has(:cell(trade.giver)) and before.poll.has(:cell(trade.taker))
    })
    and every cell: Cell {
      if before.poll.has(:cell(cell)) {
        given = trades.count(trade => trade.giver == cell)
        taken = trades.count(trade => trade.taker == cell)
        given + taken <= 1
          and after.sprinkles(:cell(cell)) == before.sprinkles(:cell(cell)) - given + taken
      }
    }
}

pub fn Alternative.changed_totals(self) -> List<Figure> {
  @changed.filter(figure => figure is not :cell(_))
}

// A chain is a loop. If it starts at a total, the cells on either side of that total are the ones
// that move it, so they go first.
fn cells_in_order(changed: [Figure]) -> List<Cell> {
  claim every cell: Cell { result.count_of(cell) == changed.count_of(:cell(cell)) }

  prove every cell: Cell {
    cells_among(changed).count_of(cell) == changed.count_of(:cell(cell))
  } by {
    none_is_lost(changed, cell)
  }

  var cells = changed.filter_map(figure => if figure is :cell(cell) { cell } else { none })
  if changed[0] is not :cell(_) and cells.pop() is some(last) { cells.insert(0, last) }
  cells
}

// Along a chain, the cells take turns to gain a sprinkle and to lose one.
fn pair_up(sharing: Sharing, cells: [Cell]) -> List<Trade> {
  proved require take_turns(sharing, cells)
  claim are_paired(result, sharing, cells)
  claim never panics

  var trades = List<Trade>()
  for at in 0..cells.size by 2 {
    invariant are_paired(trades, sharing, cells[..at])

    (first, second) = (cells[at], cells[at + 1])
    first_gives = sharing.rounded(:cell(first)) == :up
    line = if at == 0 { none } else { shared_line(cells[at - 1], first) }
    trades.push(
      if first_gives {
        Trade { giver: first, taker: second, mends: line.map(it => Upset.one_over(it)) }
      } else {
        Trade { giver: second, taker: first, mends: line.map(it => Upset.one_short(it)) }
      }
    )
  }

  trades
}

// The cells that were rounded up are the givers, and the rest are the takers.
spec fn are_paired(trades: [Trade], sharing: Sharing, cells: [Cell]) -> Bool {
  (every trade in trades {
    sharing.poll.has(:cell(trade.giver)) and sharing.poll.has(:cell(trade.taker))
  })
    and every cell: Cell {
      gives = sharing.poll.has(:cell(cell)) and sharing.rounded(:cell(cell)) == :up
      trades.count(trade => trade.giver == cell) == (if gives { cells.count_of(cell) } else { 0 })
        and trades.count(trade => trade.taker == cell)
          == (if gives { 0 } else { cells.count_of(cell) })
    }
}

fn shared_line(a: Cell, b: Cell) -> Figure? {
  if a.row == b.row { return :row(a.row) }
  if a.column == b.column { return :column(a.column) }
  none
}
