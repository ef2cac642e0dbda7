// Why a table's distance from the truth is the same, whether it's added up by its figures or by its
// ledger's spots. Nothing in this file runs.
import ./bookkeeping { spot_of }
import ./poll { Cell, Figure, cells_in, cells_in_row }
import ./rounding/closest { distance, row_distance }
import ./rounding/ledger { Spot }
import ./sharing { Sharing }

spec fn gap(sharing: Sharing, figure: Figure) -> Int {
  if sharing.poll.has(figure) {
    sharing.ledger.error(spot_of(sharing.poll, figure)).abs()
  } else {
    0
  }
}

proof fn row_so_far(sharing: Sharing, row: Size, count: Size) {
  require row < sharing.poll.height() and count <= sharing.poll.width()
  claim range_list(0, count).sum(column => sharing.ledger.error(Spot { row, column }).abs())
    == cells_in_row(row, count).sum(cell => gap(sharing, :cell(cell)))

  if count > 0 { row_so_far(sharing, row, count - 1) }
}

proof fn rows_so_far(sharing: Sharing, count: Size) {
  require count <= sharing.poll.height()
  claim range_list(0, count).sum(row => row_distance(sharing.ledger, row))
    == cells_in(count, sharing.poll.width()).sum(cell => gap(sharing, :cell(cell)))
      + range_list(0, count).sum(row => gap(sharing, :row(row)))

  if count == 0 { return }
  (row, width) = (count - 1, sharing.poll.width())
  rows_so_far(sharing, row)
  row_so_far(sharing, row, width)
  prove row_distance(sharing.ledger, row)
    == cells_in_row(row, width).sum(cell => gap(sharing, :cell(cell))) + gap(sharing, :row(row))
}

pub proof fn figures_cover_ledger(sharing: Sharing) {
  claim sharing.poll.figures().sum(figure => sharing.excess(figure).abs())
    == distance(sharing.ledger)

  (height, width) = (sharing.poll.height(), sharing.poll.width())
  rows_so_far(sharing, height)
  prove every count in 0..=width {
    range_list(0, count).sum(column => sharing.ledger.error(Spot { row: height, column }).abs())
      == range_list(0, count).sum(column => gap(sharing, :column(column)))
  }

  prove row_distance(sharing.ledger, height)
    == range_list(0, width).sum(column => gap(sharing, :column(column))) + gap(sharing, :everyone)
  figures = sharing.poll.figures()
  prove figures.sum(figure => gap(sharing, figure))
    == cells_in(height, width).sum(cell => gap(sharing, :cell(cell)))
      + range_list(0, height).sum(row => gap(sharing, :row(row)))
      + range_list(0, width).sum(column => gap(sharing, :column(column)))
      + gap(sharing, :everyone)
  prove figures.sum(figure => gap(sharing, figure)) == distance(sharing.ledger)
  prove every figure in figures { sharing.excess(figure).abs() == gap(sharing, figure) } by {
    excess_is_gap(sharing, figure)
  }

  sum_same(figures, figure => sharing.excess(figure).abs(), figure => gap(sharing, figure))
}

proof fn excess_is_gap(sharing: Sharing, figure: Figure) {
  require sharing.poll.has(figure)
  claim sharing.excess(figure).abs() == gap(sharing, figure)
}
