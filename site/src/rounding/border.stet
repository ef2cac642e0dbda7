// Why a search for a chain never gets stuck. Draw a border round the lines that it has reached. The
// exact amounts balance, so whatever those lines need comes from errors in the amounts that lie on
// the border, and each such error is a step that leads out. Nothing in this file runs.
import ./ledger { Ledger, Line, Spot }

pub spec data Border { ledger: Ledger, inside: List<Line> }

// If some line inside has a need and none can meet it, a step leads out. That's so even if one spot
// is locked, since its error is less than a whole.
pub proof fn has_way_out(border: Border, start: Line, locked: Spot?) {
  require border.is_short_at(start)
  claim any spot: Spot { locked != spot and border.pull(spot) > 0 }

  need_pulls(border, start)
  if every spot: Spot { locked == spot or border.pull(spot) <= 0 } {
    one_spot_pulls_less(border, locked else Spot { row: 0, column: 0 })
  }
}

// The needs of all the lines add up to zero. So if none has a need, none has one to meet either.
pub proof fn needs_cancel(border: Border) {
  require every line: Line {
    if border.ledger.has_line(line) { border.inside.has(line) and border.ledger.need(line) <= 0 }
  }

  claim border.ledger.is_balanced()

  (height, width) = (border.ledger.height, border.ledger.width)
  pull_splits(border, height)
  prove every spot: Spot { border.pull(spot) == 0 }
  prove every row: Size { border.row_pull(row, width) == 0 }
  prove border.total_pull(height) == 0
  prove every line: Line { border.need(line) <= 0 }
  prove every column in 0..width {
    border.column_error(column, height) == border.need(:column(column))
  } by {
    column_error_is_need(border, column)
  }

  prove border.rows_need(height) <= 0 and border.columns_error(width, height) <= 0
  prove every row in 0..height { border.need(:row(row)) == 0 }
  prove every column in 0..width { border.need(:column(column)) == 0 }
}

pub spec fn Border.is_short_at(self, start: Line) -> Bool {
  (every line in @inside { @ledger.has_line(line) and @ledger.need(line) >= 0 })
    and @inside.has(start)
    and @ledger.need(start) > 0
}

// How much the error at a spot adds to the need of the lines inside. It's positive just when the
// spot has a step that leads out.
pub spec fn Border.pull(self, spot: Spot) -> Int {
  @error(:column(spot.column), spot) - @error(:row(spot.row), spot)
}

// An error or a need only counts for a line that's inside.
spec fn Border.error(self, line: Line, spot: Spot) -> Int {
  if @ledger.has(spot) and @inside.has(line) { @ledger.error(spot) } else { 0 }
}

spec fn Border.need(self, line: Line) -> Int {
  if @ledger.has_line(line) and @inside.has(line) { @ledger.unit * @ledger.need(line) } else { 0 }
}

// Each of these sums stops after `count` rows or columns, for the sake of induction.
spec fn Border.row_error(self, row: Size, count: Size) -> Int {
  range_list(0, count).sum(column => @error(:row(row), Spot { row, column }))
}

spec fn Border.column_error(self, column: Size, count: Size) -> Int {
  range_list(0, count).sum(row => @error(:column(column), Spot { row, column }))
}

spec fn Border.row_pull(self, row: Size, count: Size) -> Int {
  range_list(0, count).sum(column => @pull(Spot { row, column }))
}

spec fn Border.total_pull(self, count: Size) -> Int {
  range_list(0, count).sum(row => @row_pull(row, @ledger.width))
}

spec fn Border.rows_need(self, count: Size) -> Int {
  range_list(0, count).sum(row => @need(:row(row)))
}

spec fn Border.columns_error(self, count: Size, height: Size) -> Int {
  range_list(0, count).sum(column => @column_error(column, height))
}

proof fn row_error_is_need(border: Border, row: Size) {
  require row < border.ledger.height
  claim border.row_error(row, border.ledger.width) == -border.need(:row(row))

  ledger = border.ledger
  if border.inside.has(:row(row)) { row_error_so_far(border, row, ledger.width) }
}

proof fn row_error_so_far(border: Border, row: Size, count: Size) {
  require row < border.ledger.height and count <= border.ledger.width
  require border.inside.has(:row(row))
  claim border.row_error(row, count) + border.ledger.exact[row][..count].sum()
    == border.ledger.unit * border.ledger.rounded[row][..count].sum(whole => Int(whole))

  if count > 0 { row_error_so_far(border, row, count - 1) }
}

proof fn column_error_is_need(border: Border, column: Size) {
  require column < border.ledger.width
  claim border.column_error(column, border.ledger.height) == border.need(:column(column))

  if border.inside.has(:column(column)) {
    column_error_so_far(border, column, border.ledger.height)
    prove border.ledger.exact.sum(row => row[column]) == 0
  } else {
    prove every count in 0..=border.ledger.height { border.column_error(column, count) == 0 }
  }
}

proof fn column_error_so_far(border: Border, column: Size, count: Size) {
  require column < border.ledger.width and count <= border.ledger.height
  require border.inside.has(:column(column))
  claim border.column_error(column, count) + border.ledger.exact[..count].sum(row => row[column])
    == border.ledger.unit * border.ledger.rounded[..count].sum(row => Int(row[column]))

  if count > 0 { column_error_so_far(border, column, count - 1) }
}

// The pull can be added up by rows and by columns.
proof fn pull_splits(border: Border, count: Size) {
  require count <= border.ledger.height
  claim border.total_pull(count)
    == border.rows_need(count) + border.columns_error(border.ledger.width, count)

  if count == 0 { return }
  row = count - 1
  pull_splits(border, row)
  row_error_is_need(border, row)
  row_pull_splits(border, row, border.ledger.width)
}

proof fn row_pull_splits(border: Border, row: Size, count: Size) {
  require row < border.ledger.height
  claim border.row_pull(row, count) + border.row_error(row, count)
    == border.columns_error(count, row + 1) - border.columns_error(count, row)

  if count > 0 { row_pull_splits(border, row, count - 1) }
}

// The lines inside need at least one whole, so that's how hard the border pulls.
proof fn need_pulls(border: Border, start: Line) {
  require border.is_short_at(start)
  claim border.total_pull(border.ledger.height) >= border.ledger.unit

  (unit, height, width) = (border.ledger.unit, border.ledger.height, border.ledger.width)
  pull_splits(border, height)
  prove every line: Line {
    border.need(line) >= if line == start { unit } else { 0 }
  }

  prove every column in 0..width {
    border.column_error(column, height) == border.need(:column(column))
  } by {
    column_error_is_need(border, column)
  }

  prove every count in 0..=height {
    border.rows_need(count) >= if start is :row(at) and at < count { unit } else { 0 }
  }

  prove every count in 0..=width {
    border.columns_error(count, height)
      >= if start is :column(at) and at < count { unit } else { 0 }
  }
}

proof fn one_spot_pulls_less(border: Border, only: Spot) {
  require every spot: Spot { spot == only or border.pull(spot) <= 0 }
  claim border.total_pull(border.ledger.height) < border.ledger.unit

  (unit, height, width) = (border.ledger.unit, border.ledger.height, border.ledger.width)
  prove every row in 0..height {
    border.row_pull(row, width) < if row == only.row { unit } else { 1 }
  } by {
    prove every count in 0..=width {
      border.row_pull(row, count) < if row == only.row and only.column < count { unit } else { 1 }
    }
  }

  prove every count in 0..=height {
    border.total_pull(count) < if only.row < count { unit } else { 1 }
  }
}
