// Why a balanced ledger that has no better loop is as close as any. Another balanced one differs
// from it by steps whose climbs add up to nothing, and each adds at least its climb to the error.
// Nothing in this file runs.
import ./cheapest { added_error, has_no_better_loop, is_cheapest, suit }
import ./ledger { Ledger, Line, Spot, Step }
import ./levels { Levels }

pub spec fn distance(ledger: Ledger) -> Int {
  range_list(0, ledger.height).sum(row => row_distance(ledger, row))
}

pub spec fn row_distance(ledger: Ledger, row: Int) -> Int {
  require 0 <= row < ledger.height

  range_list(0, ledger.width).sum(column => ledger.error(Spot { row, column }).abs())
}

pub proof fn nearest_has_no_better_loop(ledger: Ledger) {
  require ledger.is_nearest()
  claim has_no_better_loop(ledger)

  prove suit(Levels.flat, ledger)
}

// The step that takes one back costs the opposite, and climbs the opposite too.
pub proof fn cheapest_leaves_no_better_loop(before: Ledger, after: Ledger, steps: [Step]) {
  require is_cheapest(before, steps) and after.differs_just_at(before, steps)
  claim has_no_better_loop(after)

  prove every levels: Levels {
    if suit(levels, before)
        and (every step in steps {
          before.allows(step) and levels.climb(step) == added_error(before, step)
        }) {
      suit(levels, after)
    }
  }
}

pub proof fn none_is_closer(ledger: Ledger, other: Ledger) {
  require has_no_better_loop(ledger) and ledger.matches(other)
  require ledger.is_balanced() and other.is_balanced()
  claim distance(ledger) <= distance(other)

  prove every levels: Levels {
    if suit(levels, ledger) { distance(ledger) <= distance(other) }
  } by {
    climbs_cancel(Change { from: ledger, to: other, levels })
  }
}

// A change from one balanced rounding to another.
spec data Change { from: Ledger, to: Ledger, levels: Levels }

spec fn Change.is_sound(self) -> Bool {
  @from.matches(@to) and @from.is_balanced() and @to.is_balanced() and suit(@levels, @from)
}

// The level of a line, if the spot is raised, and its opposite, if the spot is lowered.
spec fn Change.lift(self, line: Line, row: Int, column: Int) -> Int {
  if row < 0
      or row >= @from.height
      or column < 0
      or column >= @from.width
      or not @from.matches(@to) {
    return 0
  }

  (@to.rounded[row][column] - @from.rounded[row][column]) * @levels.at(line)
}

// Each of these sums stops after `count` rows or columns, for the sake of induction.
spec fn Change.row_lift(self, row: Size, count: Size) -> Int {
  range_list(0, count).sum(column => @lift(:row(row), row, column))
}

spec fn Change.column_lift(self, column: Size, count: Size) -> Int {
  range_list(0, count).sum(row => @lift(:column(column), row, column))
}

spec fn Change.columns_lift_in(self, row: Size, count: Size) -> Int {
  range_list(0, count).sum(column => @lift(:column(column), row, column))
}

spec fn Change.columns_lift(self, count: Size, height: Size) -> Int {
  range_list(0, count).sum(column => @column_lift(column, height))
}

proof fn row_lift_so_far(change: Change, row: Size, count: Size) {
  require change.from.matches(change.to) and row < change.from.height and count <= change.from.width
  claim change.row_lift(row, count)
    == change.levels.at(:row(row)) * (
      change.to.rounded[row][..count].sum(whole => Int(whole))
        - change.from.rounded[row][..count].sum(whole => Int(whole))
    )

  if count > 0 { row_lift_so_far(change, row, count - 1) }
}

proof fn column_lift_so_far(change: Change, column: Size, count: Size) {
  require change.from.matches(change.to)
    and column < change.from.width
    and count <= change.from.height
  claim change.column_lift(column, count)
    == change.levels.at(:column(column)) * (
      change.to.rounded[..count].sum(row => Int(row[column]))
        - change.from.rounded[..count].sum(row => Int(row[column]))
    )

  if count > 0 { column_lift_so_far(change, column, count - 1) }
}

// As many spots in a line are raised as are lowered, since it balances both before and after.
proof fn column_lift_is_zero(change: Change, column: Size) {
  require change.is_sound() and column < change.from.width
  claim change.column_lift(column, change.from.height) == 0

  height = change.from.height
  column_lift_so_far(change, column, height)
  prove change.from.need(:column(column)) == 0 and change.to.need(:column(column)) == 0
  prove change.from.rounded[..height].sum(row => Int(row[column])) == 0
  prove change.to.rounded[..height].sum(row => Int(row[column])) == 0
}

proof fn spot_adds_its_climb(change: Change, spot: Spot) {
  require change.is_sound() and change.from.has(spot)

  spec row = spot.row
  spec column = spot.column
  claim change.to.error(spot).abs() - change.from.error(spot).abs()
    >= change.lift(:column(column), row, column) - change.lift(:row(row), row, column)

  moved = change.to.whole(spot) - change.from.whole(spot)
  prove -1 <= moved <= 1
  if moved != 0 { prove change.from.allows(Step { spot, is_up: moved > 0 }) }
}

proof fn row_adds_its_climbs(change: Change, row: Size, count: Size) {
  require change.is_sound() and row < change.from.height and count <= change.from.width
  claim range_list(0, count).sum(column => change.to.error(Spot { row, column }).abs())
      - range_list(0, count).sum(column => change.from.error(Spot { row, column }).abs())
    >= change.columns_lift_in(row, count) - change.row_lift(row, count)

  if count == 0 { return }
  row_adds_its_climbs(change, row, count - 1)
  spot_adds_its_climb(change, Spot { row, column: count - 1 })
}

// The columns' lifts can be added up a row at a time.
proof fn one_more_row(change: Change, row: Size, count: Size) {
  require row < change.from.height
  claim change.columns_lift(count, row + 1) - change.columns_lift(count, row)
    == change.columns_lift_in(row, count)

  if count > 0 { one_more_row(change, row, count - 1) }
}

proof fn rows_add_their_climbs(change: Change, count: Size) {
  require change.is_sound() and count <= change.from.height
  claim range_list(0, count).sum(row => row_distance(change.to, row))
      - range_list(0, count).sum(row => row_distance(change.from, row))
    >= change.columns_lift(change.from.width, count)

  if count == 0 { return }
  (row, width) = (count - 1, change.from.width)
  rows_add_their_climbs(change, row)
  row_adds_its_climbs(change, row, width)
  one_more_row(change, row, width)
  row_lift_so_far(change, row, width)
  prove change.from.need(:row(row)) == 0 and change.to.need(:row(row)) == 0
  prove change.row_lift(row, width) == 0
}

proof fn climbs_cancel(change: Change) {
  require change.is_sound()
  claim distance(change.from) <= distance(change.to)

  (height, width) = (change.from.height, change.from.width)
  rows_add_their_climbs(change, height)
  prove every column in 0..width { change.column_lift(column, height) == 0 } by {
    column_lift_is_zero(change, column)
  }
}
