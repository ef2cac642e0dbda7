// A ledger is a grid of amounts in which every row and every column adds up to zero. A table
// becomes one if its totals are written in as negative numbers. Totals are then rounded just as
// cells are, and "every subtotal works" means that the rounded lines add up to zero too.

// These have room for the largest poll and its totals.
pub const max_unit = 10_000_000_000_000
pub const max_side = 31

// How much of an exact amount makes one whole.
pub type Unit = Int where 1 <= it <= max_unit
pub type Exact = Int where -100 * max_unit <= it <= 100 * max_unit
pub type Whole = Int where -100 <= it <= 100

pub data Spot { row: Size, column: Size }
pub type Line = row(Size) | column(Size)

pub type Ledger {
  pub readonly unit: Unit,
  pub readonly height: Size,
  pub readonly width: Size,
  pub readonly exact: List<List<Exact>>,
  pub readonly rounded: List<List<Whole>>,
}
  claim @height <= max_side and @width <= max_side
  claim is_zero_sum(@exact, @height, @width, @unit)
  claim @rounded.size == @height and (every row in @rounded { row.size == @width })
  // Every amount is rounded either down or up, and one that's already whole is left alone.
  claim every row in 0..@height {
    every column in 0..@width {
      -@unit < @rounded[row][column] * @unit - @exact[row][column] < @unit
    }
  }

pub spec fn is_zero_sum(exact: [List<Exact>], height: Int, width: Int, unit: Int) -> Bool {
  exact.size == height
    and (every row in exact { row.size == width and row.sum() == 0 })
    and (every row in exact {
      every amount in row { -100 * unit <= amount <= 100 * unit }
    })
    and (every column in 0..width { exact.sum(row => row[column]) == 0 })
}

// Rounds each amount to the nearest whole by itself, which may leave lines out of balance.
pub fn Ledger.new(take exact: List<List<Exact>>, width: Size, unit: Unit) -> Ledger {
  proved require exact.size <= max_side and width <= max_side
  proved require is_zero_sum(exact, exact.size, width, unit)
  claim result.exact == exact and result.width == width and result.unit == unit
  claim result.is_nearest()

  rounded = exact.map(row => row.map(amount => nearest(amount, unit)))
  Ledger { unit, height: exact.size, width, exact, rounded }
}

// A half goes away from zero, so that a total and a cell of the same size are rounded alike.
fn nearest(amount: Exact, unit: Unit) -> Whole {
  require -100 * unit <= amount <= 100 * unit
  claim -unit <= 2 * (result * unit - amount) <= unit

  size = (2 * amount.abs() + unit) / (2 * unit)
  if amount < 0 { -size } else { size }
}

pub fn Ledger.has(self, spot: Spot) -> Bool { spot.row < @height and spot.column < @width }

pub fn Ledger.has_line(self, line: Line) -> Bool {
  match line {
    :row(row) => row < @height
    :column(column) => column < @width
  }
}

pub fn Ledger.lines(self) -> List<Line> {
  claim every line: Line { result.has(line) == @has_line(line) }

  List.filled_by(@height, row => Line.row(row))
    + List.filled_by(@width, column => Line.column(column))
}

pub fn Ledger.whole(self, spot: Spot) -> Whole {
  require @has(spot)

  @rounded[spot.row][spot.column]
}

// This is positive if the amount was rounded up, and negative if it was rounded down.
pub fn Ledger.error(self, spot: Spot) -> Int {
  require @has(spot)

  Int(@whole(spot)) * @unit - @exact[spot.row][spot.column]
}

// How many steps have to leave a line to balance it. If it's negative, that many have to arrive.
pub fn Ledger.need(self, line: Line) -> Int {
  require @has_line(line)

  match line {
    :row(row) => -@rounded[row].sum(whole => Int(whole))
    :column(column) => @rounded.sum(row => Int(row[column]))
  }
}

pub spec fn Ledger.is_nearest(self) -> Bool {
  every spot: Spot {
    if @has(spot) { 2 * @error(spot).abs() <= @unit }
  }
}

pub spec fn Ledger.is_balanced(self) -> Bool {
  every line: Line {
    if @has_line(line) { @need(line) == 0 }
  }
}

// In a balanced ledger, a line's last amount cancels the ones before it.
pub proof fn Ledger.row_cancels(self, row: Size) {
  require @is_balanced() and row < @height and @width > 0
  claim range_list(0, @width - 1).sum(column => Int(@rounded[row][column]))
    == -@rounded[row][@width - 1]

  prove @need(:row(row)) == 0
}

pub proof fn Ledger.column_cancels(self, column: Size) {
  require @is_balanced() and column < @width and @height > 0
  claim range_list(0, @height - 1).sum(row => Int(@rounded[row][column]))
    == -@rounded[@height - 1][column]

  prove @need(:column(column)) == 0
  prove every count in 0..=@height {
    range_list(0, count).sum(row => Int(@rounded[row][column]))
      == @rounded[..count].sum(row => Int(row[column]))
  }
}

// Whether the two are roundings of the same amounts.
pub spec fn Ledger.matches(self, other: Ledger) -> Bool {
  @exact == other.exact
    and @unit == other.unit
    and @height == other.height
    and @width == other.width
}

// A step rounds one amount the other way. Raising an amount passes a need from its row to its
// column, and lowering one passes a need back.
pub data Step { spot: Spot, is_up: Bool }

pub fn Step.from(self) -> Line {
  if @is_up { :row(@spot.row) } else { :column(@spot.column) }
}

pub fn Step.to(self) -> Line {
  if @is_up { :column(@spot.column) } else { :row(@spot.row) }
}

// A whole amount has no other way to be rounded, and so no step.
pub fn Ledger.step_at(self, spot: Spot) -> Step? {
  require @has(spot)

  error = @error(spot)
  if error == 0 { none } else { Step { spot, is_up: error < 0 } }
}

pub fn Ledger.allows(self, step: Step) -> Bool { @has(step.spot) and @step_at(step.spot) == step }

pub fn Ledger.steps(self) -> List<Step> {
  claim every step: Step { result.has(step) == @allows(step) }
  claim result.size <= max_side * max_side

  var steps = List<Step>()
  for row in 0..@height {
    invariant steps.size <= row * max_side

    for column in 0..@width {
      invariant every step: Step {
        steps.has(step) == (@allows(step) and (step.spot.row, step.spot.column) < (row, column))
      }

      if @step_at(Spot { row, column }) is some(step) { steps.push(step) }
    }
  }

  steps
}

pub fn Ledger.apply(edit self, step: Step) {
  proved require @allows(step)
  claim @matches(old self)
  claim @whole(step.spot) == old @whole(step.spot) + if step.is_up { 1 } else { -1 }
  claim every spot: Spot {
    if @has(spot) and spot != step.spot { @whole(spot) == old @whole(spot) }
  }

  claim @has_passed_need(old self, step.from(), step.to())

  @rounded[step.spot.row][step.spot.column] += if step.is_up { 1 } else { -1 }
}

// Whether this ledger's needs are the earlier one's, with one moved from one line to another.
pub spec fn Ledger.has_passed_need(self, earlier: Ledger, from: Line, to: Line) -> Bool {
  @matches(earlier) and every line: Line {
    if @has_line(line) {
      @need(line) == earlier.need(line) - Int(line == from) + Int(line == to)
    }
  }
}

pub spec fn Ledger.differs_just_at(self, earlier: Ledger, steps: [Step]) -> Bool {
  @matches(earlier) and every spot: Spot {
    if @has(spot) {
      (@whole(spot) != earlier.whole(spot)) == steps.any(step => step.spot == spot)
    }
  }
}
