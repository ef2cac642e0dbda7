// The trip that each doughnut makes to be regrouped: it hops into the fryer, turns right over, and
// hops to its new tray. All of it follows from one number, so it can be reversed at any moment.
import ../poll { Cell, Poll }
import ./recipe { full_turn }
import ./stage { Point, Screen, Stage }

// `progress` is 0 when the doughnuts are grouped by rows, and 1 when they're grouped by columns.
pub data Scene { by_rows: Stage, by_columns: Stage, progress: F64 }

pub fn Scene.new(poll: Poll, screen: Screen, progress: F64) -> Scene {
  Scene {
    by_rows: Stage(poll, :by_rows, screen),
    by_columns: Stage(poll, :by_columns, screen),
    progress,
  }
}

// The old trays fade out, and are swapped for the new ones halfway through.
pub fn Scene.stage(self) -> Stage {
  if @progress < 0.5 { @by_rows } else { @by_columns }
}

pub fn Scene.tray_opacity(self) -> F64 { min(1.0, (@progress - 0.5).abs() * 6.0) }

pub fn Scene.size(self) -> Point {
  before = Point { x: @by_rows.width, y: @by_rows.height() }
  after = Point { x: @by_columns.width, y: @by_columns.height() }
  before.toward(after, eased(part_of(@progress, 0.35, 0.65)))
}

// `facing` is 1 with the icing up, 0 edge on, and -1 with the underside up.
pub data Pose { at: Point, radius: F64, facing: F64 = 1.0 }

fn Pose.toward(self, other: Pose, share: F64) -> Pose {
  Pose { at: @at.toward(other.at, share), radius: @radius + (other.radius - @radius) * share }
}

// The last doughnut sets off this far into the whole regrouping.
const last_start = 0.36

pub fn Scene.pose(self, cell: Cell) -> Pose {
  count = @by_rows.trays * @by_rows.places
  turn = cell.row * @by_rows.places + cell.column
  start = last_start * F64(turn) / F64(count)
  trip = part_of(@progress, start, start + 1.0 - last_start)
  frying = in_fryer(@by_rows.screen, turn, count)
  if trip < 0.3 {
    return seated(@by_rows, cell).toward(frying, eased(part_of(trip, 0.0, 0.3)))
  }

  if trip > 0.7 {
    return frying.toward(seated(@by_columns, cell), eased(part_of(trip, 0.7, 1.0)))
  }

  flipping(frying, eased(part_of(trip, 0.3, 0.7)))
}

fn seated(stage: Stage, cell: Cell) -> Pose {
  Pose { at: stage.area(:cell(cell)).center(), radius: stage.radius() }
}

// Doughnuts take the fryer's slots in turn, so their flips run along it as a wave.
fn in_fryer(screen: Screen, turn: Int, count: Int) -> Pose {
  oil = screen.oil()
  radius = oil.height * 0.42
  length = oil.width - oil.height * 0.3
  slots = (length / (2.0 * radius)).to_int_clamped(1, count)
  across = (F64(turn % slots) + 0.5) / F64(slots) - 0.5
  Pose { at: Point { x: oil.center().x + across * length, y: oil.center().y }, radius }
}

fn flipping(frying: Pose, share: F64) -> Pose {
  lift = (share * full_turn / 2.0).sin()
  Pose {
    at: Point { x: frying.at.x, y: frying.at.y - lift * frying.radius * 0.25 },
    radius: frying.radius * (1.0 + 0.15 * lift),
    facing: (share * full_turn).cos(),
  }
}

fn part_of(value: F64, from: F64, to: F64) -> F64 { ((value - from) / (to - from)).clamp(0.0, 1.0) }

fn eased(share: F64) -> F64 { share * share * (3.0 - 2.0 * share) }
