// The shapes and colors of a doughnut whose radius is 50. Its icing stands for its column, and the
// color of its sprinkles for its row.
import random
import ../poll { Cell }
import ./stage { Point }

pub const radius = 50.0
pub const full_turn = 6.283185307179586

const icings: List<Literal> = [
  "#fff3dc", "#63371f", "#f9a3bf", "#b9d88b", "#ab9be4", "#fbe369", "#93d3ec", "#f5896b", "#9fe3cb",
  "#a8325e",
]

const sprinkle_colors: List<Literal> = [
  "#e3203f", "#1668e3", "#f09c00", "#0a9a52", "#8a2be2", "#ff6a00", "#00a7b5", "#2d2340", "#f032b4",
]

pub fn icing(column: Int) -> Literal { icings[column % icings.size] }
pub fn sprinkle_color(row: Int) -> Literal { sprinkle_colors[row % sprinkle_colors.size] }

// Each doughnut is turned by its own angle, in degrees, so that no two look the same.
pub fn twist(cell: Cell) -> Int { (cell.row * 137 + cell.column * 71) % 360 }

fn polar(distance: F64, angle: F64) -> Point {
  Point { x: distance * angle.cos(), y: distance * angle.sin() }
}

fn outline(distance_at: fn(F64) -> F64) -> Text {
  corners = List.filled_by(72, step => {
    angle = full_turn * F64(step) / 72.0
    polar(distance_at(angle), angle).pair()
  })

  "M{corners.join("L")}Z"
}

pub const icing_shape = outline(
  angle => 44.0 + 1.7 * (7.0 * angle).sin() + 1.1 * (4.0 * angle + 1.0).sin()
) + outline(angle => 20.5 + 0.9 * (5.0 * angle).sin())

pub data Perch { at: Point, degrees: Int }

// One doughnut may get all the sprinkles. Each lies well clear of those before it, so that however
// many there are, they're spread out and can be counted.
pub const perches = scatter(100)

fn scatter(count: Int) -> List<Perch> {
  var rng = random.new(100), placed = List<Perch>()
  for _ in 0..count {
    tries = List.filled_by(40, _ => polar(26.5 + 11.5 * rng.float(), full_turn * rng.float()))
    at = tries.max_by(point => clearance(point, placed)) else panic("there are forty tries")
    placed.push(Perch { at, degrees: rng.below(180) })
  }

  placed
}

fn clearance(point: Point, placed: [Perch]) -> F64 {
  placed.map(perch => perch.at.distance_to(point)).min() else 0.0
}
