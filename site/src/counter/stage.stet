// Where things go on the counter, in the units of its viewBox.
import ../poll { Figure, Poll }
import ../trays { Grouping, seat_of }

pub data Point { x: F64, y: F64 }

pub fn Point.toward(self, other: Point, share: F64) -> Point {
  Point { x: @x + (other.x - @x) * share, y: @y + (other.y - @y) * share }
}

pub fn Point.distance_to(self, other: Point) -> F64 { (other.x - @x).hypot(other.y - @y) }

// As it's written in a path or a transform.
pub fn Point.pair(self) -> Text { "{@x.to_fixed(1)} {@y.to_fixed(1)}" }

pub data Area { x: F64, y: F64, width: F64, height: F64 }

pub fn Area.center(self) -> Point { Point { x: @x + @width / 2.0, y: @y + @height / 2.0 } }

// The counter is scaled to fit its box, so these are only about the size that it's seen at.
pub table Screen | width: F64 | tag_width: F64 | min_pitch: F64 | fryer_height: F64
    | text_scale: F64 {
  wide  | 840.0 | 136.0 | 88.0 | 84.0 | 1.0
  phone | 370.0 | 68.0  | 60.0 | 58.0 | 0.72
}

const heading_height = 66.0

pub data Stage {
  screen: Screen,
  grouping: Grouping,
  trays: Int,
  places: Int,
  width: F64,
  pitch: Point,
}

pub fn Stage.new(poll: Poll, grouping: Grouping, screen: Screen) -> Stage {
  trays = grouping.down(poll).answers.size
  places = grouping.across(poll).answers.size
  width = max(screen.width, screen.tag_width + screen.min_pitch * F64(places))
  across = (width - screen.tag_width) / F64(places)
  down = min(430.0 / F64(trays), across * 1.1).clamp(66.0, 170.0)
  Stage { screen, grouping, trays, places, width, pitch: Point { x: across, y: down } }
}

pub fn Stage.height(self) -> F64 { @top_of(@trays + 1) + 4.0 }

pub fn Stage.radius(self) -> F64 { min(@pitch.x * 0.45, @pitch.y * 0.4) }

pub fn Stage.area(self, figure: Figure) -> Area {
  seat = seat_of(figure, @grouping)
  (x, y) = (@left_of(seat.place), @top_of(seat.tray))
  Area { x, y, width: @left_of(seat.place + 1) - x, height: @top_of(seat.tray + 1) - y }
}

pub fn Stage.tray(self, tray: Int) -> Area {
  Area { x: 1.0, y: @top_of(tray) + 3.0, width: @width - 2.0, height: @pitch.y - 6.0 }
}

// The fryer stays in view even if the trays are so long that they have to be scrolled.
pub fn Screen.fryer(self) -> Area {
  Area { x: 1.0, y: 6.0, width: @width - 2.0, height: @fryer_height - 8.0 }
}

// The baskets' handles stick out at either end of the oil, and the controls are below it.
pub fn Screen.oil(self) -> Area {
  Area { x, y, width, height } = @fryer()
  handle = height * 1.1
  Area { x: x + handle, y, width: width - 2.0 * handle, height: height * 0.68 }
}

fn Stage.left_of(self, place: Int) -> F64 {
  if place == 0 { 0.0 } else { @screen.tag_width + @pitch.x * F64(place - 1) }
}

fn Stage.top_of(self, tray: Int) -> F64 {
  @screen.fryer_height + if tray == 0 { 0.0 } else { heading_height + @pitch.y * F64(tray - 1) }
}
