// The picture's units.
import ../rules/body { Body }
import ../rules/room

pub const tile = 40
pub const width = 24 * tile
pub const height = 14 * tile

pub fn pixels(distance: Int) -> F64 { F64(distance * tile) / F64(room.tile) }

pub fn middle_x(placed: Body) -> F64 { pixels(placed.x + body.width / 2) }

pub fn middle_y(placed: Body) -> F64 { pixels(placed.y + body.height / 2) }

// Everything that moves is drawn around the origin, and this transform puts it in its place.
pub fn placement(placed: Body) -> Text {
  "translate({middle_x(placed).to_fixed(1)} {middle_y(placed).to_fixed(1)})"
}

// The class that colors a weight.
pub fn direction(weight: Int) -> Literal {
  if weight > 0 { "down" } else if weight < 0 { "up" } else { "level" }
}
