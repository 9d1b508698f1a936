// The parts that walls and gates divide a hall into.
import ./room { Area, Gate }

// Its areas join up, and none has a wall or a gate in it.
pub data Part { areas: List<Area> }

// Gathers the open areas of a hall into parts.
pub fn divide(open: [Area]) -> List<Part> {
  var parts = List<Part>()
  for area in open {
    joined = parts.filter(it => it.borders(area)).flat_map(it => it.areas)
    parts.retain(it => not it.borders(area))
    parts.push(Part { areas: joined + [area] })
  }

  parts
}

pub fn Part.overlaps(self, other: Area) -> Bool { @areas.any(area => area.overlaps(other)) }

// Whether they share an edge, and not just a corner.
pub fn Part.borders(self, other: Area) -> Bool {
  @areas.any(area => is_beside(area, other) or is_on(area, other) or is_on(other, area))
}

// A way out is a window from either side, a trapdoor from above, or a skylight from below.
pub fn Part.is_left_by(self, gate: Gate) -> Bool {
  @areas.any(area => match gate.latch {
    :window(_) => is_beside(area, gate.area)
    :trapdoor(_) => is_on(area, gate.area)
    :skylight(_) => is_on(gate.area, area)
  })
}

pub fn is_on(upper: Area, lower: Area) -> Bool {
  upper.bottom == lower.top and upper.shares_columns(lower)
}

fn is_beside(one: Area, other: Area) -> Bool {
  (one.right == other.left or one.left == other.right) and one.shares_rows(other)
}
