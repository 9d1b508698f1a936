// The walls and gates of a hall. Distances are whole numbers, with y pointing down, so a game plays
// out in exactly the same way on every device.
import ./parts { Part }

pub const tile = 3000

pub data Area { left: Int, top: Int, right: Int, bottom: Int }

pub fn Area.of_tiles(column: Int, row: Int, columns: Int = 1, rows: Int = 1) -> Area {
  Area {
    left: column * tile,
    top: row * tile,
    right: (column + columns) * tile,
    bottom: (row + rows) * tile,
  }
}

pub fn Area.shares_columns(self, other: Area) -> Bool {
  @left < other.right and other.left < @right
}

pub fn Area.shares_rows(self, other: Area) -> Bool { @top < other.bottom and other.top < @bottom }

// Areas that only touch don't overlap.
pub fn Area.overlaps(self, other: Area) -> Bool { @shares_columns(other) and @shares_rows(other) }

pub fn Area.grown(self, margin: Int) -> Area {
  Area {
    left: @left - margin,
    top: @top - margin,
    right: @right + margin,
    bottom: @bottom + margin,
  }
}

// A window opens to exactly its pull. A trapdoor or a skylight gives way to a stronger one too.
pub type Latch = window(Int) | trapdoor(Int) | skylight(Int)

pub fn Latch.opens_to(self, pull: Int) -> Bool {
  match self {
    :window(wanted) => pull == wanted
    :trapdoor(wanted) => pull >= wanted
    :skylight(wanted) => pull <= wanted
  }
}

pub data Gate { area: Area, latch: Latch }

// What the sign on a gate promises. The claims use this, so that a slip in `opens_to` is caught.
pub spec fn Gate.is_shut_to(self, pull: Int) -> Bool {
  match @latch {
    :window(wanted) => pull != wanted
    :trapdoor(least) => pull < least
    :skylight(most) => pull > most
  }
}

// A breeze blows whatever is weightless to the right.
pub data Room {
  walls: List<Area>,
  gates: List<Gate> = [],
  breezes: List<Area> = [],
  parts: List<Part> = [],
}

// Whether `area` is one of the walls, or a gate that's shut to this pull.
pub spec fn Room.is_solid(self, area: Area, pull: Int) -> Bool {
  @walls.has(area) or any gate in @gates { gate.area == area and gate.is_shut_to(pull) }
}

// What stands in the way of something in `area` that has this pull. A gate never shuts on what's
// already inside it, so nobody can be trapped in one.
pub fn Room.obstacles(self, area: Area, pull: Int) -> List<Area> {
  claim every wall in @walls { result.has(wall) }
  claim every gate in @gates {
    if gate.is_shut_to(pull) and not gate.area.overlaps(area) { result.has(gate.area) }
  }

  claim every solid in result { @is_solid(solid, pull) }

  shut = @gates.filter(gate => not gate.latch.opens_to(pull) and not gate.area.overlaps(area))
  @walls + shut.map(gate => gate.area)
}
