import ./room { Gate, Latch, tile }

const floor_y = 20 * tile

// A tall shaft, with a gate across its middle if there's a latch.
fn shaft(latch: Latch? = none) -> Room {
  var built = Room { walls: [Area.of_tiles(0, 0, columns: 99), Area.of_tiles(0, 20, columns: 99)] }
  if latch is some(fitted) {
    built.gates.push(Gate { area: Area.of_tiles(0, 10, columns: 99), latch: fitted })
  }

  built
}

fn after(ticks: Int, place: Room, row: Int, pull: Int) -> Body {
  var moved = Body { x: tile, y: row * tile }
  for _ in 0..ticks { moved.advance(place, pull, 0) }
  moved
}

test "a fall settles at the speed of its pull" {
  pull = each(-2, -1, 0, 1, 2)
  expect after(90, shaft(), 9, pull).speed_y == pull * 100
}

test "any pull but 0 ends on the floor or the ceiling" {
  pull = each(1, 4, 28)
  expect after(600, shaft(), 9, pull) == Body { x: tile, y: floor_y - height, footing: :floor }
  expect after(600, shaft(), 9, -pull) == Body { x: tile, y: tile, footing: :ceiling }
}

test "a trapdoor gives way to its pull or more" {
  (pull, passes) = each((6, false), (7, true), (8, true))
  expect (after(300, shaft(latch: :trapdoor(7)), 1, pull).y > 10 * tile) == passes
}

test "a skylight gives way to its upward pull or more" {
  (pull, passes) = each((-8, false), (-9, true), (-10, true))
  expect (after(300, shaft(latch: :skylight(-9)), 17, pull).y < 10 * tile) == passes
}

test "a window opens to just one pull" {
  (pull, passes) = each((2, false), (3, true), (4, false))
  expect (after(300, shaft(latch: :window(3)), 1, pull).y > 10 * tile) == passes
}

test "a gate doesn't trap what's already in it" {
  expect after(600, shaft(latch: :trapdoor(7)), 9, 1).y == floor_y - height
}

test "a breeze carries only what's weightless" {
  windy = Room { ..shaft(), breezes: [Area.of_tiles(0, 0, columns: 99, rows: 20)] }
  drifted = after(60, windy, 9, 0)
  expect drifted.x > 2 * tile and drifted.y == 9 * tile
  expect after(60, windy, 9, each(-1, 1)).x == tile
}
