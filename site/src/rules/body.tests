import ./room { Gate, Latch, tile }

const floor_y = 20 * tile

// A tall shaft, with a gate across its middle if there's a latch.
fn shaft(latch: Latch? = none) -> Room {
  var built = Room { walls: [Area.of_tiles(0, 0, columns: 99), Area.of_tiles(0, 20, columns: 99)] }
  if latch is some(fitted) {
    built.gates.push(Gate { area: Area.of_tiles(0, 10, columns: 99), latch: fitted })
  }

  built
}

fn after(ticks: Int, place: Room, row: Int, pull: Int) -> Body {
  var moved = Body { x: tile, y: row * tile }
  for _ in 0..ticks { moved.advance(place, pull, 0) }
  moved
}

test "a fall settles at the speed of its pull" {
  pull = each(-2, -1, 0, 1, 2)
  expect after(90, shaft(), 9, pull).speed_y == pull * 100
}

test "any pull but 0 ends on the floor or the ceiling" {
  pull = each(1, 4, 28)
  expect after(600, shaft(), 9, pull) == Body { x: tile, y: floor_y - height, footing: :floor }
  expect after(600, shaft(), 9, -pull) == Body { x: tile, y: tile, footing: :ceiling }
}

test "a trapdoor gives way to its pull or more" {
  (pull, passes) = each((6, false), (7, true), (8, true))
  expect (after(300, shaft(latch: :trapdoor(7)), 1, pull).y > 10 * tile) == passes
}

test "a skylight gives way to its upward pull or more" {
  (pull, passes) = each((-8, false), (-9, true), (-10, true))
  expect (after(300, shaft(latch: :skylight(-9)), 17, pull).y < 10 * tile) == passes
}

test "a window opens to just one pull" {
  (pull, passes) = each((2, false), (3, true), (4, false))
  expect (after(300, shaft(latch: :window(3)), 1, pull).y > 10 * tile) == passes
}

test "a gate doesn't trap what's already in it" {
  expect after(600, shaft(latch: :trapdoor(7)), 9, 1).y == floor_y - height
}

test "a breeze carries only what's weightless" {
  windy = Room { ..shaft(), breezes: [Area.of_tiles(0, 0, columns: 99, rows: 20)] }
  drifted = after(60, windy, 9, 0)
  expect drifted.x > 2 * tile and drifted.y == 9 * tile
  expect after(60, windy, 9, each(-1, 1)).x == tile
}

// A low corridor, with a window across it in column 10.
fn corridor(wanted: Int) -> Room {
  Room {
    walls: [Area.of_tiles(-99, 16, columns: 199), Area.of_tiles(-99, 20, columns: 199)],
    gates: [Gate { area: Area.of_tiles(10, 17, rows: 3), latch: :window(wanted) }],
  }
}

fn x_after_running(place: Room, from_x: Int, pull: Int, run: Int) -> Int {
  var moved = Body { x: from_x, y: floor_y - height }
  for _ in 0..100 { moved.advance(place, pull, run) }
  moved.x
}

test "a window stops any other pull at its very edge, from either side" {
  wanted = each(-5, 0, 4)
  pull = wanted + each(-1, 1)
  expect x_after_running(corridor(wanted), 7 * tile, pull, 300) == 10 * tile - width
  expect x_after_running(corridor(wanted), 13 * tile, pull, -300) == 11 * tile
}

test "a window's own pull runs through it as if it weren't there" {
  pull = each(-5, 0, 4)
  (from_x, run) = each((7 * tile, 300), (13 * tile, -300))
  reached = x_after_running(corridor(pull), from_x, pull, run)
  expect (reached - from_x).abs() > 9 * tile
  expect reached == x_after_running(Room { ..corridor(pull), gates: [] }, from_x, pull, run)
}

test "a window that shuts lets out what's in it, but not what only touches it" {
  expect x_after_running(corridor(4), 10 * tile - width + 1, 3, 300) > 11 * tile
  expect x_after_running(corridor(4), 10 * tile - width, 3, 300) == 10 * tile - width
}

test "a breeze doesn't blow anything through a shut window" {
  windy = Room { ..corridor(4), breezes: [Area.of_tiles(0, 17, columns: 20, rows: 3)] }
  expect x_after_running(windy, 8 * tile, 0, 0) == 10 * tile - width
}

test "no speed jumps a shut gate" {
  var running = Body { x: 7 * tile, y: floor_y - height, speed_x: 20 * tile }
  running.advance(corridor(4), 3, 0)
  expect running.x == 10 * tile - width

  var falling = Body { x: tile, y: 5 * tile, speed_y: 10 * tile }
  falling.advance(shaft(latch: :trapdoor(7)), 6, 0)
  expect falling == Body { x: tile, y: 10 * tile - height, footing: :floor }
}
