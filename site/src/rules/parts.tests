import ./plan { read_hall }
import ./school { Lesson }

// These were counted on the plans by eye.
expect Lesson.all.map(lesson => lesson.hall().room.parts.size) == [1, 1, 1, 2, 1, 2, 2, 4, 3]

test "each open tile of a hall is in one part, along with its open neighbors" {
  room = Lesson.all[each(0..9)].hall().room
  solids = room.walls + room.gates.map(gate => gate.area)
  for row in 0..14 {
    for column in 0..24 {
      spot = Area.of_tiles(column, row)
      found = room.parts.filter(it => it.overlaps(spot))
      expect found.size == if solids.any(solid => solid.overlaps(spot)) { 0 } else { 1 }
      if found.is_empty() { continue }
      for next in [Area.of_tiles(column + 1, row), Area.of_tiles(column, row + 1)] {
        expect found[0].overlaps(next) or solids.any(solid => solid.overlaps(next))
      }
    }
  }
}

test "parts that only meet at a corner stay apart, and two arms of one part join up" {
  expect read_hall("@#\n#.").room.parts.size == 2
  expect read_hall("@#.\n.#.\n...").room.parts.size == 1
}

test "a window leads out of both its parts, and a hatch out of just one" {
  plan = """
    @|.
    =#^
    .#.
    """
  room =
    read_hall(plan, latches: [('|', :window(0)), ('=', :trapdoor(1)), ('^', :skylight(-1))]).room
  (column, row, ways_out) = each(
    (0, 0, [true, true, false]),
    (2, 0, [true, false, false]),
    (0, 2, [false, false, false]),
    (2, 2, [false, false, true]),
  )
  here = room.parts.first_where(it => it.overlaps(Area.of_tiles(column, row))) else panic("no part")
  expect room.gates.map(gate => here.is_left_by(gate)) == ways_out
}
