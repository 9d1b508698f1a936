import ./hall { TooHeavy }

test "a plan gives the walls, the gates and where everyone starts" {
  plan = """
    #######
    #B.|.!#
    #..|..#
    #@2#.b#
    #######
    """
  found = read_hall(plan, latches: [('|', :window(0))])
  expect found.start == Body { x: 3450, y: 7200, footing: :floor }
  expect found.pupils
    == [Stranded { pupil: :bo, body: Body { x: 3450, y: 3000, footing: :ceiling } }]
  expect found.things.map(it => (it.thing, it.body.y))
    == [(Thing.dictionary, 7200), (Thing.balloon, 3000)]
  expect found.desks == [Desk { owner: :bo, area: Area.of_tiles(5, 3) }]
  expect found.room.gates == [Gate { area: Area.of_tiles(3, 1, rows: 2), latch: :window(0) }]
  expect found.room.walls.size == 5 and found.room.walls.has(Area.of_tiles(6, 1, rows: 3))
}

// Imani's -6 and Wren's 4 need a load of 3.
test "a hall is made if one or two of its things bring its heaviest pupil down" {
  things = each("3", "1.2", "*.3", "2.2")
  expect read_hall("@AaIi.{things}").pupils.size == 2
}

test "a hall is refused if its best load only hovers, or needs a fourth hand" {
  things = each("2", "1.1", "1.1.1", "*.2")
  expect read_hall("@AaIi.{things}") fails TooHeavy { pupil: :imani }
}

expect read_hall("@AaIi") fails TooHeavy { pupil: :ada }
expect read_hall("Aa1") fails PlanError.no_start
expect read_hall("@A1") fails PlanError.no_desk(:ada)
expect read_hall("@Aa1", latches: [('|', :window(0))]) fails PlanError.no_gate('|')

// Nothing that's drawn on a plan may go missing from its hall.
expect read_hall("@11").things.map(it => it.body.x) == [3450, 6450]

expect read_hall("@|.|", latches: [('|', :window(0))]).room.gates.map(it => it.area.left)
  == [3000, 9000]

expect read_hall("@|") fails PlanError.unknown('|')
expect read_hall("@Aa1A") fails PlanError.drawn_twice('A')
expect read_hall("@Aa1a") fails PlanError.drawn_twice('a')

table Tile | symbol: Str {
  air      | "."
  wall     | "#"
  window   | "|"
  breeze   | "~"
}

test "each wall, gate and breeze covers just the tiles that it's drawn on" (tiles: List<Tile>) {
  var plan = "@|"
  for at, drawn in tiles {
    plan.add("{if at % 4 == 0 { "\n" } else { "" }}{drawn.symbol}")
  }

  found = read_hall(plan, latches: [('|', :window(0))]).room
  for at, drawn in tiles {
    spot = Area.of_tiles(at % 4, 1 + at / 4)
    expect found.walls.any(wall => wall.overlaps(spot)) == (drawn == :wall)
    expect found.gates.any(gate => gate.area.overlaps(spot)) == (drawn == :window)
    expect found.breezes.any(breeze => breeze.overlaps(spot)) == (drawn == :breeze)
  }
}
