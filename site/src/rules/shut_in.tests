// Most of these go by the advice, since that's how she learns that she's shut in.
import random
import ../coach { advice, advice_along }
import ./game { landed_with, scattered }
import ./hall { Hall, Stored }
import ./plan { read_hall }
import ./room { Area, tile }
import ./route
import ./school { Lesson }

const no_way_out = "Nothing here opens a way out. Undo, or start the hall again."

test "being shut in comes before letting go, though the pupil would still sit down" {
  var played = landed_with([:uma], Lesson.laboratory.hall(), 19 * tile, 13)
  expect advice(played) == no_way_out and played.let_go(0) == :seated(:uma)
}

const up_to_the_loft = "run 2, flip, settle, run 4, flip, settle"

fn carry_down(things: [Str]) -> Text {
  things.map(it => "{up_to_the_loft}, take {it}, run 11, settle, drop {it}, run 8").join("\n")
}

test "in the kitchen's loft with only the dictionary, she's told to start again" {
  var played = Game(Lesson.kitchen.hall())
  expect not advice_along(edit played, carry_down(["flour", "cauldron", "cat"])).has(no_way_out)
  expect advice(played) == "Flip, and you'll fall up toward your classmates."
  expect advice_along(edit played, "run 2, flip, settle").last() == no_way_out
  expect advice_along(edit played, "take Otto, flip, settle").all(words => words == no_way_out)
  expect played.has_landed(:pupil(:otto))
}

test "a last-moment flip still coasts her down through the skylight, and the advice follows" {
  var played = Game(Lesson.kitchen.hall())
  directions = "{carry_down(["flour", "cauldron", "cat"])}, run 2, flip, settle, flip"
  expect advice_along(edit played, directions).last() == no_way_out

  // The skylight's top is at 15,000, and she's 4,800 tall.
  while played.wren.y < 9800 { _ = played.tick(:still) }
  expect advice(played) == no_way_out
  _ = played.flip()
  for _ in 0..5 { _ = played.tick(:still) }
  expect not advice_along(edit played, "flip, settle").has(no_way_out)
  expect played.wren.y == 13 * tile - 4800
}

test "with the cat left in the loft she's never shut in, even while she holds Otto" {
  var played = Game(Lesson.kitchen.hall())
  directions = "{carry_down(["flour", "cauldron"])}, run 2, flip, settle, take Otto, flip, settle"
  expect not advice_along(edit played, directions).has(no_way_out)
  expect played.arms.pull == 2
}

test "back in the observatory's loft without the anvil, she's shut in once she's through" {
  var played = Game(Lesson.observatory.hall())
  down_and_back = """
    run 20, flip, take Yusuf, run 19, pass 1, take Xia, run 20, take anvil, run 22, flip
    pass 7, drop anvil, flip, settle, run 19, pass 3
    """
  expect not advice_along(edit played, down_and_back).has(no_way_out)
  expect played.arms.pull == -11

  // The skylight's top is at 12,000, and she's 4,800 tall.
  for _ in 0..30 {
    _ = played.tick(:still)
    expect (advice(played) == no_way_out) == (played.wren.y <= 7200)
  }

  expect advice(played) == no_way_out
}

test "she isn't shut in behind the laboratory's last window, with all that she needs" {
  var played = Game(Lesson.laboratory.hall())
  heard = advice_along(edit played, """
    flip, take Tariq, flip, settle, take flour, flip, take Uma
    run 10, flip, brake 10, settle, drop flour, take dictionary
    run 14, drop dictionary, take dumbbell, flip, settle
    run 19, flip, brake 10, settle, run 20
    """)
  expect played.arms.held == [:pupil(:uma), :thing(:dumbbell)] and played.has_rescued(:tariq)
  expect not heard.has(no_way_out)
}

test "she's never shut in while Show me plays" {
  lesson = Lesson.all[each(0..9)]
  var played = Game(lesson.hall()), steps = lesson.route()
  while not played.is_won() {
    expect advice(played) != no_way_out
    _ = route.follow(edit steps, edit played)
  }

  expect advice(played) == "Everyone in this hall is back at their desk."
}

// The nine halls seldom have a piece just inside a gate, so this one is made for it. Only the cat,
// which starts beyond her reach, makes the +7 that opens the window on her left.
const cell = read_hall(
  """
    ###########
    #A.#..a..3#
    #..#......#
    #..#^#=#^##
    #..#...#..#
    #..|...#..#
    #..|.@.#..#
    ######^####
    #.........#
    #.........#
    ###########
    """,
  latches: [('|', :window(7)), ('^', :skylight(-9)), ('=', :trapdoor(9))],
)

fn is_shut_in_with_cat_at(x: Int, y: Int) -> Bool {
  cat = Stored { thing: :cat, body: Body { x, y } }
  is_shut_in(Game(Hall(cell.room, cell.start, cell.pupils, [cat], cell.desks)))
}

// In each pair, the cat just touches the far side of a gate, and then is just inside it.
test is_shut_in_with_cat_at {
  6900, 16200  => true
  6901, 16200  => false
  12000, 4200  => true
  12000, 4201  => false
  18000, 4200  => true
  18000, 4201  => false
  18000, 24000 => true
  18000, 23999 => false
}

// That skylight isn't one of her part's gates.
expect is_shut_in_with_cat_at(24000, 9000)

test "each pupil needs their own desk in her part" {
  (row, is_stuck) = each(("@AaBb1|.", false), ("@AaB.1|b", true), ("@Aa.b1|B", true))
  hall = read_hall("......|.\n{row}\n......|.", latches: [('|', :window(20))])
  expect is_shut_in(Game(hall)) == is_stuck
}

// The rest is a slow model of README.md's rule for being shut in. It goes a tile at a time.
fn next_to(spot: Area, across: Int, down: Int) -> Area {
  Area.of_tiles(spot.left / tile + across, spot.top / tile + down)
}

const four_ways: List<(Int, Int)> = [(-1, 0), (1, 0), (0, -1), (0, 1)]

fn tiles_around_wren(played: Game) -> List<Area> {
  solids = played.hall.room.walls + played.hall.room.gates.map(gate => gate.area)
  start = Area.of_tiles(played.wren.x / tile, played.wren.y / tile)
  var found: List<Area> = [start], seen = Set.of([start]), done = 0
  while done < found.size {
    for (across, down) in four_ways {
      spot = next_to(found[done], across, down)
      if not seen.has(spot) and not solids.any(solid => solid.overlaps(spot)) { found.push(spot) }
      _ = seen.add(spot)
    }

    done += 1
  }

  found
}

fn every_pull(weights: [Int]) -> List<Int> {
  var choices: List<List<Int>> = [[]]
  for weight in weights { choices.append(choices.map(choice => choice + [weight])) }
  choices
    .filter(choice => choice.size <= 3)
    .flat_map(choice => [choice.sum() - 4, choice.sum() + 4])
}

fn is_shut_in_by_the_book(played: Game) -> Bool {
  gates = played.hall.room.gates
  if gates.any(gate => gate.area.overlaps(played.wren.area())) { return false }

  // Each gate that a step from one of her tiles would enter, and which way that step goes.
  tiles = tiles_around_wren(played)
  var doors = List<(Gate, Int)>()
  for spot in tiles {
    for (across, down) in four_ways {
      for gate in gates {
        if gate.area.overlaps(next_to(spot, across, down)) { doors.push((gate, down)) }
      }
    }
  }

  places = tiles + doors.map(door => door.0.area)
  near = played.loose.filter(one => places.any(place => place.overlaps(one.body.area())))
  pieces = played.arms.held + near.map(one => one.piece)
  has_all_she_needs = played.hall.desks.all(
    desk => played.has_rescued(desk.owner)
      or (pieces.has(:pupil(desk.owner)) and tiles.any(spot => spot.overlaps(desk.area)))
  )

  pulls = every_pull(pieces.map(piece => Int(piece.weight())))
  has_way_out = doors.any(((gate, down)) => match gate.latch {
    :window(wanted) => pulls.has(wanted)
    :trapdoor(least) => down == 1 and pulls.any(pull => pull >= least)
    :skylight(most) => down == -1 and pulls.any(pull => pull <= most)
  })

  not has_all_she_needs and not has_way_out
}

test "wherever everything is, she's told to start again just when she's shut in" (seed: u64) {
  set_time_limit(2m)
  var dice = random.new(seed)
  for lesson in Lesson.all {
    for _ in 0..4 {
      played = scattered(lesson.hall(), edit dice)
      expect (advice(played) == no_way_out) == is_shut_in_by_the_book(played)
    }
  }
}
