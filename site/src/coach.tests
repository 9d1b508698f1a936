import random
import ./rules/game { falling_with, landed_with, scattered }
import ./rules/pieces { Pupil }
import ./rules/plan { read_hall }
import ./rules/room { Area, Gate, tile }
import ./rules/route
import ./rules/school { Lesson }

fn advice_after(lesson: Lesson, directions: Str) -> Text {
  var played = Game(lesson.hall()), steps = route.read_route(directions)
  while not steps.is_empty() { _ = route.follow(edit steps, edit played) }
  advice(played)
}

expect advice_after(:form_room, "run 21") == "Take the apple, and your pull will be +5."
expect advice_after(:form_room, "flip, take Bo") == "Flip, and your pull will be +1."
expect advice_after(:form_room, "flip, take Ada, flip").starts_with("Just right.")
expect advice_after(:music_room, "flip, take Dev, flip").starts_with("A long fall at +3 ")

expect advice_after(:library, "run 9, flip, take Hugo")
  == "To bring Hugo down, you'll need another +2."

expect advice_after(:library, "run 6, flip, settle, take Greta, flip").starts_with("Weightless!")
expect advice_after(:laboratory, "take flour").starts_with("That's too heavy to lift")

test "at +2, she's still too fast for just as long as she's falling faster than 2.5" {
  (speed, words) = each(
    (-600, "Just right."),
    (250, "Just right."),
    (251, "Still too fast."),
    (1200, "Still too fast."),
  )

  expect advice(falling_with(:ada, Lesson.form_room.hall(), speed)).starts_with(words)
}

test "weightless on the floor, she isn't told to leave it and come down again" {
  var played = Game(read_hall("""
    #######
    #G....#
    #@..g1#
    #######
    """))
  _ = played.grab()
  _ = played.tick(:still)
  expect advice(played).starts_with("Weightless!")
}

test "she's told to let go of the first pupil in her arms who would sit down" {
  (x, words) = each(
    (9000, "That was gentle. Now take Bo to their desk."),
    (20_000, "Let go of Ada, and they'll sit down."),
    (30_000, "Press 1 or tap Bo in the sum, and they'll sit down."),
  )

  expect advice(landed_with([:bo, :ada], Lesson.form_room.hall(), x, 13)) == words
}

test "whoever she holds and wherever she has landed, doing as she's told seats the one who's named" {
  class: List<Pupil> = [:ada, :bo, :cleo]
  first = class[each(0..3)]
  others = class.filter(pupil => pupil != first)
  held = ([first] + if each(false, true) { others } else { others.reversed() })[..each(1..=3)]
  var times_told = 0
  for x in 3000..60_000 by 1000 {
    var played = landed_with(held, Lesson.form_room.hall(), x, 13)
    (slot, name) = match advice(played).words().list() {
      // Q and the Let go button let go of the latest.
      ["Let", "go", "of", named, ..] => (held.size - 1, named[..named.size - 1])
      ["Press", key, "or", "tap", named, ..] =>
        ((key.to_int() else panic("no such key")) - 1, named)
      else => continue
    }

    expect played.let_go(slot) is :seated(pupil) and pupil.label == name
    times_told += 1
  }

  expect times_told > 0
}

test "a pupil's number counts the things in her arms too" {
  var played = Game(Lesson.music_room.hall())
  _ = advice_along(edit played, "run 16, flip, take balloon, take Effie, take Finn, flip")
  expect advice_along(edit played, "run 11, settle").last()
    == "Press 2 or tap Effie in the sum, and they'll sit down."
}

test "she isn't told to let go of Tariq with the laboratory's wall before his desk" {
  played = landed_with([:tariq, :uma], Lesson.laboratory.hall(), 51_900, 13)
  expect advice(played) == "That was gentle. Now take Tariq to their desk."
}

const no_way_out = "Nothing here opens a way out. Undo, or start the hall again."

test "being shut in comes before letting go, though the pupil would still sit down" {
  var played = landed_with([:uma], Lesson.laboratory.hall(), 19 * tile, 13)
  expect advice(played) == no_way_out and played.let_go(0) == :seated(:uma)
}

// Follows the directions, and returns the advice after each tick.
fn advice_along(edit played: Game, directions: Str) -> List<Text> {
  var steps = route.read_route(directions), heard = List<Text>()
  while not steps.is_empty() {
    _ = route.follow(edit steps, edit played)
    heard.push(advice(played))
  }

  heard
}

const up_to_the_loft = "run 2, flip, settle, run 4, flip, settle"

fn carry_down(things: [Str]) -> Text {
  things.map(it => "{up_to_the_loft}, take {it}, run 11, settle, drop {it}, run 8").join("\n")
}

test "in the kitchen's loft with only the dictionary, she's told to start again" {
  var played = Game(Lesson.kitchen.hall())
  expect not advice_along(edit played, carry_down(["flour", "cauldron", "cat"])).has(no_way_out)
  expect advice(played) == "Flip, and you'll fall up toward your classmates."
  expect advice_along(edit played, "run 2, flip, settle").last() == no_way_out
  expect advice_along(edit played, "take Otto, flip, settle").all(words => words == no_way_out)
  expect played.has_landed(:pupil(:otto))
}

test "a last-moment flip still coasts her down through the skylight, and the advice follows" {
  var played = Game(Lesson.kitchen.hall())
  directions = "{carry_down(["flour", "cauldron", "cat"])}, run 2, flip, settle, flip"
  expect advice_along(edit played, directions).last() == no_way_out

  // The skylight's top is at 15,000, and she's 4,800 tall.
  while played.wren.y < 9800 { _ = played.tick(:still) }
  expect advice(played) == no_way_out
  _ = played.flip()
  for _ in 0..5 { _ = played.tick(:still) }
  expect not advice_along(edit played, "flip, settle").has(no_way_out)
  expect played.wren.y == 13 * tile - 4800
}

test "with the cat left in the loft she's never shut in, even while she holds Otto" {
  var played = Game(Lesson.kitchen.hall())
  directions = "{carry_down(["flour", "cauldron"])}, run 2, flip, settle, take Otto, flip, settle"
  expect not advice_along(edit played, directions).has(no_way_out)
  expect played.arms.pull == 2
}

test "back in the observatory's loft without the anvil, she's shut in once she's through" {
  var played = Game(Lesson.observatory.hall())
  down_and_back = """
    run 20, flip, take Yusuf, run 19, pass 1, take Xia, run 20, take anvil, run 22, flip
    pass 7, drop anvil, flip, settle, run 19, pass 3
    """
  expect not advice_along(edit played, down_and_back).has(no_way_out)
  expect played.arms.pull == -11

  // The skylight's top is at 12,000, and she's 4,800 tall.
  for _ in 0..30 {
    _ = played.tick(:still)
    expect (advice(played) == no_way_out) == (played.wren.y <= 7200)
  }

  expect advice(played) == no_way_out
}

test "she isn't shut in behind the laboratory's last window, with all that she needs" {
  var played = Game(Lesson.laboratory.hall())
  heard = advice_along(edit played, """
    flip, take Tariq, flip, settle, take flour, flip, take Uma
    run 10, flip, brake 10, settle, drop flour, take dictionary
    run 14, drop dictionary, take dumbbell, flip, settle
    run 19, flip, brake 10, settle, run 20
    """)
  expect played.arms.held == [:pupil(:uma), :thing(:dumbbell)] and played.has_rescued(:tariq)
  expect not heard.has(no_way_out)
}

test "she's never shut in while Show me plays" {
  lesson = Lesson.all[each(0..9)]
  var played = Game(lesson.hall()), steps = lesson.route()
  while not played.is_won() {
    expect advice(played) != no_way_out
    _ = route.follow(edit steps, edit played)
  }

  expect advice(played) == "Everyone in this hall is back at their desk."
}

// The rest is a slow model of README.md's rule for being shut in. It goes a tile at a time.
fn next_to(spot: Area, across: Int, down: Int) -> Area {
  Area.of_tiles(spot.left / tile + across, spot.top / tile + down)
}

const four_ways: List<(Int, Int)> = [(-1, 0), (1, 0), (0, -1), (0, 1)]

fn tiles_around_wren(played: Game) -> List<Area> {
  solids = played.hall.room.walls + played.hall.room.gates.map(gate => gate.area)
  start = Area.of_tiles(played.wren.x / tile, played.wren.y / tile)
  var found: List<Area> = [start], seen = Set.of([start]), done = 0
  while done < found.size {
    for (across, down) in four_ways {
      spot = next_to(found[done], across, down)
      if not seen.has(spot) and not solids.any(solid => solid.overlaps(spot)) { found.push(spot) }
      _ = seen.add(spot)
    }

    done += 1
  }

  found
}

fn every_pull(weights: [Int]) -> List<Int> {
  var choices: List<List<Int>> = [[]]
  for weight in weights { choices.append(choices.map(choice => choice + [weight])) }
  choices
    .filter(choice => choice.size <= 3)
    .flat_map(choice => [choice.sum() - 4, choice.sum() + 4])
}

fn is_shut_in_by_the_book(played: Game) -> Bool {
  gates = played.hall.room.gates
  if gates.any(gate => gate.area.overlaps(played.wren.area())) { return false }

  // Each gate that a step from one of her tiles would enter, and which way that step goes.
  tiles = tiles_around_wren(played)
  var doors = List<(Gate, Int)>()
  for spot in tiles {
    for (across, down) in four_ways {
      for gate in gates {
        if gate.area.overlaps(next_to(spot, across, down)) { doors.push((gate, down)) }
      }
    }
  }

  places = tiles + doors.map(door => door.0.area)
  near = played.loose.filter(one => places.any(place => place.overlaps(one.body.area())))
  pieces = played.arms.held + near.map(one => one.piece)
  has_all_she_needs = played.hall.desks.all(
    desk => played.has_rescued(desk.owner)
      or (pieces.has(:pupil(desk.owner)) and tiles.any(spot => spot.overlaps(desk.area)))
  )

  pulls = every_pull(pieces.map(piece => Int(piece.weight())))
  has_way_out = doors.any(((gate, down)) => match gate.latch {
    :window(wanted) => pulls.has(wanted)
    :trapdoor(least) => down == 1 and pulls.any(pull => pull >= least)
    :skylight(most) => down == -1 and pulls.any(pull => pull <= most)
  })

  not has_all_she_needs and not has_way_out
}

test "wherever everything is, she's told to start again just when she's shut in" (seed: u64) {
  set_time_limit(2m)
  var dice = random.new(seed)
  for lesson in Lesson.all {
    for _ in 0..4 {
      played = scattered(lesson.hall(), edit dice)
      expect (advice(played) == no_way_out) == is_shut_in_by_the_book(played)
    }
  }
}
