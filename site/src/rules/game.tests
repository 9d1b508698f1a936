import random
import ./plan { read_hall }
import ./pressing { GamePress, press_in_game }
import ./room
import ./school { Lesson }

// Whatever is named in `overhead` is right above Wren, and the desks are off to her right.
fn game_under(overhead: Str) -> Game {
  Game(read_hall("""
    ############
    #{overhead.pad_end(10)}#
    #..........#
    #..........#
    #..........#
    #..........#
    #..........#
    #@.1..a..d.#
    ############
    """))
}

fn Game.run(edit self, heading: Heading, ticks: Int) -> List<Event> {
  var events = List<Event>()
  for _ in 0..ticks { events.append(@tick(heading)) }
  events
}

// Leaves her on the ceiling, with her own weight pointing down again.
fn Game.fetch_from_overhead(edit self) {
  _ = @flip()
  _ = @run(:still, 90)
  _ = @grab()
  _ = @flip()
}

test "a pupil who lands gently is rescued at their desk, and not before" {
  var game = game_under("A")
  game.fetch_from_overhead()
  expect game.run(:still, 200) == [:landed(200)] and game.register.is_empty()
  expect game.run(:right, 90) == [:seated(:ada)]
  expect game.register == [Rescue { pupil: :ada, landing_speed: 200 }]
  expect game.is_won() and game.arms.pull == 4
}

test "a hard landing shakes the pupil loose, and they can't be snatched back" {
  var game = game_under("D")
  game.fetch_from_overhead()
  var events = List<Event>()
  while events.is_empty() { events = game.tick(:still) }
  expect events == [:bumped(300)] and game.bumps == 1
  expect game.grab() == :nothing_in_reach
  expect game.run(:right, 300).is_empty() and game.register.is_empty()
  expect game.loose.last()?.body.footing == :ceiling
}

test "a flip just above the floor brakes a fall that would be too fast" {
  var game = game_under("D")
  game.fetch_from_overhead()
  _ = game.run(:still, 60)
  _ = game.flip()
  _ = game.run(:still, 8)
  _ = game.flip()
  _ = game.run(:still, 60)
  expect game.run(:right, 120) == [:seated(:dev)] and game.bumps == 0
}

test "a pupil is carried past a desk that isn't theirs" {
  var game = game_under("DA")
  game.fetch_from_overhead()
  expect game.grab() == :took(:pupil(:ada))
  _ = game.run(:still, 250)
  expect game.run(:right, 60) == [:seated(:ada)] and not game.is_won()
  expect game.run(:right, 60) == [:seated(:dev)] and game.is_won()
}

test "walking back past a pupil's desk doesn't seat them again" {
  var game = game_under("AD")
  game.fetch_from_overhead()
  _ = game.run(:still, 200)
  expect game.run(:right, 120) + game.run(:left, 120) == [:seated(:ada)]
  expect game.register.size == 1 and not game.is_won()
}

// She's on the floor with Ada and Dev, who have both landed gently.
fn game_with_two_landed() -> Game {
  var game = game_under("DA")
  game.fetch_from_overhead()
  _ = game.grab()
  _ = game.run(:still, 250)
  game
}

test "a pupil who's let go and taken again has lost their landing, but their classmate hasn't" {
  var game = game_with_two_landed()
  expect game.let_go(0) == :let_go(:pupil(:dev))
  _ = game.run(:still, 25)
  expect game.grab() == :took(:pupil(:dev))
  expect game.run(:right, 120) == [:seated(:ada)]
}

test "a landing across two desks seats both pupils, one tick apart" {
  var game = Game(read_hall("""
    ######
    #AD..#
    #....#
    #@ad1#
    ######
    """))
  expect [game.grab(), game.grab()] == [:took(:pupil(:ada)), :took(:pupil(:dev))]
  _ = game.run(:right, 15)
  _ = game.flip()
  _ = game.run(:still, 20)
  _ = game.flip()
  var events = List<Event>()
  while events.is_empty() { events = game.tick(:still) }
  expect events is [:landed(_), :seated(:ada)] and game.tick(:still) == [:seated(:dev)]
}

test "a pupil who's taken while she stands on the floor still has to land" {
  var game = Game(read_hall("""
    #######
    #A....#
    #.....#
    #@.a.1#
    #######
    """))
  expect game.grab() == :took(:pupil(:ada))
  expect game.run(:right, 20).is_empty()
  _ = game.flip()
  _ = game.run(:still, 5)
  _ = game.flip()
  expect game.run(:still, 90) is [:landed(_), :seated(:ada)]
}

test "a gentle landing on a shelf doesn't excuse a hard one below it" {
  var game = Game(read_hall("""
    ######
    #D...#
    #....#
    #@...#
    ##...#
    #....#
    #....#
    #....#
    #1..d#
    ######
    """))
  game.fetch_from_overhead()
  expect game.run(:still, 60) is [:landed(_)] and game.has_landed(:pupil(:dev))
  expect game.run(:right, 200) == [:bumped(300)] and game.register.is_empty()
}

// Greta's -4 cancels Wren's weight, so it's the apple that brings them down.
test "a gentle landing still counts if she becomes weightless on the floor" {
  var game = Game(read_hall("""
    #######
    #G....#
    #.....#
    #.....#
    #@1..g#
    #######
    """))
  expect game.grab() == :took(:thing(:apple))
  game.fetch_from_overhead()
  expect game.run(:still, 90) == [:landed(100)]
  expect game.let_go(0) == :let_go(:thing(:apple)) and game.arms.pull == 0
  expect game.run(:right, 60) == [:seated(:greta)]
}

test "weightless, she has to leave the floor to land, and drifting back onto a ledge is no bump" {
  var game = Game(read_hall("""
    #######
    #G....#
    #g@...#
    ###...#
    #....1#
    #######
    """))
  expect game.grab() == :took(:pupil(:greta)) and game.arms.pull == 0
  expect game.run(:left, 30).is_empty() and game.wren.footing == :floor
  expect game.run(:right, 40).is_empty() and game.wren.footing == :air
  expect game.run(:left, 60) == [:landed(0), :seated(:greta)]
}

// She stands at `x` on top of this row, and has come down gently with these pupils.
pub fn landed_with(pupils: [Pupil], hall: Hall, x: Int, row: Int) -> Game {
  var game = Game(hall)
  game.wren = Body { x, y: row * tile - body.height, footing: :floor }
  for pupil in pupils {
    game.loose.retain(one => one.piece != :pupil(pupil))
    game.arms.add(:pupil(pupil))
  }

  _ = game.touch_down(200)
  game
}

// She's in the middle of the hall.
pub fn falling_with(pupil: Pupil, hall: Hall, speed: Int) -> Game {
  var game = landed_with([pupil], hall, 12 * tile, 13)
  game.landing = none
  game.wren = Body { x: 12 * tile, y: 6 * tile, speed_y: speed }
  game
}

// Ada's desk is from 24,000 to 27,000, and Wren is 2,100 wide.
test "a pupil who's let go sits down from two tiles away, on either side, and from no farther" {
  (x, sits) = each((15_899, false), (15_900, true), (24_000, true), (33_000, true), (33_001, false))
  var game = landed_with([:ada], Lesson.form_room.hall(), x, 13)
  expect game.let_go(0) == if sits { Event.seated(:ada) } else { Event.let_go(:pupil(:ada)) }
  expect game.register == if sits { [Rescue { pupil: :ada, landing_speed: 200 }] } else { [] }
  expect game.wren.x == x and game.arms.pull == 4
}

test "letting go of one pupil beside another's desk seats neither" {
  var game = landed_with([:ada, :bo], Lesson.form_room.hall(), 20_000, 13)
  expect game.let_go(1) == :let_go(:pupil(:bo)) and game.register.is_empty()
  expect game.let_go(0) == :seated(:ada) and game.seated() == [:ada]
}

test "she has to be level with the desk, and not on a step above or below it" {
  hall = read_hall("""
    ########
    #A.....#
    #......#
    #......#
    #..a.###
    #@####1#
    ########
    """)
  (x, row, sits) = each((3000, 6, false), (12_500, 5, true), (15_000, 4, false))
  var game = landed_with([:ada], hall, x, row)
  expect (game.let_go(0) == :seated(:ada)) == sits
}

test "just off the floor beside the desk, a pupil who's let go floats up" {
  var game = landed_with([:ada], Lesson.form_room.hall(), 20_000, 13)
  _ = game.flip()
  _ = game.tick(:still)
  expect game.let_go(0) == :let_go(:pupil(:ada))
}

test "a pupil who's taken beside their desk doesn't sit down until they've landed" {
  var game = Game(read_hall("""
    #######
    #A....#
    #.....#
    #@.a.1#
    #######
    """))
  expect game.grab() == :took(:pupil(:ada))
  var too_soon = copy game
  expect too_soon.let_go(0) == :let_go(:pupil(:ada))
  _ = game.flip()
  _ = game.run(:still, 5)
  _ = game.flip()
  expect game.run(:still, 90) is [:landed(_)] and game.let_go(0) == :seated(:ada)
}

test "Tariq doesn't sit down through the laboratory's wall, a tile from his desk" {
  var game = landed_with([:tariq], Lesson.laboratory.hall(), 18 * tile - body.width, 13)
  expect game.let_go(0) == :let_go(:pupil(:tariq))

  game = landed_with([:tariq], Lesson.laboratory.hall(), 22 * tile, 13)
  expect game.let_go(0) == :seated(:tariq)
}

test "a gate on the way to the desk answers to the pupil's own weight" {
  plan = """
    ######
    #A|..#
    #.|..#
    #@|a1#
    ######
    """
  (wanted, x, sits) = each((-2, 3000, true), (2, 3000, false), (2, 4000, true))
  var game = landed_with([:ada], read_hall(plan, latches: [('|', :window(wanted))]), x, 4)
  expect (game.let_go(0) == :seated(:ada)) == sits
}

// Some of these falls end exactly on the floor, without being cut short by it.
test "however she brakes, a landing is judged in the tick that her feet touch the floor" {
  var overhead = game_under("D")
  overhead.fetch_from_overhead()
  for falling in 30..60 {
    for braking in 0..24 {
      var game = copy overhead, speed = 0, events = List<Event>()
      _ = game.run(:still, falling)
      _ = game.flip()
      _ = game.run(:still, braking)
      _ = game.flip()
      while game.wren.area().bottom < 8 * room.tile {
        speed = game.wren.next_fall(game.arms.pull)
        events = game.tick(:still)
      }

      // It's too late to brake now.
      _ = game.flip()
      events.append(game.tick(:still))
      expect events == [if speed <= 250 { Event.landed(speed) } else { Event.bumped(speed) }]
    }
  }
}

test "2.5 is gentle, and anything more isn't" {
  var game = game_under("D")
  game.arms.add(:pupil(:dev))
  expect game.touch_down(250) == :landed(250)
  expect game.touch_down(251) == :bumped(251)
}

test "she can't hold a fourth piece" {
  var game = game_under("A!%*")
  _ = game.flip()
  _ = game.run(:still, 90)
  for _ in 0..3 {
    expect game.grab() is :took(_)
    _ = game.run(:right, 10)
  }

  expect game.grab() == :hands_full and game.arms.pull == -4 - 2 - 1 - 2
}

test "however she plays, nothing is lost or doubled" (presses: List<GamePress>) {
  var game = game_under("AD!")
  for press in presses {
    press_in_game(edit game, press)
    seated = game.register.map(rescue => Piece.pupil(rescue.pupil))
    everything = game.loose.map(it => it.piece) + game.arms.held + seated
    expect everything.map(piece => piece.label()).sorted() == ["Ada", "Dev", "apple", "balloon"]
  }
}

test "a window answers to her whole pull, and not to her own weight" {
  plan = """
    #######
    #..|..#
    #@1|..#
    #######
    """
  var game = Game(read_hall(plan, latches: [('|', :window(5))]))
  _ = game.run(:right, 60)
  expect game.wren.x == 6900 and game.grab() == :took(:thing(:apple))
  _ = game.run(:right, 60)
  expect game.wren.x == 15900 and game.let_go(0) == :let_go(:thing(:apple))
  _ = game.run(:left, 60)
  expect game.wren.x == 12000
}

// A place that's clear of the walls. It often touches a wall or a gate exactly, or is in a gate.
fn anywhere_in(hall: Hall, edit dice: random.Rng) -> Body {
  loop {
    spot = Body { x: 300 * dice.below(230), y: 300 * dice.below(124) }
    if not hall.room.walls.any(wall => wall.overlaps(spot.area())) { return spot }
  }
}

// A game in which she's anywhere, and each piece is seated, in her arms or anywhere too. Playing at
// random would seldom get so much of a hall to the wrong side of its gates.
pub fn scattered(hall: Hall, edit dice: random.Rng) -> Game {
  var game = Game { hall: Frozen.of(hall), wren: anywhere_in(hall, edit dice), loose: [] }
  if dice.below(2) == 0 { game.arms.flip() }
  for one in Game(hall).loose {
    if one.piece is :pupil(pupil) and dice.below(2) == 0 {
      game.register.push(Rescue { pupil, landing_speed: 0 })
    } else if not game.arms.is_full() and dice.below(5) == 0 {
      game.arms.add(one.piece)
    } else {
      game.loose.push(Loose { piece: one.piece, body: anywhere_in(hall, edit dice) })
    }
  }

  game
}
