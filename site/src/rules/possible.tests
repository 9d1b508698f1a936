import sim
import ./arms { Arms }
import ./attempt { Attempt, attempt_after, follow }
import ./game { Landing, Rescue }
import ./loose { Loose }
import ./pressing { Press, press_in_attempt }
import ./route
import ./school { Lesson }

// A game's parts, which a test is free to change.
data Forgery {
  wren: Body,
  arms: Arms,
  loose: List<Loose>,
  landing: Landing?,
  register: List<Rescue>,
  bumps: Int,
  ticks: Int,
}

fn passes(earlier: Game, later: Game, forge: fn(edit Forgery)) -> Bool {
  var it = Forgery {
    wren: later.wren,
    arms: later.arms,
    loose: later.loose,
    landing: later.landing,
    register: later.register,
    bumps: later.bumps,
    ticks: later.ticks,
  }

  forge(edit it)
  restored = Game.restore(
    later.hall, it.wren, it.arms, it.loose, it.landing, it.register, it.bumps, it.ticks,
  )
  restored is some(game) and can_follow(earlier, game)
}

// Ada is seated, and Wren has landed gently with Bo. Cleo and the apple are loose.
fn passes_with_bo(forge: fn(edit Forgery)) -> Bool {
  attempt = attempt_after(:form_room, """
    flip, take Ada, flip, settle, run 8
    run 14, flip, take Bo, flip, settle
    """)
  passes(after_last_move(attempt), attempt.played, forge)
}

fn after_last_move(attempt: Attempt) -> Game {
  turn = attempt.turns.last() else return Game(attempt.played.hall.value)
  turn.before.after(turn.move)
}

expect passes_with_bo(it => it.ticks += 1)

test "nothing may be lost, doubled or swapped for something else" {
  expect not passes_with_bo(it => _ = it.loose.pop())
  expect not passes_with_bo(it => it.loose.push(it.loose[1]))
  expect not passes_with_bo(it => it.loose[1].piece = :thing(:anvil))
  expect not passes_with_bo(it => it.register[0].pupil = :zelda)
  expect not passes_with_bo(it => it.register.push(it.register[0]))
}

test "nobody is seated, unseated or landed who couldn't have been" {
  expect not passes_with_bo(it => {
    it.loose.retain(one => one.piece != :pupil(:cleo))
    it.register.push(Rescue { pupil: :cleo, landing_speed: 100 })
  })

  expect not passes_with_bo(it => {
    it.register = []
    it.loose.push(Loose { piece: :pupil(:ada), body: it.wren })
    it.bumps = 1
  })

  expect not passes_with_bo(it => it.landing = Landing { speed: 0, passengers: [:pupil(:cleo)] })
  expect not passes_with_bo(it => it.wren.footing = :air)
  expect not passes_with_bo(it => it.wren.y -= 1)
}

test "her arms only change by a move, a rescue or a bump that's counted" {
  expect not passes_with_bo(it => it.arms.flip())
  expect not passes_with_bo(it => it.arms.add(it.loose.remove(1).piece))

  bumps = each(0, 1)
  expect (bumps == 1) == passes_with_bo(it => {
    it.landing = none
    it.loose.push(Loose { piece: it.arms.remove(0), body: it.wren })
    it.bumps = bumps
  })
}

test "nothing is in a wall, out of doors, too fast or out of reach for good" {
  far = each(-1, 2999, 90_000, Int.max_value(), Int.min_value())
  expect not passes_with_bo(it => it.wren.x = far)
  expect not passes_with_bo(it => it.loose[0].body.y = far)

  fast = each(4001, -4001, Int.max_value(), Int.min_value())
  expect not passes_with_bo(it => it.wren.speed_x = fast)
  expect not passes_with_bo(it => it.loose[0].body.speed_y = fast)
  expect not passes_with_bo(it => it.loose[0].ticks_out_of_reach = fast)
}

test "the clock and the bumps are counts that could have been reached" {
  count = each(-1, Int.max_value(), Int.min_value())
  expect not passes_with_bo(it => it.ticks = count)
  expect not passes_with_bo(it => it.bumps = count)
  expect not passes_with_bo(it => it.ticks = 60)
}

test "whatever really happens is found possible" (presses: List<Press>) {
  set_time_limit(2m)
  for lesson in Lesson.all {
    steps = lesson.route()
    var attempt = Attempt(lesson.hall())
    follow(edit attempt, steps[..Sim.below(steps.size)])
    for press in presses {
      press_in_attempt(edit attempt, press)
      expect passes(after_last_move(attempt), attempt.played, _ => {})
    }
  }
}

test "every tick of each hall's route is found possible" {
  lesson = Lesson.all[each(0..9)]
  var attempt = Attempt(lesson.hall())
  for step in lesson.route() {
    while route.heading_for(step, attempt.played) is some(heading) {
      _ = attempt.tick(heading)
      expect passes(after_last_move(attempt), attempt.played, _ => {})
    }

    follow(edit attempt, [step])
  }
}
