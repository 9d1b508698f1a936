import sim
import ./plan { read_hall }
import ./pressing { Press, press_in_attempt }
import ./route
import ./school { Lesson }

pub fn run(edit attempt: Attempt, heading: Heading, ticks: Int) {
  for _ in 0..ticks { _ = attempt.tick(heading) }
}

// Follows a route's directions as a player would, so that its moves can be taken back.
pub fn follow(edit attempt: Attempt, steps: [route.Step]) {
  for step in steps {
    while route.heading_for(step, attempt.played) is some(heading) { _ = attempt.tick(heading) }
    if route.move_for(step, attempt.played) is some(move) { _ = attempt.make(move) }
  }
}

pub fn attempt_after(lesson: Lesson, directions: Str) -> Attempt {
  var attempt = Attempt(lesson.hall())
  follow(edit attempt, route.read_route(directions))
  attempt
}

test "neither running nor a press that changes nothing is a move to take back" {
  var attempt = attempt_after(:form_room, "run 6")
  expect attempt.make(:grab) == :nothing_in_reach and not attempt.can_undo()

  attempt = attempt_after(:laboratory, "take flour, take apple")
  expect attempt.turns.map(turn => turn.move) == [:grab, :grab]

  attempt = Attempt(read_hall("#######\n#A!!!.#\n#.@.a1#\n#######"))
  for _ in 0..3 { _ = attempt.make(:grab) }
  run(edit attempt, :right, 20)
  expect attempt.make(:grab) == :hands_full and attempt.turns.size == 3
}

test "a gentle landing comes back with the pupil who was let go" {
  var attempt = attempt_after(:form_room, "flip, take Ada, flip, settle, run 4, drop Ada")
  run(edit attempt, :still, 200)
  expect attempt.played.register.is_empty()
  attempt.undo()
  expect attempt.played.has_landed(:pupil(:ada))
  run(edit attempt, :right, 60)
  expect attempt.played.has_rescued(:ada)
}

test "a won hall can't be undone" {
  var attempt = Attempt(Lesson.form_room.hall())
  follow(edit attempt, Lesson.form_room.route())
  won = copy attempt
  attempt.undo()
  expect won.played.is_won() and attempt == won
}

test "if she was shut in before every move, one press goes back to the first" {
  var attempt = Attempt(read_hall("######\n#..|A#\n#@1|a#\n######", latches: [('|', :window(9))]))
  for move in [Move.flip, :grab, :flip] { _ = attempt.make(move) }
  attempt.undo()
  expect attempt.played.arms.pull == 4 and not attempt.can_undo()
}

// Everything that Undo puts back.
fn looks_the_same(one: Game, other: Game) -> Bool {
  (one.wren, one.arms, one.loose, one.landing, one.register)
    == (other.wren, other.arms, other.loose, other.landing, other.register)
}

test "however she plays, Undo agrees with a pile of the moments before her moves" (
  presses: List<Press>,
) {
  set_time_limit(2m)
  for lesson in Lesson.all {
    steps = lesson.route()
    var attempt = Attempt(lesson.hall())
    follow(edit attempt, steps[..Sim.below(steps.size)])
    var pile = attempt.turns.map(turn => turn.before)
    for press in presses + [:undo, :undo] {
      before = copy attempt.played
      press_in_attempt(edit attempt, press)
      if press is :undo {
        var wanted = copy before
        if not before.is_won() {
          while pile.pop() is some(moment) {
            wanted = moment
            if not is_shut_in(before) or not is_shut_in(wanted) { break }
          }
        }

        expect looks_the_same(attempt.played, wanted)
        expect (attempt.played.ticks, attempt.played.bumps) == (before.ticks, before.bumps)
      } else if press is not :run(_, _) and attempt.played != before {
        pile.push(before)
      }

      expect attempt.can_undo() == (pile.size > 0 and not attempt.played.is_won())
    }
  }
}
