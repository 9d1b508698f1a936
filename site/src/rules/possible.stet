// Whether an attempt that has been read back could have been played. What's saved may have been
// damaged, or changed by hand, so no number is used before it has been checked.
import ./attempt { Turn }
import ./body { Body }
import ./game { Game }
import ./loose
import ./parts
import ./pieces { Pupil }
import ./room { Area, Room }

// No three pieces make a pull of more than 40.
const fastest_fall = 40 * body.speed_per_pull
const fastest_run = body.running_speed + body.breeze_speed

// No hall is this wide, and no clock has run this long. Sums that stay near it can't overflow.
const far_too_much = 1_000_000_000_000

pub spec fn has_held(turns: [Turn], pupil: Pupil) -> Bool {
  any turn in turns {
    turn.before.allows(turn.move) and turn.before.after(turn.move).arms.held.has(:pupil(pupil))
  }
}

spec fn has_or_had(game: Game, pupil: Pupil) -> Bool {
  game.arms.held.has(:pupil(pupil)) or game.has_rescued(pupil)
}

// Whether these turns could have led from a hall's start to the present, without winning it.
pub fn could_be_played(start: Game, turns: [Turn], present: Game) -> Bool {
  proved require start.arms.held.is_empty() and start.register.is_empty()
  claim if result {
    not present.is_won() and every rescue in present.register { has_held(turns, rescue.pupil) }
  }

  if not can_follow(start, moment(0, turns, present)) { return false }
  for index, turn in turns {
    invariant every pupil: Pupil {
      if has_or_had(moment(index, turns, present), pupil) { has_held(turns, pupil) }
    }

    if turn.before.is_won() or not can_lead_to(turn, moment(index + 1, turns, present)) {
      return false
    }
  }

  not present.is_won()
}

// The hall just before that turn, or after the last one as it is now.
fn moment(index: Int, turns: [Turn], present: Game) -> read Game {
  if index < turns.size { turns[index].before } else { present }
}

// Whether the turn's move changes something, and `later` could have come before her next one.
fn can_lead_to(turn: Turn, later: Game) -> Bool {
  if not turn.before.allows(turn.move) { return false }
  moved = turn.before.after(turn.move)
  if moved.arms == turn.before.arms { return false }
  can_follow(moved, later)
    or (turn.move is :let_go(slot) and can_follow(after_an_older_let_go(turn.before, slot), later))
}

// In older saves, letting go seats nobody, even beside their desk. A save doesn't say how old it
// is.
fn after_an_older_let_go(before: Game, slot: Int) -> Game {
  var moved = copy before
  _ = moved.set_loose(slot)
  moved
}

// Whether running and waiting, with no move, could have turned `earlier` into `later`.
pub fn can_follow(earlier: Game, later: Game) -> Bool {
  // Nobody joins the register who wasn't in her arms, and neither the clock nor the bumps go back.
  claim if result {
    every rescue in later.register {
      earlier.register.has(rescue) or earlier.arms.held.has(:pupil(rescue.pupil))
    }
  }

  claim if result {
    every piece in later.arms.held { earlier.arms.held.has(piece) }
  }

  claim if result {
    earlier.ticks <= later.ticks and earlier.bumps <= later.bumps
  }

  // Only a pupil leaves her arms by itself, either for a desk or in a bump.
  still_held = earlier.arms.held.filter(piece => not piece.is_pupil() or later.arms.held.has(piece))
  was_bumped = later.loose.size > earlier.loose.size

  earlier.ticks <= later.ticks < far_too_much
    and earlier.bumps + (if was_bumped { 1 } else { 0 }) <= later.bumps <= later.ticks
    and later.arms.own == earlier.arms.own
    and later.arms.held == still_held
    and earlier.register.all(rescue => later.register.has(rescue))
    and later.register.all(
      rescue => earlier.register.has(rescue) or earlier.arms.held.has(:pupil(rescue.pupil))
    )
    and is_all_in_place(earlier, later)
}

// Most pieces lie still from one move to the next, and those aren't looked at again.
fn is_all_in_place(earlier: Game, later: Game) -> Bool {
  room = later.hall.room
  fastest_shuffle = fastest_run + later.loose.size * loose.shuffling_speed
  for index, one in later.loose {
    if earlier.loose.get(index)?.body == one.body { continue }
    if not can_be_in(room, one.body, fastest_shuffle) { return false }
  }

  can_be_in(room, later.wren, fastest_run)
    and (later.wren.footing != :floor or is_on_something(room, later.wren.area()))
}

fn can_be_in(room: Room, placed: Body, fastest_sideways: Int) -> Bool {
  if not (0 <= placed.x < far_too_much and 0 <= placed.y < far_too_much) { return false }
  area = placed.area()
  is_indoors =
    room.parts.any(it => it.overlaps(area)) or room.gates.any(gate => gate.area.overlaps(area))

  is_indoors
    and not room.walls.any(wall => wall.overlaps(area))
    and -fastest_sideways <= placed.speed_x <= fastest_sideways
    and -fastest_fall <= placed.speed_y <= fastest_fall
}

// Any gate will do, since a move may have opened it under her feet since the last tick.
fn is_on_something(room: Room, area: Area) -> Bool {
  room.walls.any(wall => parts.is_on(area, wall))
    or room.gates.any(gate => parts.is_on(area, gate.area))
}
