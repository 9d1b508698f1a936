// The line of advice under the stage.
import ./rules/arms { most_held, own_weight }
import ./rules/game { Event, Game, gentle_speed }
import ./rules/body { speed_per_pull }
import ./rules/pieces { Piece }
import ./rules/shut_in { is_shut_in }
import ./wording { signed }

const shut_in_advice = "Nothing here opens a way out. Undo, or start the hall again."
const just_right_advice = "Just right. Float down to the floor."

// What to say about something that has just happened, if it needs any words.
pub fn remark(event: Event) -> Text? {
  match event {
    :bumped(speed) => "Bump! You landed at {wording.speed(speed)}, and gentle is {wording.speed(gentle_speed)} or less."
    :seated(pupil) => "{pupil.label} is safely down."
    :hands_full => "You can only hold {most_held} at once. Let go of something first."
    :nothing_in_reach => "There's nothing within reach."
    else => none
  }
}

pub fn advice(played: Game) -> Text {
  claim (result == shut_in_advice) == is_shut_in(played)

  // `Game.tick` claims that she then lands gently, unless she makes another move.
  claim if result == just_right_advice { played.is_floating_down() }

  if played.is_won() { return "Everyone in this hall is back at their desk." }
  if is_shut_in(played) { return shut_in_advice }

  held = played.arms.held
  if held.find_where(it => it is :pupil(pupil) and played.would_sit_down(pupil)) is some(slot) {
    // Q and the Let go button let go of the latest.
    if slot == held.size - 1 {
      return "Let go of {held[slot].label()}, and they'll sit down."
    }

    return "Press {slot + 1} or tap {held[slot].label()} in the sum, and they'll sit down."
  }

  pupils = held.filter(piece => piece.is_pupil())
  if pupils.first_where(piece => played.has_landed(piece)) is some(landed) {
    return "That was gentle. Now take {landed.label()} to their desk."
  }

  if played.in_reach() is some(index) and not played.arms.is_full() {
    near = played.loose[index].piece
    name = if near.is_pupil() { near.label() } else { "the {near.label()}" }
    return "Take {name}, and your pull will be {signed(played.arms.pull + near.weight())}."
  }

  if pupils.first() is some(pupil) { coming_down(played, pupil) } else { going_up(played) }
}

fn load(played: Game) -> Int { played.arms.pull - played.arms.own }

fn going_up(played: Game) -> Text {
  if load(played) >= own_weight {
    return "That's too heavy to lift without something that pulls up."
  }

  if played.arms.own > 0 {
    "Flip, and you'll fall up toward your classmates."
  } else {
    "Run along the ceiling to a classmate."
  }
}

fn coming_down(played: Game, pupil: Piece) -> Text {
  strongest = load(played) + own_weight
  if strongest < 0 {
    return "To bring {pupil.label()} down, you'll need another {signed(1 - strongest)}."
  }

  if played.wren.footing == :floor and strongest > 0 {
    return "{pupil.label()} still needs a gentle landing. Leave the floor, and come down again."
  }

  if played.arms.own < 0 { return "Flip, and your pull will be {signed(strongest)}." }
  if strongest == 0 {
    return "Weightless! You can drift sideways, but you'll need more weight to sink."
  }

  if strongest * speed_per_pull > gentle_speed {
    return "A long fall at {signed(strongest)} lands too hard. Get lighter, or flip for a moment to brake."
  }

  if played.wren.speed_y > gentle_speed {
    return "Still too fast. Flip for a moment if the floor is near."
  }

  just_right_advice
}
