// Whether Wren is shut in: she needs something beyond her part of the hall, and can't get out.
import ./arms { most_held, own_weight }
import ./body { Body }
import ./game { Game }
import ./parts { Part }
import ./pieces { Piece, Pupil }
import ./room { Gate, Room }

part proofs/shut_in

pub fn is_shut_in(played: Game) -> Bool {
  claim result
    == (not is_in_a_gate(played)
      and part_around_wren(played) is some(here)
      and needs_to_leave(played, here)
      and not can_open_a_way_out(played, here))

  // Whatever else is true, a gate that's about to let her out isn't called a dead end.
  claim if part_around_wren(played) is some(here) {
    every gate in played.hall.room.gates {
      if here.is_left_by(gate) and not gate.is_shut_to(played.arms.pull) { not result }
    }
  }

  claim if played.is_won() { not result }

  room = played.hall.room
  if room.gates.any(gate => gate.area.overlaps(played.wren.area())) { return false }
  here = part_around_wren(played) else return false
  pieces = pieces_in(played, here)
  proof the_unseated_are_here_or_elsewhere(played, here, pieces)
  has_all_she_needs = played.hall.pupils.all(
    it => played.has_rescued(it.pupil)
      or (pieces.has(:pupil(it.pupil)) and has_desk_in(here, played, it.pupil))
  )

  if has_all_she_needs { return false }
  not room.gates.any(
    gate => here.is_left_by(gate)
      and (can_open(gate, own_weight, pieces, most_held)
        or can_open(gate, -own_weight, pieces, most_held))
  )
}

spec fn is_in_a_gate(played: Game) -> Bool {
  any gate in played.hall.room.gates { played.wren.is_in(gate.area) }
}

// A pupil who isn't seated yet, or that pupil's desk, is outside this part.
spec fn needs_to_leave(played: Game, here: Part) -> Bool {
  (any one in played.loose {
    one.piece.is_pupil() and not lies_in(one.body, here, played.hall.room)
  })
    or any it in played.hall.pupils {
      not played.has_rescued(it.pupil) and not has_desk_in(here, played, it.pupil)
    }
}

// Whatever is in one of a part's gates counts as in that part.
spec fn lies_in(body: Body, here: Part, room: Room) -> Bool {
  (any area in here.areas { body.is_in(area) })
    or any gate in room.gates { here.borders(gate.area) and body.is_in(gate.area) }
}

spec fn can_open_a_way_out(played: Game, here: Part) -> Bool {
  any gate in played.hall.room.gates {
    here.is_left_by(gate)
      and (has_choice(gate, own_weight, pieces_in(played, here), most_held)
        or has_choice(gate, -own_weight, pieces_in(played, here), most_held))
  }
}

// Some choice of up to `holds` of the pieces, added to this pull, opens the gate.
spec fn has_choice(gate: Gate, pull: Int, pieces: [Piece], holds: Int) -> Bool {
  any choice: List<Piece> { opens(choice, gate, pull, pieces, holds) }
}

spec fn opens(choice: [Piece], gate: Gate, pull: Int, pieces: [Piece], holds: Int) -> Bool {
  choice.size <= holds
    and (every piece in choice { choice.count_of(piece) <= pieces.count_of(piece) })
    and not gate.is_shut_to(pull + choice.sum(piece => piece.weight()))
}

fn part_around_wren(played: Game) -> read Part? {
  played.hall.room.parts.first_where(it => it.overlaps(played.wren.area()))
}

fn has_desk_in(here: Part, played: Game, pupil: Pupil) -> Bool {
  played.hall.desks.any(desk => desk.owner == pupil and here.overlaps(desk.area))
}

fn pieces_in(played: Game, here: Part) -> List<Piece> {
  claim every piece: Piece {
    result.count_of(piece)
      == played.arms.held.count_of(piece) + played.loose.count(
        one => one.piece == piece and lies_in(one.body, here, played.hall.room)
      )
  }

  var pieces = copy played.arms.held
  for one in played.loose {
    area = one.body.area()
    is_in_her_gate =
      played.hall.room.gates.any(gate => gate.area.overlaps(area) and here.borders(gate.area))
    if here.overlaps(area) or is_in_her_gate { pieces.push(one.piece) }
  }

  pieces
}

// It tries each choice that has the first piece, and each that hasn't.
fn can_open(gate: Gate, pull: Int, pieces: [Piece], holds: Int) -> Bool {
  require 0 <= holds <= most_held
  claim result == has_choice(gate, pull, pieces, holds)

  proof a_choice_has_the_first_piece_or_not(gate, pull, pieces, holds)
  if holds == 0 or pieces.is_empty() { return gate.latch.opens_to(pull) }
  can_open(gate, pull, pieces[1..], holds)
    or can_open(gate, pull + pieces[0].weight(), pieces[1..], holds - 1)
}
