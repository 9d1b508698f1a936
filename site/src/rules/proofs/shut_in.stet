// Why the search misses no choice of pieces, and no pupil.
part of shut_in

proof fn a_choice_has_the_first_piece_or_not(gate: Gate, pull: Int, pieces: [Piece], holds: Int) {
  require 0 <= holds <= most_held
  claim has_choice(gate, pull, pieces, holds)
    == if holds == 0 or pieces.is_empty() {
      not gate.is_shut_to(pull)
    } else {
      has_choice(gate, pull, pieces[1..], holds)
        or has_choice(gate, pull + pieces[0].weight(), pieces[1..], holds - 1)
    }

  if holds == 0 or pieces.is_empty() { return }

  (first, rest) = (pieces[0], pieces[1..])

  // A choice from the rest, with the first piece added, is a choice from them all.
  prove every choice: List<Piece> {
    if opens(choice, gate, pull + first.weight(), rest, holds - 1) {
      has_choice(gate, pull, pieces, holds)
    }
  } by {
    prove if opens(choice, gate, pull + first.weight(), rest, holds - 1) {
      opens(choice + [first], gate, pull, pieces, holds)
    }
  }

  // And a choice that has the first piece is one from the rest, once that's taken out.
  prove every choice: List<Piece> {
    if opens(choice, gate, pull, pieces, holds) {
      has_choice(gate, pull, rest, holds)
        or has_choice(gate, pull + first.weight(), rest, holds - 1)
    }
  } by {
    if choice.find(first) is some(at) {
      prove if opens(choice, gate, pull, pieces, holds) {
        opens(choice.without(at), gate, pull + first.weight(), rest, holds - 1)
      }
    }
  }
}

proof fn the_unseated_are_here_or_elsewhere(played: Game, here: Part, pieces: [Piece]) {
  require every piece: Piece {
    pieces.count_of(piece)
      == played.arms.held.count_of(piece) + played.loose.count(
        one => one.piece == piece and lies_in(one.body, here, played.hall.room)
      )
  }

  claim every one in played.loose {
    if one.piece is :pupil(pupil) and not lies_in(one.body, here, played.hall.room) {
      not pieces.has(one.piece)
        and not played.has_rescued(pupil)
        and any it in played.hall.pupils { it.pupil == pupil }
    }
  }

  claim every it in played.hall.pupils {
    played.has_rescued(it.pupil) or pieces.has(:pupil(it.pupil)) or any one in played.loose {
      one.piece == :pupil(it.pupil) and not lies_in(one.body, here, played.hall.room)
    }
  }
}
