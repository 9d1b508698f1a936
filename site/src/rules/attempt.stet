// The player's own game, with the moves that she can take back.
import ./game { Event, Game, Heading, Move }
import ./hall { Hall }
import ./shut_in { is_shut_in }
import ./transcript { Batch }

pub data Turn { before: Game, move: Move }

// `batches` are the older turns as they're saved, so that they needn't be written out at each save.
pub type Attempt {
  pub readonly played: Game,
  pub readonly turns: List<Turn> = [],
  internal readonly batches: List<Batch> = [],
}
  // Undo can't take her to another hall.
  claim every turn in @turns { turn.before.hall == @played.hall }

pub fn Attempt.new(take hall: Hall) -> Attempt {
  claim result.played == Game(old hall) and result.turns.is_empty()

  Attempt { played: Game(hall) }
}

// Puts a kept attempt together again.
internal fn Attempt.restore(
  take played: Game,
  take turns: List<Turn>,
  take batches: List<Batch>,
) -> Attempt {
  proved require every turn in turns { turn.before.hall == played.hall }

  Attempt { played, turns, batches }
}

pub fn Attempt.make(edit self, move: Move) -> Event {
  require @played.allows(move)
  claim @played == (old @played).after(move)

  // What's remembered is the hall just as it was, and only if the press changed something.
  claim if @played == old @played {
    @turns == old @turns
  } else {
    @turns == old @turns + [Turn { before: old @played, move }]
  }

  before = copy @played
  event = @played.make(move)
  if event is :nothing_in_reach | :hands_full { return event }
  @turns.push(Turn { before, move })
  transcript.update_batches(edit @batches, @turns)
  event
}

pub fn Attempt.tick(edit self, heading: Heading) -> List<Event> {
  // Running isn't a move to take back.
  claim @turns == old @turns
  claim @played.ticks == old @played.ticks + 1 and @played.bumps >= old @played.bumps

  @played.tick(heading)
}

pub fn Attempt.can_undo(self) -> Bool { not @turns.is_empty() and not @played.is_won() }

pub fn Attempt.undo(edit self) {
  spec was = old @turns
  spec is_allowed = was.size > 0 and not old @played.is_won()
  claim if not is_allowed { identical(self, old self) }

  // The hall is just as it was before one of her moves, and that move and the later ones are gone.
  claim if is_allowed {
    @turns.size < was.size
      and @turns == was[..@turns.size]
      and @played.stands_as(was[@turns.size].before)
  }

  // It's the latest move, unless she's shut in. Then it's the latest before which she wasn't.
  claim if is_allowed and not is_shut_in(old @played) { @turns.size == was.size - 1 }
  claim if is_allowed and is_shut_in(old @played) {
    (@turns.is_empty() or not is_shut_in(was[@turns.size].before))
      and every skipped in @turns.size + 1..was.size { is_shut_in(was[skipped].before) }
  }

  // It never wins back a second or wipes a bump.
  claim @played.ticks == old @played.ticks and @played.bumps == old @played.bumps

  if not @can_undo() { return }
  index = if is_shut_in(@played) {
    @turns.find_last_where(turn => not is_shut_in(turn.before)) else 0
  } else {
    @turns.size - 1
  }

  @played.go_back_to(@turns[index].before)
  @turns.truncate(index)
  transcript.update_batches(edit @batches, @turns)
}
