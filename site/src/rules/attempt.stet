// The player's own game, with the moves that she can take back.
import json
import ./game { Event, Game, Heading, Move }
import ./hall { Hall }
import ./loose { Loose }
import ./pieces { Pupil }
import ./possible { can_follow }
import ./shut_in { is_shut_in }
import ./snapshot { Snapshot }
import ./transcript { Batch, Transcript, turns_a_batch }

pub data Turn { before: Game, move: Move }

// `batches` are the older turns, as they're saved.
pub type Attempt {
  pub readonly played: Game,
  pub readonly turns: List<Turn> = [],
  batches: List<Batch> = [],
}
  // Undo can't take her to another hall.
  claim every turn in @turns { turn.before.hall == @played.hall }

pub fn Attempt.new(take hall: Hall) -> Attempt {
  claim result.played == Game(old hall) and result.turns.is_empty()

  Attempt { played: Game(hall) }
}

pub fn Attempt.make(edit self, move: Move) -> Event {
  require @played.allows(move)
  claim @played == (old @played).after(move)

  // What's remembered is the hall just as it was, and only if the press changed something.
  claim if @played == old @played {
    @turns == old @turns
  } else {
    @turns == old @turns + [Turn { before: old @played, move }]
  }

  before = copy @played
  event = @played.make(move)
  if event is :nothing_in_reach | :hands_full { return event }
  @turns.push(Turn { before, move })
  if @turns.size % turns_a_batch == 0 {
    @batches.push(Batch(@lines_from(@turns.size - turns_a_batch)))
  }

  event
}

pub fn Attempt.tick(edit self, heading: Heading) -> List<Event> {
  // Running isn't a move to take back.
  claim @turns == old @turns
  claim @played.ticks == old @played.ticks + 1 and @played.bumps >= old @played.bumps

  @played.tick(heading)
}

pub fn Attempt.can_undo(self) -> Bool { not @turns.is_empty() and not @played.is_won() }

pub fn Attempt.undo(edit self) {
  spec was = old @turns
  spec is_allowed = was.size > 0 and not old @played.is_won()
  claim if not is_allowed { identical(self, old self) }

  // The hall is just as it was before one of her moves, and that move and the later ones are gone.
  claim if is_allowed {
    @turns.size < was.size
      and @turns == was[..@turns.size]
      and @played.stands_as(was[@turns.size].before)
  }

  // It's the latest move, unless she's shut in. Then it's the latest before which she wasn't.
  claim if is_allowed and not is_shut_in(old @played) { @turns.size == was.size - 1 }
  claim if is_allowed and is_shut_in(old @played) {
    (@turns.is_empty() or not is_shut_in(was[@turns.size].before))
      and every skipped in @turns.size + 1..was.size { is_shut_in(was[skipped].before) }
  }

  // It never wins back a second or wipes a bump.
  claim @played.ticks == old @played.ticks and @played.bumps == old @played.bumps

  if not @can_undo() { return }
  index = if is_shut_in(@played) {
    @turns.find_last_where(turn => not is_shut_in(turn.before)) else 0
  } else {
    @turns.size - 1
  }

  @played.go_back_to(@turns[index].before)
  @turns.truncate(index)
  @batches.truncate(index / turns_a_batch)
}

fn Attempt.lines_from(self, first: Int) -> Text {
  var text = ""
  for index in first..@turns.size {
    turn = @turns[index]
    text.add("{json.encode(Snapshot.of(turn.before, loose_before(@turns[..index]), turn.move))}\n")
  }

  text
}

fn loose_before(turns: [Turn]) -> [Loose] { turns.last()?.before.loose else [] }

pub fn Attempt.transcript(self) -> Transcript {
  present = json.encode(Snapshot.of(@played, loose_before(@turns), none))
  Transcript { batches: @batches, rest: @lines_from(@batches.size * turns_a_batch) + present }
}

spec fn has_held(turns: [Turn], pupil: Pupil) -> Bool {
  any turn in turns {
    turn.before.allows(turn.move) and turn.before.after(turn.move).arms.held.has(:pupil(pupil))
  }
}

spec fn has_or_had(game: Game, pupil: Pupil) -> Bool {
  game.arms.held.has(:pupil(pupil)) or game.has_rescued(pupil)
}

// It's none if the transcript can't be read, if it breaks the game's rules, or if the hall is won.
pub fn Attempt.read(kept: Transcript, hall: Hall) -> Attempt? {
  claim if result is some(attempt) {
    attempt.played.hall.value == hall and not attempt.played.is_won()
  }

  // Whatever was saved, nobody is seated whom she never held.
  claim if result is some(attempt) {
    every rescue in attempt.played.register { has_held(attempt.turns, rescue.pupil) }
  }

  var turns = List<Turn>(), earlier = Game(hall)
  lines = try kept.lines()
  for index, line in lines {
    invariant earlier.hall.value == hall
    invariant every pupil: Pupil {
      if has_or_had(earlier, pupil) { has_held(turns, pupil) }
    }

    invariant every pupil: Pupil {
      if turns.last() is some(turn) and has_or_had(turn.before, pupil) { has_held(turns, pupil) }
    }

    snapshot = try json.try_decode<Snapshot>(line)
    game = try snapshot.game(earlier.hall, loose_before(turns))
    if not (can_follow(earlier, game) or follows_setting_loose(turns, game)) { return none }
    if game.is_won() { return none }
    prove every pupil: Pupil {
      if has_or_had(game, pupil) { has_held(turns, pupil) }
    }

    if index == lines.size - 1 and snapshot.move is none {
      return Attempt { played: game, turns, batches: kept.batches }
    }

    move = try snapshot.move
    if not game.allows(move) { return none }
    earlier = game.after(move)
    if earlier.arms == game.arms { return none }
    turns.push(Turn { before: game, move })
  }

  none
}

// Letting go used to seat nobody, even beside their desk, and an attempt may have been kept since
// then. So the latest turn may have only set a pupil loose, where it would seat them now.
fn follows_setting_loose(turns: [Turn], later: Game) -> Bool {
  claim if result {
    turns.last() is some(latest) and every pupil: Pupil {
      if has_or_had(later, pupil) { has_or_had(latest.before, pupil) }
    }
  }

  turn = turns.last() else return false
  :let_go(slot) = turn.move else return false
  var earlier = copy turn.before
  _ = earlier.set_loose(slot)
  can_follow(earlier, later)
}
