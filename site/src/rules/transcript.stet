// An attempt as it's saved, with a line for the moment before each move and one for the present.
// The older lines are in full batches, each of which is written once. So a save takes no longer as
// the attempt grows.
import fnv
import json
import ./attempt { Attempt, Turn }
import ./game { Game }
import ./hall { Hall }
import ./loose { Loose }
import ./possible { could_be_played, has_held }
import ./snapshot { Snapshot }

const turns_a_batch = 50

// A batch is named by what's in it, so those of two attempts at one hall can't get mixed up.
pub type Batch { pub readonly name: Text, pub readonly text: Text }

pub data Transcript { batches: List<Batch> = [], rest: Text }

pub fn Batch.new(take text: Text) -> Batch { Batch { name: fnv.hash_32(text).hex(8), text } }

// An attempt calls this whenever it has gained a turn or lost some.
internal fn update_batches(edit batches: List<Batch>, turns: [Turn]) {
  full = turns.size / turns_a_batch
  batches.truncate(full)
  if batches.size < full {
    batches.push(Batch(lines_from(turns.size - turns_a_batch, turns)))
  }
}

pub fn Transcript.of(written: Attempt) -> Transcript {
  unbatched = lines_from(written.batches.size * turns_a_batch, written.turns)
  present = json.encode(Snapshot.of(written.played, loose_before(written.turns), none))
  Transcript { batches: written.batches, rest: unbatched + present }
}

fn lines_from(first: Int, turns: [Turn]) -> Text {
  var text = ""
  for index in first..turns.size {
    turn = turns[index]
    text.add("{json.encode(Snapshot.of(turn.before, loose_before(turns[..index]), turn.move))}\n")
  }

  text
}

fn loose_before(turns: [Turn]) -> [Loose] { turns.last()?.before.loose else [] }

// It's none if the transcript can't be read, if it breaks the game's rules, or if the hall is won.
pub fn Transcript.read(self, hall: Hall) -> Attempt? {
  claim if result is some(attempt) {
    attempt.played.hall.value == hall and not attempt.played.is_won()
  }

  // Whatever was saved, nobody is seated whom she never held.
  claim if result is some(attempt) {
    every rescue in attempt.played.register { has_held(attempt.turns, rescue.pupil) }
  }

  start = Game(hall)
  (turns, present) = try decode(try @lines(), start.hall)
  if not could_be_played(start, turns, present) { return none }
  Attempt.restore(present, turns, @batches)
}

// It's none unless the lines are divided as they'd have been written.
fn Transcript.lines(self) -> List<Str>? {
  var lines = List<Str>()
  for index, batch in @batches {
    lines.append(batch.text.lines())
    if lines.size != (index + 1) * turns_a_batch { return none }
  }

  rest = @rest.lines()
  if 0 < rest.size <= turns_a_batch { lines + rest } else { none }
}

// Each line has a turn, except that the last has the present, from which she hasn't moved yet.
fn decode(lines: [Str], hall: Frozen<Hall>) -> (List<Turn>, Game)? {
  claim if result is some((turns, present)) {
    present.hall == hall and every turn in turns { turn.before.hall == hall }
  }

  var turns = List<Turn>()
  for index, line in lines {
    saved = try json.try_decode<Snapshot>(line)
    moment = try saved.game(hall, loose_before(turns))
    if index == lines.size - 1 and saved.move is none { return (turns, moment) }
    turns.push(Turn { before: moment, move: try saved.move })
  }

  none
}
