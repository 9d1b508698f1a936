// An attempt as it's saved, with a line for the moment before each move and one for the present.
// The older lines are in full batches, each of which is written once. So a save takes no longer as
// the attempt grows.
import fnv

pub const turns_a_batch = 50

// A batch is named by what's in it, so those of two attempts at one hall can't get mixed up.
pub type Batch { pub readonly name: Text, pub readonly text: Text }

pub data Transcript { batches: List<Batch> = [], rest: Text }

pub fn Batch.new(take text: Text) -> Batch { Batch { name: fnv.hash_32(text).hex(8), text } }

// It's none unless the lines are divided as they'd have been written.
pub fn Transcript.lines(self) -> List<Str>? {
  var lines = List<Str>()
  for index, batch in @batches {
    lines.append(batch.text.lines())
    if lines.size != (index + 1) * turns_a_batch { return none }
  }

  rest = @rest.lines()
  if 0 < rest.size <= turns_a_batch { lines + rest } else { none }
}
