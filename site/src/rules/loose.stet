// The pupils and things that nobody is holding, each of which follows its own weight.
import json { Json }
import ./body { Body, follows_pull, keeps_clear }
import ./pieces { Piece }
import ./room { Room }

const reach = 1300
const elbow_room = 2500
pub const shuffling_speed = 60

// A piece that has just left her arms can't be taken for `ticks_out_of_reach`. That lets her swap
// it for its neighbor, which would otherwise never be the nearer one.
pub data Loose { piece: Piece, body: Body, ticks_out_of_reach: Int = 0, is_dizzy: Bool = false }
pub Loose is Json { omits_defaults = true }

pub spec fn count_loose(all: [Loose], piece: Piece) -> Int { all.count(one => one.piece == piece) }

// Whether it can be taken again, or is at least a tick nearer to that.
pub spec fn Loose.has_waited_since(self, was: Loose) -> Bool {
  @ticks_out_of_reach <= max(0, was.ticks_out_of_reach - 1)
}

pub fn drift(edit all: List<Loose>, room: Room) {
  claim all.size == old all.size
  claim every piece: Piece { count_loose(all, piece) == count_loose(old all, piece) }
  claim all.count(one => one.piece.is_pupil()) == old all.count(one => one.piece.is_pupil())

  // Each is still the same piece, and a gate only lets it through for its own weight.
  claim every index, was in old all {
    all[index].piece == was.piece
      and keeps_clear(was.body, all[index].body, room, was.piece.weight())
  }

  // It's that weight which moves it, so a pupil who's let go floats back up.
  claim every index, was in old all {
    follows_pull(was.body, all[index].body, room, was.piece.weight())
  }

  claim every index, was in old all { all[index].has_waited_since(was) }

  for index in 0..all.size {
    run = shuffle(all, index)
    edit one = all[index]
    one.body.advance(room, one.piece.weight(), run)
    one.ticks_out_of_reach = max(0, one.ticks_out_of_reach - 1)
    if one.ticks_out_of_reach == 0 { one.is_dizzy = false }
  }
}

// Pieces that come to rest in a heap edge apart, so that each can be seen and picked out.
fn shuffle(all: [Loose], index: Int) -> Int {
  here = all[index].body
  if here.footing == :air { return 0 }
  var run = 0
  for other_index, other in all {
    if other_index == index or other.body.y != here.y { continue }
    if (other.body.x - here.x).abs() >= elbow_room { continue }
    run += if (other.body.x, other_index) < (here.x, index) {
      shuffling_speed
    } else {
      -shuffling_speed
    }
  }

  run
}

spec fn can_take(one: Loose, from: Body) -> Bool {
  one.ticks_out_of_reach <= 0
    and (one.body.x - from.x).abs() < body.width + reach
    and (one.body.y - from.y).abs() < body.height + reach
}

// The position of the nearest piece that someone could take from there.
pub fn nearest_in_reach(all: [Loose], from: Body) -> Int? {
  claim (result is none) == every one in all { not can_take(one, from) }
  claim if result is some(found) { 0 <= found < all.size and can_take(all[found], from) }

  var nearest: Int? = none, least = Int.max_value()
  for index, one in all {
    invariant if nearest is none {
      least == Int.max_value() and every seen in all[..index] { not can_take(seen, from) }
    }

    if one.ticks_out_of_reach > 0 or not from.area().grown(reach).overlaps(one.body.area()) {
      continue
    }

    distance = (one.body.x - from.x).abs() + (one.body.y - from.y).abs()
    if distance < least {
      nearest = index
      least = distance
    }
  }

  nearest
}
