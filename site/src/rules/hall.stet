// A hall as Wren finds it. One whose pupils can't be weighed down can't be made.
import ./arms { most_held, own_weight }
import ./body { Body }
import ./pieces { Piece, Pupil, Thing }
import ./room { Area, Room }

part proofs/hall

pub data Stranded { pupil: Pupil, body: Body }
pub data Stored { thing: Thing, body: Body }
pub data Desk { key owner: Pupil, area: Area }

pub data TooHeavy { pupil: Pupil }
pub data StrandedTwice { pupil: Pupil }

pub type Hall {
  pub readonly room: Room,
  pub readonly start: Body,
  pub readonly pupils: List<Stranded>,
  pub readonly things: List<Stored>,
  pub readonly desks: List<Desk>,
}
  // Each hall contains a load that can bring down any of its pupils, and so its heaviest.
  claim every stranded in @pupils { has_load_for(stranded.pupil, @things) }
  // Nobody is in it twice, so counting the register tells whether everyone is down.
  claim every pupil: Pupil { count_stranded(@pupils, pupil) <= 1 }

spec fn count_stranded(pupils: [Stranded], pupil: Pupil) -> Int {
  pupils.count(it => it.pupil == pupil)
}

spec fn count_stored(things: [Stored], thing: Thing) -> Int {
  things.count(it => it.thing == thing)
}

// How many of this piece the hall starts with.
pub spec fn Hall.stock_of(self, piece: Piece) -> Int {
  match piece {
    :pupil(pupil) => count_stranded(@pupils, pupil)
    :thing(thing) => count_stored(@things, thing)
  }
}

// She can hold the load and the pupil at once, and together they sink.
pub spec fn weighs_down(load: [Thing], pupil: Pupil) -> Bool {
  0 < load.size < most_held and own_weight + pupil.weight + load.sum(thing => thing.weight) > 0
}

pub spec fn is_among(load: [Thing], things: [Stored]) -> Bool {
  every thing in load { load.count_of(thing) <= count_stored(things, thing) }
}

spec fn has_load_for(pupil: Pupil, things: [Stored]) -> Bool {
  any load: List<Thing> { weighs_down(load, pupil) and is_among(load, things) }
}

pub fn Hall.new(
  take room: Room,
  start: Body,
  take pupils: List<Stranded>,
  take things: List<Stored>,
  take desks: List<Desk>,
) -> Hall {
  claim succeeds == every stranded in pupils {
    count_stranded(pupils, stranded.pupil) == 1 and has_load_for(stranded.pupil, things)
  }

  claim if succeeds {
    (result.room, result.start, result.pupils, result.things, result.desks)
      == old (room, start, pupils, things, desks)
  }

  for stranded in pupils {
    pupil = stranded.pupil
    if pupils.count(it => it.pupil == pupil) > 1 { fail StrandedTwice { pupil } }
    if not can_weigh_down(pupil, things) { fail TooHeavy { pupil } }
  }

  Hall { room, start, pupils, things, desks }
}

// This tries loads of one thing and of two. Its proof fails if she's given more holds, or fewer.
fn can_weigh_down(pupil: Pupil, things: [Stored]) -> Bool {
  claim result == has_load_for(pupil, things)

  // The pupil takes one of her holds, which leaves two.
  proof a_load_is_one_thing_or_two(pupil, things)
  for i, first in things {
    invariant every tried in 0..i {
      every other in 0..things.size { not pair_sinks(pupil, things, tried, other) }
    }

    pull = own_weight + pupil.weight + first.thing.weight
    if pull > 0 { return true }
    for j, second in things {
      if j != i and pull + second.thing.weight > 0 { return true }
    }
  }

  false
}
