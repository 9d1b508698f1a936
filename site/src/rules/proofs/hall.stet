// Why it's enough to try each thing, and each pair of things.
part of hall

spec fn pair_sinks(pupil: Pupil, things: [Stored], first: Int, second: Int) -> Bool {
  extra = if second == first { 0 } else { things[second].thing.weight }
  own_weight + pupil.weight + things[first].thing.weight + extra > 0
}

spec fn has_pair_for(pupil: Pupil, things: [Stored]) -> Bool {
  any first in 0..things.size {
    any second in 0..things.size { pair_sinks(pupil, things, first, second) }
  }
}

proof fn a_load_is_one_thing_or_two(pupil: Pupil, things: [Stored]) {
  about has_load_for  // This finds a load in each of halls.stet's constants.
  claim has_load_for(pupil, things) == has_pair_for(pupil, things)

  prove every load: List<Thing> {
    if weighs_down(load, pupil) and is_among(load, things) { has_pair_for(pupil, things) }
  } by {
    load_is_a_pair(pupil, things, load)
  }

  prove every first in 0..things.size {
    every second in 0..things.size {
      if pair_sinks(pupil, things, first, second) { has_load_for(pupil, things) }
    }
  } by {
    pair_is_a_load(pupil, things, first, second)
  }
}

proof fn load_is_a_pair(pupil: Pupil, things: [Stored], load: [Thing]) {
  require weighs_down(load, pupil) and is_among(load, things)
  claim has_pair_for(pupil, things)

  first = things.find_where(it => it.thing == load[0]) else 0
  second = things.find_last_where(it => it.thing == load[load.size - 1]) else 0
  if load.size == 2 {
    // Even if they're two of a kind, they're in different places.
    prove count_stored(things.without(first), load[1]) > 0
    prove first != second
  }
}

proof fn pair_is_a_load(pupil: Pupil, things: [Stored], first: Int, second: Int) {
  require 0 <= first < things.size and 0 <= second < things.size
  require pair_sinks(pupil, things, first, second)
  claim has_load_for(pupil, things)

  (one, other) = (things[first].thing, things[second].thing)
  if first == second {
    prove weighs_down([one], pupil) and is_among([one], things)
  } else {
    prove things.without(first)[if second < first { second } else { second - 1 }].thing == other
    prove count_stored(things.without(first), other) > 0
    prove weighs_down([one, other], pupil) and is_among([one, other], things)
  }
}
