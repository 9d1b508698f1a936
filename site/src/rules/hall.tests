import ./arms { Arms }

const corner = Body { x: 0, y: 0 }

fn hall_of(pupils: [Pupil], things: [Thing]) -> Hall {
  Hall(
    Room { walls: [] },
    corner,
    pupils.map(pupil => Stranded { pupil, body: corner }),
    things.map(thing => Stored { thing, body: corner }),
    [],
  )
}

expect hall_of([:ada, :bo], [:apple, :apple]) succeeds
expect hall_of([:ada, :bo, :ada], [:apple]) fails StrandedTwice { pupil: :ada }

// Tries every way of filling her real arms, without knowing how much they hold.
fn can_sink(so_far: Arms, things: [Thing]) -> Bool {
  if so_far.is_full() { return false }
  for at, thing in things {
    var loaded = copy so_far
    loaded.add(:thing(thing))
    if loaded.pull > 0 or can_sink(loaded, things[at + 1..]) { return true }
  }

  false
}

test "a hall is made just when her own arms can hold enough to sink" {
  for pupil in Pupil.all {
    var holding = Arms()
    holding.add(:pupil(pupil))
    for first in Thing.all {
      for second in Thing.all {
        for third in Thing.all {
          things = [first, second, third]
          if can_sink(holding, things) {
            expect hall_of([pupil], things) succeeds
          } else {
            expect hall_of([pupil], things) fails TooHeavy { .. }
          }
        }
      }
    }
  }
}
