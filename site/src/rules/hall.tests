const corner = Body { x: 0, y: 0 }

fn hall_of(pupils: [Pupil], things: [Thing]) -> Hall {
  Hall(
    Room { walls: [] },
    corner,
    pupils.map(pupil => Stranded { pupil, body: corner }),
    things.map(thing => Stored { thing, body: corner }),
    [],
  )
}

expect hall_of([:ada, :bo], [:apple, :apple]) succeeds
expect hall_of([:ada, :bo, :ada], [:apple]) fails StrandedTwice { pupil: :ada }
