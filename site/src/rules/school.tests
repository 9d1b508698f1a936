import ./body { ticks_a_second }
import ./game { Game }
import ./pieces { Pupil }
import ./room { Area }

fn played_through(lesson: Lesson) -> Game {
  var played = Game(lesson.hall()), steps = lesson.route()
  while not played.is_won() and played.ticks < lesson.bell_seconds * ticks_a_second {
    _ = route.follow(edit steps, edit played)
  }

  played
}

test "each hall can be finished before the bell, without a bump" {
  played = played_through(Lesson.all[each(0..9)])
  expect played.is_won() and played.bumps == 0
}

test "no route seats anybody by letting go, so Show me walks to each desk" {
  lesson = Lesson.all[each(0..9)]
  var played = Game(lesson.hall())
  for step in lesson.route() {
    while route.heading_for(step, played) is some(heading) { _ = played.tick(heading) }
    if route.move_for(step, played) is some(move) { expect played.make(move) is not :seated(_) }
  }
}

test "every pupil of the class is stranded in just one hall" {
  expect Lesson.all.flat_map(lesson => lesson.pupils()) == Pupil.all
}

test "nobody and nothing starts inside a wall" {
  for lesson in Lesson.all {
    start = Game(lesson.hall())
    for placed in start.loose.map(it => it.body) + [start.wren] {
      expect not start.hall.room.walls.any(wall => wall.overlaps(placed.area()))
    }
  }
}

// Nothing can pass through a wall, so this is what keeps a load from falling out of the world.
test "each hall has a wall all the way around it" {
  walls = Lesson.all[each(0..9)].hall().room.walls
  for row in 0..14 {
    for column in 0..24 {
      if 0 < row < 13 and 0 < column < 23 { continue }
      expect walls.any(wall => wall.overlaps(Area.of_tiles(column, row)))
    }
  }
}
