// How anything moves, whether it's Wren, a classmate or an anvil. Speeds are distances per tick.
import json { Json }
import ./room { Area, Room }

pub const ticks_a_second = 60
pub const width = 2100
pub const height = 4800

// A fall settles at this speed for each unit of pull.
pub const speed_per_pull = 100
pub const running_speed = 300
pub const breeze_speed = 110

// Each tick, a speed closes one part in this many of the gap to the one that it's heading for.
const falling_lag = 18
const running_lag = 4

pub type Footing = floor | ceiling | air

// `x` and `y` are the top left corner.
pub data Body { x: Int, y: Int, speed_x: Int = 0, speed_y: Int = 0, footing: Footing = :air }
pub Body is Json { omits_defaults = true }

pub fn Body.area(self) -> Area {
  Area { left: @x, top: @y, right: @x + width, bottom: @y + height }
}

// How fast it falls in the next tick, unless something stops it.
pub fn Body.next_fall(self, pull: Int) -> Int {
  // Its speed gets nearer to that of its whole pull, never passes it, and stays there.
  spec settled = pull * speed_per_pull
  claim min(@speed_y, settled) <= result <= max(@speed_y, settled)
  claim (result == @speed_y) == (@speed_y == settled)

  eased(@speed_y, pull * speed_per_pull, falling_lag)
}

// How fast it goes sideways in the next tick, unless something stops it.
fn Body.next_run(self, room: Room, pull: Int, run: Int) -> Int {
  is_blown = pull == 0 and room.breezes.any(breeze => breeze.overlaps(@area()))
  eased(@speed_x, if is_blown { run + breeze_speed } else { run }, running_lag)
}

// A move goes sideways, and then up or down. Nowhere on the way does it enter a wall, or a gate
// that's shut to its pull, so it can't jump a thin one either.
pub spec fn keeps_clear(from: Body, to: Body, room: Room, pull: Int) -> Bool {
  (every wall in room.walls { not enters(from, to, wall) })
    and every gate in room.gates { not (gate.is_shut_to(pull) and enters(from, to, gate.area)) }
}

spec fn enters(from: Body, to: Body, solid: Area) -> Bool {
  not from.is_in(solid)
    and (runs_into(from.x, from.y, to.x - from.x, 0, solid)
      or runs_into(to.x, from.y, 0, to.y - from.y, solid))
}

// Whether a body at `x` and `y` meets `solid` anywhere on its way, and not just where it stops.
spec fn runs_into(x: Int, y: Int, across: Int, down: Int, solid: Area) -> Bool {
  x + min(across, 0) < solid.right
    and solid.left < x + width + max(across, 0)
    and y + min(down, 0) < solid.bottom
    and solid.top < y + height + max(down, 0)
}

pub spec fn Body.is_in(self, area: Area) -> Bool { runs_into(@x, @y, 0, 0, area) }

spec fn Body.stands_on(self, solid: Area) -> Bool {
  solid.top == @y + height and @x < solid.right and solid.left < @x + width
}

// Whether its feet are on a wall, or on a gate that's shut to this pull.
pub spec fn Body.has_floor(self, room: Room, pull: Int) -> Bool {
  any solid: Area { room.is_solid(solid, pull) and @stands_on(solid) }
}

spec fn Body.hangs_under(self, solid: Area) -> Bool {
  solid.bottom == @y and @x < solid.right and solid.left < @x + width
}

spec fn Body.has_ceiling(self, room: Room, pull: Int) -> Bool {
  any solid: Area { room.is_solid(solid, pull) and @hangs_under(solid) }
}

spec fn Body.is_beside(self, solid: Area) -> Bool {
  (solid.left == @x + width or solid.right == @x) and @y < solid.bottom and solid.top < @y + height
}

// Whether it went up or down just as this pull says, unless a floor or a ceiling was in the way.
pub spec fn follows_pull(from: Body, to: Body, room: Room, pull: Int) -> Bool {
  match to.footing {
    :air => to.speed_y == from.next_fall(pull) and to.y == from.y + to.speed_y
    :floor => to.has_floor(room, pull) and 0 <= to.y - from.y <= from.next_fall(pull)
    :ceiling => to.has_ceiling(room, pull) and from.next_fall(pull) < to.y - from.y <= 0
  }
}

// Whether something with this pull could go straight across from here to `x`.
pub fn Body.can_cross_to(self, x: Int, room: Room, pull: Int) -> Bool {
  claim result == keeps_clear(self, Body { ..self, x }, room, pull)

  here = @area()
  way = Area { ..here, left: min(@x, x), right: max(@x, x) + width }
  not room.obstacles(here, pull).any(solid => solid.overlaps(way) and not solid.overlaps(here))
}

// Moves it on by one tick, in which it tries to go sideways at the speed `run`.
pub fn Body.advance(edit self, room: Room, pull: Int, run: Int) {
  // Nothing ever gets into a wall, or into a gate that's shut to it.
  claim keeps_clear(old self, self, room, pull)

  // It's on the floor exactly when there's one under its feet, unless it's on its way up.
  claim (@footing == :floor) == (old @next_fall(pull) >= 0 and @has_floor(room, pull))

  // Nothing else stops it, so an open gate lets it through.
  claim follows_pull(old self, self, room, pull)
  claim if @x != old @x + old @next_run(room, pull, run) {
    any solid: Area {
      room.is_solid(solid, pull) and Body { ..old self, x: @x }.is_beside(solid)
    }
  }

  obstacles = room.obstacles(@area(), pull)
  @move_sideways(@next_run(room, pull, run), obstacles)
  @move_down(@next_fall(pull), obstacles)
}

fn Body.move_sideways(edit self, speed: Int, obstacles: [Area]) {
  claim identical(self, Body { ..old self, x: @x, speed_x: @speed_x })
  claim every solid in obstacles { not enters(old self, self, solid) }
  claim @x == old @x + speed or any solid in obstacles { @is_beside(solid) }

  here = @area()
  var step = speed
  for solid in obstacles {
    if not solid.shares_rows(here) { continue }
    if solid.left >= here.right { step = min(step, solid.left - here.right) }
    if solid.right <= here.left { step = max(step, solid.right - here.left) }
  }

  @x += step
  @speed_x = if step == speed { speed } else { 0 }
}

fn Body.move_down(edit self, speed: Int, obstacles: [Area]) {
  claim @x == old @x
  claim every solid in obstacles { not enters(old self, self, solid) }
  claim (@footing == :floor) == (speed >= 0 and any solid in obstacles { @stands_on(solid) })

  claim if @footing == :ceiling {
    any solid in obstacles { @hangs_under(solid) }
  }

  claim if @footing == :air { @speed_y == speed and @y == old @y + speed }
  claim if @footing == :floor { 0 <= @y - old @y <= speed }
  claim if @footing == :ceiling { speed < @y - old @y <= 0 }

  here = @area()
  var step = speed
  for solid in obstacles {
    invariant min(speed, 0) <= step <= max(speed, 0)
    invariant step >= speed
      or any met in obstacles { met.top == here.bottom + step and met.shares_columns(here) }

    if not solid.shares_columns(here) { continue }
    if solid.top >= here.bottom { step = min(step, solid.top - here.bottom) }
    if solid.bottom <= here.top { step = max(step, solid.bottom - here.top) }
  }

  @y += step

  // A floor doesn't always cut a move short. A fall may end exactly on it, or be no fall at all.
  there = @area()
  is_standing =
    speed >= 0 and obstacles.any(solid => solid.top == there.bottom and solid.shares_columns(there))
  @footing = if is_standing { :floor } else if step > speed { :ceiling } else { :air }
  @speed_y = if @footing == :air { speed } else { 0 }
}

// The change is rounded up, so that a speed really reaches its goal and a pull of 0 really hovers.
fn eased(speed: Int, goal: Int, lag: Int) -> Int {
  require lag > 0
  claim if speed < goal {
    speed < result <= goal
  } else if speed > goal {
    goal <= result < speed
  } else {
    result == goal
  }

  change = (goal - speed).abs().ceil_div(lag)
  if goal > speed { speed + change } else { speed - change }
}
