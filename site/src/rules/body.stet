// How anything moves, whether it's Wren, a classmate or an anvil. Speeds are distances per tick.
import ./room { Area, Room }

pub const ticks_a_second = 60
pub const width = 2100
pub const height = 4800

// A fall settles at this speed for each unit of pull.
pub const speed_per_pull = 100
pub const running_speed = 300
const breeze_speed = 110

// Each tick, a speed closes one part in this many of the gap to the one that it's heading for.
const falling_lag = 18
const running_lag = 4

pub type Footing = floor | ceiling | air

// `x` and `y` are the top left corner.
pub data Body { x: Int, y: Int, speed_x: Int = 0, speed_y: Int = 0, footing: Footing = :air }

pub fn Body.area(self) -> Area {
  Area { left: @x, top: @y, right: @x + width, bottom: @y + height }
}

// How fast it falls in the next tick, unless something stops it.
pub fn Body.next_fall(self, pull: Int) -> Int {
  eased(@speed_y, pull * speed_per_pull, falling_lag)
}

// Moves it on by one tick, in which it tries to go sideways at the speed `run`.
pub fn Body.advance(edit self, room: Room, pull: Int, run: Int) {
  // Nothing ever gets into a wall, or into a gate that's shut to it.
  claim every solid in room.obstacles(old @area(), pull) {
    old @area().overlaps(solid) or not @area().overlaps(solid)
  }

  // In the air, it falls just as its pull says. Only a fall can end on a floor.
  claim if @footing == :air { @speed_y == old @next_fall(pull) and @y == old @y + @speed_y }
  claim if @footing == :floor { 0 <= @y - old @y < old @next_fall(pull) }

  obstacles = room.obstacles(@area(), pull)
  is_blown = pull == 0 and room.breezes.any(breeze => breeze.overlaps(@area()))
  @move_sideways(
    eased(@speed_x, if is_blown { run + breeze_speed } else { run }, running_lag),
    obstacles,
  )
  @move_down(@next_fall(pull), obstacles)
}

fn Body.move_sideways(edit self, speed: Int, obstacles: [Area]) {
  claim identical(self, Body { ..old self, x: @x, speed_x: @speed_x })
  claim every solid in obstacles { old @area().overlaps(solid) or not @area().overlaps(solid) }

  here = @area()
  var step = speed
  for at, solid in obstacles {
    invariant every seen in obstacles[..at] {
      here.overlaps(seen) or not runs_into(here, step, 0, seen)
    }

    if not solid.shares_rows(here) { continue }
    if solid.left >= here.right { step = min(step, solid.left - here.right) }
    if solid.right <= here.left { step = max(step, solid.right - here.left) }
  }

  @x += step
  @speed_x = if step == speed { speed } else { 0 }
}

fn Body.move_down(edit self, speed: Int, obstacles: [Area]) {
  claim every solid in obstacles { old @area().overlaps(solid) or not @area().overlaps(solid) }
  claim if @footing == :air { @speed_y == speed and @y == old @y + speed }
  claim if @footing == :floor { 0 <= @y - old @y < speed }

  here = @area()
  var step = speed
  for at, solid in obstacles {
    invariant min(speed, 0) <= step <= max(speed, 0)
    invariant every seen in obstacles[..at] {
      here.overlaps(seen) or not runs_into(here, 0, step, seen)
    }

    if not solid.shares_columns(here) { continue }
    if solid.top >= here.bottom { step = min(step, solid.top - here.bottom) }
    if solid.bottom <= here.top { step = max(step, solid.bottom - here.top) }
  }

  @y += step
  @speed_y = if step == speed { speed } else { 0 }
  @footing = if step < speed { :floor } else if step > speed { :ceiling } else { :air }
}

// Whether `area` meets `solid` anywhere on its way, and not just where it stops.
spec fn runs_into(area: Area, across: Int, down: Int, solid: Area) -> Bool {
  area.left + min(across, 0) < solid.right
    and solid.left < area.right + max(across, 0)
    and area.top + min(down, 0) < solid.bottom
    and solid.top < area.bottom + max(down, 0)
}

// The change is rounded up, so that a speed really reaches its goal and a pull of 0 really hovers.
fn eased(speed: Int, goal: Int, lag: Int) -> Int {
  require lag > 0
  claim if speed < goal {
    speed < result <= goal
  } else if speed > goal {
    goal <= result < speed
  } else {
    result == goal
  }

  change = (goal - speed).abs().ceil_div(lag)
  if goal > speed { speed + change } else { speed - change }
}
