// Turns the screen's frames, at whatever rate they come, into the game's steady ticks.
import ./rules/body { ticks_a_second }

const tick_ms = 1000.0 / F64(ticks_a_second)

// After a longer frame than this, the game slows down rather than jumping ahead.
const longest_frame_ms = 100.0

// Calls `tick` as each one falls due, until the task that's waiting for this is stopped.
pub fn run(tick: fn()) {
  // Starting half a tick in credit keeps a 60 Hz screen's jitter from skipping and doubling ticks.
  var owed_ms = tick_ms / 2.0
  var last_frame = await Window.next_frame()
  loop {
    now = await Window.next_frame()
    owed_ms += min(now - last_frame, longest_frame_ms)
    last_frame = now
    while owed_ms >= tick_ms {
      owed_ms -= tick_ms
      tick()
    }
  }
}
