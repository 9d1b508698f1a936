// How weights, speeds and times are written.
import ./rules/body { speed_per_pull, ticks_a_second }

pub fn signed(weight: Int) -> Text {
  if weight > 0 { "+{weight}" } else if weight < 0 { "−{-weight}" } else { "0" }
}

// A speed is given as the pull that would settle at it. It's rounded up, so that a landing that was
// just too hard never reads as the limit.
pub fn speed(per_tick: Int) -> Text {
  tenths = (per_tick.abs() * 10).ceil_div(speed_per_pull)
  "{tenths / 10}.{tenths % 10}"
}

pub fn clock(ticks: Int) -> Text {
  seconds = ticks / ticks_a_second
  "{seconds / 60}:{(seconds % 60).zero_pad(2)}"
}

expect [clock(59), clock(3900)] == ["0:00", "1:05"]
expect [signed(3), signed(0), signed(-11)] == ["+3", "0", "−11"]
expect [speed(0), speed(250), speed(251), speed(-1300)] == ["0.0", "2.5", "2.6", "13.0"]
