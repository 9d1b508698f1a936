// The random presses that the tests play with.
import ./attempt { Attempt }
import ./game { Game, Heading, Move }

// A key for running is held for some ticks, and any other is pressed once.
pub type Press = flip | grab | let_go(u8) | undo | run(Heading, u8)

// Only an attempt has moves to take back.
pub type GamePress = Press where it is not :undo

fn ticks_held(length: u8) -> Int { 1 + length % 80 }

fn move_for(press: Press, played: Game) -> Move? {
  held = played.arms.held.size
  match press {
    :flip => :flip
    :grab => :grab
    :let_go(slot) if held > 0 => :let_go(slot % held)
    else => none
  }
}

pub fn press_in_game(edit played: Game, press: GamePress) {
  if move_for(press, played) is some(move) { _ = played.make(move) }
  if press is :run(heading, length) {
    for _ in 0..ticks_held(length) { _ = played.tick(heading) }
  }
}

pub fn press_in_attempt(edit playing: Attempt, press: Press) {
  if move_for(press, playing.played) is some(move) { _ = playing.make(move) }
  if press is :run(heading, length) { attempt.run(edit playing, heading, ticks_held(length)) }
  if press is :undo { playing.undo() }
}

// The same presses, with each run cut into single ticks.
pub fn tick_by_tick(presses: [GamePress]) -> List<GamePress> {
  presses.flat_map(press => match press {
    :run(heading, length) => List<GamePress>.filled(ticks_held(length), :run(heading, 0))
    else => [press]
  })
}
