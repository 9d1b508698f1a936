// What the keys and buttons do.
import widgets/dialog
import widgets/shortcuts { Command }
import ./rules/game { Heading }
import ./rules/school { Lesson }
import ./session
import ./shelf
import ./steering

pub type Action =
  | flip
  | pull_up
  | pull_down
  | grab
  | let_go_of_last
  | let_go(slot: Int)
  | undo
  | toggle_pause
  | toggle_watching
  | start_again
  | enter(Lesson)

pub const commands: List<Command<Action>> = [
  Command { id: :flip, label: "Flip your own weight", keys: "space" },
  Command { id: :pull_up, label: "Point it up", keys: "up" },
  Command { id: :pull_down, label: "Point it down", keys: "down" },
  Command { id: :grab, label: "Take hold", keys: "e" },
  Command { id: :let_go_of_last, label: "Let go of the latest", keys: "q" },
  Command { id: :let_go(0), label: "Let go of the first", keys: "1" },
  Command { id: :let_go(1), label: "Let go of the second", keys: "2" },
  Command { id: :let_go(2), label: "Let go of the third", keys: "3" },
  Command { id: :undo, label: "Undo a move", keys: "u" },
  Command { id: :toggle_pause, label: "Pause", keys: "p" },
  // R by itself is too near E.
  Command { id: :start_again, label: "Start the hall again", keys: "shift+r" },
]

table heading_of(key: Str) -> Heading {
  "arrowleft" or "a"  => :left
  "arrowright" or "d" => :right
  else                => :still
}

var listener = shortcuts.Listener()

pub fn key_down(event: KeyEvent) {
  // Space still presses a button that someone has tabbed to.
  if event.key == " " and not event.target_is_self { return }

  // A key that's let go under one of these is reported by another name, or not at all.
  if event.key is "Meta" | "Alt" | "AltGraph" { steering.release_all() }

  key = event.key.lower_ascii()
  if heading_of(key) != :still and not (event.ctrl or event.alt or event.meta) {
    event.prevent_default()

    // A key that was down before the pause, such as the → of Alt and →, doesn't end it.
    if event.repeat and session.is_paused { return }
    session.start_running(key, heading_of(key))
    return_focus()
  } else if @listener.press(event, commands) is some(chosen) and not event.repeat {
    perform(chosen)
  }
}

pub fn key_up(event: KeyEvent) { steering.release(event.key.lower_ascii()) }

pub fn perform(chosen: Action) {
  match chosen {
    :flip => session.make(:flip)
    :pull_up => if session.played.arms.own > 0 { session.make(:flip) }
    :pull_down => if session.played.arms.own < 0 { session.make(:flip) }
    :grab => session.make(:grab)
    :let_go_of_last => session.make(:let_go(session.played.arms.held.size - 1))
    :let_go(slot) => session.make(:let_go(slot))
    :undo => session.undo()
    :toggle_pause => if session.is_paused { session.resume() } else { session.pause() }
    :toggle_watching => if session.is_watching { session.stop_watching() } else { session.watch() }
    :start_again => session.start_again()
    :enter(lesson) => session.enter(lesson)
  }

  // On a phone, the register is below the stage, and so is the toolbar if it's on its side.
  if chosen is :toggle_watching | :start_again | :enter(_) { Window.scroll_to("school") }
  return_focus()
}

// The button asks first, since it's only a Tab away from the keys that she plays with.
pub action ask_to_start_again() {
  skip if running

  shelf.catch_up()
  if not session.has_attempt_to_lose { return perform(:start_again) }
  session.pause()
  is_sure = await dialog.confirm(
    "Start this hall again?",
    accept: "Start again",
    decline: "Keep my attempt",
    is_destructive: true,
  )

  if is_sure { perform(:start_again) } else { return_focus() }
}

// If a button kept the focus, the next Space would press it again, and wouldn't flip her.
pub fn return_focus() { Window.focus("school") }
