import test_tabs { BrowserTab, becomes_true, css, wait }
import ./playing { flip_for, open_muted, position, run, standing, take_ada, words_in }

with test_tabs

test "Show me finishes the hall whatever moves are tried, and earns nothing" {
  tab = open_muted()
  tab.set_frame_rate(10)
  tab.click("Show me")
  wait(3s)
  for key in ["space", "q", "left", "p", "p"] { tab.press(key) }
  wait(20s)
  expect tab.texts(css(".desk.taken")) == ["Ada", "Bo", "Cleo"]
  expect tab.texts(css(".attendance")) == ["0 of 26 present"]
  expect tab.stored(:local, "report") is none
}

test "the player's own attempt is waiting after a demonstration" {
  tab = open_muted()
  take_ada(tab)
  before = position(tab)
  tab.click("Show me")
  wait(5s)
  tab.press("q")
  tab.click("My turn")
  expect position(tab) == before and tab.texts(css(".pull")) == ["−6"]
}

test "a classmate and a dictionary drift sideways through the cloister's window" {
  tab = open_muted()
  tab.set_frame_rate(10)
  tab.click(css(".entry-cloister"))
  expect tab.texts(css(".gate")) == ["= 0", "= +4"] and tab.texts(css(".gate.open")) == ["= +4"]
  tab.click("Show me")
  wait(4s)
  expect becomes_true(20s, () => position(tab).0 > 440.0)
  expect tab.texts(css(".term span, .total")) == ["Wren +4", "dictionary +2", "Jun −6", "pull = 0"]
  expect tab.texts(css(".gate.open")) == ["= 0"] and position(tab).1 == 152.0
}

test "the clock is marked as late from the bell on, and play goes on" {
  tab = open_muted()
  tab.set_frame_rate(10)
  tab.press("e")
  wait(44500ms)
  expect words_in(tab, "[role=timer]:not(.late)") == "0:44 / 0:45"
  while words_in(tab, "[role=timer]:not(.late)") == "0:44 / 0:45" { wait(100ms) }
  expect words_in(tab, "[role=timer].late") == "0:45 / 0:45"
  flip_for(tab, 2500ms)
  expect words_in(tab, "[role=timer].late") == "0:47 / 0:45" and position(tab).1 == 72.0
}

test "a pause stops her in midair, and forgets the keys that were held" {
  tab = open_muted()
  flip_for(tab, 500ms)
  tab.key_down("right")
  tab.press("p")
  before = position(tab)
  wait(5s)
  expect position(tab) == before
  tab.click("Carry on")
  wait(2s)
  expect position(tab) == (140.0, 72.0)
}

test "a key with nothing to act on leaves her paused, but E ends the pause even so" {
  tab = open_muted()
  run(tab, "right", 200ms)
  for key in ["p", "q", "2", "down"] { tab.press(key) }
  wait(2s)
  expect words_in(tab, "[role=timer], .banner") == "0:00 / 0:45, Paused Carry on"
  tab.press("e")
  wait(1s)
  expect words_in(tab, "[role=timer], .banner, .coach")
    == "0:01 / 0:45, There's nothing within reach."
  expect tab.is_disabled("Undo")
}

test "going to another tab pauses the game" {
  tab = open_muted()
  tab.key_down("right")
  wait(200ms)
  tab.hide()
  tab.show()
  expect tab.is_visible("Carry on")
}

fn banner(tab: BrowserTab) -> Text { tab.texts(css(".banner")).join("") }

test "P and Help stop Show me, and it goes on from the same moment" {
  set_time_limit(2m)
  tab = open_muted()
  take_ada(tab)
  left_at = position(tab)
  tab.click("Show me")
  wait(2s)
  tab.press("p")
  stopped_at = standing(tab)
  tab.press("space")
  wait(10s)
  expect standing(tab) == stopped_at
  expect banner(tab) == "Paused Carry on My turn"

  tab.click("Carry on")
  tab.click("Help")
  wait(25s)
  tab.click("Got it")
  wait(1s)
  expect banner(tab) == "Paused Carry on My turn"
  expect standing(tab) == stopped_at and tab.count(css(".desk.taken")) == 0

  tab.press("p")
  wait(20s)
  expect tab.texts(css(".desk.taken, [role=timer]")) == ["Ada", "Bo", "Cleo", "0:16 / 0:45"]
  tab.click("My turn")
  expect position(tab) == left_at and tab.texts(css(".term small")) == ["Wren", "Ada"]
}

test "a Show me that has finished has nothing to pause" {
  tab = open_muted()
  tab.set_frame_rate(10)
  tab.click("Show me")
  expect banner(tab) == "Here's one way Pause My turn"
  wait(20s)
  expect tab.texts(css("[role=timer]")) == ["0:16 / 0:45"]
  tab.press("p")
  expect banner(tab) == "Here's one way My turn"
  tab.click("Help")
  tab.click("Got it")
  tab.hide()
  tab.show()
  expect banner(tab) == "Here's one way My turn"
}

type MoveKey = space | up | down | left | e | q
type Doing = p | banner_button | help | leave_window | move(MoveKey) | watch_afresh
type Doings = List<Doing> where it.size <= 6

test "Show me plays just when it isn't paused, and never touches her own attempt" (
  is_in_midair: Bool,
  doings: Doings,
) {
  set_time_limit(2m)
  tab = open_muted()
  tab.set_frame_rate(20)
  if is_in_midair { flip_for(tab, 500ms) }
  her_own = standing(tab)
  tab.click("Show me")
  var is_stopped = false
  for doing in doings {
    match doing {
      :p => tab.press("p")
      :banner_button => tab.click(if is_stopped { "Carry on" } else { "Pause" })
      :help => {
        tab.click("Help")
        tab.press("p")
        tab.click("Got it")
      }
      :leave_window => {
        tab.hide()
        tab.show()
      }
      :move(key) => tab.press(key.name)
      :watch_afresh => {
        tab.click("My turn")
        tab.click("Show me")
      }
    }

    is_stopped = match doing {
      :p | :banner_button => not is_stopped
      :help | :leave_window => true
      :move(_) => is_stopped
      :watch_afresh => false
    }

    // The route keeps her moving for its first few seconds.
    before = standing(tab)
    wait(300ms)
    expect (standing(tab) == before) == is_stopped
    expect banner(tab)
      == "{if is_stopped { "Paused Carry on" } else { "Here's one way Pause" }} My turn"
  }

  tab.click("My turn")
  wait(300ms)
  expect standing(tab) == her_own and tab.stored(:local, "report") is none
  expect banner(tab) == if is_in_midair { "Paused Carry on" } else { "" }
}
