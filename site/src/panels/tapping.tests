// Taps in the sum, on a touch screen.
import test_tabs { BrowserTab, css, wait }
import ../playing { flip_for, open_phone, position, run, take_ada, words_in }

with test_tabs

fn open_at_750() -> BrowserTab {
  tab = open_phone(height: 750)
  tab.set_frame_rate(20)
  tab
}

fn touch(tab: BrowserTab, name: Str, finger: Int) {
  tab.finger_down(css(".term", showing: name), 30.0, 24.0, finger: finger)
}

fn tap_with(tab: BrowserTab, name: Str, finger: Int) {
  touch(tab, name, finger)
  tab.finger_up(finger: finger)
}

// She's on the music room's ceiling, with the first few of Effie, Finn and the balloon.
fn open_holding(count: Int) -> BrowserTab {
  tab = open_at_750()
  tab.click(css(".entry-music_room"))
  run(tab, "right", 1850ms)
  flip_for(tab, 2s)
  for _ in 0..count {
    tab.press("e")
    run(tab, "right", 650ms)
  }

  tab
}

fn is_running(tab: BrowserTab) -> Bool {
  wait(400ms)
  before = position(tab).0
  wait(100ms)
  (position(tab).0 - before).abs() > 20.0
}

test "while one finger runs, another lets go of Ada and flips Wren" {
  set_time_limit(2m)
  tab = open_at_750()
  take_ada(tab)
  tab.finger_down("Run right", 20.0, 20.0)
  tap_with(tab, "Ada", 2)
  expect words_in(tab, ".pull, .term small") == "−4, Wren" and is_running(tab)
  tap_with(tab, "Wren", 2)
  expect words_in(tab, ".pull") == "+4" and is_running(tab)
}

test "one tap on Effie doesn't let go of Finn too, and nor does a swipe that scrolls the page" {
  set_time_limit(2m)
  tab = open_holding(2)
  tap_with(tab, "Effie", 1)
  wait(500ms)
  expect words_in(tab, ".term small") == "Wren, Finn"

  top = tab.bounding_box(css(".slate")).y
  touch(tab, "Finn", 1)
  tab.finger_move(css(".term", showing: "Finn"), 30.0, -120.0)
  tab.finger_up()
  expect tab.bounding_box(css(".slate")).y < top - 50.0
  expect words_in(tab, ".term small") == "Wren, Finn"
}
