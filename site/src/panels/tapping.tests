// Taps in the sum, on a touch screen.
import test_tabs { BrowserTab, css, wait }
import ../playing { flip_for, open_phone, position, run, take_ada, words_in }

with test_tabs

fn open_at_750() -> BrowserTab {
  tab = open_phone(height: 750)
  tab.set_frame_rate(20)
  tab
}

fn touch(tab: BrowserTab, name: Str, finger: Int) {
  tab.finger_down(css(".term", showing: name), 30.0, 24.0, finger: finger)
}

fn tap_with(tab: BrowserTab, name: Str, finger: Int) {
  touch(tab, name, finger)
  tab.finger_up(finger: finger)
}

// She's on the music room's ceiling, with the first few of Effie, Finn and the balloon.
fn open_holding(count: Int) -> BrowserTab {
  tab = open_at_750()
  tab.click(css(".entry-music_room"))
  run(tab, "right", 1850ms)
  flip_for(tab, 2s)
  for _ in 0..count {
    tab.press("e")
    run(tab, "right", 650ms)
  }

  tab
}

fn is_running(tab: BrowserTab) -> Bool {
  wait(400ms)
  before = position(tab).0
  wait(100ms)
  (position(tab).0 - before).abs() > 20.0
}

test "while one finger runs, another lets go of Ada and flips Wren" {
  set_time_limit(2m)
  tab = open_at_750()
  take_ada(tab)
  tab.finger_down("Run right", 20.0, 20.0)
  tap_with(tab, "Ada", 2)
  expect words_in(tab, ".pull, .term small") == "−4, Wren" and is_running(tab)
  tap_with(tab, "Wren", 2)
  expect words_in(tab, ".pull") == "+4" and is_running(tab)
}

test "one tap on Effie doesn't let go of Finn too, and nor does a swipe that scrolls the page" {
  set_time_limit(2m)
  tab = open_holding(2)
  tap_with(tab, "Effie", 1)
  wait(500ms)
  expect words_in(tab, ".term small") == "Wren, Finn"

  top = tab.bounding_box(css(".slate")).y
  touch(tab, "Finn", 1)
  tab.finger_move(css(".term", showing: "Finn"), 30.0, -120.0)
  tab.finger_up()
  expect tab.bounding_box(css(".slate")).y < top - 50.0
  expect words_in(tab, ".term small") == "Wren, Finn"
}

const terms: List<Text> = ["Wren", "Effie", "Finn", "balloon"]

// Checks that just these terms were tapped, once each, and then takes that back.
fn expect_tapped(tab: BrowserTab, tapped: [Text]) {
  left = terms.filter(name => name == "Wren" or not tapped.has(name))
  expect tab.texts(css(".term small")) == left
  expect tab.is_visible(if tapped.has("Wren") { "Flip Wren, +4" } else { "Flip Wren, −4" })
  for _ in tapped { tab.press("u") }
  expect words_in(tab, ".term span") == "Wren −4, Effie −1, Finn −1, balloon −1"
}

test "a tap on any term acts once, wherever another finger is and whichever lifts first" {
  set_time_limit(3m)
  tab = open_holding(3)
  for name in terms {
    tap_with(tab, name, 1)
    expect_tapped(tab, [name])
    for place in ["Run left", "Run right", css(".stage"), css(".total")] {
      for lifts in [[1, 2], [2, 1]] {
        tab.finger_down(place, 20.0, 20.0)
        touch(tab, name, 2)
        for finger in lifts { tab.finger_up(finger: finger) }
        expect_tapped(tab, [name])
      }
    }
  }
}

test "two taps at once each act on the term that was touched, though the first moves the rest" {
  set_time_limit(3m)
  tab = open_holding(3)
  for first in terms {
    for second in terms.filter(name => name != first) {
      touch(tab, first, 1)
      touch(tab, second, 2)
      for finger in [1, 2] { tab.finger_up(finger: finger) }
      expect_tapped(tab, [first, second])
    }
  }
}

test "a touch does nothing if it swipes, if it's interrupted, or if its piece has gone" {
  set_time_limit(3m)
  tab = open_holding(3)
  for name in terms {
    // The page can't scroll while a finger is on a button, so the browser doesn't take this over.
    tab.finger_down("Run right", 20.0, 20.0)
    touch(tab, name, 2)
    tab.finger_move(css(".term", showing: name), 30.0, -20.0, finger: 2)
    for finger in [2, 1] { tab.finger_up(finger: finger) }
    expect_tapped(tab, [])

    touch(tab, name, 1)
    tab.cancel_touch()
    expect_tapped(tab, [])
  }

  touch(tab, "Effie", 1)
  tab.press("1")
  tab.finger_up()
  expect_tapped(tab, ["Effie"])
}
