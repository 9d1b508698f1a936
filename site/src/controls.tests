import test_tabs { css, wait }
import ./playing { open_muted, position }

with test_tabs

test "the latest key that's still held decides which way she runs" {
  tab = open_muted()
  tab.key_down("right")
  wait(1s)
  turned_at = position(tab).0
  expect turned_at > 350.0
  tab.key_down("left")
  wait(500ms)
  turned_back_at = position(tab).0
  expect turned_back_at < turned_at - 80.0
  tab.key_up("left")
  wait(500ms)
  expect position(tab).0 > turned_back_at + 80.0
}

test "holding Space flips her once, and Up never flips her down" {
  tab = open_muted()
  tab.key_down("space")
  tab.key_repeat("space")
  tab.key_up("space")
  expect tab.texts(css(".pull")) == ["−4"]
  tab.press("up")
  expect tab.texts(css(".pull")) == ["−4"]
  tab.press("down")
  expect tab.texts(css(".pull")) == ["+4"]
}

// A Mac never reports a key that's let go while ⌘ is down. With Option, it reports D as ∂.
test "she doesn't run on for good when a modifier hides a key's release" {
  tab = open_muted()
  tab.key_down(each("a", "d", "left", "right"))
  wait(100ms)
  modifier = each("meta", "alt")
  tab.key_down(modifier)
  tab.key_up(modifier)
  wait(1s)
  expect 0.0 < (position(tab).0 - 140.0).abs() < 30.0
}

test "Shift doesn't stop her, or hide a key's release" {
  tab = open_muted()
  tab.key_down("d")
  tab.key_down("shift")
  wait(1s)
  tab.key_up("d")
  wait(1s)
  expect 370.0 < position(tab).0 < 385.0
}

test "Space flips her after any button has been clicked" {
  tab = open_muted()
  tab.click(each("Take", "Run left", "Start again"))
  tab.press("space")
  expect tab.texts(css(".pull")) == ["−4"]
}

test "Space presses a button that has been tabbed to" {
  tab = open_muted()
  tab.press_in(css(".entry-library"), "space")
  expect tab.texts(css(".pull, .caption h2")) == ["+4", "3. The Library"]
}
