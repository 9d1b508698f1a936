import test_tabs { css, wait }
import ../playing { flip_for, open_muted, position }

with test_tabs

test "the help stops the game, and the keys work again afterward" {
  tab = open_muted()
  flip_for(tab, 500ms)
  tab.click("Help")
  before = position(tab)
  wait(3s)
  tab.click("Got it")
  expect position(tab) == before
  flip_for(tab, 3s)
  expect position(tab) == (140.0, 488.0)
}

test "Help mentions the last step" {
  tab = open_muted()
  tab.click("Help")
  expect tab.has_text(css("dialog"), "within two tiles of it and let go, and they'll sit down.")
}

test "Help explains Undo" {
  tab = open_muted()
  tab.click("Help")
  expect tab.has_text(css("dialog"), "Undo goes back to just before your latest flip")
}
