import test_tabs { css, open_tab, wait }
import ./playing { flip_for, open_muted, rescue_ada, take_dev }

with test_tabs

test "a rescued pupil speaks for a moment, with the sound on" {
  set_time_limit(2m)
  tab = open_tab("/")
  rescue_ada(tab)
  expect tab.texts(css(".bubble")) == ["Floor! I've missed you."]
  wait(3s)
  expect tab.count(css(".bubble")) == 0
}

test "the ring around her turns red when she's too fast, and braking turns it back" {
  tab = open_muted()
  tab.click(css(".entry-music_room"))
  take_dev(tab)
  flip_for(tab, 200ms)
  expect tab.count(css(".halo:not(.fast)")) == 1
  wait(600ms)
  expect tab.count(css(".halo.fast")) == 1
  flip_for(tab, 80ms)
  expect tab.count(css(".halo:not(.fast)")) == 1
}

test "the sound stays off once it's turned off" {
  tab = open_tab("/")
  tab.click("Mute")
  tab.press("space")
  expect tab.texts(css(".pull")) == ["−4"]
  tab.reload()
  expect tab.is_visible("Unmute")
}
