import test_tabs { css, wait }
import ./playing { open_muted, words_in }

with test_tabs

test "the game runs at the same speed on any screen" {
  tab = open_muted()
  tab.set_frame_rate(each(30, 120))
  tab.press("e")
  wait(10500ms)
  expect tab.texts(css("[role=timer]")) == ["0:10 / 0:45"]
}

test "on a screen that draws five frames a second, the game runs at half speed" {
  tab = open_muted()
  tab.set_frame_rate(5)
  tab.press("e")
  wait(10500ms)
  expect words_in(tab, "[role=timer]") == "0:05 / 0:45"
}
