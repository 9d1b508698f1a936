import test_tabs { css, wait }
import ./playing {
  empty_the_loft, finish_form_room, flip_for, open_muted, position, run, take_ada, take_dev,
  words_in,
}

with test_tabs

test "each press takes back one more move, and the clock stays as it was" {
  tab = open_muted()
  run(tab, "right", 500ms)
  tab.press("e")
  expect tab.is_disabled("Undo")
  below_ada = position(tab)
  flip_for(tab, 2s)
  tab.press("e")
  flip_for(tab, 4s)
  run(tab, "right", 350ms)
  expect words_in(tab, "[role=timer], .attendance") == "0:07 / 0:45, 1 of 26 present"

  tab.press("u")
  wait(2s)
  expect tab.is_visible("Carry on") and position(tab) == (below_ada.0, 72.0)
  expect words_in(tab, ".term span, .total") == "Wren −4, Ada −2, pull = −6"
  expect tab.count(css(".desk.taken, .name.present")) == 0
  expect words_in(tab, "[role=timer], .attendance") == "0:07 / 0:45, 0 of 26 present"

  tab.click("Undo")
  expect tab.count(css("[data-piece=Ada]")) == 1 and words_in(tab, ".pull") == "−4"

  tab.press("u")
  expect position(tab) == below_ada and tab.is_disabled("Undo")
  expect words_in(tab, ".pull, [role=timer], .banner") == "+4, 0:07 / 0:45, Paused Carry on"
}

test "with no move left, U doesn't even pause" {
  tab = open_muted()
  run(tab, "right", 100ms)
  tab.press("u")
  expect tab.count(css(".banner")) == 0
}

test "a bump stays, though what was said about it goes" {
  tab = open_muted()
  tab.click(css(".entry-music_room"))
  take_dev(tab)
  flip_for(tab, 3s)
  expect words_in(tab, ".bumps, .coach").starts_with("1 bump, Bump!")
  tab.press("u")
  expect position(tab).1 == 72.0
  expect words_in(tab, ".pull, .bumps, .coach") == "−5, 1 bump, Flip, and your pull will be +3."
}

test "a fall goes on at the speed that it had" {
  tab = open_muted()
  take_ada(tab)
  flip_for(tab, 500ms)
  in_midair = position(tab)
  expect words_in(tab, ".speedometer p") == "falling 1.7"
  tab.press("q")
  wait(4s)
  tab.press("u")
  expect position(tab) == in_midair
  expect words_in(tab, ".term span, .total, .speedometer p")
    == "Wren +4, Ada −2, pull = +2, falling 1.7"
  tab.press("p")
  wait(4s)
  run(tab, "right", 350ms)
  expect words_in(tab, ".bumps, .name.present") == "0 bumps, Ada"
}

test "shut in the kitchen's loft, one press takes her back to the floor under the skylight" {
  set_time_limit(2m)
  tab = open_muted()
  tab.set_frame_rate(20)
  tab.click(css(".entry-kitchen"))
  empty_the_loft(tab)
  flip_for(tab, 2s)
  no_way_out = "Nothing here opens a way out. Undo, or start the hall again."
  expect words_in(tab, ".coach") == no_way_out

  run(tab, "right", 2300ms)
  flip_for(tab, 1s)
  flip_for(tab, 1s)
  tab.press("e")
  flip_for(tab, 2s)
  expect words_in(tab, ".coach, .term span") == "{no_way_out}, Wren +4, Otto −2"
  tab.press("u")
  expect position(tab) == (54.0, 488.0)
  expect words_in(tab, ".coach, .term span")
    == "Flip, and you'll fall up toward your classmates., Wren +4"

  tab.key_down("right")
  expect test_tabs.becomes_true(5s, () => words_in(tab, ".coach").starts_with("Take the cat"))
  tab.key_up("right")
  tab.press("e")
  run(tab, "left", 3s)
  flip_for(tab, 6s)
  expect position(tab) == (54.0, 72.0) and words_in(tab, ".pull") == "−1"
}

test "during Show me, U does nothing" {
  tab = open_muted()
  take_ada(tab)
  tab.click("Show me")
  wait(2s)
  tab.press("u")
  expect tab.is_disabled("Undo") and words_in(tab, ".banner") == "Here's one way Pause My turn"
  tab.click("My turn")
  expect tab.is_enabled("Undo") and words_in(tab, ".pull") == "−6"
}

test "once the hall is won, U does nothing" {
  set_time_limit(2m)
  tab = open_muted()
  finish_form_room(tab)
  tab.press("u")
  expect tab.is_disabled("Undo") and words_in(tab, ".desk.taken") == "Ada, Bo, Cleo"
}

test "holding U takes back one move" {
  tab = open_muted()
  take_ada(tab)
  tab.key_down("u")
  tab.key_repeat("u")
  tab.key_up("u")
  expect words_in(tab, ".pull") == "−4"
}
