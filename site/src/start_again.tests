import test_tabs { BrowserTab, css, open_tab, wait }
import ./controls
import ./playing {
  finish_form_room, flip_for, is_fresh, open_muted, seat_ada_and_bo, standing, start_again,
  words_in,
}

with test_tabs

fn is_asking(tab: BrowserTab) -> Bool { tab.is_visible("Start this hall again?") }

fn is_as_on_a_first_visit(tab: BrowserTab) -> Bool {
  is_fresh(tab)
    and words_in(tab, "[role=timer], .attendance, .half-played") == "0:00 / 0:45, 0 of 26 present"
}

test "a slip onto Start again asks first, and her next key keeps the attempt" {
  set_time_limit(2m)
  tab = open_muted()
  seat_ada_and_bo(tab)
  left_at = standing(tab)
  tab.press("tab")
  tab.press("space")
  wait(2s)
  expect is_asking(tab) and standing(tab) == left_at
  expect words_in(tab, "dialog button") == "Keep my attempt, Start again"

  tab.press(each("space", "enter", "escape"))
  wait(2s)
  expect not is_asking(tab) and standing(tab) == left_at and tab.is_focused(css(".school"))
  expect words_in(tab, ".banner, .attendance") == "Paused Carry on, 2 of 26 present"
  tab.reload()
  expect standing(tab) == left_at and words_in(tab, ".attendance") == "2 of 26 present"
  tab.press("u")
  expect words_in(tab, ".name.present") == "Ada"
}

test "it starts again once she says so, and neither a fresh hall nor Shift R asks" {
  set_time_limit(2m)
  tab = open_muted()
  seat_ada_and_bo(tab)
  start_again(tab)
  expect is_as_on_a_first_visit(tab)
  tab.click("Start again")
  expect is_as_on_a_first_visit(tab)
  flip_for(tab, 1s)
  expect words_in(tab, ".pull, .half-played") == "−4, half played"
  tab.press("shift+r")
  expect is_as_on_a_first_visit(tab)
}

test "just after a win, it starts again with no question and no card, and keeps the stars" {
  set_time_limit(2m)
  tab = open_muted()
  finish_form_room(tab)
  expect words_in(tab, ".desk.taken, dialog") == "Ada, Bo, Cleo"
  tab.click("Start again")
  wait(3s)
  expect is_fresh(tab) and words_in(tab, ".desk.taken, .attendance") == "3 of 26 present"
  expect tab.name_of(css(".entry-form_room .stars")) == "3 stars"
}

test "Shift R plays Show me from its start, whether it was paused or over" {
  set_time_limit(2m)
  from_its_start = "0:00 / 0:45, Here's one way Pause My turn"
  tab = open_muted()
  tab.set_frame_rate(10)
  tab.click("Show me")
  wait(2s)
  tab.press("p")
  tab.press("shift+r")
  expect words_in(tab, "[role=timer], .banner") == from_its_start
  wait(20s)
  expect words_in(tab, "[role=timer], .banner") == "0:16 / 0:45, Here's one way My turn"
  tab.press("shift+r")
  expect words_in(tab, "[role=timer], .banner") == from_its_start
  wait(1500ms)
  expect words_in(tab, "[role=timer]") == "0:01 / 0:45"
}

test "during Show me, starting again only plays the demonstration from its start" {
  set_time_limit(2m)
  tab = open_muted()
  seat_ada_and_bo(tab)
  left_at = standing(tab)
  tab.click("Show me")
  at_its_start = standing(tab)
  wait(3s)
  if each(false, true) { tab.click("Start again") } else { tab.press("shift+r") }
  expect standing(tab) == at_its_start and not is_asking(tab)
  wait(1500ms)
  expect words_in(tab, "[role=timer], .banner") == "0:01 / 0:45, Here's one way Pause My turn"

  tab.click("My turn")
  expect standing(tab) == left_at
  expect words_in(tab, ".banner, .attendance") == "Paused Carry on, 2 of 26 present"
  tab.reload()
  expect standing(tab) == left_at and words_in(tab, ".attendance") == "2 of 26 present"
}

test "it asks before erasing an attempt that only another tab has played" {
  tab = open_muted()
  other = open_tab("/", browser: "another")
  other.store(:local, "sound", "false")
  other.press("space")
  kept = other.stored(:local, "attempt/form_room")
  tab.store(:local, "attempt/form_room", kept, is_heard: each(true, false))
  tab.click("Start again")
  tab.click("Keep my attempt")
  expect kept is not none and tab.stored(:local, "attempt/form_room") == kept
}

test "it asks before erasing her attempt, even if another tab has dropped its save" {
  tab = open_half_played()
  tab.store(:local, "attempt/form_room", none)
  tab.click("Start again")
  expect is_asking(tab)
}

// This is more than the page has, so a control that's added later is tried too.
const tab_stops = 24

fn tab_along(tab: BrowserTab, stops: Int) {
  for _ in 0..stops { tab.press("tab") }
}

// She's on the ceiling at 0:02, with one move to undo.
fn open_half_played() -> BrowserTab {
  tab = open_muted()
  tab.set_frame_rate(10)
  flip_for(tab, 2500ms)
  tab
}

test "no control erases a half-played hall, even if its key is pressed twice" {
  set_time_limit(3m)
  tab = open_half_played()
  tab_along(tab, each(1..=tab_stops))
  key = each("space", "enter")
  for _ in 0..2 { tab.press(key) }
  tab.reload()
  tab.click(css(".entry-form_room"))
  expect words_in(tab, "[role=timer], .entry-form_room .half-played") == "0:02 / 0:45, half played"
}

test "no control or key changes her own attempt during Show me" {
  set_time_limit(3m)
  tab = open_half_played()
  left_at = standing(tab)
  tab.click("Show me")
  kept = tab.stored(:local, "attempt/form_room")
  wait(2s)
  choice = each(0..tab_stops + controls.commands.size)
  if choice < tab_stops {
    tab_along(tab, choice + 1)
    tab.press("enter")
  } else {
    tab.press(controls.commands[choice - tab_stops].keys)
  }

  wait(1s)
  if tab.is_visible("Got it") { tab.click("Got it") }
  tab.click(css(".entry-form_room"))
  expect standing(tab) == left_at and tab.stored(:local, "attempt/form_room") == kept
  expect tab.is_enabled("Undo")
}
