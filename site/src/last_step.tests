import test_tabs { BrowserTab, css, wait }
import ./playing {
  come_down_with_cleo, dip_for_effie, flip_for, open_muted, position, run, seat_ada_and_bo,
  start_again, take_ada, take_dev, words_in,
}

with test_tabs

// A straight fall leaves her about a tile left of Ada's desk.
fn come_down_with_ada() -> BrowserTab {
  tab = open_muted()
  take_ada(tab)
  flip_for(tab, 4s)
  tab
}

fn has_floated_up(tab: BrowserTab, name: Str) -> Bool {
  wait(4s)
  place = tab.attribute(css("[data-piece={name}]"), "transform") else return false
  place.ends_with(" 72.0)") and words_in(tab, ".desk.taken, .attendance") == "0 of 26 present"
}

test "each way of letting go seats Ada a tile from her desk, and Wren stays where she is" {
  tab = come_down_with_ada()
  landed_at = position(tab)
  expect words_in(tab, ".pull, .attendance") == "+2, 0 of 26 present"
  expect words_in(tab, ".coach") == "Let go of Ada, and they'll sit down."
  way = each("q", "1", "Let go", "Let go of Ada, −2")
  if way.size == 1 { tab.press(way) } else { tab.click(way) }
  expect words_in(tab, ".coach, .attendance") == "Ada is safely down., 1 of 26 present"
  expect words_in(tab, ".desk.taken, .pull, .name.present") == "Ada, +4, Ada"
  expect words_in(tab, ".bubble") == "Floor! I've missed you."
  wait(1s)
  expect position(tab) == landed_at
}

test "one Undo takes it back, and a reload just after it doesn't lose it" {
  tab = come_down_with_ada()
  tab.press("q")
  tab.press("u")
  expect tab.is_visible("Carry on")
  expect words_in(tab, ".term span, .total") == "Wren +4, Ada −2, pull = +2"
  expect words_in(tab, ".desk.taken, .attendance") == "0 of 26 present"

  tab.click("Let go of Ada, −2")
  tab.reload()
  expect words_in(tab, ".desk.taken, .attendance") == "Ada, 1 of 26 present"
  expect words_in(tab, ".entry-form_room .half-played") == "half played"
}

test "four tiles from her desk, Ada floats up" {
  tab = come_down_with_ada()
  run(tab, "left", 500ms)
  expect words_in(tab, ".coach") == "That was gentle. Now take Ada to their desk."
  tab.press("q")
  expect has_floated_up(tab, "Ada")
}

test "at Bo's desk, or on the ceiling over her own, Ada isn't seated" {
  tab = open_muted()
  take_ada(tab)
  run(tab, "right", 1s)
  flip_for(tab, 4s)
  expect 480.0 < position(tab).0 < 520.0 and position(tab).1 == 488.0
  tab.press("q")
  expect has_floated_up(tab, "Ada")

  start_again(tab)
  take_ada(tab)
  run(tab, "right", 350ms)
  expect 320.0 < position(tab).0 < 360.0 and position(tab).1 == 72.0
  tab.press("q")
  expect has_floated_up(tab, "Ada")
}

test "Greta sits down whether or not Wren keeps the dictionary, but not for letting go of it" {
  tab = open_muted()
  tab.click(css(".entry-library"))
  run(tab, "right", 500ms)
  flip_for(tab, 2s)
  run(tab, "left", 417ms)
  flip_for(tab, 1s)
  tab.press("e")
  flip_for(tab, 2s)
  tab.press("e")
  run(tab, "right", 450ms)
  flip_for(tab, 4s)
  expect 215.0 < position(tab).0 < 235.0 and words_in(tab, ".pull") == "+2"
  beside_desk = position(tab)

  tab.press("2")
  expect words_in(tab, ".desk.taken, .term span, .total")
    == "Greta, Wren +4, dictionary +2, pull = +6"

  tab.press("u")
  tab.press("1")
  wait(1s)
  expect words_in(tab, ".desk.taken, .pull") == "0" and position(tab) == beside_desk
  tab.press("q")
  expect words_in(tab, ".desk.taken, .pull") == "Greta, +4"
}

test "between two desks, each press seats just the pupil who's let go" {
  tab = open_muted()
  tab.click(css(".entry-music_room"))
  take_dev(tab)
  dip_for_effie(tab)
  run(tab, "left", 600ms)
  flip_for(tab, 4s)
  expect 390.0 < position(tab).0 < 410.0 and words_in(tab, ".pull") == "+2"
  expect words_in(tab, ".coach") == "Press 1 or tap Dev in the sum, and they'll sit down."

  tab.press("q")
  wait(1s)
  expect words_in(tab, ".desk.taken, .term span, .total") == "Effie, Wren +4, Dev −1, pull = +3"
  tab.press("q")
  expect words_in(tab, ".desk.taken, .attendance") == "Dev, Effie, 2 of 26 present"
}

test "letting go of the last pupil wins the hall at once" {
  set_time_limit(2m)
  tab = open_muted()
  seat_ada_and_bo(tab)
  come_down_with_cleo(tab)
  run(tab, "left", 500ms)
  expect 725.0 < position(tab).0 < 745.0 and words_in(tab, ".attendance") == "2 of 26 present"

  // No frame passes between the press and the reload, unless she waits for the card.
  tab.press("q")
  tab.press("u")
  expect words_in(tab, ".desk.taken, .attendance, .half-played") == "Ada, Bo, Cleo, 3 of 26 present"
  if each(false, true) {
    wait(2s)
    expect tab.is_visible("All present!") and tab.count(css("dialog li.earned")) == 3
  }

  tab.reload()
  expect tab.name_of(css(".entry-form_room .stars")) == "3 stars"
  expect words_in(tab, ".attendance, .half-played") == "3 of 26 present"
}
