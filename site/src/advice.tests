// What happens on the page when she does as the advice says.
import test_tabs { css, wait }
import ./playing {
  dip_for_effie, flip_for, open_muted, position, run, take_ada, take_dev, words_in,
}

with test_tabs

test "after letting the cauldron go halfway down, she's told that she's still too fast" {
  tab = open_muted()
  tab.click(css(".entry-kitchen"))
  run(tab, "left", 1s)
  flip_for(tab, 2s)
  run(tab, "right", 2333ms)
  tab.press("e")
  flip_for(tab, 2s)
  tab.press("e")
  expect words_in(tab, ".term small, .total b") == "Wren, Otto, cauldron, = +7"
  tab.key_down("left")
  while position(tab).1 < 340.0 { wait(16ms) }
  tab.key_up("left")
  tab.press("q")
  expect words_in(tab, ".pull, .speedometer p") == "+2, falling 6.1"
  expect words_in(tab, ".coach") == "Still too fast. Flip for a moment if the floor is near."
  wait(2s)
  expect words_in(tab, ".bumps") == "1 bump"
}

test "with Ada at +2 it's just right all the way down, and she lands gently" {
  tab = open_muted()
  take_ada(tab)
  tab.press("space")
  while position(tab).1 < 488.0 {
    expect words_in(tab, ".coach") == "Just right. Float down to the floor."
    wait(50ms)
  }

  expect words_in(tab, ".bumps, .coach") == "0 bumps, Let go of Ada, and they'll sit down."
}

test "holding Dev and then Effie by Dev's desk, she's told to press 1" {
  tab = open_muted()
  tab.click(css(".entry-music_room"))
  take_dev(tab)
  dip_for_effie(tab)

  // She dips under the beam again to come back.
  flip_for(tab, 1s)
  run(tab, "left", 1217ms)
  wait(3s)
  expect 240.0 < position(tab).0 < 280.0 and words_in(tab, ".pull") == "+2"
  expect words_in(tab, ".coach") == "Press 1 or tap Dev in the sum, and they'll sit down."

  tab.press("1")
  expect words_in(tab, ".desk.taken, .term small, .total b") == "Dev, Wren, Effie, = +3"
  tab.press("u")
  tab.press("q")
  expect words_in(tab, ".coach") == "Let go of Dev, and they'll sit down."
  wait(6s)
  expect tab.attribute(css("[data-piece=Effie]"), "transform")?.ends_with(" 72.0)") == true
}

test "a pupil who's taken again on the floor needs another landing, and a hop will do" {
  needs_landing = "Ada still needs a gentle landing. Leave the floor, and come down again."
  tab = open_muted()
  take_ada(tab)
  flip_for(tab, 4s)
  run(tab, "left", 1500ms)
  tab.press("q")
  wait(500ms)
  tab.press("e")
  expect words_in(tab, ".coach") == needs_landing

  run(tab, "right", 1200ms)
  expect 320.0 < position(tab).0 < 360.0
  expect words_in(tab, ".coach, .attendance") == "{needs_landing}, 0 of 26 present"
  flip_for(tab, 167ms)
  flip_for(tab, 2s)
  expect words_in(tab, ".desk.taken, .bumps, .attendance") == "Ada, 0 bumps, 1 of 26 present"
}
