import test_tabs { css, wait }
import ./playing {
  dip_for_effie, empty_the_loft, flip_for, open_muted, position, run, start_again, take_ada,
  take_dev, words_in,
}
import ./rules/game { falling_with, landed_with }
import ./rules/pieces { Pupil }
import ./rules/plan { read_hall }
import ./rules/route
import ./rules/school { Lesson }

// Follows the directions, and returns the advice after each tick.
pub fn advice_along(edit played: Game, directions: Str) -> List<Text> {
  var steps = route.read_route(directions), heard = List<Text>()
  while not steps.is_empty() {
    _ = route.follow(edit steps, edit played)
    heard.push(advice(played))
  }

  heard
}

fn advice_after(lesson: Lesson, directions: Str) -> Text {
  var played = Game(lesson.hall())
  _ = advice_along(edit played, directions)
  advice(played)
}

expect advice_after(:form_room, "run 21") == "Take the apple, and your pull will be +5."
expect advice_after(:form_room, "flip, take Bo") == "Flip, and your pull will be +1."
expect advice_after(:form_room, "flip, take Ada, flip").starts_with("Just right.")
expect advice_after(:music_room, "flip, take Dev, flip").starts_with("A long fall at +3 ")

expect advice_after(:library, "run 9, flip, take Hugo")
  == "To bring Hugo down, you'll need another +2."

expect advice_after(:library, "run 6, flip, settle, take Greta, flip").starts_with("Weightless!")
expect advice_after(:laboratory, "take flour").starts_with("That's too heavy to lift")

test "at +2, she's still too fast for just as long as she's falling faster than 2.5" {
  (speed, words) = each(
    (-600, "Just right."),
    (250, "Just right."),
    (251, "Still too fast."),
    (1200, "Still too fast."),
  )

  expect advice(falling_with(:ada, Lesson.form_room.hall(), speed)).starts_with(words)
}

test "weightless on the floor, she isn't told to leave it and come down again" {
  var played = Game(read_hall("""
    #######
    #G....#
    #@..g1#
    #######
    """))
  _ = played.grab()
  _ = played.tick(:still)
  expect advice(played).starts_with("Weightless!")
}

test "she's told to let go of the first pupil in her arms who would sit down" {
  (x, words) = each(
    (9000, "That was gentle. Now take Bo to their desk."),
    (20_000, "Let go of Ada, and they'll sit down."),
    (30_000, "Press 1 or tap Bo in the sum, and they'll sit down."),
  )

  expect advice(landed_with([:bo, :ada], Lesson.form_room.hall(), x, 13)) == words
}

test "whoever she holds and wherever she has landed, doing as she's told seats the one who's named" {
  class: List<Pupil> = [:ada, :bo, :cleo]
  first = class[each(0..3)]
  others = class.filter(pupil => pupil != first)
  held = ([first] + if each(false, true) { others } else { others.reversed() })[..each(1..=3)]
  var times_told = 0
  for x in 3000..60_000 by 1000 {
    var played = landed_with(held, Lesson.form_room.hall(), x, 13)
    (slot, name) = match advice(played).words().list() {
      // Q and the Let go button let go of the latest.
      ["Let", "go", "of", named, ..] => (held.size - 1, named[..named.size - 1])
      ["Press", key, "or", "tap", named, ..] =>
        ((key.to_int() else panic("no such key")) - 1, named)
      else => continue
    }

    expect played.let_go(slot) is :seated(pupil) and pupil.label == name
    times_told += 1
  }

  expect times_told > 0
}

test "a pupil's number counts the things in her arms too" {
  var played = Game(Lesson.music_room.hall())
  _ = advice_along(edit played, "run 16, flip, take balloon, take Effie, take Finn, flip")
  expect advice_along(edit played, "run 11, settle").last()
    == "Press 2 or tap Effie in the sum, and they'll sit down."
}

test "she isn't told to let go of Tariq with the laboratory's wall before his desk" {
  played = landed_with([:tariq, :uma], Lesson.laboratory.hall(), 51_900, 13)
  expect advice(played) == "That was gentle. Now take Tariq to their desk."
}

// The rest read the advice on the page, and see what happens when she does as it says.
test "after letting the cauldron go halfway down, she's told that she's still too fast"
    with test_tabs {
  tab = open_muted()
  tab.click(css(".entry-kitchen"))
  run(tab, "left", 1s)
  flip_for(tab, 2s)
  run(tab, "right", 2333ms)
  tab.press("e")
  flip_for(tab, 2s)
  tab.press("e")
  expect words_in(tab, ".term small, .total b") == "Wren, Otto, cauldron, = +7"
  tab.key_down("left")
  while position(tab).1 < 340.0 { wait(16ms) }
  tab.key_up("left")
  tab.press("q")
  expect words_in(tab, ".pull, .speedometer p") == "+2, falling 6.1"
  expect words_in(tab, ".coach") == "Still too fast. Flip for a moment if the floor is near."
  wait(2s)
  expect words_in(tab, ".bumps") == "1 bump"
}

test "with Ada at +2 it's just right all the way down, and she lands gently" with test_tabs {
  tab = open_muted()
  take_ada(tab)
  tab.press("space")
  while position(tab).1 < 488.0 {
    expect words_in(tab, ".coach") == "Just right. Float down to the floor."
    wait(50ms)
  }

  expect words_in(tab, ".bumps, .coach") == "0 bumps, Let go of Ada, and they'll sit down."
}

test "holding Dev and then Effie by Dev's desk, she's told to press 1" with test_tabs {
  tab = open_muted()
  tab.click(css(".entry-music_room"))
  take_dev(tab)
  dip_for_effie(tab)

  // She dips under the beam again to come back.
  flip_for(tab, 1s)
  run(tab, "left", 1217ms)
  wait(3s)
  expect 240.0 < position(tab).0 < 280.0 and words_in(tab, ".pull") == "+2"
  expect words_in(tab, ".coach") == "Press 1 or tap Dev in the sum, and they'll sit down."

  tab.press("1")
  expect words_in(tab, ".desk.taken, .term small, .total b") == "Dev, Wren, Effie, = +3"
  tab.press("u")
  tab.press("q")
  expect words_in(tab, ".coach") == "Let go of Dev, and they'll sit down."
  wait(6s)
  expect tab.attribute(css("[data-piece=Effie]"), "transform")?.ends_with(" 72.0)") == true
}

test "a pupil who's taken again on the floor needs another landing, and a hop will do"
    with test_tabs {
  needs_landing = "Ada still needs a gentle landing. Leave the floor, and come down again."
  tab = open_muted()
  take_ada(tab)
  flip_for(tab, 4s)
  run(tab, "left", 1500ms)
  tab.press("q")
  wait(500ms)
  tab.press("e")
  expect words_in(tab, ".coach") == needs_landing

  run(tab, "right", 1200ms)
  expect 320.0 < position(tab).0 < 360.0
  expect words_in(tab, ".coach, .attendance") == "{needs_landing}, 0 of 26 present"
  flip_for(tab, 167ms)
  flip_for(tab, 2s)
  expect words_in(tab, ".desk.taken, .bumps, .attendance") == "Ada, 0 bumps, 1 of 26 present"
}

test "a remark gives way to advice again" with test_tabs {
  tab = open_muted()
  tab.press("e")
  expect tab.texts(css(".coach")) == ["There's nothing within reach."]
  wait(4s)
  expect tab.texts(css(".coach")) == ["Flip, and you'll fall up toward your classmates."]
}

test "shut in, she's told so between remarks, and plays on until she starts again" with test_tabs {
  set_time_limit(2m)
  no_way_out = "Nothing here opens a way out. Undo, or start the hall again."
  tab = open_muted()
  tab.set_frame_rate(20)
  tab.click(css(".entry-kitchen"))
  empty_the_loft(tab)
  expect tab.texts(css(".coach")) == ["Flip, and you'll fall up toward your classmates."]
  flip_for(tab, 2s)
  expect tab.texts(css(".coach")) == [no_way_out]
  tab.press("e")
  expect tab.texts(css(".coach")) == ["There's nothing within reach."]
  wait(4s)
  run(tab, "right", 2333ms)
  tab.press("e")
  flip_for(tab, 3s)
  expect tab.texts(css(".term small")) == ["Wren", "Otto"]
  expect tab.texts(css(".coach, [role=timer]")) == ["0:42 / 1:10", no_way_out]
  start_again(tab)
  expect tab.texts(css(".coach")) == ["Flip, and you'll fall up toward your classmates."]
}
