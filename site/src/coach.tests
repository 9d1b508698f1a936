import ./rules/plan { read_hall }
import ./rules/route
import ./rules/school { Lesson }

fn advice_after(lesson: Lesson, directions: Str) -> Text {
  var played = Game(lesson.hall()), steps = route.read_route(directions)
  while not steps.is_empty() { _ = route.follow(edit steps, edit played) }
  advice(played)
}

expect advice_after(:form_room, "run 21") == "Take the apple, and your pull will be +5."
expect advice_after(:form_room, "flip, take Bo") == "Flip, and your pull will be +1."
expect advice_after(:form_room, "flip, take Ada, flip").starts_with("Just right.")
expect advice_after(:music_room, "flip, take Dev, flip").starts_with("A long fall at +3 ")

expect advice_after(:library, "run 9, flip, take Hugo")
  == "To bring Hugo down, you'll need another +2."

expect advice_after(:library, "run 6, flip, settle, take Greta, flip").starts_with("Weightless!")
expect advice_after(:laboratory, "take flour").starts_with("That's too heavy to lift")

test "weightless on the floor, she isn't told to leave it and come down again" {
  var played = Game(read_hall("""
    #######
    #G....#
    #@..g1#
    #######
    """))
  _ = played.grab()
  _ = played.tick(:still)
  expect advice(played).starts_with("Weightless!")
}
