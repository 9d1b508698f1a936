import test_tabs { becomes_true, css, open_tab, wait }
import ./playing { flip_for, open_muted, position, run, take_ada, words_in }

with test_tabs

test "the first hall shows everyone where the plan has them, with their weights" {
  tab = open_muted()
  expect tab.texts(css(".adrift text")) == ["Ada", "−2", "Bo", "−3", "Cleo", "−2", "+1"]
  expect tab.texts(css(".desk")) == ["Ada", "Bo", "Cleo"]
  expect tab.attribute(css("[data-piece=Ada]"), "transform") == "translate(260.0 72.0)"
  expect tab.attribute(css(".player"), "transform") == "translate(140.0 488.0)"
}

test "README.md's first rescue goes as it says" {
  tab = open_muted()
  run(tab, "right", each(400ms, 500ms, 600ms))
  flip_for(tab, 2s)
  expect words_in(tab, ".coach") == "Take Ada, and your pull will be −6."
  tab.press("e")
  flip_for(tab, 4s)
  expect words_in(tab, ".pull, .coach") == "+2, Let go of Ada, and they'll sit down."
  tab.press("q")
  expect words_in(tab, ".coach, .attendance") == "Ada is safely down., 1 of 26 present"
}

test "she runs at 240 a second while a key is held, and stops at a wall" {
  tab = open_muted()
  run(tab, each("right", "d"), 1s)
  expect 370.0 < position(tab).0 < 385.0
  run(tab, "left", 3s)
  expect position(tab) == (54.0, 488.0)
}

test "a flip takes her to the ceiling, and another in midair brings her back" {
  tab = open_muted()
  flip_for(tab, 2s)
  expect position(tab) == (140.0, 72.0) and tab.texts(css(".pull")) == ["−4"]
  flip_for(tab, 500ms)
  expect 100.0 < position(tab).1 < 400.0
  flip_for(tab, 2s)
  expect position(tab) == (140.0, 72.0)
}

test "she takes what's in reach, and letting go of nothing does nothing" {
  tab = open_muted()
  for key in ["e", "q", "3"] { tab.press(key) }
  expect tab.texts(css(".pull")) == ["+4"]
  take_ada(tab)
  expect tab.texts(css(".pull")) == ["−6"] and tab.texts(css(".desk.wanted")) == ["Ada"]
  tab.press("q")
  expect tab.texts(css(".pull")) == ["−4"] and tab.count(css(".desk.wanted")) == 0
}

test "starting again puts everyone back" {
  tab = open_muted()
  take_ada(tab)
  tab.press("r")
  expect tab.count(css(".adrift")) == 3
  tab.press("shift+r")
  expect position(tab) == (140.0, 488.0) and tab.count(css(".adrift")) == 4
}

test "a window that's shut to her looks shut, even with an apple left in it" {
  tab = open_muted()
  tab.click(css(".entry-cloister"))

  // The window takes +4, so she puts the apple down beside it, and fetches it from inside.
  run(tab, "right", 1200ms)
  tab.press("e")
  run(tab, "right", 1s)
  tab.press("q")
  run(tab, "right", 130ms)
  wait(500ms)
  tab.press("e")
  expect tab.texts(css(".gate.open, .pull")) == ["= +4", "+5"]
  tab.press("q")

  run(tab, "left", 900ms)
  tab.press("e")
  run(tab, "right", 2s)
  expect position(tab) == (426.0, 488.0)
  expect tab.texts(css(".gate.open, .gate.ajar, .pull")) == ["+6"]
}

test "a trapdoor parts for the flour that she lets go in it, and shuts behind it" {
  tab = open_muted()
  tab.click(css(".entry-kitchen"))
  tab.click("Show me")
  expect becomes_true(10s, () => tab.texts(css(".gate.ajar")) == ["≥ +7"])
  wait(1s)
  expect tab.count(css(".gate.ajar")) == 0
}

test "only the halls with no real window have a painted one" {
  tab = open_muted()
  for hall in ["cloister", "belfry", "laboratory", "observatory"] {
    tab.click(css(".entry-{hall}"))
    expect tab.count(css(".gate.glazed")) > 0 and tab.count(css(".sky")) == 0
  }

  for hall in ["form_room", "music_room", "gymnasium"] {
    tab.click(css(".entry-{hall}"))
    expect tab.count(css(".gate.glazed")) == 0 and tab.count(css(".sky")) == 1
  }
}

test "clicking about at random breaks nothing" {
  set_time_limit(2m)
  open_tab("/").run_random_steps(25)
}
