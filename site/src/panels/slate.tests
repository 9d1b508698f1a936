import test_tabs { css, wait }
import ../playing { empty_the_loft, flip_for, open_muted, run, start_again, take_ada }

with test_tabs

test "the slate shows each weight and their sum" {
  tab = open_muted()
  expect tab.texts(css(".term span, .total")) == ["Wren +4", "pull = +4"]
  take_ada(tab)
  expect tab.texts(css(".term span, .total")) == ["Wren −4", "Ada −2", "pull = −6"]
  tab.click("Flip Wren, −4")
  expect tab.texts(css(".term span, .total")) == ["Wren +4", "Ada −2", "pull = +2"]
  tab.click("Let go of Ada, −2")
  expect tab.texts(css(".term span, .total")) == ["Wren +4", "pull = +4"]
}

test "the speedometer follows her fall" {
  tab = open_muted()
  take_ada(tab)
  expect tab.texts(css(".speedometer p")) == ["still 0.0"]
  flip_for(tab, 1500ms)
  expect tab.texts(css(".speedometer:not(.fast) p")) == ["falling 2.0"]
  expect tab.attribute(css(".needle"), "style")?.contains("25%") == true
  tab.press("1")
  wait(400ms)
  expect tab.count(css(".speedometer.fast")) == 1
}

test "a remark gives way to advice again" {
  tab = open_muted()
  tab.press("e")
  expect tab.texts(css(".coach")) == ["There's nothing within reach."]
  wait(4s)
  expect tab.texts(css(".coach")) == ["Flip, and you'll fall up toward your classmates."]
}

test "Q lets go of the latest, and a number or a click lets go of just that one" {
  tab = open_muted()
  tab.click(css(".entry-music_room"))
  run(tab, "right", 1850ms)
  flip_for(tab, 2s)
  for _ in 0..3 {
    tab.press("e")
    run(tab, "right", 670ms)
  }

  expect tab.texts(css(".term small")) == ["Wren", "Effie", "Finn", "balloon"]
  (way, kept) = each(("q", "Finn"), ("2", "balloon"), ("click", "balloon"))
  if way == "click" { tab.click("Let go of Finn, −1") } else { tab.press(way) }
  expect tab.texts(css(".term small")) == ["Wren", "Effie", kept]
}

test "shut in, she's told so between remarks, and plays on until she starts again" {
  set_time_limit(2m)
  no_way_out = "Nothing here opens a way out. Undo, or start the hall again."
  tab = open_muted()
  tab.set_frame_rate(20)
  tab.click(css(".entry-kitchen"))
  empty_the_loft(tab)
  expect tab.texts(css(".coach")) == ["Flip, and you'll fall up toward your classmates."]
  flip_for(tab, 2s)
  expect tab.texts(css(".coach")) == [no_way_out]
  tab.press("e")
  expect tab.texts(css(".coach")) == ["There's nothing within reach."]
  wait(4s)
  run(tab, "right", 2333ms)
  tab.press("e")
  flip_for(tab, 3s)
  expect tab.texts(css(".term small")) == ["Wren", "Otto"]
  expect tab.texts(css(".coach, [role=timer]")) == ["0:42 / 1:10", no_way_out]
  start_again(tab)
  expect tab.texts(css(".coach")) == ["Flip, and you'll fall up toward your classmates."]
}
