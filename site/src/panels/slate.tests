import test_tabs { css, wait }
import ../playing { flip_for, open_muted, run, take_ada }

with test_tabs

test "the slate shows each weight and their sum" {
  tab = open_muted()
  expect tab.texts(css(".term span, .total")) == ["Wren +4", "pull = +4"]
  take_ada(tab)
  expect tab.texts(css(".term span, .total")) == ["Wren −4", "Ada −2", "pull = −6"]
  tab.click("Flip Wren, −4")
  expect tab.texts(css(".term span, .total")) == ["Wren +4", "Ada −2", "pull = +2"]
  tab.click("Let go of Ada, −2")
  expect tab.texts(css(".term span, .total")) == ["Wren +4", "pull = +4"]
}

test "the speedometer follows her fall" {
  tab = open_muted()
  take_ada(tab)
  expect tab.texts(css(".speedometer p")) == ["still 0.0"]
  flip_for(tab, 1500ms)
  expect tab.texts(css(".speedometer:not(.fast) p")) == ["falling 2.0"]
  expect tab.attribute(css(".needle"), "style")?.contains("25%") == true
  tab.press("1")
  wait(400ms)
  expect tab.count(css(".speedometer.fast")) == 1
}

test "Q lets go of the latest, and a number or a click lets go of just that one" {
  tab = open_muted()
  tab.click(css(".entry-music_room"))
  run(tab, "right", 1850ms)
  flip_for(tab, 2s)
  for _ in 0..3 {
    tab.press("e")
    run(tab, "right", 670ms)
  }

  expect tab.texts(css(".term small")) == ["Wren", "Effie", "Finn", "balloon"]
  (way, kept) = each(("q", "Finn"), ("2", "balloon"), ("click", "balloon"))
  if way == "click" { tab.click("Let go of Finn, −1") } else { tab.press(way) }
  expect tab.texts(css(".term small")) == ["Wren", "Effie", kept]
}
