import test_tabs { css, wait }
import ../playing { dip_for_effie, open_muted, open_phone, position, run, take_dev, words_in }

with test_tabs

test "one finger runs while another flips, and an interrupted touch stops her" {
  tab = open_phone()
  tab.finger_down("Run right", 20.0, 20.0)
  tab.finger_down("Flip", 20.0, 20.0, finger: 2)
  wait(1s)
  tab.cancel_touch()
  wait(2s)
  (x, y) = position(tab)
  expect 370.0 < x < 385.0 and y == 72.0
}

test "she stops when a mouse is let go, even if it has slid off the button" {
  tab = open_muted()
  tab.point_at("Run right", 10.0, 10.0)
  tab.pointer_down()
  wait(1s)
  tab.point_at(css(".stage"), 10.0, 10.0)
  tab.pointer_up()
  wait(1s)
  expect 370.0 < position(tab).0 < 385.0
}

test "a tap flips her once" {
  tab = open_phone()
  tab.tap("Flip")
  expect tab.texts(css(".pull")) == ["−4"]
}

test "Take glows only while she has a hold to spare, and a fourth piece is refused" {
  tab = open_muted()
  tab.click(css(".entry-music_room"))
  take_dev(tab)
  dip_for_effie(tab)
  run(tab, "right", 650ms)
  expect tab.count(css(".inviting[aria-label=Take]")) == 1
  expect words_in(tab, ".coach") == "Take Finn, and your pull will be −7."

  tab.press("e")
  run(tab, "right", 650ms)
  expect tab.count(css("[data-piece=balloon] .reach")) == 1 and tab.count(css(".inviting")) == 0
  tab.press("e")
  expect words_in(tab, ".pull, .coach")
    == "−7, You can only hold 3 at once. Let go of something first."
  tab.press("u")
  expect words_in(tab, ".pull, .term small") == "−6, Wren, Dev, Effie"
}

test "a phone shows Undo without scrolling, and a tap takes back one move" {
  set_time_limit(2m)
  (width, height) = each((390, 664), (360, 640), (740, 340))
  tab = open_phone(width: width, height: height)
  button = tab.bounding_box("Undo")
  expect button.y > 0.0 and button.y + button.height <= F64(height) and button.width >= 44.0
  for _ in 0..2 { tab.tap("Flip") }
  tab.tap("Undo")
  expect tab.texts(css(".pull")) == ["−4"]
}
