import test_tabs { css, wait }
import ../playing {
  dip_for_effie, finish_form_room, flip_for, open_muted, open_phone, position, run, take_dev,
  words_in,
}

with test_tabs

test "one finger runs while another flips, and an interrupted touch stops her" {
  tab = open_phone()
  tab.finger_down("Run right", 20.0, 20.0)
  tab.finger_down("Flip", 20.0, 20.0, finger: 2)
  wait(1s)
  tab.cancel_touch()
  wait(2s)
  (x, y) = position(tab)
  expect 370.0 < x < 385.0 and y == 72.0
}

test "a tap flips her once" {
  tab = open_phone()
  tab.tap("Flip")
  expect tab.texts(css(".pull")) == ["−4"]
}

test "Take glows only while she has a hold to spare, and a fourth piece is refused" {
  tab = open_muted()
  tab.click(css(".entry-music_room"))
  take_dev(tab)
  dip_for_effie(tab)
  run(tab, "right", 650ms)
  expect tab.count(css(".inviting[aria-label=Take]")) == 1
  expect words_in(tab, ".coach") == "Take Finn, and your pull will be −7."

  tab.press("e")
  run(tab, "right", 650ms)
  expect tab.count(css("[data-piece=balloon] .reach")) == 1 and tab.count(css(".inviting")) == 0
  tab.press("e")
  expect words_in(tab, ".pull, .coach")
    == "−7, You can only hold 3 at once. Let go of something first."
  tab.press("u")
  expect words_in(tab, ".pull, .term small") == "−6, Wren, Dev, Effie"
}

test "a phone fits the page, and keeps Wren in view" {
  tab = open_phone()
  run(tab, "right", 4s)
  expect 300.0 < tab.bounding_box(css(".player .wren")).x < 370.0
  expect not tab.overflows_horizontally(css("html"))
}

test "whatever sets the stage brings all of it into view, whichever way up the phone is" {
  set_time_limit(2m)
  (width, height) = each((390, 800), (740, 340))
  tab = open_phone(width: width, height: height)
  tab.tap(each(css(".entry-observatory"), "Start again", "Show me"))
  stage = tab.bounding_box(css(".stage"))
  expect stage.y > 0.0 and stage.y + stage.height < F64(height)
}

test "on a phone that's on its side, Show me plays where it can be seen" {
  tab = open_phone(width: 740, height: 340)
  tab.tap("Show me")
  expect tab.bounding_box(css(".stage")).y > 0.0
}

test "Space flips her after any button has been clicked" {
  tab = open_muted()
  tab.click(each("Take", "Run left", "Start again"))
  tab.press("space")
  expect tab.texts(css(".pull")) == ["−4"]
}

test "Space presses a button that has been tabbed to" {
  tab = open_muted()
  tab.press_in(css(".entry-library"), "space")
  expect tab.texts(css(".pull, .caption h2")) == ["+4", "3. The Library"]
}

test "the help stops the game, and the keys work again afterward" {
  tab = open_muted()
  flip_for(tab, 500ms)
  tab.click("Help")
  before = position(tab)
  wait(3s)
  tab.click("Got it")
  expect position(tab) == before
  flip_for(tab, 3s)
  expect position(tab) == (140.0, 488.0)
}

test "a phone shows Undo without scrolling, and a tap takes back one move" {
  set_time_limit(2m)
  (width, height) = each((390, 664), (360, 640), (740, 340))
  tab = open_phone(width: width, height: height)
  button = tab.bounding_box("Undo")
  expect button.y > 0.0 and button.y + button.height <= F64(height) and button.width >= 44.0
  for _ in 0..2 { tab.tap("Flip") }
  tab.tap("Undo")
  expect tab.texts(css(".pull")) == ["−4"]
}

test "a phone's Paused banner leaves the clock and the bumps in sight" {
  set_time_limit(2m)
  (width, height) = each((390, 800), (740, 340))
  tab = open_phone(width: width, height: height)
  tab.tap(each("Flip", "Show me"))
  tab.press("p")
  banner = tab.bounding_box(css(".banner"))
  expect tab.bounding_boxes(css(".bumps, [role=timer]")).map(it => it.overlaps(banner))
    == [false, false]
}

test "a Show me that's paused in a won hall leaves the clock in sight too" {
  set_time_limit(2m)
  tab = open_phone()
  tab.set_frame_rate(20)
  finish_form_room(tab)
  expect tab.count(css(".desk.taken")) == 3
  tab.tap("Show me")
  tab.tap("Pause")
  expect not tab.bounding_box(css("[role=timer]")).overlaps(tab.bounding_box(css(".banner")))
}
