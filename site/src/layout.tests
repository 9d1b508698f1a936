// Where things are on a phone. test/layout.mjs measures the built page at many more sizes.
import test_tabs { css }
import ./playing { finish_form_room, open_phone, run }

with test_tabs

test "a phone fits the page, and keeps Wren in view" {
  tab = open_phone()
  run(tab, "right", 4s)
  expect 300.0 < tab.bounding_box(css(".player .wren")).x < 370.0
  expect not tab.overflows_horizontally(css("html"))
}

test "whatever sets the stage brings all of it into view, whichever way up the phone is" {
  set_time_limit(2m)
  (width, height) = each((390, 800), (740, 340))
  tab = open_phone(width: width, height: height)
  tab.tap(each(css(".entry-observatory"), "Start again", "Show me"))
  stage = tab.bounding_box(css(".stage"))
  expect stage.y > 0.0 and stage.y + stage.height < F64(height)
}

test "on a phone that's on its side, Show me plays where it can be seen" {
  tab = open_phone(width: 740, height: 340)
  tab.tap("Show me")
  expect tab.bounding_box(css(".stage")).y > 0.0
}

test "a phone's Paused banner leaves the clock and the bumps in sight" {
  set_time_limit(2m)
  (width, height) = each((390, 800), (740, 340))
  tab = open_phone(width: width, height: height)
  tab.tap(each("Flip", "Show me"))
  tab.press("p")
  banner = tab.bounding_box(css(".banner"))
  expect tab.bounding_boxes(css(".bumps, [role=timer]")).map(it => it.overlaps(banner))
    == [false, false]
}

test "a Show me that's paused in a won hall leaves the clock in sight too" {
  set_time_limit(2m)
  tab = open_phone()
  tab.set_frame_rate(20)
  finish_form_room(tab)
  expect tab.count(css(".desk.taken")) == 3
  tab.tap("Show me")
  tab.tap("Pause")
  expect not tab.bounding_box(css("[role=timer]")).overlaps(tab.bounding_box(css(".banner")))
}
