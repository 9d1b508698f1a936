import json
import test_tabs { BrowserTab, css, wait }
import ../playing { finish_form_room, finish_music_room, open_muted, take_dev, words_in }
import ../rules/attempt { Attempt, follow }
import ../rules/transcript { Transcript }

with test_tabs

fn offer(tab: BrowserTab) -> Text {
  wait(2s)
  words_in(tab, "dialog button.primary")
}

test "the card offers the next hall in order, even if that's finished" {
  set_time_limit(2m)
  tab = open_muted()
  tab.click(css(".entry-music_room"))
  take_dev(tab)
  finish_music_room(tab)
  expect offer(tab) == "Next: The Library"
  tab.press("escape")
  tab.click(css(".entry-form_room"))
  finish_form_room(tab)
  expect offer(tab) == "Next: The Music Room"
}

test "after the last hall, the card offers the first that's unfinished" {
  set_time_limit(2m)
  tab = open_muted()

  // The observatory is too long to type out, so she picks it up after its route's last flip.
  var nearly_won = Attempt(Lesson.observatory.hall())
  follow(edit nearly_won, Lesson.observatory.route())
  tab.store(:local, "attempt/observatory", "\n{Transcript.of(nearly_won).rest}")
  tab.click(css(".entry-observatory"))
  tab.click("Carry on")
  wait(4s)
  expect offer(tab) == "Next: The Form Room" and words_in(tab, ".attendance") == "5 of 26 present"
}

test "finishing the last unfinished hall brings the whole class down" {
  set_time_limit(2m)
  marks = Lesson.all[1..].map(lesson => Mark { lesson, ticks: 60, bumps: 1 })
  tab = open_muted(report: json.encode(Report { marks }))
  finish_form_room(tab)
  wait(2s)
  expect tab.is_visible("The whole class is down!") and tab.count(css(".photograph svg")) == 26
  tab.click("Class dismissed")
  expect tab.texts(css(".attendance")) == ["26 of 26 present"]
}

test "a demonstration just after the last rescue doesn't cost her the result card" {
  set_time_limit(2m)
  tab = open_muted()
  finish_form_room(tab)
  tab.click("Show me")
  wait(3s)
  expect tab.count(css("dialog")) == 0
  tab.click("My turn")
  expect tab.is_visible("All present!") and tab.is_focused("Next: The Music Room")
}

test "a won hall shows its card just once, whatever she does in it before and after" {
  set_time_limit(2m)
  tab = open_muted()
  finish_form_room(tab)
  for key in ["p", "space", "left", "e"] { tab.press(key) }
  (away, back) = each(("Help", "Got it"), ("Show me", "My turn"))
  tab.click(away)
  wait(500ms)
  tab.click(back)
  wait(2s)
  expect tab.is_visible("All present!")
  tab.press("escape")
  tab.click(away)
  tab.click(back)
  wait(2s)
  expect tab.count(css("dialog")) == 0
}
