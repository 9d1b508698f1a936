import test_tabs { BrowserTab, becomes_true, css, open_tab, wait }
import ./playing {
  finish_form_room, finish_music_room, flip_for, is_fresh, open_muted, position, rescue_ada, run,
  standing, start_again, take_ada, take_dev, words_in,
}

with test_tabs

fn is_paused(tab: BrowserTab) -> Bool { tab.is_visible("Carry on") }

test "a bump outlasts Undo and a reload, and a won hall isn't kept" {
  set_time_limit(2m)
  tab = open_muted()
  tab.click(css(".entry-music_room"))
  take_dev(tab)
  flip_for(tab, 3s)
  tab.press("u")
  undone = standing(tab)
  tab.reload()
  expect standing(tab) == undone and is_paused(tab)
  expect position(tab).1 == 72.0 and words_in(tab, ".pull, .bumps") == "−5, 1 bump"

  finish_music_room(tab)
  wait(2s)
  expect tab.texts(css("dialog li:not(.earned)")) == ["☆ 1 bump on the way"]
  tab.press("escape")
  tab.press("u")
  expect words_in(tab, ".desk.taken") == "Dev, Effie, Finn"

  tab.reload()
  tab.click(css(".entry-music_room"))
  expect is_fresh(tab) and tab.name_of(css(".entry-music_room .stars")) == "2 stars"
}

test "Show me is never kept" {
  tab = open_muted()
  take_ada(tab)
  her_own = standing(tab)
  tab.click("Show me")
  wait(2s)
  tab.press("u")
  expect becomes_true(10s, () => words_in(tab, ".desk.taken") == "Ada")
  tab.reload()
  expect standing(tab) == her_own and is_paused(tab)
  expect words_in(tab, ".pull, .attendance") == "−6, 0 of 26 present"
  for _ in 0..2 { tab.press("u") }
  expect position(tab).1 == 488.0 and tab.is_disabled("Undo")

  start_again(tab)
  tab.click("Show me")
  wait(2s)
  tab.reload()
  expect is_fresh(tab)
}

test "a click on the open hall's line pauses her attempt, and ends Show me" {
  tab = open_muted()
  flip_for(tab, 500ms)
  in_midair = standing(tab)
  if each(false, true) { tab.click("Show me") }
  tab.click(css(".entry-form_room"))
  wait(1s)
  expect standing(tab) == in_midair and words_in(tab, ".banner") == "Paused Carry on"
}

test "the result card's Next opens a kept attempt" {
  set_time_limit(2m)
  tab = open_muted()
  tab.click(css(".entry-music_room"))
  take_dev(tab)
  left_at = standing(tab)
  tab.click(css(".entry-form_room"))
  finish_form_room(tab)
  wait(2s)
  tab.click("Next: The Music Room")
  expect standing(tab) == left_at and is_paused(tab) and tab.is_enabled("Undo")
}

test "an attempt is kept from the press that starts its clock, even if that changes nothing" {
  tab = open_muted()
  tab.click(css(".entry-kitchen"))
  tab.press(each("e", "left"))
  tab.reload()
  expect words_in(tab, ".caption h2") == "6. The Kitchen"
  expect is_paused(tab) and tab.is_disabled("Undo")
}

test "a reload in mid-play loses less than a second" {
  tab = open_muted()
  tab.key_down("right")
  wait(Duration.from_ms(each(1100, 1990, 2500)))
  reached = position(tab).0
  tab.reload()

  // She runs at 240 a second.
  expect reached - 240.0 < position(tab).0 <= reached and position(tab).0 > 140.0
}

test "a reload just after a rescue or a bump doesn't lose it" {
  tab = open_muted()
  if each(false, true) {
    take_ada(tab)
    flip_for(tab, 4s)
    tab.key_down("right")
  } else {
    tab.click(css(".entry-music_room"))
    take_dev(tab)
    tab.press("space")
  }

  while words_in(tab, ".desk.taken, .bumps") == "0 bumps" { wait(16ms) }
  seen = words_in(tab, ".desk.taken, .bumps")
  tab.reload()
  expect words_in(tab, ".desk.taken, .bumps") == seen
}

test "nonsense in place of an attempt drops just that attempt" {
  set_time_limit(2m)
  tab = open_muted()
  finish_form_room(tab)
  tab.click(css(".entry-kitchen"))
  tab.press("space")
  tab.click(css(".entry-library"))
  flip_for(tab, 1s)
  tab.press("p")
  kitchens = tab.stored(:local, "attempt/kitchen") else panic("it wasn't kept")
  tab.store(:local, "attempt/library", if each(true, false) { "the cat ate it" } else { kitchens })
  tab.reload()
  expect words_in(tab, ".caption h2, .attendance") == "2. The Music Room, 3 of 26 present"
  expect tab.name_of(css(".entry-form_room .stars")) == "3 stars"
  tab.click(css(".entry-library"))
  expect is_fresh(tab)
  tab.click(css(".entry-kitchen"))
  expect is_paused(tab) and words_in(tab, ".pull") == "−4"
}

test "if the browser won't save, attempts last until a reload, and no older save comes back" {
  tab = open_muted()
  if each(false, true) { run(tab, "left", 10ms) }
  tab.set_storage_full(true)
  rescue_ada(tab)
  left_at = standing(tab)
  tab.click(css(".entry-library"))
  tab.press("space")
  tab.click(css(".entry-form_room"))
  expect standing(tab) == left_at and is_paused(tab)
  tab.press("u")
  expect words_in(tab, ".pull") == "−6"
  tab.reload()
  expect is_fresh(tab)
}

test "a hall can be won while the browser won't save" {
  set_time_limit(2m)
  tab = open_muted()
  tab.set_storage_full(true)
  finish_form_room(tab)
  wait(2s)
  tab.click("Next: The Music Room")
  expect words_in(tab, ".attendance, .half-played") == "3 of 26 present"
}

test "once the browser saves again, the whole attempt is kept" {
  tab = open_muted()
  tab.set_storage_full(true)
  take_ada(tab)
  tab.set_storage_full(false)
  wait(1s)
  tab.reload()
  for _ in 0..2 { tab.press("u") }
  expect words_in(tab, ".pull") == "+4" and is_paused(tab)
}

test "if two tabs play one hall at once, the later save wins" {
  one = open_muted()
  other = open_tab("/")
  one.key_down("right")
  other.press("space")
  wait(2500ms)
  (first, last) = each((one, other), (other, one))
  first.press("p")
  last.press("p")
  expect position(one).1 == 488.0 and position(other) == (140.0, 72.0)

  // A tab that's only left, or taken to another hall, saves nothing more.
  first.hide()
  first.show()
  first.click(css(".entry-library"))
  first.click(css(".entry-form_room"))
  expect standing(first) == standing(last)
  first.reload()
  expect standing(first) == standing(last)
}

test "two tabs in different halls keep both attempts" {
  one = open_muted()
  other = open_tab("/")
  other.click(css(".entry-library"))
  other.press("space")
  take_ada(one)
  one.press("p")
  other.press("p")
  in_library = standing(other)
  other.click(css(".entry-form_room"))
  expect standing(other) == standing(one)
  one.click(css(".entry-library"))
  expect standing(one) == in_library
}

test "a tab that missed another's save still finds it when the hall is opened" {
  tab = open_muted()
  tab.press("space")
  tab.click(css(".entry-library"))
  tab.store(:local, "attempt/form_room", none, is_heard: false)
  tab.click(css(".entry-form_room"))
  expect is_fresh(tab)
}

fn keys_of_attempts(tab: BrowserTab) -> List<Text> {
  tab.stored_keys(:local).filter(key => key.starts_with("attempt/"))
}

fn flip_times(tab: BrowserTab, count: Int) {
  for _ in 0..count { tab.press("space") }
}

test "a long attempt is dropped if any piece of it is spoiled or missing" {
  tab = open_muted()
  flip_times(tab, 51)
  tab.press("p")
  tab.store(:local, keys_of_attempts(tab)[each(0, 1)], each(some("the cat ate it"), none))
  tab.reload()
  expect is_fresh(tab)
  tab.press("space")
  expect keys_of_attempts(tab) == ["attempt/form_room"]
}

test "nothing of a long attempt is left once it's started again, or can't be saved" {
  tab = open_muted()
  flip_times(tab, 51)
  expect keys_of_attempts(tab).size == 2
  if each(false, true) { start_again(tab) } else { tab.set_storage_full(true) }
  tab.press("u")
  expect keys_of_attempts(tab).is_empty()
}

test "two tabs' long attempts at one hall are never mixed" {
  set_time_limit(2m)
  one = open_muted()
  other = open_tab("/")
  run(other, "right", 500ms)
  flip_times(other, 51)
  flip_times(one, 52)
  other.press("p")
  one.press("p")
  last = each(one, other)
  last.press("u")
  left_at = standing(last)
  last.reload()
  expect standing(last) == left_at
  for _ in 0..51 { last.press("u") }
  expect last.is_disabled("Undo") and (position(last).0 == 140.0) == (last == one)
}

test "ten minutes and 500 flips come back, and 500 Undos take back every one" {
  set_time_limit(3m)
  tab = open_muted()
  tab.set_frame_rate(10)
  tab.click(css(".entry-observatory"))
  var before_flips = List<Text>()
  for count in 0..500 {
    if count % 7 == 0 { tab.key_down("right") }
    if count % 7 == 1 { tab.key_up("right") }
    if count % 7 == 3 { tab.key_down("left") }
    if count % 7 == 4 { tab.key_up("left") }
    before_flips.push("{position(tab)} {words_in(tab, ".pull")}")
    flip_for(tab, 1210ms)
  }

  tab.press("p")
  left_at = standing(tab)
  tab.reload()
  expect standing(tab) == left_at and words_in(tab, "[role=timer]") == "10:05 / 1:50"
  for before in reverse before_flips {
    tab.press("u")
    expect "{position(tab)} {words_in(tab, ".pull")}" == before
  }

  expect tab.is_disabled("Undo") and words_in(tab, "[role=timer]") == "10:05 / 1:50"
}
