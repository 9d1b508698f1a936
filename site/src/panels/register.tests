import json
import test_tabs { BrowserTab, css, open_tab, role, wait }
import ../playing {
  finish_form_room, flip_for, open_muted, rescue_ada, run, standing, start_again, take_ada, take_bo,
  take_dev, words_in,
}
import ../rules/report { Mark }

with test_tabs

test "a pupil is ticked off when they're set down at their desk" {
  tab = open_muted()
  expect tab.texts(css(".attendance")) == ["0 of 26 present"]
  rescue_ada(tab)
  expect tab.texts(css(".attendance, .name.present")) == ["1 of 26 present", "Ada"]
  expect tab.texts(css(".desk.taken")) == ["Ada"]
}

test "a hard landing right at the desk is a bump, and not a rescue" {
  tab = open_muted()
  tab.click(css(".entry-music_room"))
  take_dev(tab)
  flip_for(tab, 900ms)
  run(tab, "right", 500ms)
  wait(1s)
  expect tab.texts(css(".coach")) == ["Bump! You landed at 3.0, and gentle is 2.5 or less."]
  expect tab.texts(css(".bumps, .attendance")) == ["1 bump", "0 of 26 present"]
}

test "a finished hall earns its stars, and they're still there after a reload" {
  set_time_limit(2m)
  tab = open_muted()
  finish_form_room(tab)
  wait(2s)
  expect tab.texts(css("dialog li")) == [
    "★ Everyone is at their desk",
    "★ Not a single bump",
    "★ Done in 0:24, with the bell at 0:45",
  ]
  tab.click("Next: The Music Room")
  tab.press("space")
  expect tab.texts(css(".pull")) == ["−4"]
  tab.reload()
  expect tab.texts(css(".caption h2")) == ["2. The Music Room"]
  expect tab.texts(css(".name.present")) == ["Ada", "Bo", "Cleo"]
  expect tab.name_of(css(".entry-form_room .stars")) == "3 stars"
}

test "the clock waits for the first move, and missing the bell costs a star" {
  set_time_limit(2m)
  tab = open_muted()
  wait(1m)
  expect tab.texts(role(:timer)) == ["0:00 / 0:45"]
  tab.press("e")
  wait(30s)
  finish_form_room(tab)
  wait(2s)
  expect tab.texts(css("dialog li:not(.earned)")) == ["☆ Done in 0:54, with the bell at 0:45"]
  tab.click("Play this hall again")
  expect tab.texts(css(".attendance")) == ["3 of 26 present"]
  tab.press("space")
  expect tab.texts(css(".attendance")) == ["0 of 26 present"]
  expect tab.name_of(css(".entry-form_room .stars")) == "2 stars"
}

test "a pupil who was bumped can still be rescued, at the cost of a star" {
  set_time_limit(2m)
  tab = open_muted()

  // With the apple, Ada comes down at +3.
  run(tab, "right", 3s)
  tab.press("e")
  run(tab, "left", 3s)
  take_ada(tab)
  flip_for(tab, 6s)
  run(tab, "left", 500ms)
  tab.press("q")
  finish_form_room(tab)
  wait(2s)
  expect tab.texts(css("dialog li:not(.earned)")) == ["☆ 1 bump on the way"]
}

test "leaving just after the last rescue keeps the stars, and shows no card in the next hall" {
  set_time_limit(2m)
  tab = open_muted()
  finish_form_room(tab)
  tab.click(css(".entry-library"))
  wait(2s)
  expect tab.count(css("dialog")) == 0 and tab.texts(css(".attendance")) == ["3 of 26 present"]
}

test "a report that can't be read starts the school afresh" {
  tab = open_muted(report: "the cat ate it")
  expect tab.texts(css(".caption h2, .attendance")) == ["1. The Form Room", "0 of 26 present"]
}

fn open_with_finished(lessons: [Lesson]) -> BrowserTab {
  marks = lessons.map(lesson => Mark { lesson, ticks: 60, bumps: 1 })
  open_muted(report: json.encode(Report { marks }))
}

fn attendance(tab: BrowserTab) -> Text { tab.texts(css(".attendance")).join("") }

test "a finished school stays full until her first move, however a hall is opened" {
  tab = open_with_finished(Lesson.all)
  expect attendance(tab) == "26 of 26 present" and tab.count(css(".name.present")) == 26
  tab.click("Show me")
  wait(2s)
  expect attendance(tab) == "26 of 26 present"
  tab.click("My turn")
  expect attendance(tab) == "26 of 26 present"
  tab.press("space")
  expect attendance(tab) == "23 of 26 present"
  tab.click(css(".entry-observatory"))
  expect attendance(tab) == "26 of 26 present"
  tab.press("space")
  expect attendance(tab) == "21 of 26 present"
  start_again(tab)
  expect attendance(tab) == "26 of 26 present"
}

test "from her first move in a finished hall, only this attempt's rescues count" {
  tab = open_with_finished([:form_room])
  tab.click(css(".entry-form_room"))
  expect attendance(tab) == "3 of 26 present"
  flip_for(tab, 100ms)
  expect attendance(tab) == "0 of 26 present"
  flip_for(tab, 1s)
  rescue_ada(tab)
  expect tab.texts(css(".attendance, .name.present")) == ["1 of 26 present", "Ada"]
}

fn half_played(tab: BrowserTab) -> List<Lesson> {
  Lesson.all.filter(it => words_in(tab, ".entry-{it.name} .half-played") == "half played")
}

test "a hall that's left half played keeps its rescues, until they're undone" {
  tab = open_muted()
  rescue_ada(tab)
  take_bo(tab)
  left_at = standing(tab)
  tab.click(css(".entry-library"))
  expect attendance(tab) == "1 of 26 present" and half_played(tab) == [:form_room]

  tab.press("space")
  tab.reload()
  expect words_in(tab, ".pull, .caption h2, .banner") == "−4, 3. The Library, Paused Carry on"
  expect attendance(tab) == "1 of 26 present" and half_played(tab) == [:form_room, :library]

  tab.click(css(".entry-form_room"))
  expect standing(tab) == left_at
  expect words_in(tab, ".pull, .banner, .name.present") == "−7, Paused Carry on, Ada"
  for present in [1, 1, 0] {
    tab.press("u")
    expect attendance(tab) == "{present} of 26 present"
  }

  start_again(tab)
  tab.reload()
  expect words_in(tab, ".pull, .caption > *, .banner")
    == "+4, 1. The Form Room, 0 bumps, 0:00 / 0:45"
  expect half_played(tab) == [:library]
}

test "a finished hall that's half played is only unticked while it's open" {
  tab = open_with_finished(Lesson.all)
  for key in ["space", "u", "space"] {
    tab.press(key)
    expect attendance(tab) == "23 of 26 present"
  }

  tab.click(css(".entry-form_room"))
  expect words_in(tab, ".pull, .banner, .attendance") == "−4, Paused Carry on, 23 of 26 present"
  tab.click(css(".entry-observatory"))
  expect attendance(tab) == "26 of 26 present"
  tab.click(css(".entry-form_room"))
  expect attendance(tab) == "23 of 26 present"
  start_again(tab)
  expect attendance(tab) == "26 of 26 present"
}

test "another tab's register follows a rescue, its Undo and a win" {
  set_time_limit(2m)
  tab = open_muted()
  other = open_tab("/")
  other.click(css(".entry-library"))
  rescue_ada(tab)
  expect attendance(other) == "1 of 26 present" and half_played(other) == [:form_room]
  tab.press("u")
  expect attendance(other) == "0 of 26 present" and half_played(other) == [:form_room]
  start_again(tab)
  finish_form_room(tab)
  expect attendance(other) == "3 of 26 present"
  expect half_played(tab).is_empty() and half_played(other).is_empty()
}

type Doing = visit | open(Lesson) | start_again | look_away(Detour) | idle(IdleKey) | move(MoveKey)
type Doings = List<Doing> where it.size <= 8

table Detour | away: Str | back: Str {
  show_me    | "Show me" | "My turn"
  help       | "Help"    | "Got it"
}

// Before her first move, none of these does anything.
type IdleKey = p | q | down | u
type MoveKey = space | up | e | left

test "whatever she does, a finished hall is only unticked while she's replaying it" (
  finished: List<Lesson>,
  doings: Doings,
) {
  set_time_limit(4m)
  tab = open_with_finished(Lesson.all.filter(lesson => finished.has(lesson)))
  first = Lesson.all.first_where(lesson => not finished.has(lesson)) else Lesson.form_room
  var current = first, under_way = Set<Lesson>()

  // No time passes, so nobody is rescued.
  for doing in doings {
    match doing {
      :visit => {
        tab.reload()
        if not under_way.has(current) { current = first }
      }
      :open(lesson) => {
        tab.click(css(".entry-{lesson.name}"))
        current = lesson
      }
      :start_again => if under_way.has(current) {
        start_again(tab)
      } else {
        tab.click("Start again")
      }
      :look_away(detour) => {
        tab.click(detour.away)
        tab.press("left")
        tab.click(detour.back)
      }
      :idle(key) => tab.press(key.name)
      :move(key) => tab.press(key.name)
    }

    if doing is :start_again { _ = under_way.swap_remove(current) }
    if doing is :move(_) { _ = under_way.add(current) }
    has_moved = under_way.has(current)
    expect tab.texts(css(".caption h2")) == ["{current.number()}. {current.title}"]
    ticked = Lesson.all.filter(it => finished.has(it) and not (it == current and has_moved))
    names = ticked.flat_map(lesson => lesson.pupils().map(pupil => "{pupil.label}"))
    expect tab.texts(css(".name.present")) == names
    expect attendance(tab) == "{names.size} of 26 present"
    expect half_played(tab) == Lesson.all.filter(lesson => under_way.has(lesson))
  }
}
