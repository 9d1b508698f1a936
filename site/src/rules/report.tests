// The form room's bell rings at 45 seconds, which is 2,700 ticks.
expect Mark { lesson: :form_room, ticks: 2699, bumps: 0 }.stars() == 3
expect Mark { lesson: :form_room, ticks: 2700, bumps: 0 }.stars() == 2
expect Mark { lesson: :form_room, ticks: 2700, bumps: 1 }.stars() == 1

// A count below zero would spoil a hall's best, so a saved report that has one is refused.
expect json.try_decode<Mark>(`{"lesson":"library","ticks":0,"bumps":0}`) is not none
expect json.try_decode<Mark>(`{"lesson":"library","ticks":0,"bumps":-1}`) is none

test "stars from different attempts add up" {
  var report = Report {}
  report.add(Mark { lesson: :form_room, ticks: 9000, bumps: 0 })
  report.add(Mark { lesson: :form_room, ticks: 900, bumps: 4 })
  expect report.stars_for(:form_room) == 3 and report.stars_for(:library) == 0
  expect report.first_unfinished() == :music_room
}

test "playing again never loses a star" (marks: List<Mark>, lesson: Lesson) {
  var report = Report {}
  for mark in marks {
    before = report.stars_for(lesson)
    report.add(mark)
    expect report.stars_for(lesson) >= before
  }
}

test "an attempt that isn't won finishes nothing" {
  var report = Report {}
  report.record(:library, Game(Lesson.library.hall()))
  expect report == Report {}
}

test "a finished hall's pupils are present, except while it's played again" {
  report = Report { marks: [Mark { lesson: :cloister, ticks: 60, bumps: 0 }] }
  expect report.present(:library, true, [:hugo], []) == [:hugo, :jun, :kofi]
  expect report.present(:cloister, true, [], []) == []
  expect report.present(:cloister, false, [], []) == [:jun, :kofi]
}

test "a kept attempt's pupils are present, unless its hall is the open one" {
  report = Report { marks: [Mark { lesson: :cloister, ticks: 60, bumps: 0 }] }
  kept = [
    HalfPlayed { lesson: :form_room, seated: [:bo] },
    HalfPlayed { lesson: :cloister, seated: [:kofi] },
  ]

  expect report.present(:library, false, [], kept) == [:bo, :jun, :kofi]
  expect report.present(:form_room, true, [:ada], kept) == [:ada, :jun, :kofi]
  expect report.present(:cloister, true, [:kofi], kept) == [:bo, :kofi]
}
