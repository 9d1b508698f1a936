import sim
import ./attempt { attempt_after, follow, run }
import ./pressing { Press, press_in_attempt }
import ./school { Lesson }

test "a let go that seats a pupil is kept, and one Undo takes it back" {
  var attempt = attempt_after(:form_room, "flip, take Ada, flip, settle")
  before = copy attempt
  expect attempt.make(:let_go(0)) == :seated(:ada)
  expect Transcript.of(attempt).read(Lesson.form_room.hall()) == attempt
  attempt.undo()
  expect attempt == before
}

test "however she plays, what's kept reads back exactly, unless she has won" (
  presses: List<Press>,
) {
  set_time_limit(2m)
  for lesson in Lesson.all {
    steps = lesson.route()
    var attempt = Attempt(lesson.hall())
    follow(edit attempt, steps[..Sim.below(steps.size + 1)])
    for press in presses { press_in_attempt(edit attempt, press) }
    kept = Transcript.of(attempt).read(lesson.hall())
    expect kept == if attempt.played.is_won() { none } else { some(attempt) }
  }
}

test "it reads back exactly as a batch fills, is undone, and fills again differently" {
  hall = Lesson.form_room.hall()
  var attempt = Attempt(hall)
  for (press, times) in [(Press.flip, 101), (:undo, 52), (:flip, 3)] {
    for _ in 0..times {
      run(edit attempt, :right, 1)
      press_in_attempt(edit attempt, press)
      kept = Transcript.of(attempt)
      expect kept.read(hall) == attempt and kept.batches.size == attempt.turns.size / 50
    }
  }

  kept = Transcript.of(attempt)
  expect Transcript { rest: kept.batches[0].text + kept.rest }.read(hall) is none
  expect Transcript { rest: kept.rest }.read(hall) is none
}

const with_bo = attempt_after(:form_room, "flip, take Ada, flip, settle, run 8, flip, take Bo")

fn reads_in_form_room(text: Str) -> Bool {
  Transcript { rest: text }.read(Lesson.form_room.hall()) is not none
}

test "what's kept of one hall is no attempt at another" {
  for lesson in Lesson.all {
    expect (Transcript.of(with_bo).read(lesson.hall()) is none) == (lesson != :form_room)
  }
}

test "an attempt that's cut short, or has a line missing or doubled, isn't read" {
  text = Transcript.of(with_bo).rest
  for size in 0..text.size { expect not reads_in_form_room(text[..size]) }

  lines = text.lines()
  expect reads_in_form_room(lines.join("\n"))
  for index in 0..lines.size {
    expect not reads_in_form_room((lines[..index] + lines[index + 1..]).join("\n"))
    expect not reads_in_form_room((lines[..=index] + lines[index..]).join("\n"))
  }
}

test "an attempt that has been changed to break a rule isn't read" {
  (was, forged) = each(
    (`"landing_speed":200`, `"landing_speed":251`),
    (`{"pupil":"ada","landing`, `{"pupil":"cleo","landing`),
    (`"held":[`, `"held":[{"thing":"cat"},{"thing":"cat"},{"thing":"cat"},`),
    (`"loose":[0`, `"loose":[-1`),
    (`"move":"grab"`, `"move":{"let_go":2}`),
    (`"move":"flip"`, `"move":"grab"`),
    (`"ticks":`, `"ticks":-`),
  )

  text = Transcript.of(with_bo).rest
  expect text.contains(was) and not reads_in_form_room(text.replace(was, forged))
}

// This was saved before letting go could seat anybody. Wren lets go of Ada a tile from her desk,
// and flips as Ada floats up.
const kept_before_the_last_step = `
  {"ticks":0,"wren":{"x":9450,"y":34200,"footing":"floor"},"loose":[{"piece":{"pupil":"ada"},"body":{"x":18450,"y":3000,"footing":"ceiling"}},{"piece":{"pupil":"bo"},"body":{"x":42450,"y":3000,"footing":"ceiling"}},{"piece":{"pupil":"cleo"},"body":{"x":63450,"y":18000,"footing":"ceiling"}},{"piece":{"thing":"apple"},"body":{"x":63450,"y":34200,"footing":"floor"}}],"move":"flip"}
  {"ticks":79,"wren":{"x":18780,"y":8883,"speed_y":-400},"is_flipped":true,"loose":[0,1,2,3],"move":"grab"}
  {"ticks":79,"wren":{"x":18780,"y":8883,"speed_y":-400},"is_flipped":true,"held":[{"pupil":"ada"}],"loose":[1,2,3],"move":"flip"}
  {"ticks":254,"wren":{"x":18780,"y":34200,"footing":"floor"},"held":[{"pupil":"ada"}],"loose":[0,1,2],"landing":{"speed":200,"passengers":[{"pupil":"ada"}]},"move":{"let_go":0}}
  {"ticks":284,"wren":{"x":18780,"y":34200,"footing":"floor"},"loose":[0,1,2,{"piece":{"pupil":"ada"},"body":{"x":18780,"y":30850,"speed_y":-170}}],"landing":{"speed":200,"passengers":[]},"move":"flip"}
  {"ticks":294,"wren":{"x":18780,"y":33144,"speed_y":-177},"is_flipped":true,"loose":[0,1,2,{"piece":{"pupil":"ada"},"body":{"x":18780,"y":29050,"speed_y":-186}}]}
  `

test "an older attempt comes back as it was played, with a pupil let go beside their desk" {
  hall = Lesson.form_room.hall()
  kept = Transcript { rest: kept_before_the_last_step }
  var attempt = kept.read(hall) else panic("it was dropped")
  expect Transcript.of(attempt) == kept and attempt.played.register.is_empty()
  for _ in 0..2 { attempt.undo() }
  expect attempt.played.has_landed(:pupil(:ada))
  expect Transcript.of(attempt).read(hall) == attempt
}

const five_centuries = 1_000_000_000_000

test "a clock that's forged to just short of five centuries plays on, and is dropped past that" {
  text = Transcript.of(with_bo).rest
  (before, last) = text.cut_last('\n')
  forged = (last else "").replace("{with_bo.played.ticks},", "{five_centuries - 30},")
  var attempt = Transcript { rest: "{before}\n{forged}" }.read(Lesson.form_room.hall())
    else panic("it was dropped")
  run(edit attempt, :right, 30)
  expect attempt.played.ticks == five_centuries
  expect not reads_in_form_room(Transcript.of(attempt).rest)
}

test "whatever number is changed, an attempt is dropped or can be played" (at: u16, number: Int) {
  text = Transcript.of(with_bo).rest
  digits = ascii_set("0123456789")
  from = at % text.size
  start = from + (text.bytes[from..].find_in(digits) else return)
  damaged = "{text[..start]}{number}{text[text.bytes.skip(start, digits)..]}"
  var attempt = Transcript { rest: damaged }.read(Lesson.form_room.hall()) else return
  loop {
    run(edit attempt, :right, 5)
    expect reads_in_form_room(Transcript.of(attempt).rest)
      == (attempt.played.ticks < five_centuries)
    if not attempt.can_undo() { break }
    attempt.undo()
  }
}
