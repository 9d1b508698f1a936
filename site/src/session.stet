// The game that's on the screen, which is her own attempt or else Show me's demonstration, and
// whether its clock is running.
import browser
import storage
import ./feedback
import ./frame_clock
import ./rules/attempt { Attempt }
import ./rules/body { ticks_a_second }
import ./rules/game { Event, Game, Heading, Move }
import ./rules/report { Mark, Report }
import ./rules/route { Step }
import ./rules/school { Lesson }
import ./shelf
import ./steering

// Her attempt `has_begun` from the move that starts its clock, and that stays so once it's won.
data OpenHall { lesson: Lesson, attempt: Attempt, has_begun: Bool }

// A demonstration has a game of its own, so it neither spoils the player's nor earns anything.
data Demonstration { played: Game, steps: List<Step> }

live saved = storage.slot("report", Report {})
pub live report = @saved.value

var own = opened(shelf.left_off_in() else @report.first_unfinished() else :form_room)
var demonstration: Demonstration? = none
var is_result_due = false

// This is the clock of whichever game is shown. It's stopped whenever one gives way to the other.
var is_clock_stopped = true

pub live lesson = @own.lesson
pub live played = @own.attempt.played
pub live is_watching = @demonstration is not none
pub live shown: Game = @demonstration?.played else @played

// Only a game that has begun and isn't won can be running, or paused.
live is_midway = (@is_watching or @own.has_begun) and not @shown.is_won()
pub live is_running = @is_midway and not @is_clock_stopped
pub live is_paused = @is_midway and @is_clock_stopped

// Starting again would erase this tab's attempt, and also one that only another tab has kept.
pub live has_attempt_to_lose = not @is_watching and (@is_midway or shelf.has_attempt_at(@lesson))

pub live can_undo = @own.attempt.can_undo() and not @is_watching
pub live shows_result = @is_result_due and not @is_watching
pub live mark = Mark.of(@lesson, @shown)
live rescued = @played.seated()
live has_begun = @own.has_begun
pub live present = @report.present(@lesson, @has_begun, @rescued, shelf.half_played)

// A hall opens with its kept attempt, or else afresh.
fn opened(chosen: Lesson) -> OpenHall {
  kept = shelf.attempt_at(chosen)
  OpenHall {
    lesson: chosen,
    has_begun: kept is not none,
    attempt: kept else Attempt(chosen.hall()),
  }
}

fn open(chosen: Lesson) {
  shelf.catch_up()
  shelf.note_open(chosen)
  @own = opened(chosen)
  celebrate.stop()
  @is_result_due = false
}

// If she's midway through that hall already, she goes on with this tab's attempt.
pub fn enter(chosen: Lesson) {
  stop_watching()
  if chosen != @lesson or not @is_midway { open(chosen) }
}

// During Show me, it's the demonstration that starts again.
pub fn start_again() {
  if @is_watching { return watch() }
  pause()
  feedback.clear()
  shelf.forget(@lesson)
  open(@lesson)
}

pub fn watch() {
  pause()
  @demonstration = Demonstration { played: Game(@lesson.hall()), steps: @lesson.route() }
  feedback.clear()
  resume()
}

pub fn stop_watching() {
  pause()
  @demonstration = none
  feedback.clear()
}

// An attempt that was paused already isn't saved again, which could undo another tab's play.
pub fn pause() {
  if @is_running and not @is_watching { keep() }
  @is_clock_stopped = true
  steering.release_all()
}

pub fn resume() { @is_clock_stopped = false }

// Any move starts the clock. This returns false if the player can't move just now.
fn begin_move() -> Bool {
  if @played.is_won() or @is_watching { return false }
  if not @has_begun { keep() }
  @own.has_begun = true
  resume()
  true
}

pub fn start_running(control: Str, heading: Heading) {
  if begin_move() { steering.hold(control, heading) }
}

pub fn make(move: Move) {
  if not (@played.allows(move) and begin_move()) { return }
  event = @own.attempt.make(move)
  if @played.is_won() { celebrate() } else { keep() }
  notice(event)
}

pub fn undo() {
  if not @can_undo { return }
  pause()
  @own.attempt.undo()
  keep()
  feedback.clear()
}

fn keep() { shelf.keep(@lesson, @own.attempt) }

fn notice(event: Event) { feedback.react(event, @shown) }

// The card waits a moment, so that the last pupil is seen to sit down.
action celebrate() {
  restart if running

  (finished, attempt) = (@lesson, @played)

  // This goes first, since it makes room for the stars if the browser is short of it.
  shelf.forget(finished)
  @saved.change(it => it.record(finished, attempt))
  await sleep(1500ms)
  @is_result_due = true
}

pub fn close_result() { @is_result_due = false }

fn tick() {
  events = if edit @demonstration is some(demonstration) {
    route.follow(edit demonstration.steps, edit demonstration.played)
  } else {
    @own.attempt.tick(steering.heading)
  }

  for event in events { notice(event) }
  if not @is_watching { keep_up_with(events) }
}

// Her attempt is saved once a second, and at once after a rescue or a bump.
fn keep_up_with(events: [Event]) {
  if @played.is_won() {
    celebrate()
  } else if @played.ticks % ticks_a_second == 0 or events.any(it => it is :seated(_) | :bumped(_)) {
    keep()
  }
}

task keep_time {
  run while @is_running

  // The hall may be won partway through a frame.
  await frame_clock.run(() => if @is_running { tick() })
}

// A key that's let go in another window is never reported, and nobody should fall while you're
// away.
task pause_when_left {
  // Back, or switching apps on a phone, may send no blur. These are listeners because the page can
  // be frozen straight afterward, and a save that waited until she came back could undo another
  // tab's.
  window.on_blur(_ => pause())
  window.on_pagehide(_ => pause())
  document.on_visibilitychange(_ => pause())
}
