// The game that's on the screen, and whether its clock is running.
import browser
import storage
import ./feedback
import ./frame_clock
import ./rules/attempt { Attempt }
import ./rules/body { ticks_a_second }
import ./rules/game { Event, Game, Heading, Move }
import ./rules/report { Mark, Report }
import ./rules/route { Step }
import ./rules/school { Lesson }
import ./shelf
import ./steering

pub type Phase = ready | playing | paused | won

// A demonstration has a game of its own, so it neither spoils the player's nor earns anything.
pub type Demonstration { played: Game, steps: List<Step>, is_paused: Bool = false }

live saved = storage.slot("report", Report {})
pub live report = @saved.value

pub var lesson: Lesson = shelf.left_off_in() else @report.first_unfinished() else :form_room
var own = shelf.attempt_at(@lesson) else Attempt(@lesson.hall())
pub var phase: Phase = if shelf.has_attempt_at(@lesson) { :paused } else { :ready }
var is_result_due = false
var demonstration: Demonstration? = none

pub live played = @own.played
pub live is_watching = @demonstration is not none
pub live shows_result = @is_result_due and not @is_watching
pub live shown: Game = @demonstration?.played else @played
pub live is_paused = @demonstration?.is_paused else (@phase == :paused)

pub live is_running = if @is_watching {
  not @is_paused and not @shown.is_won()
} else {
  @phase == :playing
}

pub live can_undo = @own.can_undo() and not @is_watching
pub live mark = Mark.of(@lesson, @shown)
live rescued = @played.seated()
pub live present = @report.present(@lesson, @phase != :ready, @rescued, shelf.half_played)

pub fn enter(chosen: Lesson) {
  pause()
  stop_watching()
  if chosen != @lesson or @phase != :paused { set_stage(chosen) }
}

// During Show me, it's the demonstration that starts again.
pub fn start_again() {
  if @is_watching { return watch() }
  pause()
  feedback.clear()
  shelf.forget(@lesson)
  set_stage(@lesson)
}

// Whether starting again would erase an attempt, either this tab's or one that another has kept.
pub fn has_attempt_to_lose() -> Bool {
  shelf.catch_up()
  not @is_watching and (@phase is :playing | :paused or shelf.has_attempt_at(@lesson))
}

fn set_stage(chosen: Lesson) {
  kept = shelf.open(chosen)
  @lesson = chosen
  @phase = if kept is none { :ready } else { :paused }
  @own = kept else Attempt(chosen.hall())
  celebrate.stop()
  @is_result_due = false
}

fn keep() { shelf.keep(@lesson, @own) }

// An attempt that was paused already isn't saved again, which could undo another tab's play.
pub fn pause() {
  if @phase == :playing {
    @phase = :paused
    keep()
  }

  if edit @demonstration is some(shown) and not shown.played.is_won() { shown.is_paused = true }
  steering.release_all()
}

// Her own attempt stays paused for as long as she's watching.
pub fn resume() {
  if edit @demonstration is some(shown) {
    shown.is_paused = false
  } else if @phase == :paused {
    @phase = :playing
  }
}

// Any move starts the clock. This returns false if the player can't move just now.
fn begin_move() -> Bool {
  if @phase == :won or @is_watching { return false }
  if @phase == :ready { keep() }
  @phase = :playing
  true
}

pub fn start_running(control: Str, heading: Heading) {
  if begin_move() { steering.hold(control, heading) }
}

pub fn make(move: Move) {
  if not (@played.allows(move) and begin_move()) { return }
  event = @own.make(move)
  if @played.is_won() { celebrate() } else { keep() }
  notice(event)
}

pub fn undo() {
  if not @can_undo { return }
  pause()
  @own.undo()
  keep()
  feedback.clear()
}

fn notice(event: Event) { feedback.react(event, @shown) }

// The card waits a moment, so that the last pupil is seen to sit down.
action celebrate() {
  restart if running

  @phase = :won
  (finished, attempt) = (@lesson, @played)

  // This goes first, since it makes room for the stars if the browser is short of it.
  shelf.forget(finished)
  @saved.change(it => it.record(finished, attempt))
  await sleep(1500ms)
  @is_result_due = true
}

pub fn close_result() { @is_result_due = false }

pub fn watch() {
  pause()
  @demonstration = Demonstration { played: Game(@lesson.hall()), steps: @lesson.route() }
  feedback.clear()
}

pub fn stop_watching() {
  @demonstration = none
  feedback.clear()
}

fn tick() {
  events = if edit @demonstration is some(shown) {
    route.follow(edit shown.steps, edit shown.played)
  } else {
    @own.tick(steering.heading)
  }

  for event in events { notice(event) }
  if @phase != :playing { return }
  if @played.is_won() {
    celebrate()
  } else if @played.ticks % ticks_a_second == 0 or events.any(it => it is :seated(_) | :bumped(_)) {
    keep()
  }
}

task keep_time {
  run while @is_running

  // The hall may be won partway through a frame.
  await frame_clock.run(() => if @is_running { tick() })
}

// A key that's let go in another window is never reported, and nobody should fall while you're
// away.
task pause_when_left {
  // Back, or switching apps on a phone, may send no blur. These are listeners because the page can
  // be frozen straight afterward, and a save that waited until she came back could undo another
  // tab's.
  window.on_blur(_ => pause())
  window.on_pagehide(_ => pause())
  document.on_visibilitychange(_ => pause())
}
