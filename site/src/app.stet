// Down from the Ceiling, a game about adding up weights while falling in both directions.
import icons { Icon }
import widgets/dialog
import ./art/measures
import ./art/scene { Scene }
import ./coach
import ./controls { perform }
import ./feedback
import ./panels/help { Help }
import ./panels/pad { Pad }
import ./panels/register { Register }
import ./panels/result { ResultCard }
import ./panels/slate { Slate }
import ./rules/body { ticks_a_second }
import ./session
import ./shelf
import ./sound
import ./wording { clock }

view Page() {
  <div
    id="school"
    class="school dark"
    tabindex="-1"
    autofocus
    on.keydown={controls.key_down(event)}
    on.keyup={controls.key_up(event)}
  >
    <header><h1>"Down from the Ceiling"</h1><Toolbar/></header>
    <main>
      <Stage/>
      <p class="coach" role="status">{feedback.remark else coach.advice(session.shown)}</p>
      <Slate arms={session.shown.arms} speed={session.shown.wren.speed_y}/>
      <Pad can_take={session.shown.in_reach() is not none and not session.shown.arms.is_full()}/>
    </main>
    <Register
      current={session.lesson}
      present={session.present}
      report={session.report}
      kept={shelf.half_played}
    />
    if session.shows_result {
      <ResultCard
        mark={session.mark}
        report={session.report}
        on.choose={perform(:enter(value))}
        on.close={session.close_result()}
      />
    }
    <dialog.ConfirmDialog/>
  </div>
}

view Toolbar() {
  var shows_help = false

  fn open_help() {
    session.pause()
    @shows_help = true
  }

  fn close_help() {
    @shows_help = false
    controls.return_focus()
  }

  fn toggle_sound() {
    sound.toggle()
    controls.return_focus()
  }

  <div class="toolbar">
    <button class="ghost" on.click={controls.ask_to_start_again()}>
      <Icon name={icons.rotate_ccw}/>"Start again"
    </button>
    <button class="ghost" disabled={session.is_watching} on.click={perform(:toggle_watching)}>
      <Icon name={icons.eye}/>"Show me"
    </button>
    <button class="ghost" on.click={open_help()}><Icon name={icons.book_open}/>"Help"</button>
    <button
      class="ghost icon"
      aria-label={if sound.is_on { "Mute" } else { "Unmute" }}
      on.click={toggle_sound()}
    >
      <Icon name={if sound.is_on { icons.volume_2 } else { icons.volume_x }}/>
    </button>
  </div>
  if @shows_help { <Help on.close={close_help()}/> }
}

view Stage() {
  live across = measures.middle_x(session.shown.wren) / F64(measures.width)

  <div class="stage">
    <div
      class="camera"
      class.following={session.is_running or (session.played.is_won() and not session.is_paused)}
      style.translate="clamp(var(--pan-limit), var(--pan-start) - {@across * 100.0}%, 0%)"
    >
      <Scene lesson={session.lesson} played={session.shown} flourishes={feedback.flourishes}/>
    </div>
    <div class="caption">
      <h2>"{session.lesson.number()}. {session.lesson.title}"</h2>
      <p class="bumps">{session.mark.bumps.with_noun("bump", "bumps")}</p>
      <p role="timer" class.late={not session.mark.beats_bell()}>
        <Icon name={icons.bell}/>
        "{clock(session.mark.ticks)} / {clock(session.lesson.bell_seconds * ticks_a_second)}"
      </p>
    </div>
    if session.is_watching or session.is_paused { <Banner/> }
  </div>
}

view Banner() {
  <div class="banner">
    if session.is_paused {
      "Paused" <button class="primary small" on.click={perform(:toggle_pause)}>"Carry on"</button>
    } else {
      "Here's one way"
      if session.is_running {
        <button class="small" on.click={perform(:toggle_pause)}>"Pause"</button>
      }
    }
    if session.is_watching {
      <button
        class="small"
        class.primary={not session.is_paused}
        on.click={perform(:toggle_watching)}
      >
        "My turn"
      </button>
    }
  </div>
}
