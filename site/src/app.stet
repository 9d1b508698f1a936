// Down from the Ceiling, a game about adding up weights while falling in both directions.
import icons { Icon }
import ./art/scene { Scene }
import ./coach
import ./controls { perform }
import ./panels/register { Register }
import ./panels/result { ResultCard }
import ./panels/slate { Slate }
import ./rules/body { ticks_a_second }
import ./session
import ./wording { clock }

view Page() {
  <div
    id="school"
    class="school dark"
    tabindex="-1"
    autofocus
    on.keydown={controls.key_down(event)}
    on.keyup={controls.key_up(event)}
  >
    <header><h1>"Down from the Ceiling"</h1></header>
    <main>
      <Stage/>
      <p class="coach" role="status">{session.remark else coach.advice(session.played)}</p>
      <Slate arms={session.played.arms} speed={session.played.wren.speed_y}/>
    </main>
    <Register current={session.lesson} present={session.present} report={session.report}/>
    if session.shows_result {
      <ResultCard
        mark={session.mark}
        report={session.report}
        on.choose={perform(:enter(value))}
        on.close={session.close_result()}
      />
    }
  </div>
}

view Stage() {
  <div class="stage">
    <Scene lesson={session.lesson} played={session.played}/>
    <div class="caption">
      <h2>"{session.lesson.number()}. {session.lesson.title}"</h2>
      <p class="bumps">{session.mark.bumps.with_noun("bump", "bumps")}</p>
      <p role="timer" class.late={not session.mark.beats_bell()}>
        <Icon name={icons.bell}/>
        "{clock(session.mark.ticks)} / {clock(session.lesson.bell_seconds * ticks_a_second)}"
      </p>
    </div>
    if session.phase == :paused {
      <div class="banner">
        "Paused" <button class="primary small" on.click={perform(:toggle_pause)}>"Carry on"</button>
      </div>
    }
  </div>
}
