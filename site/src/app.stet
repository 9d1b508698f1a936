// Down from the Ceiling, a game about adding up weights while falling in both directions.
import ./art/scene { Scene }
import ./coach
import ./controls { perform }
import ./panels/slate { Slate }
import ./session

view Page() {
  <div
    id="school"
    class="school dark"
    tabindex="-1"
    autofocus
    on.keydown={controls.key_down(event)}
    on.keyup={controls.key_up(event)}
  >
    <header><h1>"Down from the Ceiling"</h1></header>
    <main>
      <Stage/>
      <p class="coach" role="status">{session.remark else coach.advice(session.played)}</p>
      <Slate arms={session.played.arms} speed={session.played.wren.speed_y}/>
    </main>
  </div>
}

view Stage() {
  <div class="stage">
    <Scene lesson={session.lesson} played={session.played}/>
    if session.phase == :paused {
      <div class="banner">
        "Paused" <button class="primary small" on.click={perform(:toggle_pause)}>"Carry on"</button>
      </div>
    }
  </div>
}
