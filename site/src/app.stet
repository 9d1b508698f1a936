// Down from the Ceiling, a game about adding up weights while falling in both directions.
import ./art/scene { Scene }
import ./controls { perform }
import ./session

view Page() {
  <div
    id="school"
    class="school dark"
    tabindex="-1"
    autofocus
    on.keydown={controls.key_down(event)}
    on.keyup={controls.key_up(event)}
  >
    <header><h1>"Down from the Ceiling"</h1></header>
    <main>
      <Stage/>
    </main>
  </div>
}

view Stage() {
  <div class="stage">
    <Scene lesson={session.lesson} played={session.played}/>
    if session.phase == :paused {
      <div class="banner">
        "Paused" <button class="primary small" on.click={perform(:toggle_pause)}>"Carry on"</button>
      </div>
    }
  </div>
}
