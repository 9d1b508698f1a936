// Down from the Ceiling, a game about adding up weights while falling in both directions.
import ./art/scene { Scene }
import ./rules/game { Game }
import ./rules/school { Lesson }

view Page() {
  <div class="school dark">
    <header><h1>"Down from the Ceiling"</h1></header>
    <main>
      <div class="stage"><Scene lesson={:form_room} played={Game(Lesson.form_room.hall())}/></div>
    </main>
  </div>
}
