// The card that's shown when every pupil of a hall is at their desk.
import widgets/dialog
import ../art/people { Classmate }
import ../rules/body { ticks_a_second }
import ../rules/pieces { Pupil }
import ../rules/report { Mark, Report }
import ../rules/school { Lesson }
import ../wording { clock }

pub view ResultCard(mark: Mark, report: Report, on.choose: Lesson, on.close) {
  live lesson = mark.lesson
  live next = report.first_unfinished().map(unfinished => @lesson.next() else unfinished)
  live pictured: List<Pupil> = if @next is none { Pupil.all } else { @lesson.pupils() }

  <dialog.Dialog class="result light" aria-label="Result" on.close={on.close()}>
    <div class="photograph" class.crowded={@next is none}>
      for pupil in @pictured {
        <svg viewBox="-24 -38 48 72" role="img" aria-label={pupil.label}>
          <g class="inked seated"><Classmate pupil={pupil} mood={:happy}/></g>
        </svg>
      }
    </div>
    <h2>
      if @next is none { "The whole class is down!" } else { "All present!" }
    </h2>
    <ul>
      <Merit is_earned={true}>"Everyone is at their desk"</Merit>
      <Merit is_earned={mark.is_smooth()}>
        if mark.is_smooth() {
          "Not a single bump"
        } else {
          "{mark.bumps.with_noun("bump", "bumps")} on the way"
        }
      </Merit>
      <Merit is_earned={mark.beats_bell()}>
        "Done in {clock(mark.ticks)}, with the bell at {clock(@lesson.bell_seconds * ticks_a_second)}"
      </Merit>
    </ul>
    <div class="choices">
      <button on.click={on.choose(@lesson)}>"Play this hall again"</button>
      if @next is some(next) {
        <button class="primary" autofocus on.click={on.choose(next)}>"Next: {next.title}"</button>
      } else {
        <button class="primary" autofocus on.click={on.close()}>"Class dismissed"</button>
      }
    </div>
  </dialog.Dialog>
}

view Merit(is_earned: Bool, children: view()) {
  <li class.earned={is_earned}>
    <span class="star">
      if is_earned { "★" } else { "☆" }
    </span>
    " "
    children()
  </li>
}
