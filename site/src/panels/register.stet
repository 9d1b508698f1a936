// The class register, which is also the way from one hall to another.
import icons { Icon }
import ../controls { perform }
import ../rules/pieces { Pupil }
import ../rules/report { HalfPlayed, Report }
import ../rules/school { Lesson }

pub view Register(current: Lesson, present: List<Pupil>, report: Report, kept: List<HalfPlayed>) {
  <nav class="register" aria-label="Halls">
    <header>
      <h2>"Register"</h2>
      <p class="attendance">"{present.size} of {Pupil.all.size} present"</p>
    </header>
    for lesson in Lesson.all {
      <button
        class="plain entry-{lesson.name}"
        aria-current={lesson == current}
        on.click={perform(:enter(lesson))}
      >
        <span class="numeral">{lesson.number()}</span>
        <span class="title">{lesson.title}</span>
        <Stars count={report.stars_for(lesson)}/>
        <span class="names">
          for pupil in lesson.pupils() { <Name pupil={pupil} is_present={present.has(pupil)}/> }
          if kept.any(half => half.lesson == lesson) {
            <small class="half-played">"half played"</small>
          }
        </span>
      </button>
    }
  </nav>
}

view Name(pupil: Pupil, is_present: Bool) {
  <span class="name" class.present={is_present}>
    {pupil.label}
    if is_present {
      <span class="tick" role="img" aria-label="present"><Icon name={icons.check}/></span>
    }
  </span>
}

view Stars(count: Int) {
  <span class="stars" role="img" aria-label={count.with_noun("star", "stars")}>
    <b>{"★".repeat(count)}</b>
    {"☆".repeat(3 - count)}
  </span>
}
