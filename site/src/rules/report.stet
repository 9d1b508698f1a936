// Wren's school report, which keeps her best in each hall that she has finished.
import json { Json }
import ./body { ticks_a_second }
import ./game { Game }
import ./pieces { Pupil }
import ./school { Lesson }

pub data Mark { lesson: Lesson, ticks: Size, bumps: Size }
pub data Report { marks: List<Mark> = [] }
Mark is Json
pub Report is Json

pub fn Mark.of(lesson: Lesson, played: Game) -> Mark {
  Mark { lesson, ticks: played.ticks, bumps: played.bumps }
}

pub fn Mark.is_smooth(self) -> Bool { @bumps == 0 }

pub fn Mark.beats_bell(self) -> Bool { @ticks < @lesson.bell_seconds * ticks_a_second }

// There's a star for finishing, one for having no bumps, and one for beating the bell.
pub fn Mark.stars(self) -> Int {
  [true, @is_smooth(), @beats_bell()].count(is_earned => is_earned)
}

pub fn Report.mark_for(self, lesson: Lesson) -> Mark? {
  @marks.first_where(mark => mark.lesson == lesson)
}

spec fn Report.has_finished(self, lesson: Lesson) -> Bool {
  any mark in @marks { mark.lesson == lesson }
}

pub fn Report.stars_for(self, lesson: Lesson) -> Int { @mark_for(lesson)?.stars() else 0 }

// `played` is an attempt at this lesson.
pub fn Report.record(edit self, lesson: Lesson, played: Game) {
  // A hall is finished only by rescuing all of its pupils, and then it stays finished.
  spec is_everyone_down = every stranded in played.hall.pupils {
    played.has_rescued(stranded.pupil)
  }

  claim every other: Lesson {
    @has_finished(other)
      == ((old self).has_finished(other) or (other == lesson and is_everyone_down))
  }

  // No star is ever taken away, and no other hall gains one.
  claim @stars_for(lesson) >= (old self).stars_for(lesson)
  claim every other: Lesson {
    other == lesson or @mark_for(other) == (old self).mark_for(other)
  }

  if played.is_won() { @add(Mark.of(lesson, played)) }
}

// The best time and the fewest bumps may come from different attempts.
fn Report.add(edit self, mark: Mark) {
  index = @marks.find_where(other => other.lesson == mark.lesson) else {
    @marks.push(mark)
    return
  }

  edit best = @marks[index]
  best.ticks = min(best.ticks, mark.ticks)
  best.bumps = min(best.bumps, mark.bumps)
}

pub fn Report.first_unfinished(self) -> Lesson? {
  Lesson.all.first_where(lesson => @mark_for(lesson) is none)
}

// A hall that has a kept attempt, and who's seated in that.
pub data HalfPlayed { lesson: Lesson, seated: List<Pupil> }

// Who is ticked on the school's register. While an attempt at the `open` hall is under way, its
// pupils count only once that attempt has `rescued` them. Any other hall counts all its pupils if
// it has been finished, and otherwise those seated in its kept attempt.
pub fn Report.present(
  self,
  open: Lesson,
  is_under_way: Bool,
  rescued: [Pupil],
  kept: [HalfPlayed],
) -> List<Pupil> {
  claim every pupil: Pupil {
    result.has(pupil)
      == (rescued.has(pupil)
        or (any other: Lesson {
          (other != open or not is_under_way) and @has_finished(other) and other.has(pupil)
        })
        or any half in kept {
          half.lesson != open and not @has_finished(half.lesson) and half.seated.has(pupil)
        })
  }

  finished = @marks.filter(mark => mark.lesson != open or not is_under_way)
  unfinished = kept.filter(half => half.lesson != open and @mark_for(half.lesson) is none)
  Pupil.all.filter(
    pupil => rescued.has(pupil)
      or finished.any(mark => mark.lesson.has(pupil))
      or unfinished.any(half => half.seated.has(pupil))
  )
}
