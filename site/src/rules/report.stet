// Wren's school report, which keeps her best in each hall that she has finished.
import json { Json }
import ./body { ticks_a_second }
import ./school { Lesson }

pub data Mark { lesson: Lesson, ticks: Size, bumps: Size }
pub data Report { marks: List<Mark> = [] }
Mark is Json
pub Report is Json

pub fn Mark.is_smooth(self) -> Bool { @bumps == 0 }

pub fn Mark.beats_bell(self) -> Bool { @ticks < @lesson.bell_seconds * ticks_a_second }

// There's a star for finishing, one for having no bumps, and one for beating the bell.
pub fn Mark.stars(self) -> Int {
  [true, @is_smooth(), @beats_bell()].count(is_earned => is_earned)
}

pub fn Report.mark_for(self, lesson: Lesson) -> Mark? {
  @marks.first_where(mark => mark.lesson == lesson)
}

pub fn Report.stars_for(self, lesson: Lesson) -> Int { @mark_for(lesson)?.stars() else 0 }

// The best time and the fewest bumps may come from different attempts.
pub fn Report.add(edit self, mark: Mark) {
  index = @marks.find_where(other => other.lesson == mark.lesson) else {
    @marks.push(mark)
    return
  }

  edit best = @marks[index]
  best.ticks = min(best.ticks, mark.ticks)
  best.bumps = min(best.bumps, mark.bumps)
}

pub fn Report.first_unfinished(self) -> Lesson? {
  Lesson.all.first_where(lesson => @mark_for(lesson) is none)
}
