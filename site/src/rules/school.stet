// The school's timetable, which has a lesson in each hall.
import json { Json }
import ./hall { Hall }
import ./halls
import ./pieces { Pupil }
import ./route { Step }
import ./solution { Solution }

// Finishing within `bell_seconds` earns a star.
pub table Lesson | title: Str        | bell_seconds: Int {
  form_room      | "The Form Room"   | 45
  music_room     | "The Music Room"  | 40
  library        | "The Library"     | 60
  cloister       | "The Cloister"    | 60
  gymnasium      | "The Gymnasium"   | 50
  kitchen        | "The Kitchen"     | 70
  belfry         | "The Belfry"      | 45
  laboratory     | "The Laboratory"  | 50
  observatory    | "The Observatory" | 110
}

pub Lesson is Json

pub fn Lesson.number(self) -> Int { Int(self) + 1 }

pub fn Lesson.next(self) -> Lesson? { Lesson.all.get(Int(self) + 1) }

pub fn Lesson.hall(self) -> Hall { @solution().hall }

// A hall only gets into the school with a route that brings all of its pupils down.
fn Lesson.solution(self) -> read Solution {
  match self {
    :form_room => halls.form_room
    :music_room => halls.music_room
    :library => halls.library
    :cloister => halls.cloister
    :gymnasium => halls.gymnasium
    :kitchen => halls.kitchen
    :belfry => halls.belfry
    :laboratory => halls.laboratory
    :observatory => halls.observatory
  }
}

pub fn Lesson.pupils(self) -> List<Pupil> { @hall().pupils.map(stranded => stranded.pupil) }

pub fn Lesson.has(self, pupil: Pupil) -> Bool {
  @solution().hall.pupils.any(stranded => stranded.pupil == pupil)
}

pub fn Lesson.route(self) -> List<Step> { @solution().route }
