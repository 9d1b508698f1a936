// The attempts that are kept, at most one for each hall. They're kept here as well as in the
// browser's storage, so that they still last for this visit if it won't save.
import storage
import ./rules/attempt { Attempt }
import ./rules/pieces { Pupil }
import ./rules/report { HalfPlayed }
import ./rules/school { Lesson }

const prefix = "attempt/"
const last_open_key = "last-open"

// `stored` is what the storage held when this tab last looked. If it holds something else now,
// another tab has saved since.
data Place { stored: Text?, kept: Kept? = none }
data Kept { text: Text, seated: List<Pupil> }

var places = Map.of(Lesson.all, lesson => (lesson, read_place(lesson)))
live other_tabs = storage.watch(prefix, on.outside_change: catch_up())

pub live half_played =
  Lesson.all.filter_map(lesson => HalfPlayed { lesson, seated: try @places[lesson].kept?.seated })

fn key_for(lesson: Lesson) -> Text { "{prefix}{lesson.name}" }

fn stored_for(lesson: Lesson) -> Text? { Storage.get(:local, key_for(lesson)) }

// What can't be read is ignored, and her next move in that hall writes over it.
fn read_place(lesson: Lesson) -> Place {
  text = stored_for(lesson) else return Place { stored: none }
  attempt = Attempt.from_text(text, lesson.hall()) else return Place { stored: text }
  Place { stored: text, kept: Kept { text, seated: attempt.played.seated() } }
}

fn catch_up() {
  for lesson in Lesson.all {
    if stored_for(lesson) != @places[lesson].stored { @places[lesson] = read_place(lesson) }
  }
}

pub fn has_attempt_at(lesson: Lesson) -> Bool { @places[lesson].kept is not none }

pub fn attempt_at(lesson: Lesson) -> Attempt? {
  Attempt.from_text(try @places[lesson].kept?.text, lesson.hall())
}

pub fn keep(lesson: Lesson, attempt: Attempt) {
  text = attempt.to_text()

  // An older save mustn't come back in this one's place, since it may lack a move or a bump.
  is_saved = Storage.set(:local, key_for(lesson), text)
  if not is_saved { _ = Storage.set(:local, key_for(lesson), none) }
  @places[lesson] = Place {
    stored: if is_saved { text } else { stored_for(lesson) },
    kept: Kept { text, seated: attempt.played.seated() },
  }

  note_open(lesson)
}

pub fn forget(lesson: Lesson) {
  _ = Storage.set(:local, key_for(lesson), none)
  @places[lesson] = Place { stored: stored_for(lesson) }
}

// A tab that has been frozen may have missed another's saves, so this looks again.
pub fn open(lesson: Lesson) -> Attempt? {
  catch_up()
  note_open(lesson)
  attempt_at(lesson)
}

fn note_open(lesson: Lesson) { _ = Storage.set(:local, last_open_key, lesson.name) }

// The hall that was last open, if it has a kept attempt.
pub fn left_off_in() -> Lesson? {
  lesson = try Lesson.from_name(try Storage.get(:local, last_open_key))
  if has_attempt_at(lesson) { lesson } else { none }
}
