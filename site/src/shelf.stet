// The attempts that are kept, at most one for each hall. They're kept here as well as in the
// browser's storage, so that they still last for this visit if it won't save.
import storage
import ./rules/attempt { Attempt }
import ./rules/pieces { Pupil }
import ./rules/report { HalfPlayed }
import ./rules/school { Lesson }
import ./rules/transcript { Batch, Transcript }

const prefix = "attempt/"
const last_open_key = "last-open"

// `stored` is what the storage held when this tab last looked. If it holds something else now,
// another tab has saved since.
data Place { stored: Text?, kept: Kept? = none }
data Kept { transcript: Transcript, seated: List<Pupil> }

var places = Map.of(Lesson.all, lesson => (lesson, read_place(lesson)))
live other_tabs = storage.watch(prefix, on.outside_change: catch_up())

pub live half_played =
  Lesson.all.filter_map(lesson => HalfPlayed { lesson, seated: try @places[lesson].kept?.seated })

// This key holds a line with the names of the attempt's batches, and then the rest of its
// transcript.
fn key_for(lesson: Lesson) -> Text { "{prefix}{lesson.name}" }

fn batch_key(lesson: Lesson, name: Str) -> Text { "{key_for(lesson)}/{name}" }

fn stored_for(lesson: Lesson) -> Text? { Storage.get(:local, key_for(lesson)) }

// What can't be read is ignored, and her next move in that hall writes over it.
fn read_place(lesson: Lesson) -> Place {
  stored = stored_for(lesson) else return Place { stored: none }
  Place { kept: read_kept(lesson, stored), stored }
}

fn read_kept(lesson: Lesson, stored: Str) -> Kept? {
  (names, rest) = stored.cut('\n')
  var transcript = Transcript { rest: try rest }
  for name in names.words() {
    batch = Batch(try Storage.get(:local, batch_key(lesson, name)))
    if batch.name != name { return none }
    transcript.batches.push(batch)
  }

  attempt = try transcript.read(lesson.hall())
  Kept { transcript, seated: attempt.played.seated() }
}

// A tab that has been frozen may have missed another's saves, so this looks again.
pub fn catch_up() {
  for lesson in Lesson.all {
    if stored_for(lesson) != @places[lesson].stored { @places[lesson] = read_place(lesson) }
  }
}

pub fn has_attempt_at(lesson: Lesson) -> Bool { @places[lesson].kept is not none }

pub fn attempt_at(lesson: Lesson) -> Attempt? {
  (try @places[lesson].kept?.transcript).read(lesson.hall())
}

pub fn keep(lesson: Lesson, attempt: Attempt) {
  transcript = Transcript.of(attempt)

  // An older save mustn't come back in this one's place, since it may lack a move or a bump.
  if not write(lesson, transcript) { erase(lesson) }
  kept = Kept { transcript, seated: attempt.played.seated() }
  @places[lesson] = Place { stored: stored_for(lesson), kept }
  note_open(lesson)
}

pub fn forget(lesson: Lesson) {
  erase(lesson)
  @places[lesson] = Place { stored: stored_for(lesson) }
}

// The batches go first, so that another tab never reads the name of one that isn't there yet.
fn write(lesson: Lesson, transcript: Transcript) -> Bool {
  var unused = stored_batch_keys(lesson)
  for batch in transcript.batches {
    key = batch_key(lesson, batch.name)
    if not unused.swap_remove(key) and not Storage.set(:local, key, batch.text) { return false }
  }

  names = transcript.batches.map(batch => batch.name).join(" ")
  if not Storage.set(:local, key_for(lesson), "{names}\n{transcript.rest}") { return false }
  for key in unused { _ = Storage.set(:local, key, none) }
  true
}

fn erase(lesson: Lesson) {
  _ = Storage.set(:local, key_for(lesson), none)
  for key in stored_batch_keys(lesson) { _ = Storage.set(:local, key, none) }
}

fn stored_batch_keys(lesson: Lesson) -> Set<Text> {
  start = batch_key(lesson, "")
  Set.of(Storage.keys(:local).filter(key => key.starts_with(start)))
}

pub fn note_open(lesson: Lesson) { _ = Storage.set(:local, last_open_key, lesson.name) }

// The hall that was last open, if it has a kept attempt.
pub fn left_off_in() -> Lesson? {
  lesson = try Lesson.from_name(try Storage.get(:local, last_open_key))
  if has_attempt_at(lesson) { lesson } else { none }
}
