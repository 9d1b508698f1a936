// An attempt as it's saved, with a line for the moment before each move and one for the present.
// The older lines are in full pages, each of which is written once. So a save takes no longer as
// the attempt grows.
import fnv

pub const turns_a_page = 50

// A page is named by what's on it, so those of two attempts at one hall can't get mixed up.
pub type Page { pub readonly name: Text, pub readonly text: Text }

pub data Transcript { pages: List<Page> = [], rest: Text }

pub fn Page.new(take text: Text) -> Page { Page { name: fnv.hash_32(text).hex(8), text } }

// It's none unless the lines are divided as they'd have been written.
pub fn Transcript.lines(self) -> List<Str>? {
  var lines = List<Str>()
  for index, page in @pages {
    lines.append(page.text.lines())
    if lines.size != (index + 1) * turns_a_page { return none }
  }

  rest = @rest.lines()
  if 0 < rest.size <= turns_a_page { lines + rest } else { none }
}
