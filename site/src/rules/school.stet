// The school's timetable, which has a lesson in each hall.
import json { Json }
import ./hall { Hall }
import ./halls
import ./pieces { Pupil }
import ./route { Step, read_route }

// Finishing within `bell_seconds` earns a star.
pub table Lesson | title: Str        | bell_seconds: Int {
  form_room      | "The Form Room"   | 45
  music_room     | "The Music Room"  | 40
  library        | "The Library"     | 60
  cloister       | "The Cloister"    | 60
  gymnasium      | "The Gymnasium"   | 50
  kitchen        | "The Kitchen"     | 70
  belfry         | "The Belfry"      | 45
  laboratory     | "The Laboratory"  | 50
  observatory    | "The Observatory" | 110
}

pub Lesson is Json

pub fn Lesson.number(self) -> Int { Int(self) + 1 }

pub fn Lesson.next(self) -> Lesson? { Lesson.all.get(Int(self) + 1) }

pub fn Lesson.hall(self) -> Hall {
  match self {
    :form_room => halls.form_room
    :music_room => halls.music_room
    :library => halls.library
    :cloister => halls.cloister
    :gymnasium => halls.gymnasium
    :kitchen => halls.kitchen
    :belfry => halls.belfry
    :laboratory => halls.laboratory
    :observatory => halls.observatory
  }
}

pub fn Lesson.pupils(self) -> List<Pupil> { @hall().pupils.map(stranded => stranded.pupil) }

pub fn Lesson.route(self) -> List<Step> { routes[Int(self)] }

const routes: List<List<Step>> = Lesson.all.map(lesson => read_route(directions(lesson)))

fn directions(lesson: Lesson) -> Text {
  match lesson {
    :form_room => """
      flip, take Ada, flip, settle, run 8
      flip, take Bo, flip, settle, run 12
      run 20, flip, take Cleo, flip, settle, run 16
      """
    :music_room => """
      flip, take Dev, flip, brake 10, settle, run 7
      run 11, flip, take Effie, take Finn, flip, run 20, settle
      run 16, brake 10, settle, run 12
      """
    :library => """
      run 6, flip, pass 3, flip, take dictionary, flip, take Greta, flip, run 7, settle
      flip, take Hugo, flip, run 11, settle
      flip, run 22, pass 2, run 18, flip, take apple, flip, take Imani, run 22, flip, pass 6, run 15
      """
    :cloister => """
      take dictionary, run 2, flip, take Jun, settle, flip, run 19, take apple, run 15, settle
      drop apple, drop dictionary, run 9, take apple, run 4, flip, take Kofi, settle, flip
      take cat, drop apple, run 17, settle, run 19
      """
    :gymnasium => """
      run 2, flip, take lantern, flip, take dumbbell, flip, take Magnus, flip, drop lantern, settle
      drop dumbbell, run 16, flip, settle, take Lola, run 17, flip
      """
    :kitchen => """
      run 2, flip, settle, take Nia, flip, brake 2, settle, take flour, run 11, pass 5, drop flour
      brake 10, settle, run 2, flip, settle, take Otto, flip, settle, take cauldron
      run 12, pass 5, drop cauldron, settle, run 15
      run 2, flip, settle, take Priya, flip, settle, take dictionary, take cat
      run 12, pass 5, drop cat, drop dictionary, settle, run 19
      """
    :belfry => """
      run 11, flip, take Sami, run 9, settle, take Rosa, take Quinn, run 3, pass 1
      run 9, drop Quinn, take bell, run 18, flip, brake 10, settle, run 20
      drop bell, flip, settle, take Quinn, run 16, flip
      """
    :laboratory => """
      flip, take Tariq, flip, settle, take flour, flip, take Uma
      run 10, flip, brake 10, settle, drop flour, take dictionary
      run 14, flip, settle, drop dictionary, take cloud, flip
      run 20, drop cloud, take cat, run 19, settle, run 22
      """
    :observatory => """
      run 4, flip, take lantern, flip, take flour, run 11, flip, settle, drop lantern
      take Wilf, flip, take dictionary, run 10, settle, drop flour, run 18, drop dictionary
      run 20, flip, take Yusuf, run 19, pass 1, take Xia, run 20, take anvil, run 22, flip
      brake 10, settle, run 21, run 18, flip, take Zelda, drop Yusuf, flip, run 13, settle
      drop anvil, take dictionary, take apple, flip, take Yusuf, flip, run 16, settle
      drop apple, drop dictionary, run 4, flip, settle, take Vera, run 7, flip
      """
  }
}
