// A hall, and a route that shows its loads to be usable. Weights alone can't show that, since a
// load may be walled off, or too heavy to lift from where it lies. So the route is played, in a
// real game.
import ./body { ticks_a_second }
import ./game { Game }
import ./hall { Hall }
import ./pieces { Pupil }
import ./route { Step, follow }

// A route may wait for something that never happens. This is longer than any hall's bell.
const most_ticks = 120 * ticks_a_second

pub data NotBroughtDown { pupil: Pupil }

// Only `new` makes one. Its claim isn't on the type, since the prover would then have to play out
// each of the nine constants.
pub type Solution { pub readonly hall: Hall, pub readonly route: List<Step> }

spec fn solves(hall: Hall, route: List<Step>) -> Bool {
  every stranded in hall.pupils { brought_down(hall, route).has(stranded.pupil) }
}

pub fn Solution.new(take hall: Hall, take route: List<Step>) -> Solution {
  claim succeeds == old solves(hall, route)
  claim if succeeds { result.hall == old hall and result.route == old route }

  down = brought_down(hall, route)
  for stranded in hall.pupils {
    if not down.has(stranded.pupil) { fail NotBroughtDown { pupil: stranded.pupil } }
  }

  Solution { hall, route }
}

// The pupils who are rescued while she and her load outweigh them. In a low room, her speed alone
// can carry someone to the floor, and that shows nothing about a load.
fn brought_down(hall: Hall, route: List<Step>) -> List<Pupil> {
  var played = Game(hall), steps = copy route, down = List<Pupil>()
  while not played.is_won() and played.ticks < most_ticks {
    earlier = played.register.size
    _ = follow(edit steps, edit played)
    if played.register.get(earlier) is some(rescue) and played.arms.pull + rescue.pupil.weight > 0 {
      down.push(rescue.pupil)
    }
  }

  down
}
