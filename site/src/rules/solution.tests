import ./plan { read_hall }
import ./route { read_route }

// Hugo's -5 needs a load of 2 or more, which is in the cupboard on the right.
fn hugo_and(load: Str, door: Str) -> Hall {
  plan = """
    ########
    #H...###
    #....###
    #....###
    #....###
    #....###
    #....###
    #....{door}.#
    #@.h.{door}{load}#
    ########
    """
  if door == "|" { read_hall(plan, latches: [('|', :window(9))]) } else { read_hall(plan) }
}

const with_dictionary = read_route("take dictionary, run 1, flip, take Hugo, flip, settle, run 3")

expect Solution(hugo_and("2", "."), with_dictionary) succeeds

test "a hall is refused if its only load is behind a wall, or a window that she can't open" {
  expect Solution(hugo_and("2", each("#", "|")), with_dictionary) fails NotBroughtDown {
    pupil: :hugo,
  }
}

test "a hall is refused if its only load is an anvil that she can't lift" {
  steps = read_route("take anvil, run 1, flip, take Hugo, flip, settle, run 3")
  expect Solution(hugo_and("8", "."), steps) fails NotBroughtDown { pupil: :hugo }
}

test "the same anvil will do on a shelf, where she can take it from the ceiling" {
  hall = read_hall("""
    ######
    #H...#
    #....#
    #...8#
    #...##
    #....#
    #....#
    #@h..#
    ######
    """)
  steps = read_route("flip, take Hugo, settle, take anvil, run 2, flip, brake 4, brake 6, settle")
  expect Solution(hall, steps) succeeds
}

test "a route has to bring everyone down, and not just the first" {
  hall = read_hall("""
    #######
    #A.B..#
    #.....#
    #.....#
    #.....#
    #@a.b1#
    #######
    """)
  for_ada = read_route("flip, take Ada, flip, settle, run 2")
  expect Solution(hall, for_ada) fails NotBroughtDown { pupil: :bo }
  expect Solution(hall, for_ada + read_route("flip, take Bo, flip, settle, run 4")) succeeds
}

test "a rescue by her speed alone doesn't show that there's a load" {
  hall = read_hall("""
    ######
    #.G#.#
    #..#.#
    #@g#1#
    ######
    """)
  swoop = read_route("run 2, flip, settle, flip, pass 2, take Greta")
  var played = Game(hall), steps = copy swoop
  for _ in 0..200 { _ = follow(edit steps, edit played) }
  expect played.is_won()
  expect Solution(hall, swoop) fails NotBroughtDown { pupil: :greta }
}
