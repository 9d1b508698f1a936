// The plans of the nine halls, and a route through each. plan.stet has the key. The routes are
// played as the page is built, so a hall with no load that she can really use stops the build.
import ./plan { read_hall }
import ./room { Latch }
import ./route { read_route }
import ./solution { Solution }

fn solved(plan: Str, directions: Str, latches: [(u8, Latch)] = []) -> Solution {
  Solution(read_hall(plan, latches: latches), read_route(directions))
}

pub const form_room = solved(
  """
    ########################
    #.....A.......B........#
    #......................#
    #......................#
    #......................#
    #..................#####
    #....................C.#
    #......................#
    #......................#
    #......................#
    #......................#
    #......................#
    #..@....a...b...c....1.#
    ########################
    """,
  """
    flip, take Ada, flip, settle, run 8
    flip, take Bo, flip, settle, run 12
    run 20, flip, take Cleo, flip, settle, run 16
    """,
)

pub const music_room = solved(
  """
    ########################
    #...D..##....E...F...!.#
    #......##..............#
    #......##..............#
    #......................#
    #......................#
    #......................#
    #......................#
    #......................#
    #......................#
    #...................f..#
    #................#######
    #.@....d....e....#######
    ########################
    """,
  """
    flip, take Dev, flip, brake 10, settle, run 7
    run 11, flip, take Effie, take Finn, flip, run 20, settle
    run 16, brake 10, settle, run 12
    """,
)

pub const library = solved(
  """
    ########################
    #..G......H.....#..I...#
    #...............#......#
    #...............#......#
    #...............#.1....#
    #.2.............#####..#
    #####..................#
    #......................#
    #......................#
    #......................#
    #......................#
    #......................#
    #.@....g...h...i.......#
    ########################
    """,
  """
    run 6, flip, pass 3, flip, take dictionary, flip, take Greta, flip, run 7, settle
    flip, take Hugo, flip, run 11, settle
    flip, run 22, pass 2, run 18, flip, take apple, flip, take Imani, run 22, flip, pass 6, run 15
    """,
)

pub const cloister = solved(
  """
    ########################
    ######~~~~~|~~~~~......#
    ######~~~~~|~~~~~......#
    #.J.K.~~~~~|~~~~~......#
    #~~~~~~~~~~|~~~~~..1.3.#
    #~~~~~~~~~~|~~~~~..#####
    #..........#...........#
    #..........#...........#
    #..........#...........#
    #..........#...........#
    #..........:...........#
    #..........:...........#
    #.@...2..1.:...j...k...#
    ########################
    """,
  """
    take dictionary, run 2, flip, take Jun, settle, flip, run 19, take apple, run 15, settle
    drop apple, drop dictionary, run 9, take apple, run 4, flip, take Kofi, settle, flip
    take cat, drop apple, run 17, settle, run 19
    """,
  latches: [('|', :window(0)), (':', :window(4))],
)

pub const gymnasium = solved(
  """
    ########################
    #.........#####......L.#
    #.........#####........#
    #...........M..........#
    #.................######
    #......................#
    #......................#
    #####..................#
    #.*....................#
    #......................#
    #......................#
    #......................#
    #...@..6....m....l.....#
    ########################
    """,
  """
    run 2, flip, take lantern, flip, take dumbbell, flip, take Magnus, flip, drop lantern, settle
    drop dumbbell, run 16, flip, settle, take Lola, run 17, flip
    """,
)

pub const kitchen = solved(
  """
    ########################
    #....N.........O....P..#
    #......................#
    #......................#
    #......4......5..3...2.#
    #^^#######===###########
    #....................%.#
    #......................#
    #......................#
    #......................#
    #......................#
    #......................#
    #...@..n.......o...p...#
    ########################
    """,
  """
    run 2, flip, settle, take Nia, flip, brake 2, settle, take flour, run 11, pass 5, drop flour
    brake 10, settle, run 2, flip, settle, take Otto, flip, settle, take cauldron
    run 12, pass 5, drop cauldron, settle, run 15
    run 2, flip, settle, take Priya, flip, settle, take dictionary, take cat
    run 12, pass 5, drop cat, drop dictionary, settle, run 19
    """,
  latches: [('=', :trapdoor(7)), ('^', :skylight(-1))],
)

pub const belfry = solved(
  """
    ########################
    #......................#
    #......................#
    #........7...1.........#
    ##^^^###########.......#
    #......Q...R.#.........#
    #............#.........#
    #.........####.........#
    #..........S.#.........#
    #............#.........#
    #............:.........#
    #............:.........#
    #.@..........:..q.r.s..#
    ########################
    """,
  """
    run 11, flip, take Sami, run 9, settle, take Rosa, take Quinn, run 3, pass 1
    run 9, drop Quinn, take bell, run 18, flip, brake 10, settle, run 20
    drop bell, flip, settle, take Quinn, run 16, flip
    """,
  latches: [('^', :skylight(-13)), (':', :window(4))],
)

pub const laboratory = solved(
  """
    ########################
    #.T.U.|.....#..%../....#
    #.....|.....#...../....#
    #.....|.....#...../..3.#
    #.....#.....#.....#..###
    #.....#.....#.....#....#
    #.....#.....#.....#....#
    #.....#.....#.....#....#
    #.....#.....#.....#....#
    #.....#.....#.....#....#
    #.....#.....:.....#....#
    #.....#.....:.....#....#
    #@.4.1#.5.2.:..6..#ttuu#
    ########################
    """,
  """
    flip, take Tariq, flip, settle, take flour, flip, take Uma
    run 10, flip, brake 10, settle, drop flour, take dictionary
    run 14, flip, settle, drop dictionary, take cloud, flip
    run 20, drop cloud, take cat, run 19, settle, run 22
    """,
  latches: [('|', :window(-5)), (':', :window(1)), ('/', :window(-3))],
)

pub const observatory = solved(
  """
    ########################
    #.W..|.......Z...#...X.#
    #....|...........#.....#
    #....|..2........#..8..#
    ######..##.......#^^#==#
    #.V.*...............Y..#
    #......................#
    ###....................#
    #%.....................#
    #......................#
    #......................#
    #......................#
    #.@.4..v..w..z..y.1..x.#
    ########################
    """,
  """
    run 4, flip, take lantern, flip, take flour, run 11, flip, settle, drop lantern
    take Wilf, flip, take dictionary, run 10, settle, drop flour, run 18, drop dictionary
    run 20, flip, take Yusuf, run 19, pass 1, take Xia, run 20, take anvil, run 22, flip
    brake 10, settle, run 21, run 18, flip, take Zelda, drop Yusuf, flip, run 13, settle
    drop anvil, take dictionary, take apple, flip, take Yusuf, flip, run 16, settle
    drop apple, drop dictionary, run 4, flip, settle, take Vera, run 7, flip
    """,
  latches: [('|', :window(0)), ('^', :skylight(-10)), ('=', :trapdoor(5))],
)
