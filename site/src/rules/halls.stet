// The plans of the nine halls. plan.stet has the key. These are worked out as the page is built, so
// a hall that has no load for one of its pupils stops the build.
import ./plan { read_hall }

pub const form_room = read_hall("""
  ########################
  #.....A.......B........#
  #......................#
  #......................#
  #......................#
  #..................#####
  #....................C.#
  #......................#
  #......................#
  #......................#
  #......................#
  #......................#
  #..@....a...b...c....1.#
  ########################
  """)

pub const music_room = read_hall("""
  ########################
  #...D..##....E...F...!.#
  #......##..............#
  #......##..............#
  #......................#
  #......................#
  #......................#
  #......................#
  #......................#
  #......................#
  #...................f..#
  #................#######
  #.@....d....e....#######
  ########################
  """)

pub const library = read_hall("""
  ########################
  #..G......H.....#..I...#
  #...............#......#
  #...............#......#
  #...............#.1....#
  #.2.............#####..#
  #####..................#
  #......................#
  #......................#
  #......................#
  #......................#
  #......................#
  #.@....g...h...i.......#
  ########################
  """)

pub const cloister = read_hall(
  """
    ########################
    ######~~~~~|~~~~~......#
    ######~~~~~|~~~~~......#
    #.J.K.~~~~~|~~~~~......#
    #~~~~~~~~~~|~~~~~..1.3.#
    #~~~~~~~~~~|~~~~~..#####
    #..........#...........#
    #..........#...........#
    #..........#...........#
    #..........#...........#
    #..........:...........#
    #..........:...........#
    #.@...2..1.:...j...k...#
    ########################
    """,
  latches: [('|', :window(0)), (':', :window(4))],
)

pub const gymnasium = read_hall("""
  ########################
  #.........#####......L.#
  #.........#####........#
  #...........M..........#
  #.................######
  #......................#
  #......................#
  #####..................#
  #.*....................#
  #......................#
  #......................#
  #......................#
  #...@..6....m....l.....#
  ########################
  """)

pub const kitchen = read_hall(
  """
    ########################
    #....N.........O....P..#
    #......................#
    #......................#
    #......4......5..3...2.#
    #^^#######===###########
    #....................%.#
    #......................#
    #......................#
    #......................#
    #......................#
    #......................#
    #...@..n.......o...p...#
    ########################
    """,
  latches: [('=', :trapdoor(7)), ('^', :skylight(-1))],
)

pub const belfry = read_hall(
  """
    ########################
    #......................#
    #......................#
    #........7...1.........#
    ##^^^###########.......#
    #......Q...R.#.........#
    #............#.........#
    #.........####.........#
    #..........S.#.........#
    #............#.........#
    #............:.........#
    #............:.........#
    #.@..........:..q.r.s..#
    ########################
    """,
  latches: [('^', :skylight(-13)), (':', :window(4))],
)

pub const laboratory = read_hall(
  """
    ########################
    #.T.U.|.....#..%../....#
    #.....|.....#...../....#
    #.....|.....#...../..3.#
    #.....#.....#.....#..###
    #.....#.....#.....#....#
    #.....#.....#.....#....#
    #.....#.....#.....#....#
    #.....#.....#.....#....#
    #.....#.....#.....#....#
    #.....#.....:.....#....#
    #.....#.....:.....#....#
    #@.4.1#.5.2.:..6..#ttuu#
    ########################
    """,
  latches: [('|', :window(-5)), (':', :window(1)), ('/', :window(-3))],
)

pub const observatory = read_hall(
  """
    ########################
    #.W..|.......Z...#...X.#
    #....|...........#.....#
    #....|..2........#..8..#
    ######..##.......#^^#==#
    #.V.*...............Y..#
    #......................#
    ###....................#
    #%.....................#
    #......................#
    #......................#
    #......................#
    #.@.4..v..w..z..y.1..x.#
    ########################
    """,
  latches: [('|', :window(0)), ('^', :skylight(-10)), ('=', :trapdoor(5))],
)
