// coach.tests has the ticket's cases, and a slow model. These are what the nine halls seldom show.
import ./hall { Hall, Stored }
import ./plan { read_hall }

// Only the cat, which starts beyond her reach, makes the +7 that opens the window on her left.
const cell = read_hall(
  """
    ###########
    #A.#..a..3#
    #..#......#
    #..#^#=#^##
    #..#...#..#
    #..|...#..#
    #..|.@.#..#
    ######^####
    #.........#
    #.........#
    ###########
    """,
  latches: [('|', :window(7)), ('^', :skylight(-9)), ('=', :trapdoor(9))],
)

fn is_shut_in_with_cat_at(x: Int, y: Int) -> Bool {
  cat = Stored { thing: :cat, body: Body { x, y } }
  is_shut_in(Game(Hall(cell.room, cell.start, cell.pupils, [cat], cell.desks)))
}

// In each pair, the cat just touches the far side of a gate, and then is just inside it.
test is_shut_in_with_cat_at {
  6900, 16200  => true
  6901, 16200  => false
  12000, 4200  => true
  12000, 4201  => false
  18000, 4200  => true
  18000, 4201  => false
  18000, 24000 => true
  18000, 23999 => false
}

// That skylight isn't one of her part's gates.
expect is_shut_in_with_cat_at(24000, 9000)

test "each pupil needs their own desk in her part" {
  (row, is_stuck) = each(("@AaBb1|.", false), ("@AaB.1|b", true), ("@Aa.b1|B", true))
  hall = read_hall("......|.\n{row}\n......|.", latches: [('|', :window(20))])
  expect is_shut_in(Game(hall)) == is_stuck
}
