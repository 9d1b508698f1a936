import ./pieces { Thing }
import ./room { Area, Gate }

fn lying_at(x: Int, thing: Thing) -> Loose {
  Loose { piece: :thing(thing), body: Body { x, y: -body.height } }
}

test "she reaches for the nearest piece, wherever it is in the list" {
  all = [lying_at(-2000, :apple), lying_at(500, :cat), lying_at(3000, :anvil)]
  expect nearest_in_reach(all, Body { x: 0, y: -body.height }) == 1
  expect nearest_in_reach(all, Body { x: 6399, y: -body.height }) == 2
  expect nearest_in_reach(all, Body { x: 6400, y: -body.height }) is none
}

test "things that are dropped in a heap edge apart, and then lie still" {
  var all: List<Loose> = [lying_at(0, :apple), lying_at(0, :cat)]
  for _ in 0..120 {
    drift(edit all, Room { walls: [Area.of_tiles(-5, 0, columns: 10)] })
  }

  expect all[1].body.x - all[0].body.x >= 2500
  expect all.all(one => one.body.speed_x == 0)
}

test "a trapdoor weighs each loose thing by itself" {
  hatch = Gate { area: Area.of_tiles(-5, 0, columns: 10), latch: :trapdoor(7) }
  var all: List<Loose> = [lying_at(-5000, :dumbbell), lying_at(0, :bell), lying_at(5000, :apple)]
  for _ in 0..60 { drift(edit all, Room { walls: [], gates: [hatch] }) }
  expect all.map(one => one.body.y > 0) == [false, true, false]
}
