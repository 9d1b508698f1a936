// Reads a hall from its plan, which has a character for each tile.
//
//     #  a wall        @  Wren         A to Z  a pupil      a to z  that pupil's desk
//     .  air           ~  a breeze     a thing's symbol     a gate's symbol, from `latches`
import ./body { Body }
import ./hall { Desk, Hall, Stored, Stranded }
import ./pieces { Pupil, Thing }
import ./room { Area, Gate, Latch, Room, tile }

pub type PlanError = no_start | no_desk(Pupil) | no_gate(u8)

pub fn read_hall(plan: Str, latches: [(u8, Latch)] = []) -> Hall {
  var pupils = List<Stranded>(), desks = List<Desk>(), things = List<Stored>()
  for index, pupil in Pupil.all {
    spot = outline(plan, u8('A' + index)) else continue
    desk = outline(plan, u8('a' + index)) else fail PlanError.no_desk(pupil)
    pupils.push(Stranded { pupil, body: hanging_in(spot) })
    desks.push(Desk { owner: pupil, area: desk })
  }

  for thing in Thing.all {
    for spot in runs_of(plan, thing.symbol) {
      things.push(Stored {
        thing,
        body: if thing.weight < 0 { hanging_in(spot) } else { standing_in(spot) },
      })
    }
  }

  start = outline(plan, '@') else fail PlanError.no_start
  Hall(read_room(plan, latches), standing_in(start), pupils, things, desks)
}

fn read_room(plan: Str, latches: [(u8, Latch)]) -> Room {
  var gates = List<Gate>()
  for (symbol, latch) in latches {
    area = outline(plan, symbol) else fail PlanError.no_gate(symbol)
    gates.push(Gate { area, latch })
  }

  Room { walls: stacked(runs_of(plan, '#')), gates, breezes: stacked(runs_of(plan, '~')) }
}

fn standing_in(spot: Area) -> Body {
  Body { x: spot.left + (tile - body.width) / 2, y: spot.bottom - body.height, footing: :floor }
}

fn hanging_in(spot: Area) -> Body { Body { ..standing_in(spot), y: spot.top, footing: :ceiling } }

// Each unbroken row of a symbol, from the top left.
fn runs_of(plan: Str, symbol: u8) -> List<Area> {
  var runs = List<Area>()
  for row, line in plan.lines() {
    for column, found in line.bytes {
      if found != symbol { continue }
      if column > 0 and line[column - 1] == symbol {
        runs[runs.size - 1].right += tile
      } else {
        runs.push(Area.of_tiles(column, row))
      }
    }
  }

  runs
}

// Joins runs that lie exactly under one another, so that there are fewer to collide with.
fn stacked(runs: [Area]) -> List<Area> {
  var blocks = List<Area>()
  for run in runs {
    above = blocks.find_where(
      block => (block.left, block.right, block.bottom) == (run.left, run.right, run.top)
    )
    if above is some(index) { blocks[index].bottom = run.bottom } else { blocks.push(run) }
  }

  blocks
}

// The first block of a symbol.
fn outline(plan: Str, symbol: u8) -> Area? { stacked(runs_of(plan, symbol)).first() }
