// Reads a hall from its plan, which has a character for each tile.
//
//     #  a wall        @  Wren         A to Z  a pupil      a to z  that pupil's desk
//     .  air           ~  a breeze     a thing's symbol     a gate's symbol, from `latches`
import ./body { Body }
import ./hall { Desk, Hall, Stored, Stranded }
import ./parts
import ./pieces { Pupil, Thing }
import ./room { Area, Gate, Latch, Room, tile }

pub type PlanError = no_start | no_desk(Pupil) | no_gate(u8) | unknown(u8) | drawn_twice(u8)

pub fn read_hall(plan: Str, latches: [(u8, Latch)] = []) -> Hall {
  if plan.bytes.first_where(symbol => not is_known(symbol, latches)) is some(stray) {
    fail PlanError.unknown(stray)
  }

  var pupils = List<Stranded>(), desks = List<Desk>(), things = List<Stored>()
  for index, pupil in Pupil.all {
    spot = outline(plan, u8('A' + index)) else continue
    desk = outline(plan, u8('a' + index)) else fail PlanError.no_desk(pupil)
    pupils.push(Stranded { pupil, body: hanging_in(spot) })
    desks.push(Desk { owner: pupil, area: desk })
  }

  for thing in Thing.all {
    for spot in tiles_of(plan, thing.symbol) {
      things.push(Stored {
        thing,
        body: if thing.weight < 0 { hanging_in(spot) } else { standing_in(spot) },
      })
    }
  }

  start = outline(plan, '@') else fail PlanError.no_start
  Hall(read_room(plan, latches), standing_in(start), pupils, things, desks)
}

fn is_known(symbol: u8, latches: [(u8, Latch)]) -> Bool {
  symbol is '#' | '.' | ' ' | '@' | '~' | '\n' | 'A'..='Z' | 'a'..='z'
    or Thing.all.any(thing => thing.symbol == symbol)
    or is_gate(symbol, latches)
}

fn is_gate(symbol: u8, latches: [(u8, Latch)]) -> Bool {
  latches.any(((latched, _)) => latched == symbol)
}

fn read_room(plan: Str, latches: [(u8, Latch)]) -> Room {
  var gates = List<Gate>()
  for (symbol, latch) in latches {
    blocks = blocks_of(plan, symbol)
    if blocks.is_empty() { fail PlanError.no_gate(symbol) }
    for area in blocks { gates.push(Gate { area, latch }) }
  }

  open = tiles_where(plan, symbol => symbol != '#' and not is_gate(symbol, latches))
  Room {
    walls: blocks_of(plan, '#'),
    gates,
    breezes: blocks_of(plan, '~'),
    parts: parts.divide(stacked(runs_of(open))),
  }
}

fn standing_in(spot: Area) -> Body {
  Body { x: spot.left + (tile - body.width) / 2, y: spot.bottom - body.height, footing: :floor }
}

fn hanging_in(spot: Area) -> Body { Body { ..standing_in(spot), y: spot.top, footing: :ceiling } }

fn tiles_of(plan: Str, symbol: u8) -> List<Area> { tiles_where(plan, found => found == symbol) }

// Each tile whose symbol is wanted, from the top left.
fn tiles_where(plan: Str, is_wanted: fn(u8) -> Bool) -> List<Area> {
  var tiles = List<Area>()
  for row, line in plan.lines() {
    for column, found in line.bytes {
      if is_wanted(found) { tiles.push(Area.of_tiles(column, row)) }
    }
  }

  tiles
}

// Each unbroken row of these tiles.
fn runs_of(tiles: [Area]) -> List<Area> {
  var runs = List<Area>()
  for spot in tiles {
    if runs.last() is some(run) and (run.top, run.right) == (spot.top, spot.left) {
      runs[runs.size - 1].right = spot.right
    } else {
      runs.push(spot)
    }
  }

  runs
}

// Joins runs that lie exactly under one another, so that there are fewer to collide with.
fn stacked(runs: [Area]) -> List<Area> {
  var blocks = List<Area>()
  for run in runs {
    above = blocks.find_where(
      block => (block.left, block.right, block.bottom) == (run.left, run.right, run.top)
    )
    if above is some(index) { blocks[index].bottom = run.bottom } else { blocks.push(run) }
  }

  blocks
}

fn blocks_of(plan: Str, symbol: u8) -> List<Area> { stacked(runs_of(tiles_of(plan, symbol))) }

// The only block of a symbol.
fn outline(plan: Str, symbol: u8) -> Area? {
  blocks = blocks_of(plan, symbol)
  if blocks.size > 1 { fail PlanError.drawn_twice(symbol) }
  blocks.first()
}
