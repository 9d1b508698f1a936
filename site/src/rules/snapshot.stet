// One moment of an attempt, as it's saved. Her pull isn't saved, since it's the sum of the rest.
import json { Json }
import ./arms { Arms }
import ./body { Body }
import ./game { Game, Landing, Move, Rescue }
import ./hall { Hall }
import ./loose { Loose }
import ./pieces { Piece }

// Most pieces lie still, so one that has is saved as its position in the snapshot before.
type Whereabouts = as_before(Int) | moved(Loose)
Whereabouts is Json { tag = :untagged }

// `move` is the one that she made next, if she has made one.
pub type Snapshot {
  ticks: Int,
  bumps: Int = 0,
  wren: Body,
  is_flipped: Bool = false,
  held: List<Piece> = [],
  loose: List<Whereabouts>,
  landing: Landing? = none,
  register: List<Rescue> = [],
  pub readonly move: Move? = none,
}

pub Snapshot is Json {
  is_saved = true
  omits_defaults = true
}

// `before` is what was loose in the snapshot before.
pub fn Snapshot.of(game: Game, before: [Loose], move: Move?) -> Snapshot {
  Snapshot {
    ticks: game.ticks,
    bumps: game.bumps,
    wren: game.wren,
    is_flipped: game.arms.own < 0,
    held: game.arms.held,
    loose: game.loose.map(one => whereabouts(one, before)),
    landing: game.landing,
    register: game.register,
    move,
  }
}

fn whereabouts(one: Loose, before: [Loose]) -> Whereabouts {
  if before.find(one) is some(index) { :as_before(index) } else { :moved(one) }
}

spec fn Snapshot.is_of(self, game: Game, before: [Loose]) -> Bool {
  (@ticks, @bumps, @wren, @landing) == (game.ticks, game.bumps, game.wren, game.landing)
    and @is_flipped == (game.arms.own < 0)
    and @held == game.arms.held
    and @register == game.register
    and @loose.size == game.loose.size
    and every index, saved in @loose { saved.stands_for(game.loose[index], before) }
}

spec fn Whereabouts.stands_for(self, one: Loose, before: [Loose]) -> Bool {
  match self {
    :as_before(index) => before.get(index) == one
    :moved(other) => other == one
  }
}

pub fn Snapshot.game(self, hall: Frozen<Hall>, before: [Loose]) -> Game? {
  claim if result is some(game) { game.hall == hall and @is_of(game, before) }

  var arms = Arms(), loose = List<Loose>()
  if @is_flipped { arms.flip() }
  for piece in @held {
    if arms.is_full() { return none }
    arms.add(piece)
  }

  for saved in @loose {
    loose.push(match saved {
      :as_before(index) => try before.get(index)
      :moved(one) => one
    })
  }

  Game.restore(hall, @wren, arms, loose, @landing, @register, @bumps, @ticks)
}

// A snapshot never comes back as anything but the game that it was taken of.
pub proof fn comes_back_exactly(game: Game, before: [Loose], move: Move?) {
  claim if Snapshot.of(game, before, move).game(game.hall, before) is some(back) { back == game }
}
