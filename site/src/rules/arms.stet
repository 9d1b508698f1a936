// What Wren holds, and the pull that it adds up to.
import ./pieces { Piece }

pub const own_weight = 4
pub const most_held = 3

pub type Arms { pub readonly own: Int, pub readonly held: List<Piece>, pub readonly pull: Int }
  // Her pull is always the exact sum of the weights that she holds, including her own.
  claim @pull == @own + @held.sum(piece => piece.weight())
  claim @own == own_weight or @own == -own_weight
  claim @held.size <= most_held

pub fn Arms.new() -> Arms {
  claim result.held.is_empty() and result.pull == own_weight

  Arms { own: own_weight, held: [], pull: own_weight }
}

pub fn Arms.is_full(self) -> Bool { @held.size == most_held }

pub fn Arms.has_pupil(self) -> Bool { @held.any(piece => piece.is_pupil()) }

// Only her own weight turns over. Whatever she holds goes on pulling its own way.
pub fn Arms.flip(edit self) {
  claim @own == -(old @own) and @held == old @held

  @own = -@own
  @pull += 2 * @own
}

pub fn Arms.add(edit self, piece: Piece) {
  require not @is_full()
  claim @own == old @own and @held == old @held + [piece]

  @held.push(piece)
  @pull += piece.weight()
}

pub fn Arms.remove(edit self, slot: Int) -> Piece {
  require 0 <= slot < @held.size
  claim @own == old @own and result == (old @held)[slot]
  claim @held == (old @held)[..slot] + (old @held)[slot + 1..]

  piece = @held.remove(slot)
  @pull -= piece.weight()
  piece
}
