// Everyone and everything that Wren can hold. A positive weight pulls down, and a negative one up.

pub type Weight = Int where -12 <= it <= 12

// The class has a pupil for each letter of the alphabet, which stands for them on a hall's plan.
pub table Pupil | label: Str | weight: Weight {
  ada           | "Ada"      | -2
  bo            | "Bo"       | -3
  cleo          | "Cleo"     | -2
  dev           | "Dev"      | -1
  effie         | "Effie"    | -1
  finn          | "Finn"     | -1
  greta         | "Greta"    | -4
  hugo          | "Hugo"     | -5
  imani         | "Imani"    | -6
  jun           | "Jun"      | -6
  kofi          | "Kofi"     | -5
  lola          | "Lola"     | -3
  magnus        | "Magnus"   | -9
  nia           | "Nia"      | -1
  otto          | "Otto"     | -2
  priya         | "Priya"    | -2
  quinn         | "Quinn"    | -2
  rosa          | "Rosa"     | -3
  sami          | "Sami"     | -4
  tariq         | "Tariq"    | -2
  uma           | "Uma"      | -3
  vera          | "Vera"     | -2
  wilf          | "Wilf"     | -8
  xia           | "Xia"      | -1
  yusuf         | "Yusuf"    | -6
  zelda         | "Zelda"    | -11
}

// `symbol` stands for the thing on a hall's plan.
pub table Thing | label: Str   | weight: Weight | symbol: u8 {
  apple         | "apple"      | 1              | '1'
  dictionary    | "dictionary" | 2              | '2'
  cat           | "cat"        | 3              | '3'
  flour         | "flour"      | 4              | '4'
  cauldron      | "cauldron"   | 5              | '5'
  dumbbell      | "dumbbell"   | 6              | '6'
  bell          | "bell"       | 7              | '7'
  anvil         | "anvil"      | 8              | '8'
  balloon       | "balloon"    | -1             | '!'
  cloud         | "cloud"      | -2             | '%'
  lantern       | "lantern"    | -3             | '*'
}

pub type Piece = pupil(Pupil) | thing(Thing)

pub fn Piece.weight(self) -> Weight {
  match self {
    :pupil(pupil) => pupil.weight
    :thing(thing) => thing.weight
  }
}

pub fn Piece.is_pupil(self) -> Bool { self is :pupil(_) }

pub fn Piece.label(self) -> Text {
  match self {
    :pupil(pupil) => pupil.label
    :thing(thing) => thing.label
  }
}

// Whether they have the same number of each piece, in any order.
pub fn are_the_same_pieces(found: [Piece], wanted: [Piece]) -> Bool {
  claim result == every piece: Piece { found.count_of(piece) == wanted.count_of(piece) }

  var missing: List<Piece> = wanted
  for index, one in found {
    invariant every piece: Piece {
      found[..index].count_of(piece) + missing.count_of(piece) == wanted.count_of(piece)
    }

    _ = missing.remove(missing.find(one) else return false)
  }

  missing.is_empty()
}

// Nobody comes down without help.
claim every pupil: Pupil { pupil.weight < 0 }
