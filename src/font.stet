// The shop's whole supply of metal type.

// `cast` is how many pieces of the character exist, and `price` is what one sells for, in coins.
pub table Character | hanja: Str | cast: Size | price: Size {
  sky               | "天"       | 3          | 1
  river             | "江"       | 2          | 1
  pine              | "松"       | 2          | 1
  moon              | "月"       | 2          | 1
  bell              | "鐘"       | 1          | 2
  king              | "王"       | 1          | 2
}

pub fn Character.count_in(self, pieces: [Character]) -> Size {
  pieces.count(piece => piece == self)
}

// This many pieces of each character, in the font's order.
pub fn pieces_by(count: fn(Character) -> Size) -> List<Character> {
  claim every character: Character { character.count_in(result) == count(character) }

  var pieces = List<Character>()
  for at, character in Character.all {
    invariant every c: Character {
      c.count_in(pieces) == (if Int(c) < at { count(c) } else { 0 })
    }

    pieces.grow_by(count(character), character)
  }

  pieces
}

pub fn every_piece() -> List<Character> {
  claim every character: Character { character.count_in(result) == character.cast }

  pieces_by(character => character.cast)
}

expect every_piece().size == 11
expect Character.moon.count_in([:moon, :sky, :moon]) == 2
