// The shop's whole supply of metal type.

// `cast` is how many pieces of the character exist, and `price` is what one sells for, in coins.
pub table Character | hanja: Str | cast: Size | price: Size {
  sky               | "天"       | 3          | 1
  river             | "江"       | 2          | 1
  pine              | "松"       | 2          | 1
  moon              | "月"       | 2          | 1
  bell              | "鐘"       | 1          | 2
  king              | "王"       | 1          | 2
}

pub fn Character.count_in(self, pieces: [Character]) -> Size {
  pieces.count(piece => piece == self)
}

pub fn every_piece() -> List<Character> {
  claim every character: Character { character.count_in(result) == character.cast }

  Character.all.flat_map(character => List.filled(character.cast, character))
}

expect every_piece().size == 11
expect Character.moon.count_in([:moon, :sky, :moon]) == 2
