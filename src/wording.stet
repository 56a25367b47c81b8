// The words for printers, pieces and coins, which the tables and the sentences share.
import ./font { Character }
import ./shop { Printer, Sale }

pub table name(printer: Printer) -> Str {
  :you      => "You"
  :seokchan => "Seokchan"
  :daldam   => "Daldam"
}

// The same, as the object of a sentence.
pub fn whom(printer: Printer) -> Str {
  if printer == :you { "you" } else { name(printer) }
}

// "You pick" or "Daldam picks".
pub fn does(printer: Printer, verb: Str) -> Text {
  if printer == :you { "You {verb}" } else { "{name(printer)} {verb}s" }
}

// The pieces' labels, from the commonest character to the rarest.
pub fn labels(pieces: [Character]) -> Text {
  if pieces.is_empty() { return "-" }
  pieces.sorted_by(piece => Int(piece)).map(piece => piece.name).join(" ")
}

// "river and bell".
pub fn character_list(characters: [Character]) -> Text {
  characters.map(character => character.name).join(" and ")
}

pub fn coins(amount: Int) -> Text { amount.with_noun("coin", "coins") }

// "river from Seokchan for 1 coin".
pub fn terms(sale: Sale) -> Text {
  "{sale.character.name} from {whom(sale.seller)} for {coins(sale.character.price)}"
}
