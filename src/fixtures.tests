import ./font { Character }
import ./game { Game, Move }
import ./pages { Page }
import ./shop { Printer, Shop }

pub fn page_of(text: [Character]) -> Page { Page { title: "A Test", text } }

// A shop where the first few printers have opened these pages, and picked nothing yet.
pub fn shop_with(texts: [List<Character>]) -> Shop {
  var opened = Shop.new()
  for seat, text in texts { opened.open_page(Printer.all[seat], page_of(text)) }
  opened
}

// A game whose first pages have these texts. The printers have claimed the first three, and have
// then made these moves.
pub fn game_with(texts: [List<Character>], moves: [Move]) -> Game {
  var started = Game.new(texts.map(text => page_of(text)) + pages.manuscript)
  for _ in Printer.all { _ = started.play(:claim_page(0)) }
  for move in moves { _ = started.play(move) }
  started
}
