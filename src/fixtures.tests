import random
import ./font { Character }
import ./game { Game, Move }
import ./pages { Page }
import ./rival
import ./shop { Printer, Shop }

pub fn page_of(text: [Character]) -> Page { Page { title: "A Test", text } }

// A shop where the first few printers have opened these pages, and picked nothing yet.
pub fn shop_with(texts: [List<Character>]) -> Shop {
  var opened = Shop.new()
  for seat, text in texts { opened.open_page(Printer.all[seat], page_of(text)) }
  opened
}

// A game whose first pages have these texts. The printers have claimed the first three, and have
// then made these moves.
pub fn game_with(texts: [List<Character>], moves: [Move]) -> Game {
  var started = Game.new(texts.map(text => page_of(text)) + pages.manuscript)
  for _ in Printer.all { _ = started.play(:claim_page(0)) }
  for move in moves { _ = started.play(move) }
  started
}

pub fn every_move() -> List<Move> {
  var moves: List<Move> = [:wait, :claim_page(0), :claim_page(1), :claim_page(2)]
  for at in 0..3 { moves.push(:swap_page(at)) }
  for character in Character.all {
    moves.push(:pick(character))
    for seller in Printer.all { moves.push(:buy(character, seller)) }
  }

  moves
}

// Each of the player's turns in a whole game against the rivals: how it began, and a random move.
pub fn random_turns(seed: Int) -> List<(Game, Move)> {
  var played = Game.shuffled(seed), rng = random.stream(seed, 1), turns = List<(Game, Move)>()
  while not played.is_over() {
    if played.turn != :you {
      _ = rival.take_turn(edit played)
      continue
    }

    // The swap is usually held back, or it would nearly always be spent in the first turns.
    var legal = every_move().filter(each => played.refusal(each) is none)
    if rng.below(8) > 0 { legal.retain(each => each is not :swap_page(_)) }
    move = legal[rng.below(legal.size)]
    turns.push((played, move))
    _ = played.play(move)
  }

  turns
}

// A shop, a printer in it who has a page, and the piece that they pick next, if the case has one.
pub data Visit { shop: Shop, printer: Printer, pick: Character? }

// A walk through shops in which printers pick at random, and in no order, so that they often jam.
pub fn random_visits(seed: Int, count: Int) -> List<Visit> {
  var shop = Shop.new(), rng = random.new(seed), visits = List<Visit>()
  for _ in 0..count {
    printer = Printer.all[rng.below(3)]
    if not shop.has_page(printer) {
      shop.open_page(printer, pages.manuscript[rng.below(pages.manuscript.size)])
    }

    pick = rng.choice(Character.all.filter(c => shop.can_pick(printer, c)))
    visits.push(Visit { shop, printer, pick })
    if pick is some(character) { _ = shop.pick(printer, character) }
  }

  visits
}

// The lines that pass 80 columns. All that a game prints is ASCII, or a hanja, which takes two.
pub fn wide_lines(text: Str) -> List<Str> {
  text.lines().filter(line => line.char_list().sum(c => if Int(c) < 128 { 1 } else { 2 }) > 80)
}
