// The computer printers, who hoard as much as they can without jamming the shop.
import ./blocking
import ./font { Character }
import ./game { Game, Move, Outcome }
import ./pages { Page }
import ./shop { Printer, Sale, Shop, the_last_piece_finishes_a_page }

// Plays for the printer whose turn it is.
pub fn take_turn(edit game: Game) -> Outcome {
  proved require not game.is_over()

  // A rival never causes a jam when it has a safe pick or a safe purchase, or could have waited.
  claim succeeds
  claim if succeeds and result.effect() is some(:jammed(_)) {
    not blocking.has_safe_pick(old game.shop, old game.turn)
      and (old game).cannot_wait_again()
      and every sale: Sale { not (old game.shop).is_safe_purchase(old game.turn, sale) }
  }

  // It takes a safe pick whenever it has one.
  claim if succeeds and blocking.has_safe_pick(old game.shop, old game.turn) {
    result is :picked(character, :set | :printed(_))
      and (old game.shop).is_safe_pick(old game.turn, character)
  }

  // It buys only if that prints its page or it can't wait again, and never into a jam.
  claim if succeeds and result is :bought(_, effect) {
    effect is :printed(_) or (effect is :set and (old game).cannot_wait_again())
  }

  // It plays one turn, and only its own.
  claim game.turn == (old game.turn).next()
  claim Game.play.calls.size == 1

  move = choose_move(game)
  if move is :buy(character, some(seller)) {
    // A rival who could have waited buys only its last piece, and that prints the page.
    proof the_last_piece_finishes_a_page(game.shop, game.turn, Sale { character, seller })
  }

  game.play(move)
}

// A safe pick whenever there is one. Failing that, a safe purchase if it prints the page or the
// rival can't wait again. A pick that jams comes last, with no wait and no safe purchase left.
pub spec fn follows_the_rules(game: Game, move: Move) -> Bool {
  opaque
  shop = game.shop
  if blocking.has_safe_pick(shop, game.turn) {
    move is :pick(character) and shop.is_safe_pick(game.turn, character)
  } else if move is :buy(character, named) {
    named is some(seller)
      and shop.is_safe_purchase(game.turn, Sale { character, seller })
      and (game.cannot_wait_again() or shop.is_last_piece(game.turn, character))
  } else {
    (move is :pick(_)) == game.cannot_wait_again() and every sale: Sale {
      if game.cannot_wait_again() or shop.is_last_piece(game.turn, sale.character) {
        not shop.is_safe_purchase(game.turn, sale)
      }
    }
  }
}

pub fn choose_move(game: Game) -> Move {
  proved require not game.is_over()
  claim never panics
  claim game.refusal(result) is none
  claim follows_the_rules(game, result)

  shop = game.shop
  printer = game.turn
  if not shop.has_page(printer) {
    best = game.offers().find_max_by(page => appeal(shop, page))
    return :claim_page(best else panic("the manuscript outlasts the book"))
  }

  if blocking.has_safe_pick(shop, printer) {
    return :pick(tightest_safe_pick(shop, printer) else panic("there's a safe pick"))
  }

  if best_purchase(game) is some(sale) { return :buy(sale.character, sale.seller) }
  if not game.cannot_wait_again() { return :wait }

  forced = Character.all.first_where(character => shop.can_pick(printer, character))
  :pick(forced else panic("a printer who can't wait again has a pick"))
}

// A rival with no safe pick buys only to print its page or to escape a fine.
fn is_worth_buying(game: Game, sale: Sale) -> Bool {
  game.shop.is_safe_purchase(game.turn, sale)
    and (game.cannot_wait_again() or game.shop.is_last_piece(game.turn, sale.character))
}

// From the poorer seller, then from the one whose turn comes sooner, and then in the font's order.
fn best_purchase(game: Game) -> Sale? {
  claim if result is some(best) {
    is_worth_buying(game, best)
  } else {
    every sale: Sale { not is_worth_buying(game, sale) }
  }

  game.shop.sales(game.turn).filter(sale => is_worth_buying(game, sale)).min_by(sale => {
    comes_later = sale.seller != game.turn.next()
    (game.ledger.account(sale.seller).coins(), comes_later, Int(sale.character))
  })
}

// Coins per turn: one turn to claim the page, one for each piece, and a guess of two for each
// character that the case is short of.
fn appeal(shop: Shop, page: Page) -> F64 {
  shortages = Character.all.count(c => c.count_in(page.text) > shop.in_case(c))
  F64(page.pay()) / F64(1 + page.text.size + 2 * shortages)
}

// The safe pick that's in shortest supply. Of those, the one that leaves the others the fewest safe
// picks, and then the scarcest. If stalling the others came first, a player could keep all three
// printers jamming each other for ever. test/games_end.stet checks that this order rules that out.
fn tightest_safe_pick(shop: Shop, printer: Printer) -> Character? {
  claim (result is not none) == blocking.has_safe_pick(shop, printer)
  claim if result is some(character) { shop.is_safe_pick(printer, character) }

  blocking.safe_picks(shop, printer).min_by(character => {
    after = shop.with_piece_set(printer, character)
    (surplus(after, character), room_for_others(after, printer), after.in_case(character))
  })
}

// How many more of the character are in the case than the open pages need. It may be negative.
fn surplus(shop: Shop, character: Character) -> Int {
  shop.in_case(character) - Printer.all.sum(printer => shop.lacks(printer, character))
}

fn room_for_others(shop: Shop, printer: Printer) -> Int {
  Printer.all.filter(other => other != printer).sum(other => blocking.safe_picks(shop, other).size)
}
