// The contest: whose turn it is, what they may do, and what it earns or costs them.
import random
import ./blocking
import ./font { Character }
import ./ledger { Ledger }
import ./pages { Page }
import ./shop { Effect, OpenPage, Printer, Sale, Shop, is_settled }

part game_rules

pub const book_pages = 12
const pages_on_offer = 3

// The last page to be taken still comes from a full offer, with two others open, one given up in a
// swap and the book one page short.
const pages_needed = book_pages - 1 + 2 + 1 + pages_on_offer

// `claim_page` and `swap_page` hold a position among the offers, counted from 0. `buy` may leave
// out the seller if only one has the character for sale.
pub type Move = claim_page(Int) | pick(Character) | buy(Character, Printer?) | swap_page(Int) | wait

pub type Refusal =
  | has_page
  | has_no_page
  | not_on_offer
  | not_needed(Character)
  | not_in_case(Character)
  | cannot_wait_again
  | has_bought
  | enough_in_case(Character)
  | own_page
  | not_held(Character, Printer)
  | not_for_sale(Character)
  | two_sellers(Character)
  | has_swapped
  | not_the_player

pub type Outcome =
  | claimed(Page)
  | picked(Character, Effect)
  | bought(Sale, Effect)
  | swapped(Page, Effect)
  | waited

// What came of the type that the printer took or moved over, if their move was of that kind.
pub spec fn Outcome.effect(self) -> Effect? {
  match self {
    :picked(_, effect) | :bought(_, effect) | :swapped(_, effect) => effect
    :claimed(_) | :waited => none
  }
}

// `has_passed` says who waited on their last turn although they could have picked.
pub type Game {
  pub readonly shop: Shop,
  pub readonly ledger: Ledger,
  pub readonly turn: Printer = :you,
  unclaimed: List<Page>,
  has_passed: [Bool; 3] = [false; 3],
  has_swapped: Bool = false,
}
  // No turn begins in a jammed shop, or with a finished page that hasn't been printed.
  claim @shop.some_order_works()
  claim every printer: Printer { @shop.has_page(printer) == @shop.needs_type(printer) }

  // No page is printed once the book is finished.
  claim every printer: Printer { @ledger.account(printer).pages >= 0 }
  claim pages_credited(@ledger) <= book_pages

  // The manuscript outlasts the book.
  claim @unclaimed.size + pages_open(@shop) + pages_credited(@ledger)
    >= pages_needed - (if @has_swapped { 1 } else { 0 })

spec fn pages_open(shop: Shop) -> Int { Printer.all.count(printer => shop.has_page(printer)) }

spec fn pages_credited(ledger: Ledger) -> Int {
  ledger.account(:you).pages + ledger.account(:seokchan).pages + ledger.account(:daldam).pages
}

// Starts a game whose pages go on offer in this order.
pub fn Game.new(take unclaimed: List<Page>) -> Game {
  require unclaimed.size >= pages_needed
  claim result.turn == :you and result.unclaimed == old unclaimed
  claim result.has_passed == [false; 3] and not result.has_swapped
  claim every printer: Printer {
    not result.shop.has_page(printer) and result.ledger.account(printer) == ledger.Account {}
  }

  Game { shop: Shop.new(), ledger: Ledger.new(), unclaimed }
}

pub fn Game.shuffled(seed: Int) -> Game {
  claim is_permutation(result.unclaimed, pages.manuscript)

  var unclaimed = pages.manuscript, rng = random.new(seed)
  rng.shuffle(edit unclaimed)
  Game.new(unclaimed)
}

pub fn Game.offers(self) -> [Page] {
  // A printer who needs a page, or may swap theirs, always has the next three to choose from.
  claim if not @is_over() and (not @shop.has_page(@turn) or not @has_swapped) {
    result == @unclaimed[..3]
  }

  @unclaimed.first_items(pages_on_offer)
}

pub fn Game.is_over(self) -> Bool {
  claim never panics
  claim result == (pages_credited(@ledger) == 12)

  @ledger.pages_printed() >= book_pages
}

pub fn Game.has_pick(self) -> Bool { @shop.has_pick(@turn) }

// Whether the printer has to pick, buy or swap, since a wait would be their second pass running.
pub fn Game.cannot_wait_again(self) -> Bool {
  claim result == (@has_passed[Int(@turn)] and any c: Character { @shop.can_pick(@turn, c) })

  @has_passed[Int(@turn)] and @has_pick()
}

pub fn Game.refusal(self, move: Move) -> Refusal? {
  // These moves are allowed, and no others. A move is allowed even if it would jam.
  claim (result is none) == match move {
    :claim_page(at) => not @shop.has_page(@turn) and 0 <= at < @offers().size
    :pick(c) => @shop.lacks(@turn, c) > 0 and @shop.in_case(c) > 0
    :buy(character, some(seller)) => @shop.can_buy(@turn, Sale { character, seller })
    :buy(character, none) => @shop.can_buy(@turn, Sale { character, seller: @turn.next() })
      != @shop.can_buy(@turn, Sale { character, seller: @turn.next().next() })
    :swap_page(at) =>
      @turn == :you and @shop.has_page(:you) and not @has_swapped and 0 <= at < @offers().size
    :wait => @shop.has_page(@turn) and not @cannot_wait_again()
  }

  has_page = @shop.has_page(@turn)
  match move {
    :claim_page(_) if has_page => :has_page
    :pick(_) | :buy(_, _) | :wait if not has_page => :has_no_page
    :swap_page(_) if @refusal_to_swap() is some(reason) => reason
    :claim_page(at) | :swap_page(at) => if 0 <= at < @offers().size { none } else { :not_on_offer }
    :pick(character) | :buy(character, _) if @shop.lacks(@turn, character) == 0 =>
      :not_needed(character)
    :pick(character) => if @shop.in_case(character) > 0 { none } else { :not_in_case(character) }
    :buy(character, named) => @refusal_to_sell(character, named)
    :wait => if @cannot_wait_again() { :cannot_wait_again } else { none }
  }
}

// Why the printer can't swap, whichever offer they choose.
pub fn Game.refusal_to_swap(self) -> Refusal? {
  if not @shop.has_page(@turn) { return :has_no_page }
  if @turn != :you { return :not_the_player }
  if @has_swapped { :has_swapped } else { none }
}

fn Game.refusal_to_sell(self, character: Character, named: Printer?) -> Refusal? {
  if @shop.has_bought(@turn) { return :has_bought }
  if @shop.lacks(@turn, character) <= @shop.in_case(character) { return :enough_in_case(character) }

  seller = sale_to(@shop, @turn, character, named).seller
  if seller == @turn { return :own_page }
  if named is not none and @shop.held(seller, character) == 0 {
    return :not_held(character, seller)
  }

  if @shop.for_sale(seller, character) == 0 { return :not_for_sale(character) }

  both_sell = [@turn.next(), @turn.next().next()].all(other => @shop.for_sale(other, character) > 0)
  if named is none and both_sell { :two_sellers(character) } else { none }
}

// If no seller is named, it's whichever of the other two has the character for sale.
fn sale_to(shop: Shop, buyer: Printer, character: Character, named: Printer?) -> Sale {
  claim result.character == character and (named is none or named == result.seller)
  claim if named is none
      and (shop.can_buy(buyer, Sale { character, seller: buyer.next() })
        or shop.can_buy(buyer, Sale { character, seller: buyer.next().next() })) {
    shop.can_buy(buyer, result)
  }

  next = buyer.next()
  seller = named else if shop.for_sale(next, character) > 0 { next } else { next.next() }
  Sale { character, seller }
}

// Takes a turn, or fails with a Refusal.
pub fn Game.play(edit self, move: Move) -> Outcome {
  proved require not @is_over()
  claim fails == ((old self).refusal(move) is not none)
  claim if fails { self == old self }

  // game_rules.stet spells these out.
  claim if succeeds { keeps_turn_rules(old self, move, result, self) }
  claim if succeeds { keeps_page_rules(old self, move, result, self) }
  claim if succeeds { keeps_pick_rules(old self, move, result, self) }
  claim if succeeds { keeps_purchase_rules(old self, move, result, self) }
  claim if succeeds { keeps_swap_rules(old self, move, result, self) }
  claim if succeeds { keeps_print_and_jam_rules(old self, move, result, self) }
  claim if succeeds { blames_the_blockers(old self, self) }
  claim if succeeds { leaves_the_others_alone(old self, result, self) }

  if @refusal(move) is some(reason) { fail reason }
  printer = @turn
  @ledger.record_blocked(printer, blocking.blockers(@shop, printer))
  @has_passed[Int(printer)] = move is :wait and @has_pick()
  @turn = printer.next()

  match move {
    :wait => :waited
    :claim_page(at) => {
      page = @unclaimed.remove(at)
      @shop.open_page(printer, page)
      :claimed(page)
    }
    :pick(character) => {
      effect = @shop.pick(printer, character)
      @ledger.record_effect(printer, effect)
      :picked(character, effect)
    }
    :buy(character, named) => {
      sale = sale_to(@shop, printer, character, named)
      effect = @shop.buy(printer, sale)
      @ledger.record_sale(printer, sale)
      @ledger.record_effect(printer, effect)
      :bought(sale, effect)
    }
    :swap_page(at) => {
      page = @unclaimed.remove(at)
      @has_swapped = true
      effect = @shop.swap_page(printer, page)
      @ledger.record_effect(printer, effect)
      :swapped(page, effect)
    }
  }
}

// The shop is never left stuck, and no blocked turn goes unblamed.
pub proof fn no_game_is_stuck(game: Game) {
  claim if any printer: Printer { game.shop.has_page(printer) } {
    blocking.has_safe_pick(game.shop, :you)
      or blocking.has_safe_pick(game.shop, :seokchan)
      or blocking.has_safe_pick(game.shop, :daldam)
  }

  claim if game.shop.has_page(game.turn) and not blocking.has_safe_pick(game.shop, game.turn) {
    any holder: Printer { blocking.blockers(game.shop, game.turn).has(holder) }
  }

  if any printer: Printer { game.shop.has_page(printer) } { blocking.somebody_can_go_on(game.shop) }
  if game.shop.has_page(game.turn) { blocking.somebody_is_to_blame(game.shop, game.turn) }
}

// The rule about waiting as a printer meets it, whatever record the game keeps of passes: after any
// round of three moves, they're refused a wait only for waiting twice running with a piece to pick.
pub fn only_a_second_wait_is_refused(take game: Game, round: [Move; 3]) -> Bool {
  claim succeeds and result

  passed = round[0] is :wait and game.has_pick()
  for move in round {
    if game.is_over() or game.refusal(move) is not none { return true }
    _ = game.play(move)
  }

  (game.refusal(:wait) == :cannot_wait_again) == (passed and game.has_pick())
}
