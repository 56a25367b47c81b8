// The contest: whose turn it is, what they may do, and what it earns or costs them.
import random
import ./blocking
import ./font { Character }
import ./ledger { Ledger }
import ./pages { Page }
import ./shop { Effect, OpenPage, Printer, Sale, Shop, is_settled }

pub const book_pages = 12
const pages_on_offer = 3

// The last page to be taken still comes from a full offer, with two others open, one given up in a
// swap and the book one page short.
const pages_needed = book_pages - 1 + 2 + 1 + pages_on_offer

// `claim_page` and `swap_page` hold a position among the offers, counted from 0. `buy` may leave
// out the seller if only one has the character for sale.
pub type Move = claim_page(Int) | pick(Character) | buy(Character, Printer?) | swap_page(Int) | wait

pub type Refusal =
  | has_page
  | has_no_page
  | not_on_offer
  | not_needed(Character)
  | not_in_case(Character)
  | cannot_wait_again
  | has_bought
  | enough_in_case(Character)
  | own_page
  | not_held(Character, Printer)
  | not_for_sale(Character)
  | two_sellers(Character)
  | has_swapped
  | not_the_player

pub type Outcome =
  | claimed(Page)
  | picked(Character, Effect)
  | bought(Sale, Effect)
  | swapped(Page, Effect)
  | waited

// What came of the type that the printer took or moved over, if their move was of that kind.
pub spec fn Outcome.effect(self) -> Effect? {
  match self {
    :picked(_, effect) | :bought(_, effect) | :swapped(_, effect) => effect
    :claimed(_) | :waited => none
  }
}

// `has_passed` says who waited on their last turn although they could have picked.
pub type Game {
  pub readonly shop: Shop,
  pub readonly ledger: Ledger,
  pub readonly turn: Printer = :you,
  unclaimed: List<Page>,
  has_passed: [Bool; 3] = [false; 3],
  has_swapped: Bool = false,
}
  // No turn begins in a jammed shop, or with a finished page that hasn't been printed.
  claim @shop.some_order_works()
  claim every printer: Printer { @shop.has_page(printer) == @shop.needs_type(printer) }

  // No page is printed once the book is finished.
  claim every printer: Printer { @ledger.account(printer).pages >= 0 }
  claim pages_credited(@ledger) <= book_pages

  // The manuscript outlasts the book.
  claim @unclaimed.size + pages_open(@shop) + pages_credited(@ledger)
    >= pages_needed - (if @has_swapped { 1 } else { 0 })

spec fn pages_open(shop: Shop) -> Int { Printer.all.count(printer => shop.has_page(printer)) }

spec fn pages_credited(ledger: Ledger) -> Int {
  ledger.account(:you).pages + ledger.account(:seokchan).pages + ledger.account(:daldam).pages
}

// How many copies of the page are on a bench, on offer or still to come.
spec fn copies_in_play(game: Game, page: Page) -> Int {
  game.unclaimed.count(each => each == page)
    + Printer.all.count(printer => game.shop.bench(printer)?.page == page)
}

// Starts a game whose pages go on offer in this order.
pub fn Game.new(take unclaimed: List<Page>) -> Game {
  require unclaimed.size >= pages_needed
  claim result.turn == :you and result.unclaimed == old unclaimed
  claim result.has_passed == [false; 3] and not result.has_swapped
  claim every printer: Printer {
    not result.shop.has_page(printer) and result.ledger.account(printer) == ledger.Account {}
  }

  Game { shop: Shop.new(), ledger: Ledger.new(), unclaimed }
}

pub fn Game.shuffled(seed: Int) -> Game {
  claim is_permutation(result.unclaimed, pages.manuscript)

  var unclaimed = pages.manuscript, rng = random.new(seed)
  rng.shuffle(edit unclaimed)
  Game.new(unclaimed)
}

pub fn Game.offers(self) -> [Page] {
  // A printer who needs a page, or may swap theirs, always has the next three to choose from.
  claim if not @is_over() and (not @shop.has_page(@turn) or not @has_swapped) {
    result == @unclaimed[..3]
  }

  @unclaimed.first_items(pages_on_offer)
}

pub fn Game.is_over(self) -> Bool {
  claim never panics
  claim result == (pages_credited(@ledger) == 12)

  @ledger.pages_printed() >= book_pages
}

// Whether the case has any piece, safe or not, for the printer whose turn it is.
pub fn Game.has_pick(self) -> Bool {
  claim result == any c: Character { @shop.lacks(@turn, c) > 0 and @shop.in_case(c) > 0 }

  Character.all.any(character => @shop.can_pick(@turn, character))
}

// Whether the printer has to pick, buy or swap, since a wait would be their second pass running.
pub fn Game.cannot_wait_again(self) -> Bool {
  claim result == (@has_passed[Int(@turn)] and any c: Character { @shop.can_pick(@turn, c) })

  @has_passed[Int(@turn)] and @has_pick()
}

// Whether the player has a page, and may still swap it.
pub fn Game.player_can_swap(self) -> Bool { @shop.has_page(:you) and not @has_swapped }

pub fn Game.refusal(self, move: Move) -> Refusal? {
  // These moves are allowed, and no others. A move is allowed even if it would jam.
  claim (result is none) == match move {
    :claim_page(at) => not @shop.has_page(@turn) and 0 <= at < @offers().size
    :pick(c) => @shop.lacks(@turn, c) > 0 and @shop.in_case(c) > 0
    :buy(character, some(seller)) => @shop.can_buy(@turn, Sale { character, seller })
    :buy(character, none) => @shop.can_buy(@turn, Sale { character, seller: @turn.next() })
      != @shop.can_buy(@turn, Sale { character, seller: @turn.next().next() })
    :swap_page(at) =>
      @turn == :you and @shop.has_page(:you) and not @has_swapped and 0 <= at < @offers().size
    :wait => @shop.has_page(@turn) and not @cannot_wait_again()
  }

  has_page = @shop.has_page(@turn)
  match move {
    :claim_page(_) if has_page => :has_page
    :pick(_) | :buy(_, _) | :swap_page(_) | :wait if not has_page => :has_no_page
    :swap_page(_) if @turn != :you => :not_the_player
    :swap_page(_) if @has_swapped => :has_swapped
    :claim_page(at) | :swap_page(at) => if 0 <= at < @offers().size { none } else { :not_on_offer }
    :pick(character) | :buy(character, _) if @shop.lacks(@turn, character) == 0 =>
      :not_needed(character)
    :pick(character) => if @shop.in_case(character) > 0 { none } else { :not_in_case(character) }
    :buy(character, named) => @refusal_to_sell(character, named)
    :wait => if @cannot_wait_again() { :cannot_wait_again } else { none }
  }
}

fn Game.refusal_to_sell(self, character: Character, named: Printer?) -> Refusal? {
  if @shop.has_bought(@turn) { return :has_bought }
  if @shop.lacks(@turn, character) <= @shop.in_case(character) { return :enough_in_case(character) }

  seller = sale_to(@shop, @turn, character, named).seller
  if seller == @turn { return :own_page }
  if named is not none and @shop.held(seller, character) == 0 {
    return :not_held(character, seller)
  }

  if @shop.for_sale(seller, character) == 0 { return :not_for_sale(character) }

  both_sell = [@turn.next(), @turn.next().next()].all(other => @shop.for_sale(other, character) > 0)
  if named is none and both_sell { :two_sellers(character) } else { none }
}

// If no seller is named, it's whichever of the other two has the character for sale.
fn sale_to(shop: Shop, buyer: Printer, character: Character, named: Printer?) -> Sale {
  claim result.character == character and (named is none or named == result.seller)
  claim if named is none
      and (shop.can_buy(buyer, Sale { character, seller: buyer.next() })
        or shop.can_buy(buyer, Sale { character, seller: buyer.next().next() })) {
    shop.can_buy(buyer, result)
  }

  next = buyer.next()
  seller = named else if shop.for_sale(next, character) > 0 { next } else { next.next() }
  Sale { character, seller }
}

// The page that a turn's type went into: the new one after a swap, and else the one on the bench.
spec fn page_worked_on(before: Game, outcome: Outcome) -> Page? {
  if outcome is :swapped(page, _) { page } else { before.shop.bench(before.turn)?.page }
}

// Takes a turn, or fails with a Refusal.
pub fn Game.play(edit self, move: Move) -> Outcome {
  proved require not @is_over()
  claim fails == ((old self).refusal(move) is not none)
  claim if fails { self == old self }

  // The player is followed by Seokchan, then Daldam, then the player again.
  claim if succeeds {
    (old @turn, @turn) is (:you, :seokchan) | (:seokchan, :daldam) | (:daldam, :you)
  }

  // The chosen offer goes to the printer's bench, and is the only page that leaves the manuscript.
  claim if succeeds {
    if move is :claim_page(at) {
      chosen = (old self).offers()[at]
      result == :claimed(chosen)
        and @shop.bench(old @turn) == OpenPage { page: chosen }
        and @unclaimed == (old @unclaimed)[..at] + (old @unclaimed)[at + 1..]
    } else if move is :swap_page(at) {
      result is :swapped(chosen, _)
        and chosen == (old self).offers()[at]
        and @unclaimed == (old @unclaimed)[..at] + (old @unclaimed)[at + 1..]
    } else {
      @unclaimed == old @unclaimed
    }
  }

  // No page ever comes into play, and the one that's given up in a swap goes out of it.
  claim if succeeds {
    every page: Page {
      is_given_up = move is :swap_page(_) and (old @shop).bench(:you)?.page == page
      copies_in_play(self, page)
        <= copies_in_play(old self, page) - (if is_given_up { 1 } else { 0 })
    }
  }

  // Only swapping uses the swap, and nothing gives it back.
  claim if succeeds { @has_swapped == (old @has_swapped or move is :swap_page(_)) }

  // Waiting with a piece to pick uses up the printer's pass, and any other turn gives it back.
  claim if succeeds {
    @has_passed[Int(old @turn)] == (move is :wait and (old self).has_pick())
  }

  // The only move that jams the shop is an unsafe pick, purchase or swap.
  claim if succeeds {
    (result.effect() is some(:jammed(_)))
      == ((move is :pick(character) and not (old @shop).is_safe_pick(old @turn, character))
        or (result is :bought(sale, _) and not (old @shop).is_safe_purchase(old @turn, sale))
        or (result is :swapped(page, _)
          and not (old @shop).with_page_swapped(old @turn, page).some_order_works()))
  }

  // A wait moves nothing. A pick sets just that piece, and prints the page if it was the last.
  claim if succeeds and move is :wait { result is :waited and @shop == old @shop }
  claim if succeeds and move is :pick(picked) {
    unsettled = (old @shop).with_piece_set(old @turn, picked)
    result is :picked(c, effect) and c == picked and is_settled(unsettled, @shop, old @turn, effect)
  }

  // A purchase does the same, with a piece from the seller who was named, or else the only one.
  claim if succeeds and move is :buy(character, named) {
    result is :bought(sale, effect)
      and sale.character == character
      and (named is none or named == sale.seller)
      and (old @shop).can_buy(old @turn, sale)
      and is_settled((old @shop).with_piece_sold(old @turn, sale), @shop, old @turn, effect)
  }

  // So does a swap, with the pieces that move over to the new page.
  claim if succeeds and move is :swap_page(_) {
    result is :swapped(page, effect)
      and is_settled((old @shop).with_page_swapped(old @turn, page), @shop, old @turn, effect)
  }

  // A swap changes no rival's page, pieces or coins.
  claim if move is :swap_page(_) {
    every rival: Printer {
      rival == :you
        or (@shop.bench(rival) == (old @shop).bench(rival)
          and @ledger.account(rival) == (old @ledger).account(rival))
    }
  }

  // The buyer pays the seller 1 coin, or 2 for king or bell, jam or no jam. Nothing else is trade.
  claim if succeeds {
    every printer: Printer {
      gain = @ledger.account(printer).trade - (old @ledger).account(printer).trade
      if result is :bought(sale, _) and (printer == old @turn or printer == sale.seller) {
        price = if sale.character is :king | :bell { 2 } else { 1 }
        gain == (if printer == sale.seller { price } else { -price })
      } else {
        gain == 0
      }
    }
  }

  // Only buying uses a printer's purchase, and only printing the page gives it back.
  claim if succeeds {
    every printer: Printer {
      buys = printer == old @turn and move is :buy(_, _)
      @shop.has_bought(printer)
        == (@shop.has_page(printer) and (buys or (old @shop).has_bought(printer)))
    }
  }

  // Nobody else can take a bought piece from its buyer.
  claim every other: Printer {
    if other != old @turn and (old @shop).purchase(other) is :held(c) {
      @shop.purchase(other) == :held(c) and @shop.held(other, c) > 0
    }
  }

  // A printer is paid for printing and fined for jamming, and for nothing else.
  claim if succeeds {
    before = (old @ledger).account(old @turn)
    after = @ledger.account(old @turn)
    after.pages == before.pages + (if result.effect() is some(:printed(_)) { 1 } else { 0 })
      and after.earned
        == before.earned + (if result.effect() is some(:printed(page)) { page.pay() } else { 0 })
      and after.jams == before.jams + (if result.effect() is some(:jammed(_)) { 1 } else { 0 })
  }

  // The page that's paid for is the one that the printer had claimed, or has just swapped for.
  claim if succeeds and result.effect() is some(:printed(page)) {
    page == page_worked_on(old self, result)
  }

  // A page stays on its bench until it's printed or swapped, even through a jam.
  claim if succeeds and move is not :claim_page(_) and result.effect() is not some(:printed(_)) {
    @shop.bench(old @turn)?.page == page_worked_on(old self, result)
  }

  // A printer gives back all of their type if they print or jam, and otherwise only what a swap
  // has no place for.
  claim if succeeds {
    every c: Character {
      if result.effect() is some(:printed(_) | :jammed(_)) {
        @shop.held(old @turn, c) == 0
      } else if result is :swapped(page, _) {
        @shop.held(old @turn, c) == min((old @shop).held(old @turn, c), c.count_in(page.text))
      } else {
        @shop.held(old @turn, c) >= (old @shop).held(old @turn, c)
      }
    }
  }

  // The turn counts once against each printer who was blocking it, and against nobody else.
  claim if succeeds {
    blamed = blocking.blockers(old @shop, old @turn)
    every holder: Printer {
      @ledger.times_blocked(holder, old @turn)
        == (old @ledger).times_blocked(holder, old @turn) + (if blamed.has(holder) { 1 } else { 0 })
    }
  }

  // Nobody loses a coin, a page or a pass on another printer's turn, and only a seller a piece.
  claim if succeeds {
    every other: Printer {
      before = (old @ledger).account(other)
      sells = result is :bought(sale, _) and sale.seller == other
      if other != old @turn {
        @ledger.account(other) == ledger.Account { ..before, trade: @ledger.account(other).trade }
          and @shop.bench(other)?.page == (old @shop).bench(other)?.page
          and (sells or @shop.bench(other) == (old @shop).bench(other))
          and @has_passed[Int(other)] == (old @has_passed)[Int(other)]
      }
    }
  }

  if @refusal(move) is some(reason) { fail reason }
  printer = @turn
  @ledger.record_blocked(printer, blocking.blockers(@shop, printer))
  @has_passed[Int(printer)] = move is :wait and @has_pick()
  @turn = printer.next()

  match move {
    :wait => :waited
    :claim_page(at) => {
      page = @unclaimed.remove(at)
      @shop.open_page(printer, page)
      :claimed(page)
    }
    :pick(character) => {
      effect = @shop.pick(printer, character)
      @ledger.record_effect(printer, effect)
      :picked(character, effect)
    }
    :buy(character, named) => {
      sale = sale_to(@shop, printer, character, named)
      effect = @shop.buy(printer, sale)
      @ledger.record_sale(printer, sale)
      @ledger.record_effect(printer, effect)
      :bought(sale, effect)
    }
    :swap_page(at) => {
      page = @unclaimed.remove(at)
      @has_swapped = true
      effect = @shop.swap_page(printer, page)
      @ledger.record_effect(printer, effect)
      :swapped(page, effect)
    }
  }
}

// The shop is never left stuck, and no blocked turn goes unblamed.
pub proof fn no_game_is_stuck(game: Game) {
  claim if any printer: Printer { game.shop.has_page(printer) } {
    blocking.has_safe_pick(game.shop, :you)
      or blocking.has_safe_pick(game.shop, :seokchan)
      or blocking.has_safe_pick(game.shop, :daldam)
  }

  claim if game.shop.has_page(game.turn) and not blocking.has_safe_pick(game.shop, game.turn) {
    any holder: Printer { blocking.blockers(game.shop, game.turn).has(holder) }
  }

  if any printer: Printer { game.shop.has_page(printer) } { blocking.somebody_can_go_on(game.shop) }
  if game.shop.has_page(game.turn) { blocking.somebody_is_to_blame(game.shop, game.turn) }
}

// The rule about waiting as a printer meets it, whatever record the game keeps of passes: after any
// round of three moves, they're refused a wait only for waiting twice running with a piece to pick.
pub fn only_a_second_wait_is_refused(take game: Game, round: [Move; 3]) -> Bool {
  claim succeeds and result

  passed = round[0] is :wait and game.has_pick()
  for move in round {
    if game.is_over() or game.refusal(move) is not none { return true }
    _ = game.play(move)
  }

  (game.refusal(:wait) == :cannot_wait_again) == (passed and game.has_pick())
}
