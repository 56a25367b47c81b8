// The rules that `Game.play` is proved to keep, by subject. Each compares the game before a move
// with the game after it. Which moves are allowed is claimed by `Game.refusal`.
part of game

spec fn keeps_turn_rules(before: Game, move: Move, outcome: Outcome, after: Game) -> Bool {
  turn_passes_on =
    (before.turn, after.turn) is (:you, :seokchan) | (:seokchan, :daldam) | (:daldam, :you)
  wait_moves_nothing = move is not :wait or (outcome is :waited and after.shop == before.shop)

  // Waiting with a piece to pick uses up the printer's pass, and any other turn gives it back.
  pass_is_recorded = after.has_passed[Int(before.turn)] == (move is :wait and before.has_pick())

  turn_passes_on and wait_moves_nothing and pass_is_recorded
}

spec fn keeps_page_rules(before: Game, move: Move, outcome: Outcome, after: Game) -> Bool {
  claim_takes_the_offer = if move is :claim_page(at) {
    chosen = before.offers()[at]
    outcome == :claimed(chosen) and after.shop.bench(before.turn) == OpenPage { page: chosen }
  }

  only_that_offer_leaves = if move is :claim_page(at) | :swap_page(at) {
    after.unclaimed == before.unclaimed[..at] + before.unclaimed[at + 1..]
  } else {
    after.unclaimed == before.unclaimed
  }

  // The page that the printer had, or has just swapped for, is the only one that they can print.
  // Until then it stays on their bench, even through a jam.
  stays_until_printed = if outcome.effect() is some(:printed(page)) {
    page == page_worked_on(before, outcome)
  } else {
    move is :claim_page(_) or after.shop.bench(before.turn)?.page == page_worked_on(before, outcome)
  }

  // No page ever comes into play, and the one that's given up in a swap goes out of it.
  none_comes_back = every page: Page {
    is_given_up = move is :swap_page(_) and before.shop.bench(:you)?.page == page
    copies_in_play(after, page) <= copies_in_play(before, page) - (if is_given_up { 1 } else { 0 })
  }

  claim_takes_the_offer and only_that_offer_leaves and stays_until_printed and none_comes_back
}

// A pick sets just that piece, and the page then prints or jams as `is_settled` says.
spec fn keeps_pick_rules(before: Game, move: Move, outcome: Outcome, after: Game) -> Bool {
  :pick(character) = move else return true
  outcome is :picked(picked, effect)
    and picked == character
    and is_settled(
      before.shop.with_piece_set(before.turn, character),
      after.shop,
      before.turn,
      effect,
    )
}

spec fn keeps_purchase_rules(before: Game, move: Move, outcome: Outcome, after: Game) -> Bool {
  buyer = before.turn

  // The piece comes from the seller who was named, or else from the only one.
  buys_what_was_asked = if move is :buy(character, named) {
    outcome is :bought(sale, effect)
      and sale.character == character
      and (named is none or named == sale.seller)
      and before.shop.can_buy(buyer, sale)
      and is_settled(before.shop.with_piece_sold(buyer, sale), after.shop, buyer, effect)
  }

  // The buyer pays the seller 1 coin, or 2 for king or bell, jam or no jam. Nothing else is trade.
  pays_the_price = every printer: Printer {
    gain = after.ledger.account(printer).trade - before.ledger.account(printer).trade
    if outcome is :bought(sale, _) and (printer == buyer or printer == sale.seller) {
      price = if sale.character is :king | :bell { 2 } else { 1 }
      gain == (if printer == sale.seller { price } else { -price })
    } else {
      gain == 0
    }
  }

  // Only buying uses a printer's purchase, and only printing the page gives it back.
  once_for_each_page = every printer: Printer {
    buys = printer == buyer and move is :buy(_, _)
    after.shop.has_bought(printer)
      == (after.shop.has_page(printer) and (buys or before.shop.has_bought(printer)))
  }

  nobody_takes_a_bought_piece = every other: Printer {
    if other != before.turn and before.shop.purchase(other) is :held(c) {
      after.shop.purchase(other) == :held(c) and after.shop.held(other, c) > 0
    }
  }

  buys_what_was_asked and pays_the_price and once_for_each_page and nobody_takes_a_bought_piece
}

spec fn keeps_swap_rules(before: Game, move: Move, outcome: Outcome, after: Game) -> Bool {
  // Only swapping uses the swap, and nothing gives it back.
  once_in_a_game = after.has_swapped == (before.has_swapped or move is :swap_page(_))

  // It's the player's move, so `leaves_the_others_alone` covers both rivals.
  moves_the_player_to_the_offer = if move is :swap_page(at) {
    before.turn == :you
      and outcome is :swapped(page, effect)
      and page == before.offers()[at]
      and is_settled(
        before.shop.with_page_swapped(before.turn, page),
        after.shop,
        before.turn,
        effect,
      )
  }

  once_in_a_game and moves_the_player_to_the_offer
}

spec fn keeps_print_and_jam_rules(before: Game, move: Move, outcome: Outcome, after: Game) -> Bool {
  printer = before.turn
  jams = outcome.effect() is some(:jammed(_))
  prints = outcome.effect() is some(:printed(_))

  jams_just_if_unsafe = jams
    == ((move is :pick(character) and not before.shop.is_safe_pick(printer, character))
      or (outcome is :bought(sale, _) and not before.shop.is_safe_purchase(printer, sale))
      or (outcome is :swapped(page, _)
        and not before.shop.with_page_swapped(printer, page).some_order_works()))

  // A printer gives back all of their type if they print or jam, and otherwise only what a swap
  // has no place for.
  returns_type = every c: Character {
    held = before.shop.held(printer, c)
    if prints or jams {
      after.shop.held(printer, c) == 0
    } else if outcome is :swapped(page, _) {
      after.shop.held(printer, c) == min(held, c.count_in(page.text))
    } else {
      after.shop.held(printer, c) >= held
    }
  }

  // A printer is paid for printing and fined for jamming, and for nothing else.
  had = before.ledger.account(printer)
  has = after.ledger.account(printer)
  pay = if outcome.effect() is some(:printed(page)) { page.pay() } else { 0 }
  pays_and_fines = has.pages == had.pages + (if prints { 1 } else { 0 })
    and has.earned == had.earned + pay
    and has.jams == had.jams + (if jams { 1 } else { 0 })

  jams_just_if_unsafe and returns_type and pays_and_fines
}

// The turn counts once against each printer who was blocking it, and against nobody else.
spec fn blames_the_blockers(before: Game, after: Game) -> Bool {
  blamed = blocking.blockers(before.shop, before.turn)
  every holder: Printer {
    after.ledger.times_blocked(holder, before.turn)
      == before.ledger.times_blocked(holder, before.turn) + (if blamed.has(holder) { 1 } else { 0 })
  }
}

// A turn changes nobody else's page, pieces, coins or pass, apart from a seller's pieces and trade.
spec fn leaves_the_others_alone(before: Game, outcome: Outcome, after: Game) -> Bool {
  every other: Printer {
    had = before.ledger.account(other)
    has = after.ledger.account(other)
    keeps_their_things = if outcome is :bought(sale, _) and sale.seller == other {
      has == ledger.Account { ..had, trade: has.trade }
        and after.shop.bench(other)?.page == before.shop.bench(other)?.page
    } else {
      has == had and after.shop.bench(other) == before.shop.bench(other)
    }

    other == before.turn
      or (keeps_their_things and after.has_passed[Int(other)] == before.has_passed[Int(other)])
  }
}

// The page that a turn's type went into: the new one after a swap, and else the one on the bench.
spec fn page_worked_on(before: Game, outcome: Outcome) -> Page? {
  if outcome is :swapped(page, _) { page } else { before.shop.bench(before.turn)?.page }
}

// How many copies of the page are on a bench, on offer or still to come.
spec fn copies_in_play(game: Game, page: Page) -> Int {
  game.unclaimed.count(each => each == page)
    + Printer.all.count(printer => game.shop.bench(printer)?.page == page)
}
