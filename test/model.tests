import random
import /src/game { Game, Move }
import /src/rival
import /src/shop { Printer }

fn move_of(real: Game, action: Action) -> Move {
  match action {
    :wait => :wait
    :pick(c) => :pick(Character.all[c])
    :buy(c, seller) => :buy(Character.all[c], Printer.all[seller])
    :swap_page(text) => {
      at = real.offers().find_where(page => counts_of(page.text) == text)
      :swap_page(at else panic("the model swaps only for an offer"))
    }
  }
}

// Lists what the model allows, and checks that the game allows the same.
fn legal_actions(real: Game, market: Market) -> List<Action> {
  model = market.position
  var legal = List<Action>()
  if model.may_wait() { legal.push(:wait) }
  expect (real.refusal(:wait) is none) == model.may_wait()
  for c in characters {
    if model.can_pick(model.turn, c) { legal.push(:pick(c)) }
    expect (real.refusal(move_of(real, :pick(c))) is none) == model.can_pick(model.turn, c)

    for seller in 0..3 {
      if market.can_buy(c, seller) { legal.push(:buy(c, seller)) }
      expect (real.refusal(move_of(real, :buy(c, seller))) is none) == market.can_buy(c, seller)
    }

    sellers = [0, 1, 2].count(seller => market.can_buy(c, seller))
    expect (real.refusal(:buy(Character.all[c], none)) is none) == (sellers == 1)
  }

  may_swap = market.swaps_left[model.turn] > 0
  for at in 0..3 {
    if may_swap { legal.push(:swap_page(counts_of(real.offers()[at].text))) }
    expect (real.refusal(:swap_page(at)) is none) == may_swap
  }

  legal
}

// Checks what the printer may do and what a rival would do, and then makes a random legal move.
fn random_move(edit real: Game, edit market: Market, edit rng: random.Rng) {
  var legal = legal_actions(real, market)
  var as_rival = copy real, as_model = copy real
  _ = rival.take_turn(edit as_rival)
  _ = as_model.play(move_of(real, market.rivals_action()))
  expect as_rival == as_model

  // Otherwise the swap would nearly always be spent in the first turns, with little to move over.
  if rng.below(8) > 0 { legal.retain(each => each is not :swap_page(_)) }
  action = legal[rng.below(legal.size)]
  before = market.position
  effect = market.play(action)
  match real.play(move_of(real, action)) {
    :waited => expect effect == :waited
    :picked(character, got) =>
      check_effect(got, effect, before.with_piece(before.turn, Int(character)))
    :bought(sale, got) => {
      c = Int(sale.character)
      check_effect(
        got,
        effect,
        before.without_piece(Int(sale.seller), c).with_piece(before.turn, c),
      )
    }
    :swapped(page, got) => check_effect(got, effect, before.with_page(counts_of(page.text)))
    :claimed(_) => panic("no page was claimed")
  }
}

fn check_effect(got: shop.Effect, expected: Effect, unsettled: Position) {
  match got {
    :set => expect expected == :set
    :printed(_) => expect expected == :printed
    :jammed(jam) => {
      stuck = unsettled.stuck_seats()
      expect expected == :jammed
      expect Printer.all.all(printer => jam.stuck.has(printer) == stuck[Int(printer)])
    }
  }
}

test "the game and its rivals agree with the model, in random play" (seed: Int) {
  var real = Game.shuffled(seed), market = Market {}, rng = random.stream(seed, 1)
  for _ in 0..300 {
    if real.is_over() { break }
    if market.position.lacks[market.position.turn] == no_type {
      at = rng.below(3)
      market.position.claim_page(counts_of(real.offers()[at].text))
      _ = real.play(:claim_page(at))
    } else {
      random_move(edit real, edit market, edit rng)
    }

    model = market.position
    expect Int(real.turn) == model.turn
    for seat, printer in Printer.all {
      expect real.ledger.account(printer).coins() == market.coins[seat]
      expect real.shop.has_bought(printer) == market.has_bought[seat]
      for c, character in Character.all {
        expect real.shop.held(printer, character) == Int(model.held[seat][c])
        expect real.shop.lacks(printer, character) == Int(model.lacks[seat][c])
        expect (real.shop.purchase(printer) == :held(character)) == (market.bought[seat][c] == 1)
      }
    }
  }
}
