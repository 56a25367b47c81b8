// What a printer may do now. The prompt, the board and the hints all go by this one answer.
import ./font { Character }
import ./game { Game, Move }
import ./shop { Sale }

// These are all of the moves that are allowed, safe or not. A claim or a swap may be for any offer.
pub data Choices {
  can_claim: Bool,
  picks: List<Character>,
  purchases: List<Sale>,
  can_swap: Bool,
  can_wait: Bool,
  offer_count: Size,
}

// The choices of the printer whose turn it is.
pub fn Choices.of(game: Game) -> Choices {
  // A move is among them exactly when the game would allow it.
  claim every move: Move {
    (game.refusal(move) is none) == match move {
      :claim_page(at) => result.can_claim and 0 <= at < result.offer_count
      :pick(character) => result.picks.has(character)
      :buy(character, some(seller)) => result.purchases.has(Sale { character, seller })
      :buy(character, none) => result.purchases.has(Sale { character, seller: game.turn.next() })
        != result.purchases.has(Sale { character, seller: game.turn.next().next() })
      :swap_page(at) => result.can_swap and 0 <= at < result.offer_count
      :wait => result.can_wait
    }
  }

  Choices {
    can_claim: not game.shop.has_page(game.turn),
    picks: Character.all.filter(character => game.shop.can_pick(game.turn, character)),
    purchases: game.shop.sales(game.turn),
    can_swap: game.refusal_to_swap() is none,
    can_wait: game.refusal(:wait) is none,
    offer_count: game.offers().size,
  }
}

pub fn Choices.can_pick(self) -> Bool { not @picks.is_empty() }

pub fn Choices.can_buy(self) -> Bool { not @purchases.is_empty() }

pub fn Choices.can_take_offer(self) -> Bool { @can_claim or @can_swap }

pub fn Choices.can_only_wait(self) -> Bool {
  @can_wait and not (@can_pick() or @can_buy() or @can_take_offer())
}
