// What the player is told when a line that they typed makes no move.
import ./choices { Choices }
import ./command { Slip }
import ./game { Game, Move, Refusal }
import ./shop { Sale }
import ./wording { coins, name }

pub const no_command = "That isn't a command. Type help to list them."
const swap_hint = "To swap, type swap and the offer's number."

// A player who tries to claim an offer that they could swap for probably meant to swap.
pub fn to_refused(move: Move, refusal: Refusal, choices: Choices) -> Text {
  reason = explain(refusal, choices)
  if move is :claim_page(_) and choices.can_swap { "{reason}\n{swap_hint}" } else { reason }
}

// If the move that was meant would be refused anyway, the refusal takes the place of the hint.
pub fn to_slip(slip: Slip, game: Game) -> Text {
  refusal = refusal_anyway(slip, game) else return hint(slip)
  explain(refusal, Choices.of(game))
}

fn refusal_anyway(slip: Slip, game: Game) -> Refusal? {
  match slip {
    :short_quit => none
    :unnumbered_swap => game.refusal_to_swap()
    :wrong_price(sale) => game.refusal(:buy(sale.character, sale.seller))
  }
}

fn hint(slip: Slip) -> Text {
  match slip {
    :short_quit => "To leave the game, type quit."
    :unnumbered_swap => swap_hint
    :wrong_price(Sale { character, .. }) => "A {character.name} costs {coins(character.price)}."
  }
}

fn explain(refusal: Refusal, choices: Choices) -> Text {
  match refusal {
    :has_page => "Finish your page before you claim another."
    :has_no_page => "You have no page yet."
    :not_on_offer => "No page on offer has that number."
    :not_needed(character) => "Your page has no empty place for a {character.name}."
    :not_in_case(character) => "The case has no {character.name} left."
    :cannot_wait_again => {
      moves = instead_of_waiting(choices.can_buy(), choices.can_swap)
      "You waited last turn, so now you have to {moves}."
    }
    :has_bought => "You've used your purchase. It comes back when you next claim a page."
    :enough_in_case(character) => "The case has enough {character.name} for your page."
    :own_page => "You can't buy from yourself."
    :not_held(character, seller) => "{name(seller)} holds no {character.name}."
    :not_for_sale(character) =>
      "A bought {character.name} isn't for sale until it has been back in the case."
    :two_sellers(character) =>
      "Seokchan and Daldam both have a {character.name} for sale. Name the seller."
    :has_swapped => "You've already swapped a page in this game."
    :not_the_player => "Rivals never swap."
  }
}

table instead_of_waiting(can_buy: Bool, can_swap: Bool) -> Str {
  false | false => "pick"
  true  | false => "pick or buy"
  false | true  => "pick or swap"
  true  | true  => "pick, buy or swap"
}
