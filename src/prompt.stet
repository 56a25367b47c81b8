// Asks the player for a move, by listing their choices.
import ./choices { Choices }
import ./wording { terms }

pub fn text(choices: Choices) -> Text {
  if choices.can_claim { return "Claim a page, 1 to {choices.offer_count}." }

  var lines: List<Text> = [picking_or_waiting(choices)]
  for sale in choices.purchases { lines.push("Or buy {terms(sale)}.") }
  if choices.can_swap { lines.push("Or swap your page, 1 to {choices.offer_count}.") }
  lines.join("\n")
}

fn picking_or_waiting(choices: Choices) -> Text {
  if not choices.can_pick() { return "The case has nothing for you. You may wait." }

  pieces = choices.picks.map(character => character.name).join(", ")
  waiting = if choices.can_wait { "Or wait." } else { "You can't wait again." }
  "Pick a piece: {pieces}. {waiting}"
}
