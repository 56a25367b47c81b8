import ./fixtures { every_move, game_with, random_turns }

test "a printer who can't wait again has their picks, their purchases and the swap" {
  played = game_with([[:king, :bell, :sky], [:king, :bell], [:pine]], [:wait, :pick(:king), :wait])
  expect Choices.of(played) == Choices {
    can_claim: false,
    picks: [:sky, :bell],
    purchases: [Sale { character: :king, seller: :seokchan }],
    can_swap: true,
    can_wait: false,
    offer_count: 3,
  }
}

test "the player can only wait, or can take an offer, just when the game says so" (seed: Int) {
  for (played, _) in random_turns(seed) {
    choices = Choices.of(played)
    allowed = every_move().filter(move => played.refusal(move) is none)
    expect choices.can_only_wait() == (allowed == [:wait])
    expect choices.can_take_offer() == allowed.any(move => move is :claim_page(_) | :swap_page(_))
  }
}
