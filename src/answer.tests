import ./fixtures { every_move, game_with, random_turns }
import ./font { Character }
import ./shop { Printer, Shop }

test "a refused wait suggests buying only if there's something to buy" {
  game = game_with([[:king, :sky], [:king, :bell], [:pine]], [:wait, :pick(:bell), :wait])
  expect explain(:cannot_wait_again, Choices.of(game))
    == "You waited last turn, so now you have to pick or swap."
}

test "once the swap is used, a refused wait doesn't suggest it" {
  (taken, choices) = each((Character.bell, "pick"), (Character.king, "pick or buy"))
  game = game_with(
    [[:moon], [:king, :bell], [:pine, :pine], [:king, :sky]],
    [:swap_page(0), :wait, :pick(:pine), :wait, :pick(taken), :wait],
  )
  expect explain(:cannot_wait_again, Choices.of(game))
    == "You waited last turn, so now you have to {choices}."
}

// What the player remembers doing. `has_bought` goes back only to their last claim.
data Memory { has_bought: Bool = false, has_swapped: Bool = false, has_just_waited: Bool = false }

// Sentences about the player's turn, each with whether it's true.
fn turn_facts(now: Game, memory: Memory, move: Move) -> List<(Text, Bool)> {
  has_page = now.shop.has_page(:you)
  [
    ("Finish your page before", has_page),
    ("To swap, type", has_page and not memory.has_swapped),
    ("You have no page yet.", not has_page),
    ("No page on offer has that number.", move is :claim_page(3) | :swap_page(3)),
    ("You waited last turn", memory.has_just_waited),
    ("You've used your purchase. It comes back when you next claim a page.", memory.has_bought),
    ("You've already swapped a page in this game.", memory.has_swapped),
  ]
}

// The same, about the character that they asked for.
fn piece_facts(now: Shop, c: Character) -> List<(Text, Bool)> {
  sellers = [Printer.seokchan, :daldam].count(rival => now.for_sale(rival, c) > 0)
  [
    ("Your page has no empty place for a {c.name}.", now.lacks(:you, c) == 0),
    ("The case has no {c.name} left.", now.in_case(c) == 0),
    ("The case has enough {c.name} for your page.", now.in_case(c) >= now.lacks(:you, c)),
    ("You can't buy from yourself.", true),
    ("Seokchan holds no {c.name}.", now.held(:seokchan, c) == 0),
    ("Daldam holds no {c.name}.", now.held(:daldam, c) == 0),
    ("A bought {c.name} isn't for sale", Printer.all.any(buyer => now.purchase(buyer) == :held(c))),
    ("Seokchan and Daldam both have a {c.name} for sale.", sellers == 2),
  ]
}

test "whatever a refusal says is true of the game so far" (seed: Int) {
  var attempts = every_move() + Character.all.map(c => Move.buy(c, none)), memory = Memory {}
  attempts.extend([:claim_page(3), :swap_page(3)])
  for (now, move) in random_turns(seed) {
    for attempt in attempts {
      refusal = now.refusal(attempt) else continue
      var facts = turn_facts(now, memory, attempt)
      if attempt is :pick(c) | :buy(c, _) { facts += piece_facts(now.shop, c) }
      untrue = to_refused(attempt, refusal, Choices.of(now))
        .lines()
        .filter(line => not facts.any(((words, is_true)) => is_true and line.starts_with(words)))
      expect untrue == []
    }

    memory.has_just_waited = move is :wait
    match move {
      :claim_page(_) => memory.has_bought = false
      :buy(_, _) => memory.has_bought = true
      :swap_page(_) => memory.has_swapped = true
      :pick(_) | :wait => {}
    }
  }
}
