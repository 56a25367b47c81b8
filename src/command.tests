import ./fixtures { every_move, game_with, random_turns }
import ./shop { Shop }

test "each character can be picked by its label or its first letter" {
  character = each(Character.all)
  line = each("pick {character.name}", "  {character.name.upper_ascii()} ", "{character.name[..1]}")
  expect parse(line) == :play(:pick(character))
}

test "offers are numbered from 1" { expect parse(each("claim 2", "2")) == :play(:claim_page(1)) }

test "a purchase may use initials, and leave out `from` or the seller" {
  line = each("buy river from daldam", "BUY River Daldam", "buy r d", "buy r from d")
  expect parse(line) == :play(:buy(:river, :daldam))
  expect parse("buy s s") == :play(:buy(:sky, :seokchan))
  expect parse("buy b") == :play(:buy(:bell, none))
}

test "a purchase that names a price is a move only at the right one" {
  sale = Sale { character: each(Character.all), seller: :daldam }
  price = each(-1, 0, 1, 2, 3)
  command = parse("buy {sale.character.name} from Daldam for {price} {each("coin", "COINS")}")
  if price == (if sale.character is :king | :bell { 2 } else { 1 }) {
    expect command == :play(:buy(sale.character, :daldam))
  } else {
    expect command == :slip(:wrong_price(sale))
  }
}

test "a mistyped price isn't taken as one that was left out" {
  expect parse("buy river from daldam for {each("", "1", "coin", "a coin", "1 coin more")}") is none
}

test "a mistyped seller isn't taken as one that was left out" {
  expect parse(each("buy", "buy d", "buy river from", "buy river dalda", "buy r to d", "b r d"))
    is none
}

test "a swap takes any number, for the game to judge, and has no short form" {
  number = each(-1, 0, 2, 4)
  expect parse(each("swap {number}", " SWAP  {number}")) == :play(:swap_page(number - 1))
  expect parse(each("swap", "Swap your page")) == :slip(:unnumbered_swap)
  expect parse(each("swap sky", "swap 1 2", "s 2", "swap -9223372036854775808")) is none
}

test "anything else is no command" {
  expect parse(each("pick", "pick 1", "claim sky", "sky moon", "月", "-9223372036854775808"))
    is none
}

test "no line makes the parser panic" (line: Text) { _ = parse(line) }

test "the prompt lists unsafe picks too, and says when the pass is used up" {
  texts: List<List<Character>> = [[:king, :bell, :sky], [:king, :bell], [:pine]]
  expect prompt(Choices.of(game_with(texts, [])))
    == "Pick a piece: sky, bell, king. Or wait.\nOr swap your page, 1 to 3."
  expect prompt(Choices.of(game_with(texts, [:wait, :pick(:king), :wait]))) == """
    Pick a piece: sky, bell. You can't wait again.
    Or buy king from Seokchan for 2 coins.
    Or swap your page, 1 to 3.
    """
}

test "a refused wait suggests buying only if there's something to buy" {
  game = game_with([[:king, :sky], [:king, :bell], [:pine]], [:wait, :pick(:bell), :wait])
  expect explain(Choices.of(game), :cannot_wait_again)
    == "You waited last turn, so now you have to pick or swap."
}

test "once the swap is used, neither the prompt nor a refused wait suggests it" {
  (taken, choices) = each((Character.bell, "pick"), (Character.king, "pick or buy"))
  game = game_with(
    [[:moon], [:king, :bell], [:pine, :pine], [:king, :sky]],
    [:swap_page(0), :wait, :pick(:pine), :wait, :pick(taken), :wait],
  )
  expect explain(Choices.of(game), :cannot_wait_again)
    == "You waited last turn, so now you have to {choices}."
  expect not prompt(Choices.of(game)).contains("swap")
}

// What each of the prompt's further lines offers, such as "buy king from Daldam for 2 coins".
fn offered(played: Game) -> List<Text> {
  prompt(Choices.of(played))
    .lines()
    .filter_map(line => line.strip_prefix("Or "))
    .map(offer => "{offer.trim_suffix(".").cut(',').0}")
}

test "each purchase or swap in a prompt is a command, and a purchase buys what it says" (
  seed: Int,
) {
  for (before, _) in random_turns(seed) {
    for words in offered(before) {
      expect parse(words) is not none
      terms = words.strip_prefix("buy ") else continue
      some(:play(move)) = parse(words) else panic("a listed purchase is a move")
      var after = copy before
      expect after.play(move) is :bought(sale, _) and story.terms(sale) == terms
    }
  }
}

fn help_rules_out(way_out: Str) -> Bool {
  help.lower_ascii()
    .replace("\n", " ")
    .split('.')
    .any(sentence => sentence.contains(way_out) and sentence.contains("don't count"))
}

test "help rules out each way to finish that a fined player might point to" (seed: Int) {
  for (before, move) in random_turns(seed) {
    var after = copy before
    :picked(character, :jammed(_)) = after.play(move) else continue
    jammed = before.shop.with_piece_set(:you, character)
    if jammed.sales(:you).any(sale => jammed.is_safe_purchase(:you, sale)) {
      expect help_rules_out("purchase")
    }

    if not Choices.of(before).can_swap { continue }
    for page in before.offers() {
      var swapped = copy jammed
      if swapped.swap_page(:you, page) is not :jammed(_) { expect help_rules_out("swap") }
    }
  }
}

// What the player remembers doing. `has_bought` goes back only to their last claim.
data Memory { has_bought: Bool = false, has_swapped: Bool = false, has_just_waited: Bool = false }

// Sentences about the player's turn, each with whether it's true.
fn turn_facts(now: Game, memory: Memory, move: Move) -> List<(Text, Bool)> {
  has_page = now.shop.has_page(:you)
  [
    ("Finish your page before", has_page),
    ("To swap, type", has_page and not memory.has_swapped),
    ("You have no page yet.", not has_page),
    ("No page on offer has that number.", move is :claim_page(3) | :swap_page(3)),
    ("You waited last turn", memory.has_just_waited),
    ("You've used your purchase. It comes back when you next claim a page.", memory.has_bought),
    ("You've already swapped a page in this game.", memory.has_swapped),
  ]
}

// The same, about the character that they asked for.
fn piece_facts(now: Shop, c: Character) -> List<(Text, Bool)> {
  sellers = [Printer.seokchan, :daldam].count(rival => now.for_sale(rival, c) > 0)
  [
    ("Your page has no empty place for a {c.name}.", now.lacks(:you, c) == 0),
    ("The case has no {c.name} left.", now.in_case(c) == 0),
    ("The case has enough {c.name} for your page.", now.in_case(c) >= now.lacks(:you, c)),
    ("You can't buy from yourself.", true),
    ("Seokchan holds no {c.name}.", now.held(:seokchan, c) == 0),
    ("Daldam holds no {c.name}.", now.held(:daldam, c) == 0),
    ("A bought {c.name} isn't for sale", Printer.all.any(buyer => now.purchase(buyer) == :held(c))),
    ("Seokchan and Daldam both have a {c.name} for sale.", sellers == 2),
  ]
}

test "whatever a refusal says is true of the game so far" (seed: Int) {
  var attempts = every_move() + Character.all.map(c => Move.buy(c, none)), memory = Memory {}
  attempts.extend([:claim_page(3), :swap_page(3)])
  for (now, move) in random_turns(seed) {
    for attempt in attempts {
      refusal = now.refusal(attempt) else continue
      var facts = turn_facts(now, memory, attempt)
      if attempt is :pick(c) | :buy(c, _) { facts += piece_facts(now.shop, c) }
      untrue = explain(Choices.of(now), refusal)
        .lines()
        .filter(line => not facts.any(((words, is_true)) => is_true and line.starts_with(words)))
      expect untrue == []
    }

    memory.has_just_waited = move is :wait
    match move {
      :claim_page(_) => memory.has_bought = false
      :buy(_, _) => memory.has_bought = true
      :swap_page(_) => memory.has_swapped = true
      :pick(_) | :wait => {}
    }
  }
}
