import ./fixtures { game_with, page_of }

test "a rival takes the piece that stalls another printer, ahead of a rarer one" {
  game = game_with([[:moon, :sky], [:king, :moon, :pine], [:moon]], [:pick(:moon)])
  expect choose_move(game) == :pick(:moon)
}

test "with nobody to stall, a rival takes its rarest piece" {
  expect choose_move(game_with([[:sky, :king, :moon], [:pine], [:river]], [])) == :pick(:king)
}

// Seokchan's first three turns, while the player picks the king and two skies.
fn turns_behind_the_king(yours: [Character], theirs: [Character]) -> List<Outcome> {
  var game = game_with([yours, theirs, [:river, :river, :moon]], [])
  var outcomes = List<Outcome>()
  for character in [Character.king, Character.sky, Character.sky] {
    _ = game.play(:pick(character))
    outcomes.push(take_turn(edit game))
    _ = take_turn(edit game)
  }

  outcomes
}

test "a rival stops short of a jam: it picks safely, then waits, and then buys" {
  expect turns_behind_the_king([:king, :bell, :sky, :sky], [:king, :bell, :pine])
    is [:picked(:pine, :set), :waited, :bought(Sale { character: :king, seller: :you }, :set)]
}

test "a rival jams only when it can't wait again and no purchase is safe, and then by a pick" {
  yours: List<Character> = [:king, :bell, :sky, :sky, :sky]
  expect turns_behind_the_king(yours, yours + [:pine])
    is [:picked(:pine, :set), :waited, :picked(:sky, :jammed(_))]
}

test "between equally poor sellers, a rival buys from the one whose turn comes sooner" {
  game = game_with(
    [[:river, :sky, :sky], [:river, :pine], [:river, :moon]],
    [:pick(:river), :pick(:pine), :pick(:river), :pick(:sky)],
  )
  expect choose_move(game) == :buy(:river, :daldam)
}

test "a rival claims the page that pays best for its time, unless its type is out" {
  king_is_out = each(false, true)
  game = game_with(
    [[:pine], [:king, :moon], [:river], [:sky, :sky], [:king, :sky], [:sky]],
    [:pick(:pine), :pick(if king_is_out { :king } else { :moon }), :wait],
  )
  expect choose_move(game) == :claim_page(if king_is_out { 0 } else { 1 })
}

test "three rivals always finish the book" (seed: Int) {
  var game = Game.shuffled(seed)
  for _ in 0..300 {
    if game.is_over() { break }
    _ = take_turn(edit game)
  }

  expect game.ledger.pages_printed() == 12
}

test "a player who hoards and waits whenever they may can't hold up the book" (seed: Int) {
  var game = Game.shuffled(seed)
  for _ in 0..300 {
    if game.is_over() { break }
    is_stalling = game.turn == :you and game.refusal(:wait) is none
    _ = game.play(if is_stalling { :wait } else { choose_move(game) })
  }

  expect game.ledger.pages_printed() == 12
}

test "a player who jams whenever they can doesn't hold up the book" (seed: Int) {
  waits_for_a_chance = each(false, true)
  var game = Game.shuffled(seed)
  for _ in 0..600 {
    if game.is_over() { break }
    jam = Character.all.first_where(
      c => game.shop.can_pick(:you, c) and not game.shop.is_safe_pick(:you, c)
    )
    if game.turn == :you and jam is some(character) {
      expect game.play(:pick(character)) is :picked(_, :jammed(_))
    } else if game.turn == :you and waits_for_a_chance and game.refusal(:wait) is none {
      _ = game.play(:wait)
    } else {
      _ = take_turn(edit game)
    }
  }

  expect game.ledger.pages_printed() == 12
}

test "a player who buys whenever they can doesn't hold up the book" (seed: Int) {
  prefers_jams = each(false, true)
  var game = Game.shuffled(seed)
  for _ in 0..600 {
    if game.is_over() { break }
    chosen =
      game.shop.sales(:you).min_by(sale => game.shop.is_safe_purchase(:you, sale) == prefers_jams)
    if game.turn == :you and chosen is some(sale) {
      _ = game.play(:buy(sale.character, sale.seller))
    } else {
      _ = take_turn(edit game)
    }
  }

  expect game.ledger.pages_printed() == 12
}
