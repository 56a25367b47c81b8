import ./fixtures { game_with, page_of }

test "a rival takes the piece that stalls another printer, ahead of a rarer one" {
  game = game_with([[:moon, :sky], [:king, :moon, :pine], [:moon]], [:pick(:moon)])
  expect choose_move(game) == :pick(:moon)
}

test "with nobody to stall, a rival takes its rarest piece" {
  expect choose_move(game_with([[:sky, :king, :moon], [:pine], [:river]], [])) == :pick(:king)
}

// Seokchan's first three turns, while the player picks the king and two skies.
fn turns_behind_the_king(yours: [Character], theirs: [Character]) -> List<Outcome> {
  var game = game_with([yours, theirs, [:river, :river, :moon]], [])
  var outcomes = List<Outcome>()
  for character in [Character.king, Character.sky, Character.sky] {
    _ = game.play(:pick(character))
    outcomes.push(take_turn(edit game))
    _ = take_turn(edit game)
  }

  outcomes
}

test "a rival stops short of a jam: it picks safely, then waits, and then buys" {
  expect turns_behind_the_king([:king, :bell, :sky, :sky], [:king, :bell, :pine])
    is [:picked(:pine, :set), :waited, :bought(Sale { character: :king, seller: :you }, :set)]
}

test "a rival jams only when it can't wait again and no purchase is safe, and then by a pick" {
  yours: List<Character> = [:king, :bell, :sky, :sky, :sky]
  expect turns_behind_the_king(yours, yours + [:pine])
    is [:picked(:pine, :set), :waited, :picked(:sky, :jammed(_))]
}

test "between equally poor sellers, a rival buys from the one whose turn comes sooner" {
  game = game_with(
    [[:river, :sky, :sky], [:river, :pine], [:river, :moon]],
    [:pick(:river), :pick(:pine), :pick(:river), :pick(:sky)],
  )
  expect choose_move(game) == :buy(:river, :daldam)
}

test "a rival claims the page that pays best for its time, unless its type is out" {
  king_is_out = each(false, true)
  game = game_with(
    [[:pine], [:king, :moon], [:river], [:sky, :sky], [:king, :sky], [:sky]],
    [:pick(:pine), :pick(if king_is_out { :king } else { :moon }), :wait],
  )
  expect choose_move(game) == :claim_page(if king_is_out { 0 } else { 1 })
}

// No rule limits a game's length, so this is only here to make an endless one fail its test. The
// players below took at most 161 turns, counting the rivals' too, over 30,000 seeds.
const max_turns = 300

fn check_book_is_finished<E>(seed: Int, players_turn: fn(edit Game) -> Outcome fails E) {
  var game = Game.shuffled(seed)
  for _ in 0..max_turns {
    if game.is_over() { break }
    _ = if game.turn == :you { players_turn(edit game) } else { take_turn(edit game) }
  }

  expect game.ledger.pages_printed() == 12
}

// Waits if that's allowed, and otherwise plays as a rival would.
fn stall(edit game: Game) -> Outcome {
  if game.refusal(:wait) is none { game.play(:wait) } else { take_turn(edit game) }
}

test "three rivals always finish the book" (seed: Int) { check_book_is_finished(seed, take_turn) }

test "a player who hoards and waits whenever they may can't hold up the book" (seed: Int) {
  check_book_is_finished(seed, stall)
}

test "a player who jams whenever they can doesn't hold up the book" (seed: Int) {
  waits_for_a_chance = each(false, true)
  check_book_is_finished(seed, (edit game) => {
    jam = Character.all.first_where(
      c => game.shop.can_pick(:you, c) and not game.shop.is_safe_pick(:you, c)
    )
    character = jam
      else return if waits_for_a_chance { stall(edit game) } else { take_turn(edit game) }
    outcome = game.play(:pick(character))
    expect outcome is :picked(_, :jammed(_))
    outcome
  })
}

test "a player who buys whenever they can doesn't hold up the book" (seed: Int) {
  prefers_jams = each(false, true)
  check_book_is_finished(seed, (edit game) => {
    chosen =
      game.shop.sales(:you).min_by(sale => game.shop.is_safe_purchase(:you, sale) == prefers_jams)
    sale = chosen else return take_turn(edit game)
    game.play(:buy(sale.character, sale.seller))
  })
}
