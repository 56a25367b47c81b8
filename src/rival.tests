import ./fixtures { game_with, page_of }

test "a rival takes the piece that stalls another printer, ahead of a rarer one" {
  game = game_with([[:moon, :sky], [:king, :moon, :pine], [:moon]], [:pick(:moon)])
  expect choose_move(game) == :pick(:moon)
}

test "with nobody to stall, a rival takes its rarest piece" {
  expect choose_move(game_with([[:sky, :king, :moon], [:pine], [:river]], [])) == :pick(:king)
}

test "a rival stops short of a jam: it picks safely, then waits, and jams only when it must" {
  var game =
    game_with([[:king, :bell, :sky, :sky], [:king, :bell, :pine], [:river, :river, :moon]], [])
  var outcomes = List<Outcome>()
  for character in [Character.king, Character.sky, Character.sky] {
    _ = game.play(:pick(character))
    outcomes.push(take_turn(edit game))
    _ = take_turn(edit game)
  }

  expect outcomes is [:picked(:pine, :set), :waited, :picked(:bell, :jammed(_))]
}

test "a rival claims the page that pays best for its time, unless its type is out" {
  king_is_out = each(false, true)
  game = game_with(
    [[:pine], [:king, :moon], [:river], [:sky, :sky], [:king, :sky], [:sky]],
    [:pick(:pine), :pick(if king_is_out { :king } else { :moon }), :wait],
  )
  expect choose_move(game) == :claim_page(if king_is_out { 0 } else { 1 })
}

test "three rivals always finish the book" (seed: Int) {
  var game = Game.shuffled(seed)
  for _ in 0..300 {
    if game.is_over() { break }
    _ = take_turn(edit game)
  }

  expect game.ledger.pages_printed() == 12
}

test "a player who hoards and waits whenever they may can't hold up the book" (seed: Int) {
  var game = Game.shuffled(seed)
  for _ in 0..300 {
    if game.is_over() { break }
    is_stalling = game.turn == :you and game.refusal(:wait) is none
    _ = game.play(if is_stalling { :wait } else { choose_move(game) })
  }

  expect game.ledger.pages_printed() == 12
}

test "a player who jams whenever they can doesn't hold up the book" (seed: Int) {
  waits_for_a_chance = each(false, true)
  var game = Game.shuffled(seed)
  for _ in 0..600 {
    if game.is_over() { break }
    jam = Character.all.first_where(
      c => game.shop.can_pick(:you, c) and not game.shop.is_safe_pick(:you, c)
    )
    if game.turn == :you and jam is some(character) {
      expect game.play(:pick(character)) is :picked(_, :jammed(_))
    } else if game.turn == :you and waits_for_a_chance and game.refusal(:wait) is none {
      _ = game.play(:wait)
    } else {
      _ = take_turn(edit game)
    }
  }

  expect game.ledger.pages_printed() == 12
}
