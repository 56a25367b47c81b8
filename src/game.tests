import ./fixtures { every_move, game_with, page_of }

test "a claimed page is replaced from the manuscript" {
  var game = Game.new(pages.manuscript)
  expect game.play(:claim_page(1)) == :claimed(pages.manuscript[1])
  expect game.offers() == [0, 2, 3].map(at => pages.manuscript[at])
  expect game.turn == :seokchan
}

test "a printer with no page has to claim one that's on offer" {
  var game = Game.shuffled(1)
  expect game.play(each(Move.wait, Move.pick(:sky), Move.buy(:sky, none))) fails :has_no_page
  expect game.play(:claim_page(each(-1, 3))) fails :not_on_offer
}

test "a printer with a page picks only what it needs and the case has" {
  var game = game_with([[:king, :sky], [:king, :pine], [:river]], [:pick(:king)])
  expect game.play(:claim_page(0)) fails :has_page
  expect game.play(:pick(:sky)) fails :not_needed(:sky)
  expect game.play(:pick(:king)) fails :not_in_case(:king)
}

test "the last piece prints the page and pays its printer" {
  var game = game_with([[:king, :sky], [:pine], [:river]], [:pick(:king), :wait, :wait])
  expect game.play(:pick(:sky)) == :picked(:sky, :printed(page_of([:king, :sky])))
  expect game.ledger.account(:you) == ledger.Account { pages: 1, earned: 3 }
}

test "a printer can't pass twice running, even to avoid a jam" {
  var game = game_with(
    [[:king, :bell, :sky], [:king, :bell], [:river, :river]],
    [:pick(:king), :wait, :wait, :pick(:sky)],
  )
  expect game.play(:wait) fails :cannot_wait_again
  expect game.play(:pick(:bell)) is :picked(:bell, :jammed(_))
  expect game.ledger.account(:seokchan) == ledger.Account { jams: 1, blocked_by: [2, 0, 0] }

  // Daldam passed up a safe pick, which is nobody else's fault.
  expect game.ledger.account(:daldam) == ledger.Account {}
}

test "a pick gives a printer their pass back, even if it jams the shop" {
  var game = game_with(
    [[:king, :bell, :sky], [:king, :bell, :pine, :pine], [:river, :river, :moon]],
    [:wait, :pick(:bell), :pick(:river)],
  )
  expect game.play(:wait) fails :cannot_wait_again

  for move in [Move.pick(each(Character.sky, Character.king)), :pick(:pine), :pick(:river)] {
    _ = game.play(move)
  }

  expect game.has_pick() and game.play(:wait) == :waited
}

test "waiting at an empty case doesn't use up the pass" {
  var game = game_with(
    [[:king, :sky, :sky], [:king], [:pine, :pine, :moon]],
    [:pick(:king), :wait, :pick(:pine), :pick(:sky), :wait, :pick(:pine), :pick(:sky)],
  )
  expect game.has_pick() and game.play(:wait) == :waited
  expect game.ledger.times_blocked(:you, :seokchan) == 2
}

test "a purchase is refused for its own reason" {
  var game = game_with(
    [[:river, :king, :sky, :moon], [:river, :king, :pine], [:river, :king]],
    [:pick(:sky), :pick(:river), :pick(:river), :wait, :pick(:king), :wait],
  )
  expect game.play(:buy(:pine, none)) fails :not_needed(:pine)
  expect game.play(:buy(:moon, none)) fails :enough_in_case(:moon)
  expect game.play(:buy(:river, none)) fails :two_sellers(:river)
  expect game.play(:buy(:river, :you)) fails :own_page
  expect game.play(:buy(:king, :daldam)) fails :not_held(:king, :daldam)

  expect game.play(:buy(:river, :daldam)) is :bought(_, :set)
  _ = game.play(:wait)
  expect game.play(:buy(:river, :you)) fails :not_for_sale(:river)

  // Both of the others hold a river, but only one has it for sale.
  expect game.play(:buy(:river, none)) is :bought(Sale { seller: :seokchan, .. }, _)
  expect game.play(:buy(:king, none)) fails :has_bought
}

test "a printer who can't wait again may buy, and may then wait" {
  var game = game_with(
    [[:king, :sky], [:king, :pine, :pine], [:river, :river, :moon]],
    [:wait, :pick(:king), :pick(:river)],
  )
  expect game.play(:wait) fails :cannot_wait_again
  expect game.play(:buy(:king, none)) is :bought(_, :set)
  expect game.play(:buy(:king, none)) fails :not_for_sale(:king)

  for move in [Move.pick(:pine), :pick(:river)] { _ = game.play(move) }
  expect game.has_pick() and game.play(:wait) == :waited
}

test "having something to buy doesn't forbid a wait, or make it a pass" {
  var game = game_with(
    [[:king, :sky, :sky], [:king], [:pine, :pine, :moon]],
    [:pick(:king), :wait, :pick(:pine), :pick(:sky)],
  )
  expect game.refusal(:buy(:king, none)) is none and game.play(:wait) == :waited

  for move in [Move.pick(:pine), :pick(:sky)] { _ = game.play(move) }
  expect game.has_pick() and game.play(:wait) == :waited
}

test "a purchase that prints is paid for, and its turn still counts as blocked" {
  game = game_with([[:king, :sky], [:king], [:pine]], [:pick(:king), :buy(:king, none)])
  expect game.ledger.account(:you) == ledger.Account { trade: 2 }
  expect game.ledger.account(:seokchan)
    == ledger.Account { pages: 1, earned: 2, trade: -2, blocked_by: [1, 0, 0] }
}

test "a swap takes its page from the offers, and the old page doesn't join them" {
  var game = game_with([[:king], [:pine], [:river]], [])
  expect game.play(:swap_page(1)) == :swapped(pages.manuscript[1], :set)
  expect game.unclaimed == pages.manuscript[..1] + pages.manuscript[2..]
  expect game.ledger == Ledger.new()
}

test "a swap is refused for its own reason" {
  expect Game.shuffled(1).refusal(:swap_page(0)) == :has_no_page

  var game = game_with([[:king], [:pine], [:river]], [:wait])
  for _ in 0..2 {
    expect game.play(:swap_page(0)) fails :not_the_player
    _ = game.play(:wait)
  }

  expect game.play(:swap_page(each(-1, 3))) fails :not_on_offer
  for move in [Move.swap_page(2), :pick(:pine), :pick(:river)] { _ = game.play(move) }
  expect game.play(:swap_page(0)) fails :has_swapped
}

test "a swap that jams is fined, and isn't given back" {
  game = game_with(
    [[:king, :sky], [:king, :bell], [:river], [:bell, :king]],
    [:pick(:king), :pick(:bell), :wait, :swap_page(0)],
  )
  expect game.ledger.account(:you) == ledger.Account { jams: 1 }
  expect game.shop.has_page(:you) and game.has_swapped
}

test "in any game there's a legal move, and somebody to blame for a blocked turn" (seed: Int) {
  moves = every_move()
  var game = Game.shuffled(seed), rng = random.stream(seed, 1)
  for _ in 0..300 {
    if game.is_over() { break }
    is_blocked = game.shop.has_page(game.turn) and not blocking.has_safe_pick(game.shop, game.turn)
    expect blocking.blockers(game.shop, game.turn).is_empty() != is_blocked

    legal = moves.filter(move => game.refusal(move) is none)
    expect not legal.is_empty()
    _ = game.play(legal[rng.below(legal.size)])
  }
}
