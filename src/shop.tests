import ./fixtures { Visit, page_of, random_visits, shop_with }

test "a held piece is out of reach until its page is printed" {
  var shop = shop_with([[:king, :sky], [:king]])
  expect shop.pick(:you, :king) == :set
  expect shop.held(:you, :king) == 1 and not shop.can_pick(:seokchan, :king)

  expect shop.pick(:you, :sky) == :printed(page_of([:king, :sky]))
  expect shop.case.size == 11 and not shop.has_page(:you)
  expect shop.can_pick(:seokchan, :king)
}

test "a printer can pick only what their page still needs" {
  var shop = shop_with([[:sky, :sky, :moon]])
  expect not shop.can_pick(:you, :king) and not shop.can_pick(:daldam, :sky)
  for _ in 0..2 { _ = shop.pick(:you, :sky) }
  expect shop.in_case(:sky) == 1 and not shop.can_pick(:you, :sky)
}

test "two printers who each hold what the other needs are a jam, though the third could finish" {
  var shop = shop_with([[:king, :bell], [:king, :bell, :sky], [:pine, :pine]])
  _ = shop.pick(:you, :king)
  _ = shop.pick(:seokchan, :sky)
  _ = shop.pick(:daldam, :pine)
  expect shop.pick(:seokchan, :bell)
    == :jammed(Jam { stuck: [:you, :seokchan], returned: [:sky, :bell] })

  expect shop.bench(:seokchan) == OpenPage { page: page_of([:king, :bell, :sky]) }
  expect shop.held(:you, :king) == 1 and shop.held(:daldam, :pine) == 1 and shop.case.size == 9
}

test "a ring of three is a jam" {
  var shop = shop_with([[:king, :bell], [:bell, :moon, :moon], [:moon, :king]])
  expect shop.pick(:you, :king) == :set
  expect shop.pick(:seokchan, :bell) == :set
  expect shop.pick(:daldam, :moon)
    == :jammed(Jam { stuck: [:you, :seokchan, :daldam], returned: [:moon] })
}

test "it's no jam if the pages can be finished only against the order of turns" {
  var shop = shop_with([[:moon, :king], [:king, :bell], [:bell, :sky]])
  expect shop.pick(:daldam, :bell) == :set
  expect shop.pick(:seokchan, :king) == :set
  expect shop.pick(:you, :moon) == :set
}

test "a sale moves one piece, which the seller needs again and can't buy back" {
  var shop = shop_with([[:king, :sky], [:king, :pine]])
  _ = shop.pick(:seokchan, :king)
  expect shop.buy(:you, Sale { character: :king, seller: :seokchan }) == :set
  expect shop.held(:you, :king) == 1 and shop.lacks(:seokchan, :king) == 1 and shop.case.size == 10
  expect shop.sales(:seokchan).is_empty()

  // Printing puts the king back on sale, and the next page has a purchase of its own.
  _ = shop.pick(:you, :sky)
  _ = shop.pick(:seokchan, :king)
  shop.open_page(:you, page_of([:king]))
  expect shop.buy(:you, Sale { character: :king, seller: :seokchan }) == :printed(page_of([:king]))
}

// The player holds both rivers, and bought one of them from Seokchan.
fn shop_with_a_bought_river() -> Shop {
  var shop = shop_with([[:river, :river, :sky], [:river, :pine]])
  _ = shop.pick(:you, :river)
  _ = shop.pick(:seokchan, :river)
  _ = shop.buy(:you, Sale { character: :river, seller: :seokchan })
  shop
}

test "a buyer's other piece of the same character is still for sale" {
  var shop = shop_with_a_bought_river()
  shop.open_page(:daldam, page_of([:river]))

  yours = Sale { character: :river, seller: :you }
  expect shop.sales(:daldam) == [yours]
  _ = shop.buy(:daldam, yours)
  expect shop.held(:you, :river) == 1 and shop.for_sale(:you, :river) == 0
}

test "a jam sends a bought piece back to the case, but doesn't give the purchase back" {
  var shop = shop_with([[:king, :bell], [:king, :bell, :sky]])
  _ = shop.pick(:seokchan, :king)
  _ = shop.pick(:seokchan, :bell)
  expect shop.buy(:you, Sale { character: :king, seller: :seokchan })
    == :jammed(Jam { stuck: [:you, :seokchan], returned: [:king] })
  expect shop.in_case(:king) == 1 and shop.sales(:you).is_empty()

  // Nor does a second jam.
  expect shop.pick(:you, :king) is :jammed(_)
  expect shop.sales(:you).is_empty()
}

test "a swap moves over the pieces that have a place, and returns the rest" {
  var shop = shop_with([[:sky, :sky, :king, :moon]])
  for piece in [Character.sky, :sky, :king] { _ = shop.pick(:you, piece) }
  expect shop.swap_page(:you, page_of([:pine, :sky])) == :set
  expect shop.bench(:you) == OpenPage { page: page_of([:pine, :sky]), pieces: [:sky] }
  expect shop.in_case(:sky) == 2 and shop.in_case(:king) == 1
}

test "a swap that completes the new page prints it" {
  var shop = shop_with([[:sky, :king, :moon]])
  for piece in [Character.sky, :king] { _ = shop.pick(:you, piece) }
  expect shop.swap_page(:you, page_of([:king])) == :printed(page_of([:king]))
  expect shop.case.size == 11 and not shop.has_page(:you)
}

test "a swap that leaves no order of finishing is a jam, and the new page stays" {
  var shop = shop_with([[:king, :sky, :moon], [:king, :bell]])
  for piece in [Character.king, :sky] { _ = shop.pick(:you, piece) }
  _ = shop.pick(:seokchan, :bell)
  expect shop.swap_page(:you, page_of([:bell, :king]))
    == :jammed(Jam { stuck: [:you, :seokchan], returned: [:king] })
  expect shop.bench(:you) == OpenPage { page: page_of([:bell, :king]) } and shop.case.size == 10
}

test "of two like pieces, the bought one moves over, and still isn't for sale" {
  var shop = shop_with_a_bought_river()
  _ = shop.swap_page(:you, page_of([:river, :moon]))
  expect shop.held(:you, :river) == 1 and shop.for_sale(:you, :river) == 0
}

test "a swap that returns the bought piece doesn't give the purchase back" {
  var shop = shop_with_a_bought_river()
  _ = shop.swap_page(:you, page_of([:moon]))
  expect shop.in_case(:river) == 2 and shop.purchase(:you) == :returned
}

// The spec's words, done by hand: try each page first, taking its pieces from the case one by one.
fn can_all_finish(case: [Character], open_pages: [OpenPage]) -> Bool {
  for at, open in open_pages {
    var left = case + open.pieces, is_complete = true
    for character in open.page.text {
      if left.find(character) is some(found) { _ = left.remove(found) } else { is_complete = false }
    }

    others = open_pages[..at] + open_pages[at + 1..]
    if is_complete and can_all_finish(left + open.page.text, others) { return true }
  }

  open_pages.is_empty()
}

test "jams match a search of every order, in random play" {
  var jams = 0
  for Visit { shop, printer, pick } in random_visits(1, count: 5000) {
    character = pick else continue
    unsettled = shop.with_piece_set(printer, character)
    is_jam = not can_all_finish(unsettled.case, unsettled.benches.filter_map(bench => bench))
    var after = copy shop
    expect (after.pick(printer, character) is :jammed(_)) == is_jam
    if is_jam { jams += 1 }
  }

  expect jams > 100
}
