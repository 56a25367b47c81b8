import random
import ./fixtures { page_of, shop_with }

test "a held piece is out of reach until its page is printed" {
  var shop = shop_with([[:king, :sky], [:king]])
  expect shop.pick(:you, :king) == :set
  expect shop.held(:you, :king) == 1 and not shop.can_pick(:seokchan, :king)

  expect shop.pick(:you, :sky) == :printed(page_of([:king, :sky]))
  expect shop.case.size == 11 and not shop.has_page(:you)
  expect shop.can_pick(:seokchan, :king)
}

test "a printer can pick only what their page still needs" {
  var shop = shop_with([[:sky, :sky, :moon]])
  expect not shop.can_pick(:you, :king) and not shop.can_pick(:daldam, :sky)
  for _ in 0..2 { _ = shop.pick(:you, :sky) }
  expect shop.in_case(:sky) == 1 and not shop.can_pick(:you, :sky)
}

test "two printers who each hold what the other needs are a jam, though the third could finish" {
  var shop = shop_with([[:king, :bell], [:king, :bell, :sky], [:pine, :pine]])
  _ = shop.pick(:you, :king)
  _ = shop.pick(:seokchan, :sky)
  _ = shop.pick(:daldam, :pine)
  expect shop.pick(:seokchan, :bell)
    == :jammed(Jam { stuck: [:you, :seokchan], returned: [:sky, :bell] })

  expect shop.bench(:seokchan) == OpenPage { page: page_of([:king, :bell, :sky]) }
  expect shop.held(:you, :king) == 1 and shop.held(:daldam, :pine) == 1 and shop.case.size == 9
}

test "a ring of three is a jam" {
  var shop = shop_with([[:king, :bell], [:bell, :moon, :moon], [:moon, :king]])
  expect shop.pick(:you, :king) == :set
  expect shop.pick(:seokchan, :bell) == :set
  expect shop.pick(:daldam, :moon)
    == :jammed(Jam { stuck: [:you, :seokchan, :daldam], returned: [:moon] })
}

test "it's no jam if the pages can be finished only against the order of turns" {
  var shop = shop_with([[:moon, :king], [:king, :bell], [:bell, :sky]])
  expect shop.pick(:daldam, :bell) == :set
  expect shop.pick(:seokchan, :king) == :set
  expect shop.pick(:you, :moon) == :set
}

// The spec's words, done by hand: try each page first, taking its pieces from the case one by one.
fn can_all_finish(case: [Character], open_pages: [OpenPage]) -> Bool {
  for at, open in open_pages {
    var left = case + open.pieces, is_complete = true
    for character in open.page.text {
      if left.find(character) is some(found) { _ = left.remove(found) } else { is_complete = false }
    }

    others = open_pages[..at] + open_pages[at + 1..]
    if is_complete and can_all_finish(left + open.page.text, others) { return true }
  }

  open_pages.is_empty()
}

test "jams match a search of every order, in random play" {
  var shop = Shop.new(), rng = random.new(1), jams = 0
  for _ in 0..5000 {
    printer = Printer.all[rng.below(3)]
    if not shop.has_page(printer) {
      shop.open_page(printer, pages.manuscript[rng.below(pages.manuscript.size)])
    }

    character = rng.choice(Character.all.filter(each => shop.can_pick(printer, each))) else continue
    after = shop.with_piece_set(printer, character)
    is_jam = not can_all_finish(after.case, after.benches.filter_map(bench => bench))
    expect (shop.pick(printer, character) is :jammed(_)) == is_jam
    if is_jam { jams += 1 }
  }

  expect jams > 100
}
