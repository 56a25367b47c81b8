import ./fixtures { page_of, shop_with }

test "a held piece is out of reach until its page is printed" {
  var shop = shop_with([[:king, :sky], [:king]])
  expect shop.pick(:you, :king) == :set
  expect shop.held(:you, :king) == 1 and not shop.can_pick(:seokchan, :king)

  expect shop.pick(:you, :sky) == :printed(page_of([:king, :sky]))
  expect shop.case.size == 18 and not shop.has_page(:you)
  expect shop.can_pick(:seokchan, :king)
}

test "a printer can pick only what their page still needs" {
  var shop = shop_with([[:sky, :sky, :moon]])
  expect not shop.can_pick(:you, :king) and not shop.can_pick(:daldam, :sky)
  for _ in 0..2 { _ = shop.pick(:you, :sky) }
  expect shop.in_case(:sky) == 2 and not shop.can_pick(:you, :sky)
}
