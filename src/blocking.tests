import ./fixtures { shop_with }

test "nobody is blamed until the printer runs out of safe picks" {
  var shop = shop_with([[:king, :sky], [:king, :pine], [:sky, :pine]])
  _ = shop.pick(:seokchan, :king)
  _ = shop.pick(:daldam, :sky)
  expect safe_picks(shop, :you) == [:sky] and blockers(shop, :you).is_empty()

  _ = shop.pick(:you, :sky)
  expect blockers(shop, :you) == [:seokchan]
}

test "a printer whose only pick would jam is blocked" {
  var shop = shop_with([[:moon, :moon], [:moon, :moon]])
  _ = shop.pick(:seokchan, :moon)
  expect shop.can_pick(:you, :moon) and blockers(shop, :you) == [:seokchan]
}

test "two holders share the blame" {
  var shop = shop_with([[:king, :bell], [:king, :pine], [:bell, :pine]])
  _ = shop.pick(:seokchan, :king)
  _ = shop.pick(:daldam, :bell)
  expect blockers(shop, :you) == [:seokchan, :daldam]
  expect withheld(shop, :daldam, :you) == [:bell]
}
