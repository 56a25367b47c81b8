import ./fixtures { page_of, shop_with }
import ./shop { Sale }

fn help_rules_out(way_out: Str) -> Bool {
  text.lower_ascii()
    .replace("\n", " ")
    .split('.')
    .any(sentence => sentence.contains(way_out) and sentence.contains("don't count"))
}

// A jam is fined even if a purchase or a swap would have cleared it. That would look like a mistake
// to the player, unless help had said so.
test "help rules out each way to finish that a fined player might point to" {
  var before = shop_with([[:king, :bell], [:king, :bell]])
  _ = before.pick(:seokchan, :king)
  var jammed = before.with_piece_set(:you, :bell)
  expect before.pick(:you, :bell) is :jammed(_)

  expect jammed.is_safe_purchase(:you, Sale { character: :king, seller: :seokchan })
  expect help_rules_out("purchase")

  expect jammed.swap_page(:you, page_of([:bell, :sky])) == :set
  expect help_rules_out("swap")
}
