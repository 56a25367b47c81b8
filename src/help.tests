import ./choices { Choices }
import ./fixtures { random_turns }

fn help_rules_out(way_out: Str) -> Bool {
  text.lower_ascii()
    .replace("\n", " ")
    .split('.')
    .any(sentence => sentence.contains(way_out) and sentence.contains("don't count"))
}

test "help rules out each way to finish that a fined player might point to" (seed: Int) {
  for (before, move) in random_turns(seed) {
    var after = copy before
    :picked(character, :jammed(_)) = after.play(move) else continue
    jammed = before.shop.with_piece_set(:you, character)
    if jammed.sales(:you).any(sale => jammed.is_safe_purchase(:you, sale)) {
      expect help_rules_out("purchase")
    }

    if not Choices.of(before).can_swap { continue }
    for page in before.offers() {
      var swapped = copy jammed
      if swapped.swap_page(:you, page) is not :jammed(_) { expect help_rules_out("swap") }
    }
  }
}
