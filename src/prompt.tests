import ./command { parse }
import ./fixtures { game_with, random_turns }
import ./font { Character }
import ./game { Game }

test "the prompt lists unsafe picks too, and says when the pass is used up" {
  texts: List<List<Character>> = [[:king, :bell, :sky], [:king, :bell], [:pine]]
  expect text(Choices.of(game_with(texts, [])))
    == "Pick a piece: sky, bell, king. Or wait.\nOr swap your page, 1 to 3."
  expect text(Choices.of(game_with(texts, [:wait, :pick(:king), :wait]))) == """
    Pick a piece: sky, bell. You can't wait again.
    Or buy king from Seokchan for 2 coins.
    Or swap your page, 1 to 3.
    """
}

test "once the swap is used, the prompt doesn't suggest it" {
  taken = each(Character.bell, Character.king)
  game = game_with(
    [[:moon], [:king, :bell], [:pine, :pine], [:king, :sky]],
    [:swap_page(0), :wait, :pick(:pine), :wait, :pick(taken), :wait],
  )
  expect not text(Choices.of(game)).contains("swap")
}

// What each of the prompt's further lines offers, such as "buy king from Daldam for 2 coins".
fn offered(played: Game) -> List<Text> {
  text(Choices.of(played))
    .lines()
    .filter_map(line => line.strip_prefix("Or "))
    .map(offer => "{offer.trim_suffix(".").cut(',').0}")
}

test "each purchase or swap in a prompt is a command, and a purchase buys what it says" (
  seed: Int,
) {
  for (before, _) in random_turns(seed) {
    for words in offered(before) {
      expect parse(words) is not none
      listed = words.strip_prefix("buy ") else continue
      some(:play(move)) = parse(words) else panic("a listed purchase is a move")
      var after = copy before
      expect after.play(move) is :bought(sale, _) and terms(sale) == listed
    }
  }
}
