import ./fixtures { game_with }

test "each character can be picked by its label or its first letter" {
  character = each(Character.all)
  line = each("pick {character.name}", "  {character.name.upper_ascii()} ", "{character.name[..1]}")
  expect parse(line) == :play(:pick(character))
}

test "offers are numbered from 1" { expect parse(each("claim 2", "2")) == :play(:claim_page(1)) }

test "anything else is no command" {
  expect parse(each("pick", "pick 1", "claim sky", "sky moon", "月", "-9223372036854775808"))
    is none
}

test "no line makes the parser panic" (line: Text) { _ = parse(line) }

test "the prompt lists unsafe picks too, and says when the pass is used up" {
  texts: List<List<Character>> = [[:king, :bell, :sky], [:king, :bell], [:pine]]
  expect prompt(game_with(texts, [])) == "Pick a piece: sky, bell, king. Or wait."
  expect prompt(game_with(texts, [:wait, :pick(:king), :wait]))
    == "Pick a piece: sky, bell. You can't wait again."
}
