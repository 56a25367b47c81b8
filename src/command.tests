test "each character can be picked by its label or its first letter" {
  character = each(Character.all)
  line = each("pick {character.name}", "  {character.name.upper_ascii()} ", "{character.name[..1]}")
  expect parse(line) == :play(:pick(character))
}

test "offers are numbered from 1" { expect parse(each("claim 2", "2")) == :play(:claim_page(1)) }

test "a claim takes only a number that could count something" {
  start = each("", "claim ")
  largest = 1 << 56
  count = each(0, 4, largest)
  expect parse("{start}{count}") == :play(:claim_page(count - 1))
  expect parse("{start}{each(-1, largest + 1, Int.max_value())}") is none
}

test "a swap takes any number, for the game to judge, and has no short form" {
  number = each(-1, 0, 2, 4, Int.max_value())
  expect parse(each("swap {number}", " SWAP  {number}")) == :play(:swap_page(number - 1))
  expect parse(each("swap", "Swap your page")) == :slip(:unnumbered_swap)
  expect parse(each("swap sky", "swap 1 2", "s 2", "swap -9223372036854775808")) is none
}

test "a purchase may use initials, and leave out `from` or the seller" {
  line = each("buy river from daldam", "BUY River Daldam", "buy r d", "buy r from d")
  expect parse(line) == :play(:buy(:river, :daldam))
  expect parse("buy s s") == :play(:buy(:sky, :seokchan))
  expect parse("buy b") == :play(:buy(:bell, none))
}

test "a purchase that names a price is a move only at the right one" {
  sale = Sale { character: each(Character.all), seller: :daldam }
  price = each(-1, 0, 1, 2, 3)
  command = parse("buy {sale.character.name} from Daldam for {price} {each("coin", "COINS")}")
  if price == (if sale.character is :king | :bell { 2 } else { 1 }) {
    expect command == :play(:buy(sale.character, :daldam))
  } else {
    expect command == :slip(:wrong_price(sale))
  }
}

test "a mistyped price isn't taken as one that was left out" {
  expect parse("buy river from daldam for {each("", "1", "coin", "a coin", "1 coin more")}") is none
}

test "a mistyped seller isn't taken as one that was left out" {
  expect parse(each("buy", "buy d", "buy river from", "buy river dalda", "buy r to d", "b r d"))
    is none
}

test "anything else is no command" {
  expect parse(each("pick", "pick 1", "claim sky", "sky moon", "月", "-9223372036854775808"))
    is none
}

test "no line makes the parser panic" (line: Text) { _ = parse(line) }
