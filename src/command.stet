// What the player can type, and what they're told about it.
import ./choices { Choices }
import ./font { Character }
import ./game { Game, Move, Refusal, book_pages }
import ./ledger { fine }
import ./shop { Printer, Sale }
import ./story
import ./view { name }

pub type Command = play(Move) | slip(Slip) | look | ledger | help | quit

// A line that's nearly a command. It gets an answer, and changes nothing.
pub type Slip = short_quit | unnumbered_swap | wrong_price(Sale)

pub const help = """
  THE SHARED TYPE CASE
  Heungdeok Temple, 1377. You, Seokchan and Daldam are setting a book from one
  case of metal type. Whoever is richest when {book_pages} pages are printed wins.

  On your turn, claim a page, or pick one piece for the page that you have.
  Its last piece prints it: you're paid, and its type goes back to the case.
  Until then, what you hold stalls your rivals. A (piece) in brackets is out.

  If your pick leaves no order in which all of the open pages can be finished,
  you've jammed the shop: you pay {fine} coins and return your type. You may wait
  instead, but not twice running while the case has a piece that you need.
  Purchases and swaps still to come don't count as a way to finish.

  Once for each page, you may spend a turn buying a piece that's in brackets
  from another's page, and rivals may buy from yours. It costs 1 coin, or 2 for
  king or bell, even if that means debt. The seller can't refuse. A purchase
  prints or jams as a pick does, and a jam gives back neither it nor the price.
  A bought piece isn't for sale until it has been back in the case.

  Once a game, you may spend a turn swapping your page for one on offer, for
  free. Pieces that have a place move over, the rest go back to the case, and
  the old page is gone for good. A swap prints or jams as a pick does. It
  neither uses your purchase nor gives it back. Rivals never swap.

    claim 2, or 2                       claim a page that's on offer
    pick moon, moon or m                pick a piece
    buy river from daldam, or buy r d   buy a piece
    buy river, or buy r                 the same, if there's only one seller
    swap 2                              swap your page for one on offer
    wait, or w                          let the turn go
    look, ledger, help, quit
  """

pub fn parse(line: Str) -> Command? {
  // Leaving takes the whole word, since nothing is saved.
  claim (result is some(:quit)) == (line.lower_ascii().words().list() is ["quit"])

  lowered = line.lower_ascii()
  match lowered.words().list() {
    [] | ["look"] => :look
    ["ledger"] => :ledger
    ["help" | "?"] => :help
    ["q"] => :slip(:short_quit)
    ["quit"] => :quit
    ["wait" | "w"] => :play(:wait)
    ["claim", number] => :play(try parse_claim(number))
    ["pick", label] => :play(try parse_pick(label))
    ["buy", label] => :play(:buy(try parse_character(label), none))
    ["buy", label, seller] | ["buy", label, "from", seller] =>
      :play(:buy(try parse_character(label), try parse_printer(seller)))
    ["buy", label, "from", seller, "for", price, "coin" | "coins"] =>
      parse_terms(label, seller, price)
    ["swap"] | ["swap", "your", "page"] => :slip(:unnumbered_swap)
    ["swap", number] => :play(try parse_swap(number))
    [word] => :play(try (parse_claim(word) else parse_pick(word)))
    else => none
  }
}

fn parse_claim(word: Str) -> Move? {
  number = try Size.of(try word.to_int())
  :claim_page(number - 1)
}

fn parse_terms(label: Str, seller: Str, price: Str) -> Command? {
  sale = Sale { character: try parse_character(label), seller: try parse_printer(seller) }
  amount = try price.to_int()
  if amount != sale.character.price { return :slip(:wrong_price(sale)) }
  :play(:buy(sale.character, sale.seller))
}

fn parse_swap(word: Str) -> Move? {
  number = try word.to_int()
  :swap_page(try number.checked_sub(1))
}

fn parse_pick(word: Str) -> Move? { :pick(try parse_character(word)) }

fn parse_character(word: Str) -> Character? {
  Character.all.first_where(character => stands_for(word, character.name))
}

fn parse_printer(word: Str) -> Printer? {
  Printer.all.first_where(printer => stands_for(word, printer.name))
}

fn stands_for(word: Str, label: Str) -> Bool { word == label or word == label.first_bytes(1) }

pub fn prompt(choices: Choices) -> Text {
  if choices.can_claim { return "Claim a page, 1 to {choices.offer_count}." }

  var lines: List<Text> = [picking_or_waiting(choices)]
  for sale in choices.purchases { lines.push("Or buy {story.terms(sale)}.") }
  if choices.can_swap { lines.push("Or swap your page, 1 to {choices.offer_count}.") }
  lines.join("\n")
}

fn picking_or_waiting(choices: Choices) -> Text {
  if not choices.can_pick() { return "The case has nothing for you. You may wait." }

  pieces = choices.picks.map(character => character.name).join(", ")
  waiting = if choices.can_wait { "Or wait." } else { "You can't wait again." }
  "Pick a piece: {pieces}. {waiting}"
}

table instead_of_waiting(can_buy: Bool, can_swap: Bool) -> Str {
  false | false => "pick"
  true  | false => "pick or buy"
  false | true  => "pick or swap"
  true  | true  => "pick, buy or swap"
}

const swap_hint = "To swap, type swap and the offer's number."

// If the move that was meant would be refused anyway, the refusal takes the place of the hint.
pub fn explain_slip(game: Game, slip: Slip) -> Text {
  match slip {
    :short_quit => "To leave the game, type quit."
    :unnumbered_swap => {
      refusal = game.refusal(:swap_page(0)) else return swap_hint
      explain(Choices.of(game), refusal)
    }
    :wrong_price(Sale { character, seller }) => {
      refusal = game.refusal(:buy(character, seller))
        else return "A {character.name} costs {story.coins(character.price)}."
      explain(Choices.of(game), refusal)
    }
  }
}

pub fn explain(choices: Choices, refusal: Refusal) -> Text {
  match refusal {
    :has_page => {
      hint = if choices.can_swap { "\n{swap_hint}" } else { "" }
      "Finish your page before you claim another.{hint}"
    }
    :has_no_page => "You have no page yet."
    :not_on_offer => "No page on offer has that number."
    :not_needed(character) => "Your page has no empty place for a {character.name}."
    :not_in_case(character) => "The case has no {character.name} left."
    :cannot_wait_again => {
      moves = instead_of_waiting(choices.can_buy(), choices.can_swap)
      "You waited last turn, so now you have to {moves}."
    }
    :has_bought => "You've used your purchase. It comes back when you next claim a page."
    :enough_in_case(character) => "The case has enough {character.name} for your page."
    :own_page => "You can't buy from yourself."
    :not_held(character, seller) => "{name(seller)} holds no {character.name}."
    :not_for_sale(character) =>
      "A bought {character.name} isn't for sale until it has been back in the case."
    :two_sellers(character) =>
      "Seokchan and Daldam both have a {character.name} for sale. Name the seller."
    :has_swapped => "You've already swapped a page in this game."
    :not_the_player => "Rivals never swap."
  }
}
