// What the player can type, and what they're told about it.
import ./font { Character }
import ./game { Game, Move, Refusal, book_pages }
import ./ledger { fine }
import ./view { name }

pub type Command = play(Move) | look | ledger | help | quit

pub const help = """
  THE SHARED TYPE CASE
  Heungdeok Temple, 1377. You, Seokchan and Daldam are setting a book from one
  case of metal type. Whoever is richest when {book_pages} pages are printed wins.

  On your turn, claim a page, or pick one piece for the page that you have.
  Its last piece prints it: you're paid, and its type goes back to the case.
  Until then, what you hold stalls your rivals. A (piece) in brackets is out.

  If your pick leaves no order in which all of the open pages can be finished,
  you've jammed the shop: you pay {fine} coins and return your type. You may wait
  instead, but not twice running while the case has a piece that you need.

    claim 2, or 2          claim a page that's on offer
    pick moon, moon or m   pick a piece
    wait, or w             let the turn go
    look, ledger, help, quit
  """

pub fn parse(line: Str) -> Command? {
  lowered = line.lower_ascii()
  match lowered.words().list() {
    [] | ["look"] => :look
    ["ledger"] => :ledger
    ["help" | "?"] => :help
    ["quit" | "q"] => :quit
    ["wait" | "w"] => :play(:wait)
    ["claim", number] => :play(try parse_claim(number))
    ["pick", label] => :play(try parse_pick(label))
    [word] => :play(try (parse_claim(word) else parse_pick(word)))
    else => none
  }
}

fn parse_claim(word: Str) -> Move? {
  number = try Size.of(try word.to_int())
  :claim_page(number - 1)
}

fn parse_pick(word: Str) -> Move? {
  :pick(try Character.all.first_where(c => word == c.name or word == c.name.first_bytes(1)))
}

pub fn prompt(game: Game) -> Text {
  if not game.shop.has_page(:you) { return "Claim a page, 1 to {game.offers().size}." }
  choices = Character.all.filter(c => game.shop.can_pick(:you, c)).map(c => c.name).join(", ")
  waiting = if game.must_pick() { "You can't wait again." } else { "Or wait." }
  "Pick a piece: {choices}. {waiting}"
}

pub fn explain(game: Game, refusal: Refusal) -> Text {
  match refusal {
    :has_page => "Finish your page before you claim another."
    :has_no_page => "You have no page yet."
    :not_on_offer => "No page on offer has that number."
    :not_needed(character) => "Your page has no empty place for a {character.name}."
    :not_in_case(character) => "The case has no {character.name} left."
    :must_pick if game.shop.sales(:you).is_empty() =>
      "You waited last turn, so now you have to pick."
    :must_pick => "You waited last turn, so now you have to pick or buy."
    :has_bought => "You've already bought a piece for this page."
    :enough_in_case(character) => "The case has enough {character.name} for your page."
    :own_page => "You can't buy from yourself."
    :not_held(character, seller) => "{name(seller)} holds no {character.name}."
    :not_for_sale(character) =>
      "A bought {character.name} isn't for sale until it has been back in the case."
    :two_sellers(character) =>
      "Seokchan and Daldam both have a {character.name} for sale. Name the seller."
  }
}
