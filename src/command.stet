// Reads a line that the player has typed.
import ./font { Character }
import ./game { Move }
import ./shop { Printer, Sale }

pub type Command = play(Move) | slip(Slip) | look | ledger | help | quit

// A line that's nearly a command. It gets an answer, and changes nothing.
pub type Slip = short_quit | unnumbered_swap | wrong_price(Sale)

pub fn parse(line: Str) -> Command? {
  // Leaving takes the whole word, since nothing is saved.
  claim (result is some(:quit)) == (line.lower_ascii().words().list() is ["quit"])

  lowered = line.lower_ascii()
  match lowered.words().list() {
    [] | ["look"] => :look
    ["ledger"] => :ledger
    ["help" | "?"] => :help
    ["q"] => :slip(:short_quit)
    ["quit"] => :quit
    ["wait" | "w"] => :play(:wait)
    ["claim", number] => :play(try parse_claim(number))
    ["pick", label] => :play(try parse_pick(label))
    ["buy", label] => :play(:buy(try parse_character(label), none))
    ["buy", label, seller] | ["buy", label, "from", seller] =>
      :play(:buy(try parse_character(label), try parse_printer(seller)))
    ["buy", label, "from", seller, "for", price, "coin" | "coins"] =>
      parse_terms(label, seller, price)
    ["swap"] | ["swap", "your", "page"] => :slip(:unnumbered_swap)
    ["swap", number] => :play(:swap_page(try parse_offer(number)))
    [word] => :play(try (parse_claim(word) else parse_pick(word)))
    else => none
  }
}

// The player numbers the offers from 1, and a move from 0. The game judges whether one is there.
fn parse_offer(word: Str) -> Int? {
  number = try word.to_int()
  number.checked_sub(1)
}

// A claim can be a bare number, so unlike a swap it takes only one that could count something. `-1`
// is no command, and `claim -1` reads the same.
fn parse_claim(word: Str) -> Move? {
  at = try parse_offer(word)
  if Size.of(at + 1) is none { return none }
  :claim_page(at)
}

fn parse_terms(label: Str, seller: Str, price: Str) -> Command? {
  sale = Sale { character: try parse_character(label), seller: try parse_printer(seller) }
  amount = try price.to_int()
  if amount != sale.character.price { return :slip(:wrong_price(sale)) }
  :play(:buy(sale.character, sale.seller))
}

fn parse_pick(word: Str) -> Move? { :pick(try parse_character(word)) }

fn parse_character(word: Str) -> Character? {
  Character.all.first_where(character => stands_for(word, character.name))
}

fn parse_printer(word: Str) -> Printer? {
  Printer.all.first_where(printer => stands_for(word, printer.name))
}

fn stands_for(word: Str, label: Str) -> Bool { word == label or word == label.first_bytes(1) }
