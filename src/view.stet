// The tables that the player reads: the shop, the pages on offer and the ledger.
import ./choices { Choices }
import ./font { Character }
import ./game { Game, book_pages }
import ./layout { Row }
import ./ledger { Ledger }
import ./pages { Page }
import ./shop { OpenPage, Printer, Shop }
import ./wording { labels, name }

// A label for each piece, in the font's order, or a dash if there are none. `count` says how many
// there are of a character, and `label` words the nth of them, counting from 1.
fn marked_labels(count: fn(Character) -> Int, label: fn(Character, Int) -> Text) -> List<Text> {
  var words = List<Text>()
  for character in Character.all {
    for nth in 1..=count(character) { words.push(label(character, nth)) }
  }

  if words.is_empty() { ["-"] } else { words }
}

// The pieces that are needed, in brackets if the case can't supply them.
fn needs(shop: Shop, needed: fn(Character) -> Int) -> List<Text> {
  marked_labels(needed, (c, nth) => if nth <= shop.in_case(c) { c.name } else { "({c.name})" })
}

// A page's pieces, with a star on the one that was bought.
fn holdings(open: OpenPage) -> Text {
  :held(bought) = open.purchase else return labels(open.pieces)
  words = marked_labels(
    c => c.count_in(open.pieces),
    (c, nth) => if c == bought and nth == 1 { "{c.name}*" } else { c.name },
  )
  words.join(" ")
}

fn purchases_used(shop: Shop) -> Text {
  buyers = Printer.all.filter(printer => shop.has_bought(printer))
  if buyers.is_empty() { return "" }
  "\nPurchase used: {buyers.map(name).join(", ")}. A bought piece* isn't for sale."
}

fn bench_row(shop: Shop, printer: Printer) -> Row {
  open = shop.bench(printer) else return Row { cells: [name(printer), "-"] }
  Row {
    cells: [name(printer), open.page.title, "{open.page.pay()}", holdings(open)],
    entries: needs(shop, character => shop.lacks(printer, character)),
  }
}

// An offer holds the pieces that a swap would move over to it, if the player has a page.
fn offer_row(shop: Shop, number: Int, page: Page) -> Row {
  moved = shop.bench(:you).map(open => holdings(open.moved_to(page))) else ""
  lacking = needs(shop, c => max(c.count_in(page.text) - shop.held(:you, c), 0))
  Row { cells: ["  {number}", page.title, "{page.pay()}", moved], entries: lacking }
}

// The pages on offer are listed only when the player can take one.
pub fn board(game: Game) -> Text {
  var rows: List<Row> = [Row { cells: ["", "Page", "Pays", "Holds"], entries: ["Needs"] }]
  for printer in Printer.all { rows.push(bench_row(game.shop, printer)) }
  if Choices.of(game).can_take_offer() {
    rows.push(Row { cells: ["On offer:"] })
    for at, page in game.offers() { rows.push(offer_row(game.shop, at + 1, page)) }
  }

  purses = Printer.all.map(printer => "{name(printer)} {game.ledger.account(printer).coins()}")
  [
    "== {game.ledger.pages_printed()} of {book_pages} pages printed. Coins: {purses.join(", ")} ==",
    layout.tabulate(rows, [:left, :left, :right]),
    "In the case: {labels(game.shop.case)}",
  ].join("\n") + purchases_used(game.shop)
}

pub fn ledger_table(ledger: Ledger) -> Text {
  var rows: List<Row> = [
    Row { cells: ["Ledger", "Pages", "Earned", "Trade", "Jams", "Coins"], entries: ["Blocked"] },
  ]
  for printer in Printer.all {
    account = ledger.account(printer)
    cells: List<Text> = [
      name(printer),
      "{account.pages}",
      "{account.earned}",
      "{account.trade}",
      "{account.jams}",
      "{account.coins()}",
    ]
    rows.push(Row { cells, entries: victims(ledger, printer) })
  }

  layout.tabulate(rows, [:left, :right, :right, :right, :right, :right])
}

fn victims(ledger: Ledger, holder: Printer) -> List<Text> {
  blocked = Printer.all.filter(printer => ledger.times_blocked(holder, printer) > 0)
  last = blocked.last() else return ["nobody"]
  blocked.map(printer => {
    turns = ledger.times_blocked(holder, printer).with_noun("turn", "turns")
    comma = if printer == last { "" } else { "," }
    "{name(printer)} for {turns}{comma}"
  })
}
