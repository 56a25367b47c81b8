// Searches the model for a way to play for ever, with any three of the manuscript's pages open.
//
// Pages run out, each has one purchase and there's one swap, so an endless game repeats a position
// without claiming, printing, buying or swapping. Being able to buy or swap changes neither the
// player's other moves nor those of a rival who doesn't buy, so the search needs only picks and
// waits. It covers every way to share out the type, and so whatever purchases and a swap have left.
//
// Only a jam then undoes a pick, so some printer jams on the way round. If the player does, a rival
// has a safe pick before the player's next turn, and has to jam to undo that. So it's enough to
// start from each position in which a rival is forced to jam.
import parallel
import /src/pages { manuscript }
import ./model { Position, characters, counts_of }

// Every way to share out the type among the three open pages, from this character on.
fn add_holdings(edit found: List<Position>, position: Position, c: Int, seat: Int) {
  if c == characters.size {
    found.push(position)
    return
  }

  if position.can_pick(seat, c) {
    add_holdings(edit found, position.with_piece(seat, c), c, seat)
  }

  add_holdings(edit found, position, c + (seat + 1) / 3, (seat + 1) % 3)
}

fn forced_jams(opening: Position) -> List<Position> {
  var holdings = List<Position>(), found = List<Position>()
  add_holdings(edit holdings, opening, 0, 0)
  for shop in holdings {
    if shop.is_jammed() or shop.lacks.has(model.no_type) { continue }
    for rival in [1, 2] {
      if characters.any(c => shop.is_safe(rival, c)) { continue }
      for passes in 0..8 {
        passed = [passes % 2 == 1, passes / 2 % 2 == 1, passes / 4 == 1]
        position = Position { ..shop, turn: rival, passed }
        if not position.may_wait() { found.push(position) }
      }
    }
  }

  found
}

fn choices(position: Position) -> List<Int?> {
  if position.turn != 0 { return [position.rivals_pick()] }
  var picks = List<Int?>()
  for c in characters {
    if position.can_pick(0, c) { picks.push(c) }
  }

  if position.may_wait() { picks.push(none) }
  picks
}

type Visit = on_the_way_here | always_prints

fn can_go_round(position: Position, edit seen: Map<Position, Visit>) -> Bool {
  if seen.get(position) is some(visit) { return visit == :on_the_way_here }
  seen[position] = :on_the_way_here
  for pick in choices(position) {
    var next = position
    if next.play(pick) != :printed and can_go_round(next, edit seen) { return true }
  }

  seen[position] = :always_prints
  false
}

data Search { titles: Text, starts: Int, is_endless: Bool }

// `open` holds each seat's page, as a position in the manuscript.
fn search(open: [Int; 3]) -> Search {
  var opening = Position {}, seen = Map<Position, Visit>()
  for at in open { opening.claim_page(counts_of(manuscript[at].text)) }
  starts = forced_jams(opening)
  Search {
    titles: open.map(at => manuscript[at].title).join(", "),
    starts: starts.size,
    is_endless: starts.any(start => can_go_round(start, edit seen)),
  }
}

fn main() -> u8 {
  var deals = List<[Int; 3]>()
  for a in 0..manuscript.size {
    for b in 0..manuscript.size {
      for c in 0..manuscript.size {
        if a != b and a != c and b != c { deals.push([a, b, c]) }
      }
    }
  }

  searches = parallel.map(deals, deal => search(deal))
  starts = searches.sum(each => each.starts)
  endless = searches.filter(each => each.is_endless)
  for each in endless {
    Console.print("A game can go on for ever with {each.titles}.")
  }

  Console.print("Searched {deals.size} sets of pages, from {starts} forced jams.")
  if starts > 0 and endless.is_empty() { 0 } else { 1 }
}
