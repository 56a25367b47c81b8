// Tells each turn, and the end of the game, in sentences.
import ./blocking
import ./font { Character }
import ./game { Outcome }
import ./ledger { Ledger, fine }
import ./pages { Page }
import ./shop { Effect, Jam, Printer, Shop }
import ./wording { character_list, coins, does, labels, name, terms, whom }

// `before` is the shop as the turn began.
pub fn turn(before: Shop, printer: Printer, outcome: Outcome) -> Text {
  match outcome {
    :claimed(page) => "{does(printer, "claim")} \"{page.title}\": {labels(page.text)}."
    :waited => waiting(before, printer)
    :picked(character, effect) => {
      after = before.with_piece_set(printer, character)
      followed_by(picking(before, printer, character), printing_or_jam(after, printer, effect))
    }
    :bought(sale, effect) => {
      after = before.with_piece_sold(printer, sale)
      followed_by("{does(printer, "buy")} {terms(sale)}.", printing_or_jam(after, printer, effect))
    }
    :swapped(page, effect) => swapping(before, printer, page, effect)
  }
}

fn followed_by(sentence: Str, sequel: Text?) -> Text {
  if sequel is some(more) { "{sentence} {more}" } else { sentence }
}

fn swapping(before: Shop, printer: Printer, page: Page, effect: Effect) -> Text {
  given_up = before.bench(printer) else panic("a printer who swaps has a page")
  titles = "\"{given_up.page.title}\" for \"{page.title}\""
  var lines: List<Text> = ["{does(printer, "swap")} {titles}: {labels(page.text)}."]

  returned = given_up.left_out_of(page)
  if not returned.is_empty() { lines.push(returning(returned)) }

  after = before.with_page_swapped(printer, page)
  if printing_or_jam(after, printer, effect) is some(sequel) { lines.push(sequel) }
  lines.join("\n")
}

fn returning(pieces: [Character]) -> Text { "Back to the case: {labels(pieces)}." }

// `after` is the shop just after the type was set.
fn printing_or_jam(after: Shop, printer: Printer, effect: Effect) -> Text? {
  match effect {
    :set => none
    :printed(page) => {
      impression = page.text.map(piece => piece.hanja).join("")
      "\"{page.title}\" is printed, for {coins(page.pay())}: {impression}"
    }
    :jammed(jam) => jam_report(after, printer, jam)
  }
}

fn jam_report(jammed: Shop, culprit: Printer, jam: Jam) -> Text {
  var lines: List<Text> = ["JAM! No order of finishing the pages works."]
  for stuck in jam.stuck { lines.append(stuck_lines(jammed, stuck, jam.stuck)) }
  lines.push("{does(culprit, "pay")} a fine of {coins(fine)}. {returning(jam.returned)}")
  lines.join("\n  ")
}

// A line for each of the other stuck printers whose type this one can't do without, and a last one
// for the type that either of them could supply.
fn stuck_lines(shop: Shop, printer: Printer, stuck: [Printer]) -> List<Text> {
  others = stuck.filter(other => other != printer)
  var lines = List<Text>(), from_either = blocking.needed_from(shop, others, printer)
  for holder in others {
    needed = blocking.needed_from(shop, [holder], printer)
    if not needed.is_empty() { lines.push(need_line(printer, needed, [holder])) }
    from_either.retain(character => not needed.has(character))
  }

  if not from_either.is_empty() { lines.push(need_line(printer, from_either, others)) }
  lines
}

fn need_line(printer: Printer, needed: [Character], holders: [Printer]) -> Text {
  sources = holders.map(holder => whom(holder)).join(" or ")
  "{does(printer, "need")} {character_list(needed)} from {sources}."
}

fn picking(before: Shop, printer: Printer, character: Character) -> Text {
  article = if character.cast == 1 {
    "the only"
  } else if before.in_case(character) == 1 {
    "the last"
  } else {
    "a"
  }

  "{does(printer, "pick")} {article} {character.name}."
}

fn waiting(shop: Shop, printer: Printer) -> Text {
  blockers = blocking.blockers(shop, printer)
  if blockers.is_empty() {
    return "{does(printer, "wait")}, though there was a safe pick."
  }

  var text = does(printer, "wait")
    + if shop.has_pick(printer) { " rather than jam." } else { ", blocked." }
  for holder in blockers {
    text.add(" {does(holder, "hold")} {character_list(blocking.withheld(shop, holder, printer))}.")
  }

  text
}

pub fn ending(ledger: Ledger) -> Text {
  winners = ledger.leaders()
  purse = coins(Int(ledger.account(winners[0]).coins()))
  if winners is [winner] {
    return "The book is finished. {does(winner, "win")} with {purse}."
  }

  "The book is finished. {winners.map(name).join(" and ")} tie with {purse} each."
}
