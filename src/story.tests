import ./fixtures { Visit, game_with, page_of, random_visits }
import ./game { Move }

fn told(texts: [List<Character>], moves: [Move]) -> Text {
  var played = game_with(texts, []), lines = List<Text>()
  for move in moves {
    before = played
    lines.push(turn(before.shop, before.turn, played.play(move)))
  }

  lines.join("\n")
}

test "picks, waits, printing and claims" {
  expect told(
    [[:king, :moon], [:king], [:moon, :pine]],
    [:pick(:king), :wait, :pick(:moon), :pick(:moon), :wait, :pick(:pine), :claim_page(0)],
  ) == """
    You pick the only king.
    Seokchan waits, blocked. You hold king.
    Daldam picks a moon.
    You pick the last moon. "A Test" is printed, for 3 coins: 王月
    Seokchan waits, though there was a safe pick.
    Daldam picks a pine. "A Test" is printed, for 2 coins: 月松
    You claim "Moon on Two Rivers": river river moon.
    """
}

test "a jam says who was waiting for whom" {
  expect told([[:king, :bell], [:bell, :king], [:sky]], [:pick(:king), :pick(:bell)]) == """
    You pick the only king.
    Seokchan picks the only bell. JAM! No order of finishing the pages works.
      You need bell from Seokchan.
      Seokchan needs king from you.
      Seokchan pays a fine of 3 coins. Back to the case: bell.
    """
}

test "a purchase is followed by any printing or jam" {
  expect told(
    [[:king, :bell, :sky], [:king, :bell], [:bell]],
    [:pick(:king), :wait, :wait, :pick(:bell), :buy(:king, none), :buy(:bell, none)],
  )
    .ends_with("""
      Seokchan buys king from you for 2 coins. JAM! No order of finishing the pages works.
        You need king from Seokchan.
        Seokchan needs bell from you.
        Daldam needs bell from you.
        Seokchan pays a fine of 3 coins. Back to the case: king.
      Daldam buys bell from you for 2 coins. "A Test" is printed, for 2 coins: 鐘
      """)
}

test "a swap is followed by what had no place, and then by any printing" {
  expect told(
    [[:king, :sky, :moon], [:pine, :pine, :bell], [:river, :river, :moon], [:king]],
    [:pick(:king), :pick(:pine), :pick(:river), :pick(:sky), :wait, :wait, :swap_page(0)],
  )
    .ends_with("""
      You swap "A Test" for "A Test": king.
      Back to the case: sky.
      "A Test" is printed, for 2 coins: 王
      """)
}

test "a swap's jam is told by what the new page needs" {
  expect told(
    [[:king, :sky, :moon], [:king, :bell], [:river, :river], [:bell, :king]],
    [:pick(:king), :pick(:bell), :pick(:river), :pick(:sky), :wait, :wait, :swap_page(0)],
  )
    .ends_with("""
      You swap "A Test" for "A Test": bell king.
      Back to the case: sky.
      JAM! No order of finishing the pages works.
        You need bell from Seokchan.
        Seokchan needs king from you.
        You pay a fine of 3 coins. Back to the case: king.
      """)
}

test "the ending names the winner, or those who tie" {
  var books = Ledger.new()
  books.record_page(:daldam, page_of([:sky]))
  expect ending(books) == "The book is finished. Daldam wins with 1 coin."
  books.record_page(:you, page_of([:sky]))
  expect ending(books) == "The book is finished. You and Daldam tie with 1 coin each."
}

test "a wait to avoid a jam is told apart from a wait at an empty case" {
  expect told([[:king, :bell], [:bell, :king], [:sky]], [:pick(:king), :wait])
    .ends_with("Seokchan waits rather than jam. You hold king.")
}

// Whether there's enough of the character for the printer's page, leaving out what these printers
// hold.
fn can_do_without(shop: Shop, printer: Printer, character: Character, holders: [Printer]) -> Bool {
  open = shop.bench(printer) else return true
  var pieces = copy shop.case
  for other in Printer.all {
    if not holders.has(other) and shop.bench(other) is some(theirs) { pieces.extend(theirs.pieces) }
  }

  character.count_in(pieces) >= character.count_in(open.page.text)
}

// The report's lines that say what this printer needs.
fn needs_told(report: Str, printer: Printer) -> List<Text> {
  report.lines()
    .filter(line => line.starts_with("  {name(printer)} need"))
    .map(line => line.lower_ascii())
}

fn check_report(report: Str, jammed: Shop, stuck: [Printer]) {
  for printer in Printer.all {
    lines = needs_told(report, printer)
    expect lines.is_empty() != stuck.has(printer)

    others = Printer.all.filter(other => other != printer)
    for holders in [others[..1], others[1..], others[..]] {
      whom = holders.map(holder => holder.name).join(" or ")
      for c in Character.all {
        is_told = lines.any(line => line.contains(c.name) and line.ends_with(" from {whom}."))
        is_needed = stuck.has(printer)
          and holders.all(holder => stuck.has(holder))
          and not can_do_without(jammed, printer, c, holders)
          and holders.all(
            spared => can_do_without(jammed, printer, c, holders.filter(h => h != spared))
          )
        expect is_told == is_needed
      }
    }
  }
}

test "a jam names just the type that a stuck printer can't do without, and who has it" (seed: Int) {
  for Visit { shop, printer, pick } in random_visits(seed, count: 300) {
    for sale in shop.sales(printer) {
      var after = copy shop
      :jammed(jam) = after.buy(printer, sale) else continue
      report = turn(shop, printer, :bought(sale, :jammed(jam)))
      check_report(report, shop.with_piece_sold(printer, sale), jam.stuck)
    }

    character = pick else continue
    var picked = copy shop
    :jammed(jam) = picked.pick(printer, character) else continue
    report = turn(shop, printer, :picked(character, :jammed(jam)))
    check_report(report, shop.with_piece_set(printer, character), jam.stuck)
  }
}
