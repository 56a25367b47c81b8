import ./fixtures { game_with, random_turns, wide_lines }

test "the board brackets the pieces that the case can't supply" {
  game =
    game_with([[:moon, :sky, :moon], [:moon, :king], [:pine]], [:wait, :pick(:moon), :pick(:pine)])
  expect board(game) == """
    == 1 of 12 pages printed. Coins: You 0, Seokchan 0, Daldam 1 ==
               Page                Pays  Holds  Needs
    You        A Test                 3  -      sky moon (moon)
    Seokchan   A Test                 3  moon   king
    Daldam     -
    On offer:
      1        Moon on Two Rivers     3  -      river river moon
      2        The Evening Bell       4  -      sky pine bell
      3        A Path of Pines        3  -      sky pine pine
    In the case: sky sky sky river river pine pine moon bell king
    """
}

test "the board stars just the bought piece, and names a buyer even after their jam" {
  game = game_with(
    [[:river, :river, :sky], [:river, :pine], [:river, :river]],
    [:pick(:river), :pick(:river), :wait, :buy(:river, none), :pick(:pine), :buy(:river, none)],
  )
  expect board(game) == """
    == 0 of 12 pages printed. Coins: You 0, Seokchan 1, Daldam -4 ==
               Page                Pays  Holds   Needs
    You        A Test                 3  river*  sky river
    Seokchan   A Test                 2  pine    river
    Daldam     A Test                 2  -       river (river)
    On offer:
      1        Moon on Two Rivers     3  river*  river moon
      2        The Evening Bell       4  -       sky pine bell
      3        A Path of Pines        3  -       sky pine (pine)
    In the case: sky sky sky river pine moon moon bell king
    Purchase used: You, Daldam. A bought piece* isn't for sale.
    """
}

test "a player with no page sees the offers" {
  game = game_with([[:sky], [:bell, :king], [:pine]], [:pick(:sky), :pick(:bell), :wait])
  expect board(game).contains("""
    On offer:
      1        Moon on Two Rivers     3         river river moon
      2        The Evening Bell       4         sky pine (bell)
      3        A Path of Pines        3         sky pine pine
    """)
}

test "an offer holds only what it has a place for, and may need nothing more" {
  game = game_with(
    [[:sky, :sky, :king], [:pine, :pine], [:river, :river], [:sky]],
    [:pick(:sky), :pick(:pine), :pick(:river), :pick(:sky), :wait, :wait],
  )
  expect board(game).contains("""
    On offer:
      1        A Test                 1  sky      -
      2        Moon on Two Rivers     3  -        river (river) moon
      3        The Evening Bell       4  sky      pine bell
    """)
}

test "the ledger shows pages, fines and who blocked whom" {
  game = game_with(
    [[:king, :bell, :sky], [:king, :bell], [:pine]],
    [:pick(:king), :wait, :pick(:pine), :pick(:sky), :pick(:bell)],
  )
  expect ledger_table(game.ledger) == """
    Ledger    Pages  Earned  Trade  Jams  Coins  Blocked
    You           0       0      0     0      0  Seokchan for 2 turns
    Seokchan      0       0      0     1     -3  nobody
    Daldam        1       1      0     0      1  nobody
    """
}

// The lines of a row's cell, as one would find them by looking down from its heading.
fn cell(printed: Str, row: Str, heading: Str) -> List<Text> {
  lines = printed.lines()
  left = lines.filter_map(line => line.find_bytes(heading))[0]
  top = lines.find_where(line => line.starts_with("{row}  ")) else panic("the table has the row")
  var parts = List<Text>()
  for at, line in lines[top..] {
    if line.size <= left or (at > 0 and not line.starts_with("    ")) { break }
    expect line[..left].ends_with("  ")
    part = line[left..].cut_text("  ").0
    if not part.is_empty() { parts.push(part) }
  }

  parts
}

// Checks that the row shows each of the page's pieces, either as the printer's or as needed.
fn check_row(printed: Str, row: Str, page: Page, shop: Shop, printer: Printer) {
  var held = List<Text>(), needed = List<Text>()
  for c in Character.all {
    for nth in 0..c.count_in(page.text) {
      if nth < shop.held(printer, c) {
        held.push(c.name + if nth == 0 and shop.purchase(printer) == :held(c) { "*" } else { "" })
      } else if nth < shop.held(printer, c) + shop.in_case(c) {
        needed.push(c.name)
      } else {
        needed.push("({c.name})")
      }
    }
  }

  expect cell(printed, row, "Page") == [page.title]
  expect cell(printed, row, "Holds").join(" ").trim_prefix("-") == held.join(" ")
  expect cell(printed, row, "Needs").join(" ").trim_prefix("-") == needed.join(" ")
}

test "every board fits in 80 columns, and shows each piece under its heading" (seed: Int) {
  for (played, _) in random_turns(seed) {
    printed = board(played)
    expect wide_lines(printed) == []
    for printer in Printer.all {
      open = played.shop.bench(printer) else continue
      check_row(printed, name(printer), open.page, played.shop, printer)
    }

    if not played.shop.has_page(:you) or played.refusal(:swap_page(0)) is none {
      for at, page in played.offers() { check_row(printed, "  {at + 1}", page, played.shop, :you) }
    }

    in_case = printed.lines().filter_map(line => line.strip_prefix("In the case: "))[0]
    expect Character.all.all(c => in_case.count(c.name) == played.shop.in_case(c))
  }
}

test "every ledger fits in 80 columns, and shows each entry whole under Blocked" (seed: Int) {
  for (played, _) in random_turns(seed) {
    printed = ledger_table(played.ledger)
    expect wide_lines(printed) == []
    for holder in Printer.all {
      lines = cell(printed, name(holder), "Blocked")
      for printer in Printer.all {
        turns = played.ledger.times_blocked(holder, printer)
        expect lines.any(line => line.contains("{name(printer)} for {turns} turn")) == (turns > 0)
      }
    }
  }
}
