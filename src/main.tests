// These tests run the real main on a simulated machine.
import server/scenarios { run_command }
import ./fixtures { random_turns, wide_lines }

// Seed 3 first offers Five Peaks, The Evening Bell and The Lantern Feast.
fn transcript(input: Str, seed: Int = 3) -> Text {
  var printed = ""
  scenarios.run(main, autostart: false, () => {
    run = run_command("--seed {seed}", input: input)
    expect run.exit_code == 0 and run.stderr == ""
    printed = run.stdout
  })

  printed
}

fn text_after(printed: Str, marker: Str) -> Text {
  printed.cut_text(marker).1 else panic("the transcript has the marker")
}

test "leaving, by quit or the end of input, prints the ledger" with scenarios {
  expect transcript(each("", "quit\n1\n")).ends_with("""
    Claim a page, 1 to 3.

    Ledger    Pages  Earned  Trade  Jams  Coins  Blocked
    You           0       0      0     0      0  nobody
    Seokchan      0       0      0     0      0  nobody
    Daldam        0       0      0     0      0  nobody
    You leave the book unfinished.\n
    """)
}

test "a mistake is explained, and doesn't cost the turn" with scenarios {
  expect transcript("dance\n4\nking\n1\n").contains("""
    That isn't a command. Type help to list them.
    Claim a page, 1 to 3.
    No page on offer has that number.
    Claim a page, 1 to 3.
    You have no page yet.
    Claim a page, 1 to 3.
    You claim "Five Peaks": sky river pine moon king.
    Seokchan claims "The Lantern Feast": sky river moon moon bell king.
    """)
}

test "each refusal gives its own reason, and a pick gives the pass back" with scenarios {
  printed = transcript("1\n1\nbell\nwait\nking\nwait\nsky\nwait\n")
  expect printed.contains("""
    Finish your page before you claim another.
    To swap, type swap and the offer's number.
    Pick a piece: sky, river, pine, moon, king. Or wait.
    Or swap your page, 1 to 3.
    Your page has no empty place for a bell.
    Pick a piece: sky, river, pine, moon, king. Or wait.
    Or swap your page, 1 to 3.
    You wait, though there was a safe pick.
    """)
  expect printed.contains("""
    The case has no king left.
    Pick a piece: sky, river, pine, moon. You can't wait again.
    Or buy king from Seokchan for 2 coins.
    Or swap your page, 1 to 3.
    You waited last turn, so now you have to pick, buy or swap.
    Pick a piece: sky, river, pine, moon. You can't wait again.
    Or buy king from Seokchan for 2 coins.
    Or swap your page, 1 to 3.
    You pick a sky.
    """)
  expect printed.contains("""
    Pick a piece: river, pine, moon. Or wait.
    Or buy king from Seokchan for 2 coins.
    Or swap your page, 1 to 3.
    You wait, though
    """)
}

test "the README's opening leads to the board that it shows" with scenarios {
  expect transcript("claim 1\npick king\n").contains("""
    == 0 of 12 pages printed. Coins: You 0, Seokchan 0, Daldam 0 ==
               Page                Pays  Holds  Needs
    You        Five Peaks             6  king   sky river pine moon
    Seokchan   The Lantern Feast      8  bell   sky river moon moon (king)
    Daldam     The Evening Bell       4  pine   sky (bell)
    On offer:
      1        Heaven's Mandate       5  king   sky sky moon
      2        Moon on Two Rivers     3  -      river river moon
      3        The Hermit's Hut       4  -      river pine (pine) moon
    In the case: sky sky sky river river pine moon moon
    """)
}

test "look, ledger and help print again, and don't cost the turn" with scenarios {
  (line, heading) =
    each(("look", "In the case:"), ("ledger", "Earned"), ("help", "SHARED TYPE CASE"))
  printed = transcript(line)
  expect printed.count(heading) == 2 and not printed.contains("Seokchan claims")
}

test "holding the king prints the page, while a stalled rival buys its last piece" with scenarios {
  printed = transcript("claim 1\npick king\nmoon\np\nr\ns\n")
  expect printed.contains(`You pick a sky. "Five Peaks" is printed, for 6 coins: 天月松江王`)
  expect printed.contains("Daldam buys bell from Seokchan for 2 coins.\n\"The Evening Bell\" is")
  expect printed.contains("== 2 of 12 pages printed. Coins: You 6, Seokchan 2, Daldam 2 ==")
}

test "a player who always grabs the rarest piece jams, and loses" with scenarios {
  // They wait only once every pick has been refused.
  moves = "1\nk\nb\nm\np\nr\ns\n".repeat(30) + "w\n"
  expect transcript(moves.repeat(10)).ends_with("""
    Ledger    Pages  Earned  Trade  Jams  Coins  Blocked
    You           3      13      0     5     -2  nobody
    Seokchan      4      25      2     0     27  You for 4 turns, Daldam for 1 turn
    Daldam        5      29     -2     0     27  You for 4 turns
    The book is finished. Seokchan and Daldam tie with 27 coins each.\n
    """)
}

test "a player with nothing to pick is asked if there's something to buy, and may wait"
    with scenarios {
  expect transcript("2\nsky\npine\nwait\n").contains("""
    The case has nothing for you. You may wait.
    Or buy bell from Seokchan for 2 coins.
    Or swap your page, 1 to 3.
    You wait, blocked. Seokchan holds bell.
    """)
}

test "a player with nothing to pick or buy is asked each turn, while they may swap" with scenarios {
  printed = transcript("1\nmoon\nbuy river\nbuy r s\n" + "wait\n".repeat(4), seed: 309)
  expect printed.contains("""
    The case has nothing for you. You may wait.
    Or buy river from Seokchan for 1 coin.
    Or buy river from Daldam for 1 coin.
    Or swap your page, 1 to 3.
    Seokchan and Daldam both have a river for sale. Name the seller.
    """)

  rest = text_after(printed, "You buy river from Seokchan for 1 coin.\n")
  expect rest.count("You wait, blocked.") == 4 and rest.count("Coins:") == 5
  expect rest.count("The case has nothing for you. You may wait.\nOr swap your page, 1 to 3.") == 4
  expect rest.contains("Seokchan waits, blocked. You hold river. Daldam holds river and bell.")
  expect rest.contains("== 1 of 12 pages printed. Coins: You -1, Seokchan 1, Daldam 7 ==")
}

test "a player with nothing to pick, buy or swap waits without being asked" with scenarios {
  rest = text_after(transcript("2\nsky\nswap 3\nbuy river\n", seed: 10), "You buy river")
  expect rest.count("You wait, blocked.") == 4 and rest.count("Coins:") == 1
  expect rest.contains("== 2 of 12 pages printed. Coins: You -1, Seokchan 5, Daldam 7 ==")
}

// These moves once had the three printers jam each other in turn for ever, with nothing printed.
test "a player can't keep the printers jamming each other" with scenarios {
  moves = "2\nsky\nmoon\nwait\nbell\nwait\n" + "moon\nsky\nmoon\nbell\nwait\n".repeat(20)
  expect transcript(moves, seed: 144).contains("is printed, for")
}

// Seokchan needs one river, and gets it when Daldam, who isn't stuck, prints.
test "a jam doesn't name type that a printer who can finish will give back" with scenarios {
  expect transcript("2\nriver\npine\n", seed: 807).contains("""
    You pick the last pine. JAM! No order of finishing the pages works.
      You need pine from Seokchan.
      Seokchan needs pine from you.
      You pay a fine
    """)
}

// The player's page has one river, and each rival holds one.
test "a jam doesn't ask two printers for a piece that either could supply" with scenarios {
  expect transcript("3\npine\nmoon\n", seed: 321).contains("""
    You pick a moon. JAM! No order of finishing the pages works.
      You need river from Seokchan or Daldam.
      Seokchan needs moon from you.
      Daldam needs river from Seokchan.
      You pay a fine
    """)
}

test "a player who can't wait again buys their way out of a fine" with scenarios {
  printed = transcript("1\nriver\nwait\nbuy moon\nbuy river\n", seed: 28)
  expect printed.contains("""
    The case has enough moon for your page.
    Pick a piece: moon. You can't wait again.
    Or buy river from Seokchan for 1 coin.
    Or swap your page, 1 to 3.
    You buy river from Seokchan for 1 coin.
    Seokchan picks the only king.
    Daldam picks a sky. "The Evening Bell" is printed, for 4 coins: 天松鐘

    == 1 of 12 pages printed. Coins: You -1, Seokchan 1, Daldam 4 ==
               Page                 Pays  Holds         Needs
    You        Moon on Two Rivers      3  river* river  moon
    """)
  expect printed.contains("""
    Ledger    Pages  Earned  Trade  Jams  Coins  Blocked
    You           0       0     -1     0     -1  nobody
    Seokchan      0       0      1     0      1  You for 2 turns
    Daldam        1       4      0     0      4  nobody
    """)
}

test "a purchase that jams costs its price and the fine, and isn't given back" with scenarios {
  printed = transcript("1\nmoon\nbuy river from daldam\nbuy river\n", seed: 309)
  expect printed.contains("""
    You buy river from Daldam for 1 coin.
    JAM! No order of finishing the pages works.
      You need river from Seokchan.
      Seokchan needs river from you.
      Daldam needs river from you or Seokchan.
      You pay a fine of 3 coins. Back to the case: river moon.
    Seokchan picks the last river.
    Daldam picks a pine.

    == 0 of 12 pages printed. Coins: You -4, Seokchan 0, Daldam 1 ==
    """)
  expect printed.contains("""
    Purchase used: You. A bought piece* isn't for sale.
    Pick a piece: moon. Or wait.
    Or swap your page, 1 to 3.
    You've used your purchase. It comes back when you next claim a page.
    """)
}

test "a purchase needs a page, and can print it" with scenarios {
  printed = transcript("buy pine\n1\nsky\nb\nbuy pine\n", seed: 2)
  expect printed.contains("You have no page yet.\nClaim a page, 1 to 3.\nYou claim")
  expect printed.contains("You buy pine from Seokchan for 1 coin.\n\"The Evening Bell\" is printed")
  expect printed.contains("""
    Ledger    Pages  Earned  Trade  Jams  Coins  Blocked
    You           1       4     -1     0      3  nobody
    """)
}

test "a rival waits while it may, and then buys a piece that can't be bought back" with scenarios {
  printed = transcript("2\nriver\nsky\nbuy river daldam\n", seed: 0)
  expect text_after(printed, "Daldam waits rather than jam.").contains("""
    You pick a sky.
    Seokchan picks the only king.
    Daldam buys river from you for 1 coin.

    == 0 of 12 pages printed. Coins: You 1, Seokchan 0, Daldam -1 ==
    """)
  expect printed.contains("""
    Pick a piece: sky, bell. Or wait.
    Or buy river from Seokchan for 1 coin.
    Or buy king from Seokchan for 2 coins.
    Or swap your page, 1 to 3.
    A bought river isn't for sale until it has been back in the case.
    """)

  offered = each("river", "king")
  expect text_after(transcript("2\nriver\nsky\nbuy {offered}\n", seed: 0), "You buy")
    .contains("You pay a fine")
}

test "a rival who could wait buys to print, and the seller's pass stays used" with scenarios {
  expect transcript("1\nbell\nsky\nwait\n", seed: 1).contains("""
    Daldam buys bell from you for 2 coins.
    "The Evening Bell" is printed, for 4 coins: 天松鐘

    == 1 of 12 pages printed. Coins: You 2, Seokchan 0, Daldam 2 ==
               Page                 Pays  Holds            Needs
    You        The Royal Barge         8  sky              sky (river) (river) bell
                                                           king
    Seokchan   The King's Crossing     5  sky river river  king
    Daldam     -
    On offer:
      1        The King in Exile       6  -                (river) pine moon moon
                                                           king
      2        Harvest Night           5  sky              pine pine moon moon
      3        Moon and Reflection     4  sky              (river) moon moon
    In the case: sky pine pine moon moon bell king
    Pick a piece: sky, bell, king. You can't wait again.
    """)
}

test "a rival buys from the poorer seller, and a player who bought may wait" with scenarios {
  printed = transcript("1\npine\nwait\nbuy sky daldam\n", seed: 4)
  expect printed.contains("""
    You buy sky from Daldam for 1 coin.
    Seokchan picks the only bell.
    Daldam buys pine from you for 1 coin.

    == 0 of 12 pages printed. Coins: You 0, Seokchan 0, Daldam 0 ==
               Page               Pays  Holds         Needs
    You        A Path of Pines       3  sky*          pine (pine)
    """)
  expect text_after(printed, "Daldam buys pine").contains("Pick a piece: pine. Or wait.")
}

test "a purchase from the wrong printer is refused, and doesn't cost the turn" with scenarios {
  (seller, reason) = each(("you", "You can't buy from yourself."), ("d", "Daldam holds no river."))
  printed = transcript("1\nriver\nwait\nbuy river {seller}\nbuy river\n", seed: 28)
  expect printed.contains("""
    {reason}
    Pick a piece: moon. You can't wait again.
    Or buy river from Seokchan for 1 coin.
    Or swap your page, 1 to 3.
    You buy river from Seokchan for 1 coin.
    """)
}

test "a swap can jam the shop, which costs the fine and the type that moved over" with scenarios {
  rest = text_after(transcript("1\nriver\nswap 1\nswap 1\n", seed: 0), "You swap ")
  expect rest.starts_with("""
    "Moon and Reflection" for "The Long Way Home": sky river river pine
    pine moon.
    JAM! No order of finishing the pages works.
      You need river from Seokchan.
    """)
  expect rest.contains("  You pay a fine of 3 coins. Back to the case: river.\n")
  expect rest.contains("Coins: You -3, Seokchan 0, Daldam 0")
  expect rest.contains("You       The Long Way Home     6  -  ")
  expect rest.contains("You've already swapped a page in this game.")
}

test "a swap that jams is fined, even when every other move would jam too" with scenarios {
  other = each("river", "buy pine", "swap 1", "swap 3")
  expect transcript("3\nmoon\nwait\n{other}\n", seed: 72).contains("You pay a fine")

  printed = transcript("3\nmoon\nwait\nswap 2\nswap 1\n", seed: 72)
  rest = text_after(printed, "You can't wait again.")
  expect rest.contains("""
      You pay a fine of 3 coins. Back to the case: moon.
    Seokchan picks the last river.
    Daldam picks the last moon.

    == 0 of 12 pages printed. Coins: You -3, Seokchan 0, Daldam 0 ==
              Page               Pays  Holds            Needs
    You       Harvest Night         5  -                sky (pine) (pine) (moon)
                                                        (moon)
    """)
  expect rest.contains("You've already swapped a page in this game.")
}

test "a swap needs a page and an offer, returns what has no place, and is made once"
    with scenarios {
  printed = transcript("swap 1\n2\ns\ns\nswap 0\nswap 4\nswap 3\nswap 1\n", seed: 0)
  expect printed.contains("You have no page yet.\nClaim a page, 1 to 3.\nYou claim")
  expect printed.contains("  1        Moon and Reflection     4  sky         (river) moon moon\n")
  expect printed.contains("""
    Or swap your page, 1 to 3.
    You swap "The Royal Barge" for "A Path of Pines": sky pine pine.
    Back to the case: sky.
    Seokchan picks a pine.
    Daldam waits
    """)
  expect printed.count("No page on offer has that number.") == 2

  rest = text_after(printed, "You swap")
  expect rest.contains("You       A Path of Pines       3  sky              pine (pine)\n")
  expect not rest.contains("On offer:") and not rest.contains("Or swap")
  expect rest.contains("You've already swapped a page in this game.\nPick a piece: pine.")
}

test "the next page brings back neither the swap nor the page given up" with scenarios {
  printed = transcript("2\ns\ns\nswap 3\npine\nbuy pine\n1\nswap 1\n", seed: 0)
  expect printed.contains("""
    "A Path of Pines" is printed, for 3 coins: 松天松
    Seokchan picks a pine.
    Daldam picks the last moon. "The Ferry Bell" is printed, for 5 coins: 江鐘江月

    == 2 of 12 pages printed. Coins: You 2, Seokchan 2, Daldam 4 ==
               Page                 Pays  Holds           Needs
    You        -
    Seokchan   The King in Exile       6  pine moon king  river moon
    Daldam     -
    On offer:
      1        Moon and Reflection     4                  sky river moon (moon)
      2        The Long Way Home       6                  sky river river pine
                                                          (pine) moon
      3        The Hermit's Hut        4                  river pine (pine) moon
    """)
  expect text_after(printed, `You claim "Moon and Reflection"`).contains("You've already swapped")
}

test "a player who can't wait again may swap, and may then wait" with scenarios {
  printed = transcript("2\nsky\nwait\nswap 2\n", seed: 1)
  rest = text_after(printed, "You can't wait again.")
  expect rest.contains("""
    You swap "The King's Crossing" for "Harvest Night": sky pine pine moon moon.
    Seokchan picks the last sky.
    Daldam picks a pine. "The Evening Bell" is printed, for 4 coins: 天松鐘

    == 1 of 12 pages printed. Coins: You 0, Seokchan 0, Daldam 4 ==
              Page             Pays  Holds            Needs
    You       Harvest Night       5  sky              pine pine moon moon
    """)
  expect rest.contains("Pick a piece: pine, moon. Or wait.")
  expect rest.contains("Seokchan      0       0      0     0      0  You for 2 turns\n")
}

test "a bought piece moves over first, and keeps its star" with scenarios {
  rest = text_after(transcript("3\nmoon\nbuy moon\nswap 2\n"), "You swap ")
  expect rest.starts_with("""
    "The Lantern Feast" for "Moon on Two Rivers": river river moon.
    Back to the case: moon.
    Seokchan picks the last pine.
    Daldam picks a sky. "The Evening Bell" is printed, for 4 coins: 天松鐘

    == 1 of 12 pages printed. Coins: You -1, Seokchan 1, Daldam 4 ==
              Page                Pays  Holds       Needs
    You       Moon on Two Rivers     3  moon*       river (river)
    """)
  expect rest.contains("Purchase used: You.")
}

test "a bought piece with no place goes back, and the purchase stays used" with scenarios {
  printed = transcript("2\nsky\nbuy river\nswap 1\n", seed: 11)
  expect printed.contains("""
    The case has nothing for you. You may wait.
    Or swap your page, 1 to 3.
    You swap "The King's Crossing" for "Harvest Night": sky pine pine moon moon.
    Back to the case: river.
    Seokchan picks a moon.
    Daldam picks a pine.
    """)

  rest = text_after(printed, "You swap")
  expect rest.contains("You       Harvest Night          5  sky            pine (pine) moon (moon)")
  expect rest.contains("Purchase used: You.") and rest.count("  You for 1 turn\n") == 2
}

test "a swap that completes its page prints it at once" with scenarios {
  printed = transcript("2\nsky\npine\npine\nswap 1\n", seed: 4)
  expect printed.contains("""
    You swap "Winter Retreat" for "A Path of Pines": sky pine pine.
    "A Path of Pines" is printed, for 3 coins: 松天松
    Seokchan picks the only king.
    Daldam picks the last sky.
    """)
  expect printed.contains("""
      1        The Evening Bell      4                     (sky) pine (bell)
      2        The King in Exile     6                     river pine (moon) (moon)
                                                           (king)
      3        The Hermit's Hut      4                     river pine pine (moon)
    In the case: river river pine pine
    Claim a page, 1 to 3.

    Ledger    Pages  Earned  Trade  Jams  Coins  Blocked
    You           1       3      0     0      3  Daldam for 1 turn
    """)
}

test "a rival who could safely buy a sky or the bell buys the sky" with scenarios {
  expect transcript("1\nking\nriver\nsky\n", seed: 96).contains("""
    Seokchan picks a pine.
    Daldam buys sky from Seokchan for 1 coin.

    == 0 of 12 pages printed. Coins: You 0, Seokchan 1, Daldam -1 ==
    """)
}

test "q only says how to leave, and the game goes on until quit" with scenarios {
  printed = transcript("2\nsky\npine\npine\nswap 1\nq\nQ\n1\nquit\nsky\n", seed: 4)
  expect printed.contains("""
    Claim a page, 1 to 3.
    To leave the game, type quit.
    Claim a page, 1 to 3.
    To leave the game, type quit.
    Claim a page, 1 to 3.
    You claim "The Evening Bell": sky pine bell.
    """)
  expect text_after(printed, "\nLedger").contains("\nYou           1       3      0     0      3  ")
  expect printed.ends_with("\nYou leave the book unfinished.\n")
}

test "pieces that don't fit go on under Needs" with scenarios {
  expect transcript("2\npine\nwait\npine\nmoon\nbuy pine from Daldam\n", seed: 327).contains("""
    == 0 of 12 pages printed. Coins: You -9, Seokchan 0, Daldam 0 ==
               Page                Pays  Holds                      Needs
    You        The Long Way Home      6  -                          sky (river)
                                                                    (river) (pine)
                                                                    (pine) (moon)
    Seokchan   The Lantern Feast      8  river moon moon bell king  sky
    Daldam     A Royal Pilgrimage     7  river pine* pine           (bell) (king)
    On offer:
      1        Moon on Two Rivers     3  -                          (river) (river)
                                                                    (moon)
      2        The King in Exile      6  -                          (river) (pine)
                                                                    (moon) (moon)
                                                                    (king)
      3        Rain on the Han        5  -                          sky sky (river)
                                                                    (river) (pine)
    In the case: sky sky sky
    """)
}

test "a long turn breaks between its sentences, and a board that fits is left alone"
    with scenarios {
  expect transcript("1\nswap 3\nking\nsky\n", seed: 52).contains("""
    Daldam buys bell from Seokchan for 2 coins.
    "The Evening Bell" is printed, for 4 coins: 天松鐘

    == 1 of 12 pages printed. Coins: You 0, Seokchan 2, Daldam 2 ==
              Page                 Pays  Holds     Needs
    You       The King's Crossing     5  sky king  river river
    Seokchan  Curfew                  6  sky moon  sky moon bell
    Daldam    -
    In the case: sky river river pine pine moon bell
    """)
}

test "an entry that doesn't fit goes on whole under Blocked" with scenarios {
  expect transcript("1\nriver\npine\nbell\nsky\nledger\n", seed: 387).contains("""
    Ledger    Pages  Earned  Trade  Jams  Coins  Blocked
    You           0       0      0     0      0  Seokchan for 2 turns,
                                                 Daldam for 3 turns
    Seokchan      0       0     -1     0     -1  Daldam for 3 turns
    Daldam        0       0      1     0      1  Seokchan for 1 turn
    Pick a piece
    """)
}

// What the player types for the move, which is nothing if they wait without being asked.
fn typing(before: Game, move: game.Move) -> Text {
  match move {
    :claim_page(at) => "claim {at + 1}\n"
    :pick(character) => "pick {character.name}\n"
    :buy(character, seller) => "buy {character.name} {seller?.name else ""}\n"
    :swap_page(at) => "swap {at + 1}\n"
    :wait if fixtures.every_move().count(each => before.refusal(each) is none) > 1 => "wait\n"
    :wait => ""
  }
}

test "no line of a whole game passes 80 columns" (seed: Int) with scenarios {
  input = random_turns(seed).map(((before, move)) => typing(before, move)).join("")
  printed = transcript(input, seed)
  expect printed.contains("The book is finished.")
  expect wide_lines(printed) == []
}

// What's printed for the line, after these moves. The prompt that was there has to follow at once,
// and the ledger has to be as it was.
fn answer_to(line: Str, moves: Str, seed: Int) -> Text {
  (before, some(ledger)) = transcript(moves, seed).cut_text("\nLedger") else panic("a game ends so")
  after = text_after(transcript("{moves}{line}\n", seed), before)
  expect after.ends_with("\nLedger{ledger}")

  lines = after.cut_text("\nLedger").0.lines()
  prompt_at = lines.find_where(each => each.starts_with("Pick a") or each.starts_with("Claim a"))
    else panic("the player is asked again")
  expect before.ends_with("{lines[prompt_at..].join("\n")}\n")
  lines[..prompt_at].join("\n")
}

test "a purchase can be typed as the prompt words it" with scenarios {
  printed = transcript("2\nsky\nbuy river from Daldam for 1 {each("coin", "coins")}\n", seed: 11)
  expect printed == transcript("2\nsky\nbuy river from Daldam\n", seed: 11)
  expect printed.contains("""
    You buy river from Daldam for 1 coin.
    Seokchan picks a sky.
    Daldam picks the last river.

    == 0 of 12 pages printed. Coins: You -1, Seokchan 0, Daldam 1 ==
    """)
}

test "a wrong price is corrected only if the purchase is allowed" with scenarios {
  (line, answer) = each(
    ("buy king from Seokchan for 1 coin", "A king costs 2 coins."),
    ("buy river from Daldam for 2 coins", "A river costs 1 coin."),
    ("buy river from Seokchan for 2 coins", "Seokchan holds no river."),
    ("buy river from Seokchan for 1 coin", "Seokchan holds no river."),
  )
  expect answer_to(line, "2\nsky\n", 11) == answer
}

test "a swap with no number gets a hint, or else the refusal that any swap would" with scenarios {
  (moves, seed, answer) = each(
    ("2\nsky\n", 11, "To swap, type swap and the offer's number."),
    ("", 11, "You have no page yet."),
    ("2\nsky\npine\npine\nswap 1\n", 4, "You have no page yet."),
    ("2\nsky\nbuy river\nswap 1\n", 11, "You've already swapped a page in this game."),
  )
  expect answer_to(each("swap", "swap your page"), moves, seed) == answer
}

test "a second claim is refused, with the hint only while the player may swap" with scenarios {
  line = each("2", "claim 2")
  expect answer_to(line, "2\nsky\n", 11)
    == "Finish your page before you claim another.\nTo swap, type swap and the offer's number."
  expect answer_to(line, "2\nsky\nbuy river\nswap 1\n", 11)
    == "Finish your page before you claim another."
}

test "a jam that a purchase could have cleared is fined, as the opening and help both say"
    with scenarios {
  printed = transcript("1\nriver\nwait\nmoon\nhelp\n", seed: 28)
  expect text_after(printed, "JAM!").contains("Coins: You -3, Seokchan 0, Daldam 4")

  about_jams = printed.split_text("\n\n").filter(part => part.contains("you've jammed the shop"))
  expect about_jams.size == 2
  for paragraph in about_jams {
    expect paragraph.contains("Purchases and swaps still to come don't count as a way to finish.")
  }
}

test "a second purchase is refused in words that are true, swap or no swap" with scenarios {
  (line, moves, seed) = each(
    ("buy moon", "2\nsky\nbuy river from Daldam for 1 coin\nswap 1\n", 11),
    ("buy river", "1\nmoon\nbuy river from Daldam\n", 309),
  )
  expect answer_to(line, moves, seed)
    == "You've used your purchase. It comes back when you next claim a page."
}
