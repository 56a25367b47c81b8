// Fitting a game in 80 columns.
import server/scenarios
import /src/fixtures { every_move, random_turns, wide_lines }
import /src/game { Game, Move }
import /src/main { transcript }

test "pieces that don't fit go on under Needs" with scenarios {
  expect transcript("2\npine\nwait\npine\nmoon\nbuy pine from Daldam\n", seed: 327).contains("""
    == 0 of 12 pages printed. Coins: You -9, Seokchan 0, Daldam 0 ==
               Page                Pays  Holds                      Needs
    You        The Long Way Home      6  -                          sky (river)
                                                                    (river) (pine)
                                                                    (pine) (moon)
    Seokchan   The Lantern Feast      8  river moon moon bell king  sky
    Daldam     A Royal Pilgrimage     7  river pine* pine           (bell) (king)
    On offer:
      1        Moon on Two Rivers     3  -                          (river) (river)
                                                                    (moon)
      2        The King in Exile      6  -                          (river) (pine)
                                                                    (moon) (moon)
                                                                    (king)
      3        Rain on the Han        5  -                          sky sky (river)
                                                                    (river) (pine)
    In the case: sky sky sky
    """)
}

test "an entry that doesn't fit goes on whole under Blocked" with scenarios {
  expect transcript("1\nriver\npine\nbell\nsky\nledger\n", seed: 387).contains("""
    Ledger    Pages  Earned  Trade  Jams  Coins  Blocked
    You           0       0      0     0      0  Seokchan for 2 turns,
                                                 Daldam for 3 turns
    Seokchan      0       0     -1     0     -1  Daldam for 3 turns
    Daldam        0       0      1     0      1  Seokchan for 1 turn
    Pick a piece
    """)
}

test "a long turn breaks between its sentences, and a board that fits is left alone"
    with scenarios {
  expect transcript("1\nswap 3\nking\nsky\n", seed: 52).contains("""
    Daldam buys bell from Seokchan for 2 coins.
    "The Evening Bell" is printed, for 4 coins: 天松鐘

    == 1 of 12 pages printed. Coins: You 0, Seokchan 2, Daldam 2 ==
              Page                 Pays  Holds     Needs
    You       The King's Crossing     5  sky king  river river
    Seokchan  Curfew                  6  sky moon  sky moon bell
    Daldam    -
    In the case: sky river river pine pine moon bell
    """)
}

// What the player types for the move, which is nothing if they wait without being asked.
fn typing(before: Game, move: Move) -> Text {
  match move {
    :claim_page(at) => "claim {at + 1}\n"
    :pick(character) => "pick {character.name}\n"
    :buy(character, seller) => "buy {character.name} {seller?.name else ""}\n"
    :swap_page(at) => "swap {at + 1}\n"
    :wait if every_move().count(each => before.refusal(each) is none) > 1 => "wait\n"
    :wait => ""
  }
}

test "no line of a whole game passes 80 columns" (seed: Int) with scenarios {
  input = random_turns(seed).map(((before, move)) => typing(before, move)).join("")
  printed = transcript(input, seed)
  expect printed.contains("The book is finished.")
  expect wide_lines(printed) == []
}
