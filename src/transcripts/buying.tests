// The player's purchases, and then the rivals'. Those that are refused are in refusals.tests.
import server/scenarios
import /src/main { prompt_after, text_after, transcript }

test "a purchase can be typed as the prompt words it" with scenarios {
  line = each(
    "buy river from Daldam for 1 coin",
    "buy river from Daldam for 1 coins",
    "BUY R FROM D FOR 1 COINS",
  )
  printed = transcript("2\nsky\n{line}\n", seed: 11)
  expect printed == transcript("2\nsky\nbuy river from Daldam\n", seed: 11)
  expect printed.contains("""
    You buy river from Daldam for 1 coin.
    Seokchan picks a sky.
    Daldam picks the last river.

    == 0 of 12 pages printed. Coins: You -1, Seokchan 0, Daldam 1 ==
    """)
}

test "a purchase can print the page" with scenarios {
  printed = transcript("1\nsky\nb\nbuy pine\n", seed: 2)
  expect printed.contains("You buy pine from Seokchan for 1 coin.\n\"The Evening Bell\" is printed")
  expect printed.contains("""
    Ledger    Pages  Earned  Trade  Jams  Coins  Blocked
    You           1       4     -1     0      3  nobody
    """)
}

test "a player who can't wait again buys their way out of a fine" with scenarios {
  printed = transcript("1\nriver\nwait\nbuy river\n", seed: 28)
  expect printed.contains("""
    Pick a piece: moon. You can't wait again.
    Or buy river from Seokchan for 1 coin.
    Or swap your page, 1 to 3.
    You buy river from Seokchan for 1 coin.
    Seokchan picks the only king.
    Daldam picks a sky. "The Evening Bell" is printed, for 4 coins: 天松鐘

    == 1 of 12 pages printed. Coins: You -1, Seokchan 1, Daldam 4 ==
               Page                 Pays  Holds         Needs
    You        Moon on Two Rivers      3  river* river  moon
    """)
  expect printed.contains("""
    Ledger    Pages  Earned  Trade  Jams  Coins  Blocked
    You           0       0     -1     0     -1  nobody
    Seokchan      0       0      1     0      1  You for 2 turns
    Daldam        1       4      0     0      4  nobody
    """)
}

test "a purchase that jams costs its price and the fine, and isn't given back" with scenarios {
  printed = transcript("1\nmoon\nbuy river from daldam\n", seed: 309)
  expect printed.contains("""
    You buy river from Daldam for 1 coin.
    JAM! No order of finishing the pages works.
      You need river from Seokchan.
      Seokchan needs river from you.
      Daldam needs river from you or Seokchan.
      You pay a fine of 3 coins. Back to the case: river moon.
    Seokchan picks the last river.
    Daldam picks a pine.

    == 0 of 12 pages printed. Coins: You -4, Seokchan 0, Daldam 1 ==
    """)
  expect printed.contains("""
    Purchase used: You. A bought piece* isn't for sale.
    Pick a piece: moon. Or wait.
    Or swap your page, 1 to 3.
    """)
}

test "the purchase comes back with the next page" with scenarios {
  moves = "2\nriver\nbuy river from Seokchan\nmoon\n1\n"
  expect prompt_after(moves, seed: 8).contains("\nOr buy pine from Seokchan for 1 coin.\n")
  expect not text_after(transcript(moves, seed: 8), `You claim "A Path of Pines"`)
    .contains("Purchase used")

  rest = text_after(transcript("{moves}buy pine from Seokchan\n", seed: 8), "You buy pine")
  expect rest.contains("""
    == 1 of 12 pages printed. Coins: You 1, Seokchan 2, Daldam 0 ==
               Page                 Pays  Holds                Needs
    You        A Path of Pines         3  pine*                sky pine
    """)
  expect rest.contains("""
    Ledger    Pages  Earned  Trade  Jams  Coins  Blocked
    You           1       3     -2     0      1  nobody
    Seokchan      0       0      2     0      2  Daldam for 1 turn
    Daldam        0       0      0     0      0  nobody
    """)
}

test "a rival waits while it may, and then buys a piece that can't be bought back" with scenarios {
  moves = "2\nriver\nsky\n"
  expect text_after(transcript(moves, seed: 0), "Daldam waits rather than jam.").contains("""
    You pick a sky.
    Seokchan picks the only king.
    Daldam buys river from you for 1 coin.

    == 0 of 12 pages printed. Coins: You 1, Seokchan 0, Daldam -1 ==
    """)
  expect prompt_after(moves, seed: 0) == """
    Pick a piece: sky, bell. Or wait.
    Or buy river from Seokchan for 1 coin.
    Or buy king from Seokchan for 2 coins.
    Or swap your page, 1 to 3.
    """

  offered = each("river", "king")
  expect text_after(transcript("{moves}buy {offered}\n", seed: 0), "You buy")
    .contains("You pay a fine")
}

test "a rival who could wait buys to print, and the seller's pass stays used" with scenarios {
  expect transcript("1\nbell\nsky\nwait\n", seed: 1).contains("""
    Daldam buys bell from you for 2 coins.
    "The Evening Bell" is printed, for 4 coins: 天松鐘

    == 1 of 12 pages printed. Coins: You 2, Seokchan 0, Daldam 2 ==
               Page                 Pays  Holds            Needs
    You        The Royal Barge         8  sky              sky (river) (river) bell
                                                           king
    Seokchan   The King's Crossing     5  sky river river  king
    Daldam     -
    On offer:
      1        The King in Exile       6  -                (river) pine moon moon
                                                           king
      2        Harvest Night           5  sky              pine pine moon moon
      3        Moon and Reflection     4  sky              (river) moon moon
    In the case: sky pine pine moon moon bell king
    Pick a piece: sky, bell, king. You can't wait again.
    """)
}

test "a rival buys from the poorer seller, and a player who bought may wait" with scenarios {
  printed = transcript("1\npine\nwait\nbuy sky daldam\n", seed: 4)
  expect printed.contains("""
    You buy sky from Daldam for 1 coin.
    Seokchan picks the only bell.
    Daldam buys pine from you for 1 coin.

    == 0 of 12 pages printed. Coins: You 0, Seokchan 0, Daldam 0 ==
               Page               Pays  Holds         Needs
    You        A Path of Pines       3  sky*          pine (pine)
    """)
  expect text_after(printed, "Daldam buys pine").contains("Pick a piece: pine. Or wait.")
}

test "a rival who could safely buy a sky or the bell buys the sky" with scenarios {
  expect transcript("1\nking\nriver\nsky\n", seed: 96).contains("""
    Seokchan picks a pine.
    Daldam buys sky from Seokchan for 1 coin.

    == 0 of 12 pages printed. Coins: You 0, Seokchan 1, Daldam -1 ==
    """)
}
