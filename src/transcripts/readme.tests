// The game that README.md shows.
import server/scenarios
import /src/main { transcript }

test "the README's example prints the board, the jam and the ledger that it shows" with scenarios {
  printed = transcript("claim 1\npick river\nwait\npick moon\nquit\n", seed: 28)
  expect printed.contains("""
    == 0 of 12 pages printed. Coins: You 0, Seokchan 0, Daldam 0 ==
               Page                 Pays  Holds  Needs
    You        Moon on Two Rivers      3  river  (river) moon
    Seokchan   The Lantern Feast       8  river  sky moon moon (bell) king
    Daldam     The Evening Bell        4  bell   sky pine
    On offer:
      1        Harvest Night           5  -      sky pine pine moon moon
      2        The King in Exile       6  river  pine moon moon king
      3        Moon and Reflection     4  river  sky moon moon
    In the case: sky sky sky pine pine moon moon king
    Pick a piece: moon. Or wait.
    Or buy river from Seokchan for 1 coin.
    Or swap your page, 1 to 3.
    """)
  expect printed.contains("""
    You pick the last moon. JAM! No order of finishing the pages works.
      You need river from Seokchan.
      Seokchan needs moon from you.
      You pay a fine of 3 coins. Back to the case: river moon.
    """)
  expect printed.contains("""
    Ledger    Pages  Earned  Trade  Jams  Coins  Blocked
    You           0       0      0     1     -3  nobody
    Seokchan      0       0      0     0      0  You for 2 turns
    Daldam        1       4      0     0      4  nobody
    """)
}
