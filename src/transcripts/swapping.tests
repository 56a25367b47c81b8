// The player's swap. Those that are refused are in refusals.tests.
import server/scenarios
import /src/main { prompt_after, text_after, transcript }

test "a swap returns what has no place, and then no other is offered" with scenarios {
  moves = "2\ns\ns\nswap 3\n"
  printed = transcript(moves, seed: 0)
  expect printed.contains("  1        Moon and Reflection     4  sky         (river) moon moon\n")
  expect printed.contains("""
    Or swap your page, 1 to 3.
    You swap "The Royal Barge" for "A Path of Pines": sky pine pine.
    Back to the case: sky.
    Seokchan picks a pine.
    Daldam waits
    """)

  rest = text_after(printed, "You swap")
  expect rest.contains("You       A Path of Pines       3  sky              pine (pine)\n")
  expect not rest.contains("On offer:") and not rest.contains("Or swap")
  expect prompt_after(moves, seed: 0).starts_with("Pick a piece: pine.")
}

test "a swap that completes its page prints it at once" with scenarios {
  printed = transcript("2\nsky\npine\npine\nswap 1\n", seed: 4)
  expect printed.contains("""
    You swap "Winter Retreat" for "A Path of Pines": sky pine pine.
    "A Path of Pines" is printed, for 3 coins: 松天松
    Seokchan picks the only king.
    Daldam picks the last sky.
    """)
  expect printed.contains("""
      1        The Evening Bell      4                     (sky) pine (bell)
      2        The King in Exile     6                     river pine (moon) (moon)
                                                           (king)
      3        The Hermit's Hut      4                     river pine pine (moon)
    In the case: river river pine pine
    Claim a page, 1 to 3.

    Ledger    Pages  Earned  Trade  Jams  Coins  Blocked
    You           1       3      0     0      3  Daldam for 1 turn
    """)
}

test "the next page brings back neither the swap nor the page given up" with scenarios {
  printed = transcript("2\ns\ns\nswap 3\npine\nbuy pine\n1\nswap 1\n", seed: 0)
  expect printed.contains("""
    "A Path of Pines" is printed, for 3 coins: 松天松
    Seokchan picks a pine.
    Daldam picks the last moon. "The Ferry Bell" is printed, for 5 coins: 江鐘江月

    == 2 of 12 pages printed. Coins: You 2, Seokchan 2, Daldam 4 ==
               Page                 Pays  Holds           Needs
    You        -
    Seokchan   The King in Exile       6  pine moon king  river moon
    Daldam     -
    On offer:
      1        Moon and Reflection     4                  sky river moon (moon)
      2        The Long Way Home       6                  sky river river pine
                                                          (pine) moon
      3        The Hermit's Hut        4                  river pine (pine) moon
    """)
  expect text_after(printed, `You claim "Moon and Reflection"`).contains("You've already swapped")
}

test "a player who can't wait again may swap, and may then wait" with scenarios {
  printed = transcript("2\nsky\nwait\nswap 2\n", seed: 1)
  rest = text_after(printed, "You can't wait again.")
  expect rest.contains("""
    You swap "The King's Crossing" for "Harvest Night": sky pine pine moon moon.
    Seokchan picks the last sky.
    Daldam picks a pine. "The Evening Bell" is printed, for 4 coins: 天松鐘

    == 1 of 12 pages printed. Coins: You 0, Seokchan 0, Daldam 4 ==
              Page             Pays  Holds            Needs
    You       Harvest Night       5  sky              pine pine moon moon
    """)
  expect rest.contains("Pick a piece: pine, moon. Or wait.")
  expect rest.contains("Seokchan      0       0      0     0      0  You for 2 turns\n")
}

test "a bought piece moves over first, and keeps its star" with scenarios {
  rest = text_after(transcript("3\nmoon\nbuy moon\nswap 2\n", seed: 3), "You swap ")
  expect rest.starts_with("""
    "The Lantern Feast" for "Moon on Two Rivers": river river moon.
    Back to the case: moon.
    Seokchan picks the last pine.
    Daldam picks a sky. "The Evening Bell" is printed, for 4 coins: 天松鐘

    == 1 of 12 pages printed. Coins: You -1, Seokchan 1, Daldam 4 ==
              Page                Pays  Holds       Needs
    You       Moon on Two Rivers     3  moon*       river (river)
    """)
  expect rest.contains("Purchase used: You.")
}

test "a bought piece with no place goes back, and the purchase stays used" with scenarios {
  printed = transcript("2\nsky\nbuy river\nswap 1\n", seed: 11)
  expect printed.contains("""
    The case has nothing for you. You may wait.
    Or swap your page, 1 to 3.
    You swap "The King's Crossing" for "Harvest Night": sky pine pine moon moon.
    Back to the case: river.
    Seokchan picks a moon.
    Daldam picks a pine.
    """)

  rest = text_after(printed, "You swap")
  expect rest.contains("You       Harvest Night          5  sky            pine (pine) moon (moon)")
  expect rest.contains("Purchase used: You.") and rest.count("  You for 1 turn\n") == 2
}

test "a swap can jam the shop, which costs the fine and the type that moved over" with scenarios {
  rest = text_after(transcript("1\nriver\nswap 1\nswap 1\n", seed: 0), "You swap ")
  expect rest.starts_with("""
    "Moon and Reflection" for "The Long Way Home": sky river river pine
    pine moon.
    JAM! No order of finishing the pages works.
      You need river from Seokchan.
    """)
  expect rest.contains("  You pay a fine of 3 coins. Back to the case: river.\n")
  expect rest.contains("Coins: You -3, Seokchan 0, Daldam 0")
  expect rest.contains("You       The Long Way Home     6  -  ")
  expect rest.contains("You've already swapped a page in this game.")
}

test "a swap that jams is fined, even when every other move would jam too" with scenarios {
  other = each("river", "buy pine", "swap 1", "swap 3")
  expect transcript("3\nmoon\nwait\n{other}\n", seed: 72).contains("You pay a fine")

  printed = transcript("3\nmoon\nwait\nswap 2\nswap 1\n", seed: 72)
  rest = text_after(printed, "You can't wait again.")
  expect rest.contains("""
      You pay a fine of 3 coins. Back to the case: moon.
    Seokchan picks the last river.
    Daldam picks the last moon.

    == 0 of 12 pages printed. Coins: You -3, Seokchan 0, Daldam 0 ==
              Page               Pays  Holds            Needs
    You       Harvest Night         5  -                sky (pine) (pine) (moon)
                                                        (moon)
    """)
  expect rest.contains("You've already swapped a page in this game.")
}
