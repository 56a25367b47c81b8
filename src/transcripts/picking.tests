// Claiming, picking, waiting and the jams that picks cause.
import server/scenarios
import /src/main { text_after, transcript }

test "a chain of printers who wait for each other's type is no jam" with scenarios {
  expect transcript("claim 1\npick king\n", seed: 3).contains("""
    == 0 of 12 pages printed. Coins: You 0, Seokchan 0, Daldam 0 ==
               Page                Pays  Holds  Needs
    You        Five Peaks             6  king   sky river pine moon
    Seokchan   The Lantern Feast      8  bell   sky river moon moon (king)
    Daldam     The Evening Bell       4  pine   sky (bell)
    On offer:
      1        Heaven's Mandate       5  king   sky sky moon
      2        Moon on Two Rivers     3  -      river river moon
      3        The Hermit's Hut       4  -      river pine (pine) moon
    In the case: sky sky sky river river pine moon moon
    """)
}

test "a number claims that offer, and then the rivals claim theirs" with scenarios {
  expect transcript("1\n", seed: 3).contains("""
    Claim a page, 1 to 3.
    You claim "Five Peaks": sky river pine moon king.
    Seokchan claims "The Lantern Feast": sky river moon moon bell king.
    """)
}

test "holding the king prints the page, while a stalled rival buys its last piece" with scenarios {
  printed = transcript("claim 1\npick king\nmoon\np\nr\ns\n", seed: 3)
  expect printed.contains(`You pick a sky. "Five Peaks" is printed, for 6 coins: 天月松江王`)
  expect printed.contains("Daldam buys bell from Seokchan for 2 coins.\n\"The Evening Bell\" is")
  expect printed.contains("== 2 of 12 pages printed. Coins: You 6, Seokchan 2, Daldam 2 ==")
}

test "a wait uses up the pass, and a pick gives it back" with scenarios {
  printed = transcript("1\nwait\nsky\nwait\n", seed: 3)
  expect printed.contains("""
    Pick a piece: sky, river, pine, moon, king. Or wait.
    Or swap your page, 1 to 3.
    You wait, though there was a safe pick.
    """)
  expect printed.contains("""
    Pick a piece: sky, river, pine, moon. You can't wait again.
    Or buy king from Seokchan for 2 coins.
    Or swap your page, 1 to 3.
    You pick a sky.
    """)
  expect printed.contains("""
    Pick a piece: river, pine, moon. Or wait.
    Or buy king from Seokchan for 2 coins.
    Or swap your page, 1 to 3.
    You wait, though
    """)
}

test "a player with nothing to pick is asked if there's something to buy, and may wait"
    with scenarios {
  expect transcript("2\nsky\npine\nwait\n", seed: 3).contains("""
    The case has nothing for you. You may wait.
    Or buy bell from Seokchan for 2 coins.
    Or swap your page, 1 to 3.
    You wait, blocked. Seokchan holds bell.
    """)
}

test "a player with nothing to pick or buy is asked each turn, while they may swap" with scenarios {
  printed = transcript("1\nmoon\nbuy r s\n" + "wait\n".repeat(4), seed: 309)
  expect printed.contains("""
    The case has nothing for you. You may wait.
    Or buy river from Seokchan for 1 coin.
    Or buy river from Daldam for 1 coin.
    Or swap your page, 1 to 3.
    You buy river from Seokchan for 1 coin.
    """)

  rest = text_after(printed, "You buy river from Seokchan for 1 coin.\n")
  expect rest.count("You wait, blocked.") == 4 and rest.count("Coins:") == 5
  expect rest.count("The case has nothing for you. You may wait.\nOr swap your page, 1 to 3.") == 4
  expect rest.contains("Seokchan waits, blocked. You hold river. Daldam holds river and bell.")
  expect rest.contains("== 1 of 12 pages printed. Coins: You -1, Seokchan 1, Daldam 7 ==")
}

test "a player with nothing to pick, buy or swap waits without being asked" with scenarios {
  rest = text_after(transcript("2\nsky\nswap 3\nbuy river\n", seed: 10), "You buy river")
  expect rest.count("You wait, blocked.") == 4 and rest.count("Coins:") == 1
  expect rest.contains("== 2 of 12 pages printed. Coins: You -1, Seokchan 5, Daldam 7 ==")
}

// Seokchan needs one river, and gets it when Daldam, who isn't stuck, prints.
test "a jam doesn't name type that a printer who can finish will give back" with scenarios {
  expect transcript("2\nriver\npine\n", seed: 807).contains("""
    You pick the last pine. JAM! No order of finishing the pages works.
      You need pine from Seokchan.
      Seokchan needs pine from you.
      You pay a fine
    """)
}

// The player's page has one river, and each rival holds one.
test "a jam doesn't ask two printers for a piece that either could supply" with scenarios {
  expect transcript("3\npine\nmoon\n", seed: 321).contains("""
    You pick a moon. JAM! No order of finishing the pages works.
      You need river from Seokchan or Daldam.
      Seokchan needs moon from you.
      Daldam needs river from Seokchan.
      You pay a fine
    """)
}

test "a jam that a purchase could have cleared is fined, as the opening and help both say"
    with scenarios {
  printed = transcript("1\nriver\nwait\nmoon\nhelp\n", seed: 28)
  expect text_after(printed, "JAM!").contains("Coins: You -3, Seokchan 0, Daldam 4")

  about_jams = printed.split_text("\n\n").filter(part => part.contains("you've jammed the shop"))
  expect about_jams.size == 2
  for paragraph in about_jams {
    expect paragraph.contains("Purchases and swaps still to come don't count as a way to finish.")
  }
}
