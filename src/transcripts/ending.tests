// Leaving a game, and finishing the book.
import server/scenarios
import /src/main { answer_to, text_after, transcript }

test "leaving, by quit or the end of input, prints the ledger" with scenarios {
  expect transcript(each("", "quit\n1\n", "\n?\nquit now\n  QUIT  \n1\n"), seed: 3).ends_with("""
    Claim a page, 1 to 3.

    Ledger    Pages  Earned  Trade  Jams  Coins  Blocked
    You           0       0      0     0      0  nobody
    Seokchan      0       0      0     0      0  nobody
    Daldam        0       0      0     0      0  nobody
    You leave the book unfinished.\n
    """)
}

test "q only says how to leave, and the game goes on until quit" with scenarios {
  moves = "2\nsky\npine\npine\nswap 1\n"
  expect answer_to(each("q", "Q"), moves, seed: 4, later: "1\n") == "To leave the game, type quit."

  printed = transcript("{moves}q\nQ\n1\nquit\nsky\n", seed: 4)
  expect printed.contains(`You claim "The Evening Bell": sky pine bell.`)
  expect text_after(printed, "\nLedger").contains("\nYou           1       3      0     0      3  ")
  expect printed.ends_with("\nYou leave the book unfinished.\n")
}

test "a player who always grabs the rarest piece jams, and loses" with scenarios {
  // They wait only once every pick has been refused.
  moves = "1\nk\nb\nm\np\nr\ns\n".repeat(30) + "w\n"
  expect transcript(moves.repeat(10), seed: 3).ends_with("""
    Ledger    Pages  Earned  Trade  Jams  Coins  Blocked
    You           3      13      0     5     -2  nobody
    Seokchan      4      25      2     0     27  You for 4 turns, Daldam for 1 turn
    Daldam        5      29     -2     0     27  You for 4 turns
    The book is finished. Seokchan and Daldam tie with 27 coins each.\n
    """)
}

test "a swap can finish the book at once, and the open pages pay nothing" with scenarios {
  moves = "1\nsky\npine\nbell\nriver\nwait\nsky\npine\n2\nbell\nsky\npine\n"
    + "3\nmoon\nmoon\npine\npine\nmoon\nsky\n3\nriver\nsky\nwait\nmoon\nmoon\n"
  printed = transcript("{moves}swap 1\n{each("", "help\n")}", seed: 374)
  expect printed.contains("== 11 of 12 pages printed. Coins: You 17, Seokchan 18, Daldam 18 ==")
  expect printed.ends_with("""
    You swap "The Lantern Feast" for "Moon and Reflection": sky river moon moon.
    "Moon and Reflection" is printed, for 4 coins: 月天江月

    Ledger    Pages  Earned  Trade  Jams  Coins  Blocked
    You           4      20      1     0     21  Seokchan for 4 turns,
                                                 Daldam for 1 turn
    Seokchan      4      19     -1     0     18  You for 2 turns, Daldam for 3 turns
    Daldam        4      18      0     0     18  You for 2 turns,
                                                 Seokchan for 3 turns
    The book is finished. You win with 21 coins.\n
    """)
}

test "all three printers can tie, once trade is counted" with scenarios {
  moves = "2\nking\npine\nriver\nsky\nking\nmoon\n3\nking\nriver\nriver\nsky\n"
    + "2\nbuy pine from Seokchan\nwait\npine\nsky\n3\nwait\nriver\nriver\npine\nsky\nmoon\npine\n"
  expect transcript(moves, seed: 333).ends_with("""
    Ledger    Pages  Earned  Trade  Jams  Coins  Blocked
    You           4      20      1     0     21  Seokchan for 1 turn,
                                                 Daldam for 2 turns
    Seokchan      4      23     -2     0     21  You for 2 turns, Daldam for 2 turns
    Daldam        4      20      1     0     21  You for 2 turns,
                                                 Seokchan for 2 turns
    The book is finished. You and Seokchan and Daldam tie with 21 coins each.\n
    """)
}

// These moves once had the three printers jam each other in turn for ever, with nothing printed.
test "a player can't keep the printers jamming each other" with scenarios {
  moves = "2\nsky\nmoon\nwait\nbell\nwait\n" + "moon\nsky\nmoon\nbell\nwait\n".repeat(20)
  expect transcript(moves, seed: 144).contains("is printed, for")
}
