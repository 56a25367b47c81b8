// Lines that get an answer, and don't cost the turn.
import server/scenarios
import /src/main { answer_to, transcript }

test "look, ledger and help print again, and don't cost the turn" with scenarios {
  (line, heading) =
    each(("look", "In the case:"), ("ledger", "Earned"), ("help", "SHARED TYPE CASE"))
  printed = transcript(line, seed: 3)
  expect printed.count(heading) == 2 and not printed.contains("Seokchan claims")
}

test "a mistake is explained, and doesn't cost the turn" with scenarios {
  expect transcript("dance\n4\nking\n1\n", seed: 3).contains("""
    That isn't a command. Type help to list them.
    Claim a page, 1 to 3.
    No page on offer has that number.
    Claim a page, 1 to 3.
    You have no page yet.
    Claim a page, 1 to 3.
    You claim "Five Peaks": sky river pine moon king.
    Seokchan claims "The Lantern Feast": sky river moon moon bell king.
    """)
}

test "a second claim is refused, with the hint only while the player may swap" with scenarios {
  line = each("2", "claim 2")
  expect answer_to(line, "2\nsky\n", 11)
    == "Finish your page before you claim another.\nTo swap, type swap and the offer's number."
  expect answer_to(line, "2\nsky\nbuy river\nswap 1\n", 11)
    == "Finish your page before you claim another."
}

test "each refusal gives its own reason, and a pick gives the pass back" with scenarios {
  printed = transcript("1\n1\nbell\nwait\nking\nwait\nsky\nwait\n", seed: 3)
  expect printed.contains("""
    Finish your page before you claim another.
    To swap, type swap and the offer's number.
    Pick a piece: sky, river, pine, moon, king. Or wait.
    Or swap your page, 1 to 3.
    Your page has no empty place for a bell.
    Pick a piece: sky, river, pine, moon, king. Or wait.
    Or swap your page, 1 to 3.
    You wait, though there was a safe pick.
    """)
  expect printed.contains("""
    The case has no king left.
    Pick a piece: sky, river, pine, moon. You can't wait again.
    Or buy king from Seokchan for 2 coins.
    Or swap your page, 1 to 3.
    You waited last turn, so now you have to pick, buy or swap.
    Pick a piece: sky, river, pine, moon. You can't wait again.
    Or buy king from Seokchan for 2 coins.
    Or swap your page, 1 to 3.
    You pick a sky.
    """)
  expect printed.contains("""
    Pick a piece: river, pine, moon. Or wait.
    Or buy king from Seokchan for 2 coins.
    Or swap your page, 1 to 3.
    You wait, though
    """)
}

test "a purchase from the wrong printer is refused, and doesn't cost the turn" with scenarios {
  (seller, reason) = each(("you", "You can't buy from yourself."), ("d", "Daldam holds no river."))
  printed = transcript("1\nriver\nwait\nbuy river {seller}\nbuy river\n", seed: 28)
  expect printed.contains("""
    {reason}
    Pick a piece: moon. You can't wait again.
    Or buy river from Seokchan for 1 coin.
    Or swap your page, 1 to 3.
    You buy river from Seokchan for 1 coin.
    """)
}

test "a wrong price is corrected only if the purchase is allowed" with scenarios {
  (line, answer) = each(
    ("buy king from Seokchan for 1 coin", "A king costs 2 coins."),
    ("buy river from Daldam for 2 coins", "A river costs 1 coin."),
    ("buy river from Seokchan for 2 coins", "Seokchan holds no river."),
    ("buy river from Seokchan for 1 coin", "Seokchan holds no river."),
  )
  expect answer_to(line, "2\nsky\n", 11) == answer
}

test "a second purchase is refused in words that are true, swap or no swap" with scenarios {
  (line, moves, seed) = each(
    ("buy moon", "2\nsky\nbuy river from Daldam for 1 coin\nswap 1\n", 11),
    ("buy river", "1\nmoon\nbuy river from Daldam\n", 309),
  )
  expect answer_to(line, moves, seed)
    == "You've used your purchase. It comes back when you next claim a page."
}

test "a swap with no number gets a hint, or else the refusal that any swap would" with scenarios {
  (moves, seed, answer) = each(
    ("2\nsky\n", 11, "To swap, type swap and the offer's number."),
    ("", 11, "You have no page yet."),
    ("2\nsky\npine\npine\nswap 1\n", 4, "You have no page yet."),
    ("2\nsky\nbuy river\nswap 1\n", 11, "You've already swapped a page in this game."),
  )
  expect answer_to(each("swap", "swap your page"), moves, seed) == answer
}
