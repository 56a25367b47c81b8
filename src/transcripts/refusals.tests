// Lines that only get an answer. `answer_to` checks that none of them costs a turn or a coin.
import server/scenarios
import /src/main { answer_to, transcript }

const no_command = "That isn't a command. Type help to list them."
const no_offer = "No page on offer has that number."

test "look, ledger and help print again what the game prints unasked" with scenarios {
  (line, heading) =
    each(("look", "In the case:"), ("ledger", "Earned"), ("help", "SHARED TYPE CASE"))
  answer = answer_to(line, "", seed: 3)
  expect answer.count(heading) == 1 and transcript("", seed: 3).count(answer) == 1
}

test "a blank line is look, and a question mark is help" with scenarios {
  (short, long) = each(("", "look"), ("?", "help"))
  expect answer_to(short, "", seed: 3) == answer_to(long, "", seed: 3)
}

test "a command with words to spare is no command" with scenarios {
  expect answer_to("quit now", "\n?\n", seed: 3) == no_command
  expect answer_to(each("buy river for 1 coin", "swap your page 2"), "2\nsky\n", seed: 11)
    == no_command
}

test "one mistake after another is explained, until the player claims a page" with scenarios {
  (moves, line, answer) = each(
    ("", "dance", no_command),
    ("dance\n", "4", no_offer),
    ("dance\n4\n", "king", "You have no page yet."),
  )
  expect answer_to(line, moves, seed: 3, later: "1\n") == answer
}

test "a negative number is no command in a claim, but only no offer in a swap" with scenarios {
  start = each("", "claim ")
  expect answer_to("{start}-1", "", seed: 3, later: "1\n") == no_command
  expect answer_to("{start}0", "", seed: 3, later: "1\n") == no_offer
  expect answer_to("swap -1", "1\n", seed: 3) == no_offer
}

test "a second claim is refused, with the hint only while the player may swap" with scenarios {
  refusal = "Finish your page before you claim another."
  hinted = "{refusal}\nTo swap, type swap and the offer's number."
  expect answer_to("1", "1\n", seed: 3, later: "wait\n") == hinted

  line = each("2", "claim 2")
  expect answer_to(line, "2\nsky\n", seed: 11) == hinted
  expect answer_to(line, "2\nsky\nbuy river\nswap 1\n", seed: 11) == refusal
}

test "a pick or a wait is refused for its own reason" with scenarios {
  (moves, line, answer, later) = each(
    ("1\n", "bell", "Your page has no empty place for a bell.", "wait\n"),
    ("1\nwait\n", "king", "The case has no king left.", "sky\n"),
    ("1\nwait\n", "wait", "You waited last turn, so now you have to pick, buy or swap.", "sky\n"),
  )
  expect answer_to(line, moves, seed: 3, later: later) == answer
}

test "a purchase needs a page" with scenarios {
  expect answer_to("buy pine", "", seed: 2, later: "1\n") == "You have no page yet."
}

test "a purchase of the wrong piece, or from the wrong printer, is refused" with scenarios {
  (line, answer) = each(
    ("buy moon", "The case has enough moon for your page."),
    ("buy river you", "You can't buy from yourself."),
    ("buy river d", "Daldam holds no river."),
  )
  expect answer_to(line, "1\nriver\nwait\n", seed: 28, later: "buy river\n") == answer
}

test "a purchase has to name the seller if there are two" with scenarios {
  expect answer_to("buy river", "1\nmoon\n", seed: 309, later: "buy r s\n")
    == "Seokchan and Daldam both have a river for sale. Name the seller."
}

test "a piece that a rival has bought can't be bought back" with scenarios {
  expect answer_to("buy river daldam", "2\nriver\nsky\n", seed: 0)
    == "A bought river isn't for sale until it has been back in the case."
}

test "a wrong price is corrected only if the purchase is allowed" with scenarios {
  (line, answer) = each(
    ("buy king from Seokchan for 1 coin", "A king costs 2 coins."),
    ("buy river from Daldam for 2 coins", "A river costs 1 coin."),
    ("buy r from d for 0 coins", "A river costs 1 coin."),
    ("buy river from Seokchan for 2 coins", "Seokchan holds no river."),
    ("buy river from Seokchan for 1 coin", "Seokchan holds no river."),
  )
  expect answer_to(line, "2\nsky\n", seed: 11) == answer
}

test "a second purchase is refused in words that are true, swap or no swap" with scenarios {
  (line, moves, seed) = each(
    ("buy moon", "2\nsky\nbuy river from Daldam for 1 coin\nswap 1\n", 11),
    ("buy river", "1\nmoon\nbuy river from Daldam\n", 309),
  )
  expect answer_to(line, moves, seed)
    == "You've used your purchase. It comes back when you next claim a page."
}

test "a swap needs a page and an offer, and is made only once" with scenarios {
  expect answer_to("swap 1", "", seed: 0, later: "2\n") == "You have no page yet."
  expect answer_to(each("swap 0", "swap 4"), "2\ns\ns\n", seed: 0, later: "swap 3\n") == no_offer
  expect answer_to("swap 1", "2\ns\ns\nswap 3\n", seed: 0)
    == "You've already swapped a page in this game."
}

test "a swap with no number gets a hint, or else the refusal that any swap would" with scenarios {
  (moves, seed, answer) = each(
    ("2\nsky\n", 11, "To swap, type swap and the offer's number."),
    ("", 11, "You have no page yet."),
    ("2\nsky\npine\npine\nswap 1\n", 4, "You have no page yet."),
    ("2\nsky\nbuy river\nswap 1\n", 11, "You've already swapped a page in this game."),
  )
  expect answer_to(each("swap", "swap your page"), moves, seed) == answer
}
