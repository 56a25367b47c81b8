import ./fixtures { game_with, page_of }
import ./game { Move }

fn told(texts: [List<Character>], moves: [Move]) -> Text {
  var played = game_with(texts, []), lines = List<Text>()
  for move in moves {
    before = played
    lines.push(turn(before.shop, before.turn, played.play(move)))
  }

  lines.join("\n")
}

test "picks, waits, printing and claims" {
  expect told(
    [[:king, :moon], [:king], [:moon, :pine]],
    [:pick(:king), :wait, :pick(:moon), :pick(:moon), :wait, :pick(:pine), :claim_page(0)],
  ) == """
    You pick the only king.
    Seokchan waits, blocked. You hold king.
    Daldam picks a moon.
    You pick the last moon. "A Test" is printed, for 3 coins: 王月
    Seokchan waits, though there was a safe pick.
    Daldam picks a pine. "A Test" is printed, for 2 coins: 月松
    You claim "Moon on Two Rivers": river river moon.
    """
}

test "a jam says who was waiting for whom" {
  expect told([[:king, :bell], [:bell, :king], [:sky]], [:pick(:king), :pick(:bell)]) == """
    You pick the only king.
    Seokchan picks the only bell. JAM! No order of finishing the pages works.
      You need bell from Seokchan.
      Seokchan needs king from you.
      Seokchan pays a fine of 3 coins. Back to the case: bell.
    """
}

test "the ending names the winner, or those who tie" {
  var books = Ledger.new()
  books.record_page(:daldam, page_of([:sky]))
  expect ending(books) == "The book is finished. Daldam wins with 1 coin."
  books.record_page(:you, page_of([:sky]))
  expect ending(books) == "The book is finished. You and Daldam tie with 1 coin each."
}

test "a wait to avoid a jam is told apart from a wait at an empty case" {
  expect told([[:king, :bell], [:bell, :king], [:sky]], [:pick(:king), :wait])
    .ends_with("Seokchan waits rather than jam. You hold king.")
}
