import ./fixtures { game_with }

test "the board brackets the pieces that the case can't supply" {
  game =
    game_with([[:moon, :sky, :moon], [:moon, :king], [:pine]], [:wait, :pick(:moon), :pick(:pine)])
  expect board(game) == """
    == 1 of 12 pages printed. Coins: You 0, Seokchan 0, Daldam 1 ==
               Page                Pays  Holds  Needs
    You        A Test                 3  -      sky moon (moon)
    Seokchan   A Test                 3  moon   king
    Daldam     -
    On offer:
      1        Moon on Two Rivers     3  -      river river moon
      2        The Evening Bell       4  -      sky pine bell
      3        A Path of Pines        3  -      sky pine pine
    In the case: sky sky sky river river pine pine moon bell king
    """
}

test "the board stars just the bought piece, and names a buyer even after their jam" {
  game = game_with(
    [[:river, :river, :sky], [:river, :pine], [:river, :river]],
    [:pick(:river), :pick(:river), :wait, :buy(:river, none), :pick(:pine), :buy(:river, none)],
  )
  expect board(game) == """
    == 0 of 12 pages printed. Coins: You 0, Seokchan 1, Daldam -4 ==
               Page                Pays  Holds   Needs
    You        A Test                 3  river*  sky river
    Seokchan   A Test                 2  pine    river
    Daldam     A Test                 2  -       river (river)
    On offer:
      1        Moon on Two Rivers     3  river*  river moon
      2        The Evening Bell       4  -       sky pine bell
      3        A Path of Pines        3  -       sky pine (pine)
    In the case: sky sky sky river pine moon moon bell king
    Purchase used: You, Daldam. A bought piece* isn't for sale.
    """
}

test "a player with no page sees the offers" {
  game = game_with([[:sky], [:bell, :king], [:pine]], [:pick(:sky), :pick(:bell), :wait])
  expect board(game).contains("""
    On offer:
      1        Moon on Two Rivers     3         river river moon
      2        The Evening Bell       4         sky pine (bell)
      3        A Path of Pines        3         sky pine pine
    """)
}

test "an offer holds only what it has a place for, and may need nothing more" {
  game = game_with(
    [[:sky, :sky, :king], [:pine, :pine], [:river, :river], [:sky]],
    [:pick(:sky), :pick(:pine), :pick(:river), :pick(:sky), :wait, :wait],
  )
  expect board(game).contains("""
    On offer:
      1        A Test                 1  sky      -
      2        Moon on Two Rivers     3  -        river (river) moon
      3        The Evening Bell       4  sky      pine bell
    """)
}

test "the ledger shows pages, fines and who blocked whom" {
  game = game_with(
    [[:king, :bell, :sky], [:king, :bell], [:pine]],
    [:pick(:king), :wait, :pick(:pine), :pick(:sky), :pick(:bell)],
  )
  expect ledger_table(game.ledger) == """
    Ledger    Pages  Earned  Trade  Jams  Coins  Blocked
    You           0       0      0     0      0  Seokchan for 2 turns
    Seokchan      0       0      0     1     -3  nobody
    Daldam        1       1      0     0      1  nobody
    """
}
