// The rules and commands, as the player reads them at the start of a game or by typing help.
import ./game { book_pages }
import ./ledger { fine }

pub const text = """
  THE SHARED TYPE CASE
  Heungdeok Temple, 1377. You, Seokchan and Daldam are setting a book from one
  case of metal type. Whoever is richest when {book_pages} pages are printed wins.

  On your turn, claim a page, or pick one piece for the page that you have.
  Its last piece prints it: you're paid, and its type goes back to the case.
  Until then, what you hold stalls your rivals. A (piece) in brackets is out.

  If your pick leaves no order in which all of the open pages can be finished,
  you've jammed the shop: you pay {fine} coins and return your type. You may wait
  instead, but not twice running while the case has a piece that you need.
  Purchases and swaps still to come don't count as a way to finish.

  Once for each page, you may spend a turn buying a piece that's in brackets
  from another's page, and rivals may buy from yours. It costs 1 coin, or 2 for
  king or bell, even if that means debt. The seller can't refuse. A purchase
  prints or jams as a pick does, and a jam gives back neither it nor the price.
  A bought piece isn't for sale until it has been back in the case.

  Once a game, you may spend a turn swapping your page for one on offer, for
  free. Pieces that have a place move over, the rest go back to the case, and
  the old page is gone for good. A swap prints or jams as a pick does. It
  neither uses your purchase nor gives it back. Rivals never swap.

    claim 2, or 2                       claim a page that's on offer
    pick moon, moon or m                pick a piece
    buy river from daldam, or buy r d   buy a piece
    buy river, or buy r                 the same, if there's only one seller
    swap 2                              swap your page for one on offer
    wait, or w                          let the turn go
    look, ledger, help, quit
  """
