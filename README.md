# The Shared Type Case

A terminal game for one player against two computer printers. It's 1377 at Heungdeok Temple, and
the three of you are setting a book from one case of eleven pieces of metal type. It fits a terminal
of 80 columns.

    stet build
    tmp/main             # a new game
    tmp/main --seed 3    # the same pages each time

## How to play
On your turn, claim a page (`claim 1`), pick one piece for it (`pick king`), buy one, swap your page
or `wait`. You can also type `look`, `ledger`, `help` or `quit`. With `--seed 3`, those first two
commands lead here:

    == 0 of 12 pages printed. Coins: You 0, Seokchan 0, Daldam 0 ==
               Page                Pays  Holds  Needs
    You        Five Peaks             6  king   sky river pine moon
    Seokchan   The Lantern Feast      8  bell   sky river moon moon (king)
    Daldam     The Evening Bell       4  pine   sky (bell)
    On offer:
      1        Heaven's Mandate       5  king   sky sky moon
      2        Moon on Two Rivers     3  -      river river moon
      3        The Hermit's Hut       4  -      river pine (pine) moon
    In the case: sky sky sky river river pine moon moon

A piece in brackets isn't in the case. Daldam is waiting for Seokchan's bell, and Seokchan for your
king. That's no jam, since the pages can be finished with yours first.

- A page's last piece prints it. You're paid, and its type goes back to the case.
- If your pick leaves no order in which all of the open pages can be finished, you've jammed the
  shop. You pay 3 coins and return your type. The game doesn't warn you. Purchases and swaps still
  to come don't count as a way to finish.
- You can't wait twice running while the case has a piece that you need. So if you hold out long
  enough, you can force a rival to jam, and they can do the same to you.
- Whoever is richest when 12 pages are printed wins.

## Buying
Once for each page that you claim, you may spend your turn buying a piece that's in brackets from
another printer's page. Type `buy river from daldam`, or `buy r d`, or just `buy river` if only one
printer has it for sale. The prompt lists every purchase that you may make, safe or not, and you can
type one in its words, as in `buy river from Daldam for 1 coin`. A wrong price is refused.

- You pay the seller 1 coin, or 2 for king or bell, even if that means debt. They can't refuse, and
  need the piece again. The ledger's Trade column is coins from sales, less coins spent.
- A purchase prints or jams as a pick does. After a jam the bought piece goes back to the case with
  the rest, the seller keeps the price, and you can't buy again for that page.
- A bought piece isn't for sale until it has been back in the case. The board shows it as `river*`,
  and says who has used their purchase.
- If you can't wait again you may buy instead, and then wait next turn. Having something to buy never
  stops you from waiting.
- Rivals buy too, but only with no safe pick, to print a page or when they can't wait again. They
  never buy into a jam, and they prefer the poorer seller.

## Swapping
Once a game, you may spend your turn swapping your page for one on offer, by typing `swap 2`. There's
no fee, and rivals never swap. Until you do, you're asked every turn, and the board lists the offers,
with the pieces that would move over under Holds, and the rest under Needs.

- Pieces that the new page has a place for move over, and the rest go back to the case. The old page
  leaves the game for good, unpaid, and the offers fill up as after a claim.
- A swap that completes the new page prints it at once. One that leaves no order of finishing the
  pages is a jam, with no warning: you pay the fine, return your type and keep the new page. That
  holds even when every other move would jam too.
- A swap neither uses your purchase nor gives it back. Of two like pieces, a bought one moves over
  first, and it stays marked and not for sale.
- If you can't wait again you may swap instead, and then wait next turn.

## What's proved
- Every piece of type is in the case or in exactly one page.
- A jam is declared exactly when a pick, a purchase or a swap leaves no order of finishing the open
  pages by picks alone. It's still a jam if a later purchase or swap could have cleared it.
- Whoever jams pays 3 coins, returns all of their type and keeps their page.
- A page's last piece prints it. Its printer is credited with the page, and paid a coin for each
  piece, and one more for each king or bell.
- Only printing, a jam or a sale changes anyone's coins. Only those, or a swap, take type from a page.
- A sale moves just one piece from the seller to the buyer, who pays 1 coin, or 2 for king or bell. So
  the ledger's Trade column always adds up to 0.
- A printer may buy exactly when they haven't bought since they last claimed a page, the case has too
  few of the character for their page, and the seller holds one that wasn't bought. A jam doesn't give
  the purchase back, and nobody can take a bought piece from its buyer.
- You may swap for any of three offers, exactly when you have a page and haven't swapped in this game.
  A rival can't swap. The page given up leaves the game for good.
- A swap moves over as many pieces as have a place, a bought one first, and returns the rest. It
  prints the new page if that completes it. It neither uses the purchase nor gives it back, and
  changes no rival's page, pieces or coins.
- No turn begins in a jammed shop. While a page is open, somebody has a safe pick, which is one that
  doesn't jam.
- A rival takes a safe pick whenever it has one. With none, it makes a safe purchase if that prints
  its page or it can't wait again, and it buys at no other time. It jams only when it has no safe pick
  and no safe purchase, and can't wait again.
- A printer with a page may pick any piece that it needs and the case has. They're refused a wait
  exactly when they have a piece to pick, and also waited with one to pick on their last turn.
- Each move passes the turn on, from you to Seokchan to Daldam. A refused move changes nothing.
- No page is dealt twice. A printer with no page has three to choose from. They get the one that they
  chose, and it leaves the offers for good.
- A turn counts as blocked exactly when its printer begins it with a page and no safe pick. The ledger
  blames just those others who hold a character that the case has too few of for that page, and
  there's always at least one.
- The book is finished exactly when 12 pages are printed, and the leaders are those with the most
  coins.
- Short of a crash, a signal or input that can't be read, a game is left unfinished only by the whole
  word `quit` or the end of input.
- Once you're asked for a move, none is made for you but the one that your last line was read as. So a
  hint never costs a turn or a coin.

The proofs don't say that you're asked whenever you have a move to choose, which move a typed line
stands for, or that what's printed matches the game's state. Those are only tested.

## What's only tested
- Reading commands, and all that's printed, including who is named as the winner, and who is said to
  need what from whom in a jam.
- In random games: that no line passes 80 columns, that the board shows every piece under its heading,
  that each purchase in a prompt can be typed back, and that what a refusal says is true.
- That a seed repeats its deal, which page, safe pick and purchase a rival prefers, and when the
  player waits unasked.
- That games end, however the player moves. test/games_end.stet searches a model of the game for a
  way to play for ever, with every three of the manuscript's pages and every way to share the type
  among them. It tries only picks and waits, since an endless game would run out of purchases and
  swaps. That the real game and its rivals agree with the model, purchases and the swap included, is
  tested in random play. The result holds only for these pages, this font and this preference of the
  rivals, so it's searched again by `stet test --scripts`.

## What's checked at run time
That a page needs no more of a character than the font has, that a game starts with at least 17
pages, that a piece is picked or sold only to a page that needs it, from the case or by an allowed
sale, and that no count overflows.
