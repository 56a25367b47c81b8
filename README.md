# The Shared Type Case

This is a terminal game about sharing something scarce, for one player against two computer printers.
It's 1377 at Heungdeok Temple, and you, Seokchan and Daldam are setting a book from one case of eleven
pieces of metal type. A piece in your page is one that your rivals can't use, so holding it stalls
them. But if you take a piece that leaves the pages unable to be finished, you've jammed the shop, and
you pay a fine. Whoever has the most coins when 12 pages are printed wins.

## How to play
Build the game and start it, in a terminal of at least 80 columns:

    stet build
    tmp/main

Each game names its seed, and an option such as `--seed 28` deals those pages again.

You go first, and each turn is one move. If you have no page, you have to claim one of the three on
offer. You then gather its type a piece at a time. The last piece prints the page, which pays you and
sends its type back to the case.

| Type | To |
|-|-|
| `claim 1` | claim the first page on offer |
| `pick river` | take a piece from the case for your page |
| `buy river from daldam` | buy a piece from a rival's page |
| `swap 2` | swap your page for the second one on offer |
| `wait` | let the turn go |
| `look`, `ledger` or `help` | see the board, the ledger or the rules, without using your turn |
| `quit` | leave the game |

You can't wait twice running while the case has a piece that you need. So if you hold out long enough,
you can force a rival to jam, and they can do the same to you.

### An example
This plays four turns and then quits. You can also run `tmp/main --seed 28` and type the five lines.

    printf '%s\n' 'claim 1' 'pick river' 'wait' 'pick moon' 'quit' | tmp/main --seed 28

The game shows the board before it asks for a move. After `claim 1` and `pick river`, you see this:

    == 0 of 12 pages printed. Coins: You 0, Seokchan 0, Daldam 0 ==
               Page                 Pays  Holds  Needs
    You        Moon on Two Rivers      3  river  (river) moon
    Seokchan   The Lantern Feast       8  river  sky moon moon (bell) king
    Daldam     The Evening Bell        4  bell   sky pine
    On offer:
      1        Harvest Night           5  -      sky pine pine moon moon
      2        The King in Exile       6  river  pine moon moon king
      3        Moon and Reflection     4  river  sky moon moon
    In the case: sky sky sky pine pine moon moon king
    Pick a piece: moon. Or wait.
    Or buy river from Seokchan for 1 coin.
    Or swap your page, 1 to 3.

A piece in brackets is one that the case can't supply. You're waiting for Seokchan's river, and
Seokchan for Daldam's bell. That's no jam, since Daldam can finish first, then Seokchan, and then you.

### A jam
Seokchan needs both moons, so it isn't safe for you to take one. You `wait`, and Seokchan picks one of
them. Now you can't wait again, and `pick moon` takes the other:

    You pick the last moon. JAM! No order of finishing the pages works.
      You need river from Seokchan.
      Seokchan needs moon from you.
      You pay a fine of 3 coins. Back to the case: river moon.

A move jams the shop if it leaves no order in which all of the open pages can be finished, and is
*safe* if it doesn't. Whoever jams pays 3 coins and returns their type, but keeps their page. The game
doesn't warn you. Here `buy river` would have been safe, but purchases and swaps still to come don't
count as a way to finish.

### The ledger
Every game ends with the ledger. In the example, Daldam prints a page before you `quit`:

    Ledger    Pages  Earned  Trade  Jams  Coins  Blocked
    You           0       0      0     1     -3  nobody
    Seokchan      0       0      0     0      0  You for 2 turns
    Daldam        1       4      0     0      4  nobody

- **Pages** is how many pages the printer has printed, and **Earned** is what those paid.
- **Trade** is the coins that they got by selling pieces, less those that they spent buying.
- **Jams** is how many times they've jammed the shop.
- **Coins** is Earned plus Trade, less 3 for each jam. It decides the winner, and can go below 0.
- **Blocked** says whom they've held up, and for how many turns. You began two turns with no safe
  pick, while Seokchan held a river that your page was short of.

### Buying
Once for each page that you claim, you may spend your turn buying a piece that's in brackets from
another printer's page. Type `buy river from daldam`, or `buy r d`, or just `buy river` if only one
printer has it for sale. The prompt lists every purchase that you may make, safe or not, and you can
type one in its words, as in `buy river from Daldam for 1 coin`. A wrong price is refused.

- You pay the seller 1 coin, or 2 for king or bell, even if that means debt. They can't refuse, and
  need the piece again.
- A purchase prints or jams as a pick does. After a jam the bought piece goes back to the case with
  the rest, the seller keeps the price, and you can't buy again for that page.
- A bought piece isn't for sale until it has been back in the case. The board shows it as `river*`,
  and says who has used their purchase.
- If you can't wait again you may buy instead, and then wait next turn. Having something to buy never
  stops you from waiting.
- Rivals buy too, but only with no safe pick, to print a page or when they can't wait again. They
  never buy into a jam, and they prefer the poorer seller.

### Swapping
Once a game, you may spend your turn swapping your page for one on offer, by typing `swap 2`. There's
no fee, and rivals never swap. Until you do, you're asked every turn, and the board lists the offers,
with the pieces that would move over under Holds, and the rest under Needs.

- Pieces that the new page has a place for move over, and the rest go back to the case. The old page
  leaves the game for good, unpaid, and the offers fill up as after a claim.
- A swap that completes the new page prints it at once. One that leaves no order of finishing the
  pages is a jam, with no warning: you pay the fine, return your type and keep the new page. That
  holds even when every other move would jam too.
- A swap neither uses your purchase nor gives it back. Of two like pieces, a bought one moves over
  first, and it stays marked and not for sale.
- If you can't wait again you may swap instead, and then wait next turn.

## What's proved
`stet prove` shows that these hold in every game. src/game_rules.stet has the rules for a move.

### Turns
- Each move passes the turn on, from you to Seokchan to Daldam. A refused move changes nothing.
- A printer with a page may pick any piece that it needs and the case has. They're refused a wait
  exactly when they have a piece to pick, and also waited with one to pick on their last turn.
- Once you're asked for a move, none is made for you but the one that your last line was read as. So a
  hint never costs a turn or a coin.

### Pages, type and coins
- Every piece of type is in the case or in exactly one page.
- No page is dealt twice. A printer with no page has three to choose from. They get the one that they
  chose, and it leaves the offers for good.
- A page's last piece prints it. Its printer is credited with the page, and paid a coin for each
  piece, and one more for each king or bell.
- Only printing, a jam or a sale changes anyone's coins. Only those, or a swap, take type from a page.

### Jams and blocking
- A jam is declared exactly when a pick, a purchase or a swap leaves no order of finishing the open
  pages by picks alone. It's still a jam if a later purchase or swap could have cleared it.
- Whoever jams pays 3 coins, returns all of their type and keeps their page.
- No turn begins in a jammed shop. While a page is open, somebody has a safe pick.
- A turn counts as blocked exactly when its printer begins it with a page and no safe pick, whatever
  they then do. The ledger blames just those others who hold a character that the case has too few of
  for that page, and there's always at least one.

### Purchases and swaps
- A printer may buy exactly when they haven't bought since they last claimed a page, the case has too
  few of the character for their page, and the seller holds one that wasn't bought. A jam doesn't give
  the purchase back, and nobody can take a bought piece from its buyer.
- A sale moves just one piece from the seller to the buyer, who pays 1 coin, or 2 for king or bell. So
  the ledger's Trade column always adds up to 0.
- You may swap for any of three offers, exactly when you have a page and haven't swapped in this game.
  A rival can't swap. The page given up leaves the game for good.
- A swap moves over as many pieces as have a place, a bought one first, and returns the rest. It
  prints the new page if that completes it. It neither uses the purchase nor gives it back, and
  changes no rival's page, pieces or coins.

### The rivals
- A rival takes a safe pick whenever it has one. With none, it makes a safe purchase if that prints
  its page or it can't wait again, and it buys at no other time.
- A rival jams only when it has no safe pick and no safe purchase, and can't wait again.

### The end of the game
- The book is finished exactly when 12 pages are printed, and the leaders are those with the most
  coins.
- Short of a crash, a signal or input that can't be read, a game is left unfinished only by the whole
  word `quit` or the end of input.

## What's only tested
The proofs don't say which move a typed line stands for, that you're asked just when you have a move
to choose, or that what's printed matches the game's state. `stet test --scripts` tests those,
including who is named as the winner, and who is said to need what from whom in a jam. It also tests
that a seed repeats its deal, and which page, safe pick and purchase a rival prefers.

Some of the tests play random games. They check that no line passes 80 columns, that the board shows
every piece under its heading, that each purchase in a prompt can be typed back, and that what a
refusal says is true.

It isn't proved that every game ends, however you move. Instead, test/games_end.stet searches a model
of the game for a way to play for ever, with every three of the manuscript's pages and every way to
share the type among them. It tries only picks and waits, since an endless game would run out of
purchases and swaps. Random play tests that the real game and its rivals agree with the model,
purchases and the swap included. The result holds only for these pages, this font and this preference
of the rivals, so `stet test --scripts` runs the search again.

## What's checked at run time
The program checks a few things as it runs, and would stop if one were false. A page may need no more
of a character than the font has, and a game has to start with at least 17 pages. A piece may go only
to a page that needs it, either from the case or by an allowed sale. No count may overflow.
