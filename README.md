# The Shared Type Case

A terminal game for one player against two computer printers. It's 1377 at Heungdeok Temple, and
the three of you are setting a book from one case of eleven pieces of metal type.

    stet build
    tmp/main             # a new game
    tmp/main --seed 3    # the same pages each time

## How to play
On your turn, claim a page (`claim 1`), pick one piece for it (`pick king`) or `wait`. You can also
type `look`, `ledger`, `help` or `quit`. With `--seed 3`, those first two commands lead here:

    == 0 of 12 pages printed. Coins: You 0, Seokchan 0, Daldam 0 ==
              Page               Pays  Holds  Needs
    You       Five Peaks            6  king   sky river pine moon
    Seokchan  The Lantern Feast     8  bell   sky river moon moon (king)
    Daldam    The Evening Bell      4  pine   sky (bell)
    In the case: sky sky sky river river pine moon moon

A piece in brackets isn't in the case. Daldam is waiting for Seokchan's bell, and Seokchan for your
king. That's no jam, since the pages can be finished with yours first.

- A page's last piece prints it. You're paid, and its type goes back to the case.
- If your pick leaves no order in which all of the open pages can be finished, you've jammed the
  shop. You pay 3 coins and return your type. The game doesn't warn you.
- You can't wait twice running while the case has a piece that you need. So if you hold out long
  enough, you can force a rival to jam, and they can do the same to you.
- Whoever is richest when 12 pages are printed wins.

## What's proved
- Every piece of type is in the case or in exactly one page.
- A jam is declared exactly when a pick leaves no order of finishing the open pages.
- Whoever jams pays the fine and returns all of their type. Whoever prints is paid and credited with
  the page. Nothing else changes a purse or takes type from a page.
- No turn begins in a jammed shop, and while a page is open, somebody has a safe pick.
- A rival takes a safe pick whenever it has one. It jams only when it has none and may not wait.
- The ledger counts a turn against another printer exactly when the one whose turn it was had no
  safe pick, and the other held a character that the case had too few of for their page.

## What's only tested
Reading commands, all that's printed (including who is named in a jam), a page's price, who wins,
which page and which safe pick a rival prefers, and that games reach their end. That a page is
still on offer when a rival needs one is checked at run time.
