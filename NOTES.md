# Notes

## Open questions
None.

## Rules that must always hold
1. Every piece of type is in the case or in exactly one page.
2. Type returns to the case only when its page is printed, its holder jams the shop, or its holder
   swaps to a page that has no place for it.
3. A jam is declared when no order of finishing all of the open pages works, and only then.
4. Whoever jams the shop pays the fine and returns their type, a bought piece too. The jam costs
   nobody else anything, and a seller keeps the price.
5. No turn begins in a jammed shop, and while a page is open, somebody has a safe pick.
6. A rival never causes a jam when it has a safe pick or a safe purchase.
7. A printer is refused a wait only for waiting twice running with a piece to pick.
8. No page is claimed twice, and a page that was given up in a swap never comes back.
9. The ledger credits each page to its printer, and blames only a printer who held type that the
   blocked one was short of.
10. A sale moves just one piece and its price, so the ledger's Trade column adds up to 0. That piece
    isn't sold again until it has been back in the case.
11. Each claimed page brings one purchase. Neither a jam nor a swap uses it or gives it back.
12. There's at most one swap in a game. It's the player's, and changes no rival's page, pieces or
    coins.
13. Whatever moves the player makes, the book gets finished. No rule enforces this. It rests on which
    safe pick the rivals prefer, so new pages or new rivals can break it.
14. Only `quit` or the end of input leaves a game unfinished.
15. A refusal, a hint or a mistyped command never costs a turn or a coin.
16. No line of a game is wider than 80 columns, with a hanja counting as two, and the board still
    shows every piece.
17. Every purchase that the prompt lists can be made by typing its words, from "buy" to "coin" or
    "coins".

## Other rules
### Turns
- A printer has one page at a time, and can give it up only by the player's swap.
- A player who has swapped, and has nothing to pick and nothing to buy, waits without being asked. One
  whose only purchases would jam is still asked.
- Pages that are open when the book is finished pay nothing. Printers with equal coins tie.
- Quitting, or the end of input, prints the ledger and names no winner. Nothing is saved.

### Rivals
- Of its safe picks, a rival takes the character that's in shortest supply for the open pages, then
  the one that leaves the others the fewest safe picks, and then the one with fewest in the case.
- Of two sellers with equal coins, a rival buys from the one whose turn comes sooner after its own.
  Of that seller's pieces, it buys the first of sky, river, pine, moon, bell and king.

### Commands
- A blank line shows the shop again.
- While the player may swap, a refused claim, whether `2` or `claim 2`, is followed by a hint on how
  to swap. `swap` and `swap your page` get that hint too, or else the refusal that `swap 1` would.
- `-1` and `claim -1` aren't commands, while `swap -1` is refused as a number that no offer has.
- A price can follow only the long form of a purchase, with `from` and the seller. A wrong one is
  corrected if the purchase is allowed, and otherwise makes no difference to the refusal.

### What's printed
- A swap's printing or jam is told on a line of its own, after any pieces that had no place.
- A jam's report names only the type that each stuck printer can't do without, and not what a
  printer who can finish will give back. If either of two holders would do, it says "or".
- What doesn't fit under Needs or Blocked goes on under that heading, on the next line. A label or an
  entry is never split, and an entry keeps its comma.
- Other text breaks between sentences where that's enough, and else between words. "JAM!" stays with
  the sentence after it.
