# Notes

## Open questions
- **May a printer pass?** The spec doesn't say, but "a rival never causes a jam when it has a safe
  pick" suggests that one with no safe pick can be made to. So a printer may wait, but not twice
  running while the case has a piece that their page needs. With free passes no rival would ever
  be fined, and with none there'd be no choice between a risky pick and a lost turn. The rule can
  force a fine on the player too, as with `--seed 28` and the moves `1`, `river` and `wait`.
- **Is it a jam if one printer can finish, and the other two never can?** The spec says both "leaves
  nobody able to finish" and "no order of finishing the open pages works". The second is taken as
  the rule, so it's a jam, and the fine falls on the printer whose pick caused it. See `--seed 6`
  with `3`, `pine` and `bell`. Under the first, a later move by the third printer could be fined.
- **Who counts as blocking a turn?** The spec doesn't say. It's taken to be whoever holds a character
  that the case has too few of for the blocked page. The alternative is whoever could unblock the
  turn by returning their type, and the two sometimes differ. With `--seed 309`, `1` and `moon`,
  Daldam is blamed, though the player couldn't safely pick Daldam's river. With `--seed 33`, `3` and
  `pine`, the player isn't blamed, though without their pine Daldam would have a safe pick.
- **Does a game have to end?** The spec doesn't say, and the rules alone let three printers jam each
  other for ever. It's taken that it does. No rule was added for that, such as a limit on jams. It
  rests on which safe pick the rivals prefer, so new pages or new rivals can break it.

## Rules that must always hold
1. Every piece of type is in the case or in exactly one page.
2. A jam is declared when no order of finishing the open pages works, and only then.
3. Whoever jams the shop pays the fine and returns their type, and nobody else loses anything.
4. Type returns to the case only when its page is printed, or its holder jams the shop.
5. A rival never causes a jam when it has a safe pick.
6. The shop is never left stuck: while a page is open, somebody has a safe pick.
7. The ledger credits each page to its printer, and blames only a printer who held type that the
   blocked one was short of.
8. A printer is refused a wait only for waiting twice running with a piece to pick.
9. No page is claimed twice.
10. Whatever moves the player makes, the book gets finished.

## Other rules
- The player goes first.
- A printer has one page at a time, and can't give it up, even after a jam. One with no page has to
  spend their turn claiming one of the three on offer.
- Of its safe picks, a rival takes the character that's in shortest supply for the open pages, then
  the one that leaves the others the fewest safe picks, and then the one with fewest in the case.
- A fine can leave a printer in debt.
- A player for whom the case has nothing waits without being asked. Such a wait isn't a pass, so
  they may still wait on their next turn.
- A turn that begins with no safe pick counts as blocked, whether it ends in a wait or a jam. If two
  printers were in the way, it counts against both.
- A jam's report names only the type that each stuck printer can't do without, and not what a
  printer who can finish will give back. If either of two holders would do, it says "or".
- Pages that are open when the book is finished pay nothing. Printers with equal coins tie.
- A mistyped or refused command doesn't cost the turn, and a blank line shows the shop again.
- Quitting, or the end of input, prints the ledger and names no winner. Nothing is saved.
