# Reviews

## 2027-01-08, of 8d6fcc5: no bug found

### What I tried
- 20,000 whole games of the built program (seeds 0 to 19,999), by random, careful, jamming and
  stalling players. A separate referee checked every board, prompt, turn, jam report, ledger and
  ending, and the rivals' picks and purchases. It also typed two forbidden moves on each turn that it
  was asked, and all were refused at no cost. Nothing differed, and every game ended within 163 turns.
- Those games had 12,386 swaps: 2,489 with a bought piece in hand, 1,099 that jammed, and 625 that
  printed, of which 147 finished the book. They also had 1,089 ties, four of them three-way.
- The ticket's seven cases, README.md's example, and the search for an endless game.
- Commands in capitals, with tabs, CRLF or no last newline; swaps numbered 0, 4, -1 and beyond 64
  bits; a NUL, a 300 MB line and 100,000 blank lines; the game's output as its input; closed input;
  and negative, huge and missing seeds.

### For the owner to decide
None of these breaks a written rule, but each could hurt or mislead a player.
1. **A swap can cost 3 coins, with no warning.** With `--seed 0`, then `1`, `river`, the board shows
   offer 1 keeping your river. `swap 1` jams, so you lose 3 coins, the river and your only swap. The
   ticket offers the swap as a way out of a fine, and says that there's no fee. Should such a swap be
   refused? This is NOTES.md's open question.
2. **`q` ends the game at once, and nothing is saved.** Neither help nor README.md lists `q`, and it's
   the key next to `w`, for wait. With `--seed 4`, then `2`, `sky`, `pine`, `pine`, `swap 1`, `q`, a game
   that you lead is gone, unless you type it all again. Should quitting take the whole word?
3. **A jam is fined even when a purchase would clear it.** With `--seed 28`, then `1`, `river`, `wait`,
   `moon`, you pay 3 coins and are told "No order of finishing the pages works". Yet you lack only a
   river, Seokchan has one for sale, and your purchase is unused. The buying ticket's first case asks
   for this jam, but help doesn't say that purchases still to come don't count. Should it?
4. **After a swap, one refusal names the wrong page.** With `--seed 11`, then `2`, `sky`, `buy river`,
   `swap 1`, `buy moon` is rightly refused, but with "You've already bought a piece for this page." The
   piece was bought for the old page. Should it say that the swap didn't give the purchase back?
