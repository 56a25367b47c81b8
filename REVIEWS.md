# Reviews

## 2027-01-08, of 8d6fcc5: no bug found

### What I tried
- 20,000 whole games of the built program (seeds 0 to 19,999), by random, careful, jamming and
  stalling players. A separate referee checked every board, prompt, turn, jam report, ledger and
  ending, and the rivals' picks and purchases. It also typed two forbidden moves on each turn that it
  was asked, and all were refused at no cost. Nothing differed, and every game ended within 163 turns.
- Those games had 12,386 swaps: 2,489 with a bought piece in hand, 1,099 that jammed, and 625 that
  printed, of which 147 finished the book. They also had 1,089 ties, four of them three-way.
- The ticket's seven cases, README.md's example, and the search for an endless game.
- Commands in capitals, with tabs, CRLF or no last newline; swaps numbered 0, 4, -1 and beyond 64
  bits; a NUL, a 300 MB line and 100,000 blank lines; the game's output as its input; closed input;
  and negative, huge and missing seeds.

### For the owner to decide
None of these breaks a written rule, but each could hurt or mislead a player.
1. **A swap can cost 3 coins, with no warning.** With `--seed 0`, then `1`, `river`, the board shows
   offer 1 keeping your river. `swap 1` jams, so you lose 3 coins, the river and your only swap. The
   ticket offers the swap as a way out of a fine, and says that there's no fee. Should such a swap be
   refused? This is NOTES.md's open question.
2. **`q` ends the game at once, and nothing is saved.** Neither help nor README.md lists `q`, and it's
   the key next to `w`, for wait. With `--seed 4`, then `2`, `sky`, `pine`, `pine`, `swap 1`, `q`, a game
   that you lead is gone, unless you type it all again. Should quitting take the whole word?
3. **A jam is fined even when a purchase would clear it.** With `--seed 28`, then `1`, `river`, `wait`,
   `moon`, you pay 3 coins and are told "No order of finishing the pages works". Yet you lack only a
   river, Seokchan has one for sale, and your purchase is unused. The buying ticket's first case asks
   for this jam, but help doesn't say that purchases still to come don't count. Should it?
4. **After a swap, one refusal names the wrong page.** With `--seed 11`, then `2`, `sky`, `buy river`,
   `swap 1`, `buy moon` is rightly refused, but with "You've already bought a piece for this page." The
   piece was bought for the old page. Should it say that the swap didn't give the purchase back?

## 2027-01-08, second review, of 08aefa4: no bug found

### What I tried
The first review played simple players through pipes, so I tried extreme play and a terminal.
- An endless game, in a model of my own, without test/games_end.stet's shortcut of starting from a
  forced jam. I searched the picks and waits from all 82,485,408 positions with three pages open and
  the player to move. None can recur, and a page is always printed within 17 rounds.
- 700 games that a search of that model chose for their extremes (seeds 0 to 99), replayed in the built
  program. Coins, jams, turns and winners all agreed. They include a game of 262 turns, 28 jams forced
  on the rivals, purses of 46 and -86, and a win with -1 coins. The player can win all 100 deals.
- 2,000 games by a player who avoids jams, all of which finished.
- A pseudo-terminal: Ctrl-C and Ctrl-D at and within a line, stopping and resuming, a hangup, pasted
  moves, an arrow key and non-blocking input. Also a folder as input, and a full disk as output.
- Near misses such as `s 2`, `swap`, `b r`, `sky*`, hanja and full-width digits. None was taken for a move.

### For the owner to decide
Neither breaks a written rule. The four points above still stand.
1. **Every move that's offered can be a fine, even with the swap and the purchase unused.** With
   `--seed 72`, then `3`, `moon`, `wait`, you can't wait again, and `river`, `buy pine` and all three
   swaps jam. A swap then costs the same 3 coins as the pick, and the swap as well. `swap 2` was safe a
   turn earlier. This bears on point 1 above: refusing a swap that jams wouldn't spare this fine. Should
   such a swap instead return all of your type, with no fine?
2. **The board outgrows an 80-column terminal.** It did so at least once in 1,996 of the 2,000 games,
   and reached 104 columns in the 700. With `--seed 92`, then `2`, `pine`, `pine`, offer 3's `(king)`
   wraps to a line of its own. Nothing is lost, but Needs is harder to read. Should the board fit in 80
   columns, as help does?
