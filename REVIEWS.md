# Reviews

The owner has since decided every question in the first two reviews. NOTES.md has today's rules.

## 2027-01-06, after the spade
No bug found.

### Tried
- The 20 given cases, and README.md's winning line.
- About 200,000 random lines on 720 warrens (seeds 0 to 119, every level), against a separate model of
  the rules. It checked maps, dusk forecasts, `think`, the order of a dig's refusals, lost-day
  warnings, verdicts and `retry N`. About 1,900 accepted lines had a dig.
- The lines from `quit`, typed into a new game, 704 times. The map and the diary came back each time.
- Obeying hints on 720 days, after stray collapses and digs or after going back. All were won,
  including the 168 on which a hint sent the player back first.
- Odd wordings of `dig`, two digs in a line, a dig on the last turn and after it, huge counts, control
  characters, bytes that aren't UTF-8, the lowest seed and bad options.
- Time on level 6, with three games running at once. The slowest of 300 deals took 4.6 s, and the
  slowest of 48 hints took 8.7 s (`--seed 1002`, `wait 14`, `hint`).

### For the owner to decide
NOTES.md describes each of these, but they could hurt a player. All use `--seed 1 --level 4`.
1. **A mistyped `retry` loses a won day.** Win by the solution, then type `retry 2` for `retry 20`.
   The approval and 22 turns are gone at once: `retry 20` and `next` are refused. Should the later
   turns be kept until the next move?
2. **An unused spade delays the warning, even if the rubble is too far away.** After
   `go B, collapse A, go C, go E, go D, go G, wait 15`, A is bound to fail, since walking back and
   digging takes all three remaining turns. The warning comes two turns later. NOTES.md's rule 10 says
   "as soon as", while a later line says that the walk isn't counted. Should it be?
3. **A hint sends you back when a dig would do.** After `collapse B`, `hint` can't see a way and offers
   `RETRY 0`. Type `dig B` instead, and it sees a win. The ticket allows this, but the hint could
   mention the spade.
4. **Ctrl-D loses the day.** After `wait 3`, the end of the input ends the game without the lines that
   `quit` would print.

## 2027-01-06, a second look
No bug found.

### Tried
- 40 whole games, from level 1 to the ending, including negative seeds and the highest. Each level
  matched `--level`, had its spare carrots and turns, and closed the stairs again after `retry N`.
  The printed solution also won 6,000 more warrens on levels 1 to 4.
- Hints against an exhaustive search without digs, on 2,880 endings of up to four turns, on every
  level. Of the 1,214 that could be won, none was announced as lost, and a hint missed 3.
- The story of each move, the bell's births and the audit's table, on those endings, against a model
  that knew only the printed map. The map also stayed right with 134 rabbits in a chamber.
- That a hint names the latest turn, by asking again at every later one, on 131 rejected days on
  levels 1 to 4 that mixed hints, stray moves and going back. It always did, and its hints then won.
- Hints on 30 days of aimless play on level 6. The slowest took 6.2 s, with three games running.
- A real terminal, an arrow key, CRLF, tabs, no last newline, a 100 MB line, 100,000 moves in a line,
  40,000 retries, and the game's output as its input.

### For the owner to decide
None of these breaks a stated rule, but they could mislead or hurt a player.
1. **A hint can miss a win that the game has already shown.** Misses are allowed, but should these be?
   - With `--seed 3 --level 4`, type `take 2, wait 2`, `hint`, `retry 1`, `go C, wake` and `hint`. It
     can't see a way, and offers `RETRY 1`. Yet the three turns taken are the start of `solution`,
     whose other moves still win. In a new game, the same three turns get a hinted move.
   - With `--seed 242 --level 5`, win by the lines below. Then `retry 20` and `hint` can't see a way.

         go B, wake, gong, wait, go A, go C, go G, wake, go C, go A, wake, gong, wait 2, go B
         lure 3 to E, go E, lure 2 kits to F, go B, hush, lure 7 to D, go D, go F, go H
2. **A command with a spare word is called unknown.** After a win, `next level` gets `The form has no
   box for "next". Try HELP.`, though the game has just said to type NEXT. `hint please`, `quit game`
   and `take 1, think go B` are answered likewise. Should the reply say what's really wrong?
3. **Without a comma, a move still vanishes.** With `--seed 1`, `look then go B` shows the map, doesn't
   go, and doesn't say so. `ask then go B` drops the move too.
4. **`h` may be meant as help, but it's a walk.** With `--seed 225 --level 5`, `go B` and then `h`
   inks the Hayloft. Only `e` has been settled as a chamber.
5. **Quitting after a rejected audit loses the day.** With `--seed 1`, `go B, audit` and then `quit`
   prints no lines to type, though `retry N` could still have gone back into that day. Ctrl-C prints
   none either, even by day.
