# Reviews

## 2027-01-06, after the spade
No bug found.

### Tried
- The 20 given cases, and README.md's winning line.
- About 200,000 random lines on 720 warrens (seeds 0 to 119, every level), against a separate model of
  the rules. It checked maps, dusk forecasts, `think`, the order of a dig's refusals, lost-day
  warnings, verdicts and `retry N`. About 1,900 accepted lines had a dig.
- The lines from `quit`, typed into a new game, 704 times. The map and the diary came back each time.
- Obeying hints on 720 days, after stray collapses and digs or after going back. All were won,
  including the 168 on which a hint sent the player back first.
- Odd wordings of `dig`, two digs in a line, a dig on the last turn and after it, huge counts, control
  characters, bytes that aren't UTF-8, the lowest seed and bad options.
- Time on level 6, with three games running at once. The slowest of 300 deals took 4.6 s, and the
  slowest of 48 hints took 8.7 s (`--seed 1002`, `wait 14`, `hint`).

### For the owner to decide
NOTES.md describes each of these, but they could hurt a player. All use `--seed 1 --level 4`.
1. **A mistyped `retry` loses a won day.** Win by the solution, then type `retry 2` for `retry 20`.
   The approval and 22 turns are gone at once: `retry 20` and `next` are refused. Should the later
   turns be kept until the next move?
2. **An unused spade delays the warning, even if the rubble is too far away.** After
   `go B, collapse A, go C, go E, go D, go G, wait 15`, A is bound to fail, since walking back and
   digging takes all three remaining turns. The warning comes two turns later. NOTES.md's rule 10 says
   "as soon as", while a later line says that the walk isn't counted. Should it be?
3. **A hint sends you back when a dig would do.** After `collapse B`, `hint` can't see a way and offers
   `RETRY 0`. Type `dig B` instead, and it sees a win. The ticket allows this, but the hint could
   mention the spade.
4. **Ctrl-D loses the day.** After `wait 3`, the end of the input ends the game without the lines that
   `quit` would print.
