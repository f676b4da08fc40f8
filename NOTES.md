# Notes

## Open questions
None.

## Rules that must always hold
1. **Ink is permanent.** A chamber's figure is its population when I first walk in. It changes
   only if I go back to before it was written.
2. **No rabbit is harmed or lost.** My tools only move rabbits, and the total only grows by births.
3. **I can predict the breeding.** Kits come only at the bell, by the rule that the game states.
4. **Every warren can be won.** Whatever the seed, the lines that `solution` prints bring it into
   perfect agreement at dusk when I type them, with my hat empty.
5. **Looking and thinking cost no time.** A line with a mistake or a refused move in it costs none
   either, and changes nothing.
6. **The audit is fair.** I pass just when every chamber has a figure and holds that many rabbits,
   and my hat is empty if the Auditor looks under it.
7. **My hat holds three rabbits at most.**
8. **I go deeper only by winning.** `next` needs an audit that was passed at dusk.
9. **I can trust the warning.** I'm never told to give up on a day that I could still win, and I'm
   told as soon as a chamber that I can't reach is bound to fail the audit.
10. **Every seed keeps its warrens and printed solutions,** from one version to the next.
11. **Going back is exact.** Going back to a turn, by `retry` or by the lines that `quit` prints,
    gives exactly the warren that I had then.
12. **Hints lead to a win.** A hinted move, typed as it's worded, leaves a win open. If a hint sends
    me back, and I go straight there and obey the hints, I win. While I follow the printed solution
    or my last win, a hint sees a win, and it never sends me back further than the latest turn at
    which I was following either. My last win is the last day that was approved on this level, and
    no `retry` forgets it.
13. **I dig at most once on a form,** and digging moves no rabbit, costs no carrot and writes no
    figure.
14. **A command that HELP lists is never called unknown.**

## Other rules
- **The bell** rings after the turn's move, so a chamber that's entered on that turn is written down
  before its kits arrive.
- **Slack.** A warren comes with three more carrots than its solution eats, and at least two turns
  that the solution spends waiting.
- **The spade.** A tunnel can be collapsed even if that makes the day impossible to win. It can be dug
  out from either end, and then collapsed again. A dig's place is read as a collapse's is. Then it's
  refused for the first of these: no spade on this level, a bent spade, no tunnel, or an open tunnel.
  Going back to before the dig restores the spade.
- **Counts.** One move can't take a kit along with only some of the grown rabbits. A take, drop or lure
  with no count moves one rabbit. But if it says "rabbits" or "kits", it's a mistake, and the game asks
  how many.
- **Words.** A word that doesn't belong in a move makes it a mistake, as in `take the aunt`. Only "the"
  is skipped. "A" is one rabbit before "rabbit" or "kit", and otherwise the chamber. "A tunnel" doesn't
  say which, and is a mistake. `e` and `h` are chambers E and H, and never east or help. A tab is read
  as a space.
- **A line of several moves** is refused if it would run past dusk. Its words are all read before any
  move is tried, and the first mistake is reported.
- **Misplaced commands.** `think` has to begin its line, with moves straight after it. Alone, or in
  the place of a move, it gets an example. Every other free command goes on a line of its own, under
  any name, and so does `undo`. One that begins any part of a list, comes after `think` or has words
  that it doesn't take is refused by name. The reply adds "with no commas" just if the line has a comma
  or a semicolon. A refused question doesn't count as asked. In the search for "then" and "and" after
  `look`, `help` or `ask`, any punctuation but a hyphen ends a word. That's true only of this search,
  so `help?` is an unknown word.
- **The warning.** A lost day is announced after a move, after going back, in `think` and for `hint`,
  with the first reason that applies: more blanks than turns, a blank behind rubble, a full form with
  too many rabbits, or a chamber behind rubble that will be over or under its figure at dusk, whatever
  it holds now. Rubble loses the day only if no one dig opens a way to every such chamber, as when one
  is behind two heaps, or two need a dig each. The reason is the blank if no one dig opens a way to
  all the blanks, and otherwise the figure. A dig counts only while you have the spade and more turns
  than blanks, and could walk to its rubble by open tunnels, dig, and still have a turn left. That
  walk isn't added to the turns for the blanks, and no other is counted.
- **Hints** keep to the last win that they saw, even after going back to a turn after dawn. If the rest
  of it no longer wins, they try the printed solution, then your last win, and only then search. On a
  day that only a dig can save, a hint that isn't retracing your own dig says that it can't see a way,
  and doesn't mention the spade. When it can't see a way, when the day is announced as lost, and after
  a rejected audit, it names the latest earlier turn at which a hint would see a win, which may be 0.
  Where finding that would take over five seconds or so, it may name an earlier one. The same lines
  get the same answer.
- **The diary** can be read by day and at dusk. It lists each turn on this form in `solution`'s words,
  with a `wait` for each turn waited, and marks a figure that was written and a bell. Refused lines
  and thoughts aren't in it.
- **Going back** is allowed as often as you like. `retry 0` is a plain `retry`, and `restart` is another
  name for it. The later turns are forgotten with their ink and any approval. Anything but digits, as
  in `retry soon`, is a mistake, and is shown `retry 3`.
- **Quitting** prints the lines that bring the day back after at least one turn, even at dusk. But once
  a level from 1 to 5 is approved, and until any `retry` or `next`, it just names the next level. The
  end of the input also ends the game, and prints no way back.
