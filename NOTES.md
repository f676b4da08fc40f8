# Notes

## Open questions
None.

## Rules that must always hold
1. **Ink is permanent.** A chamber's figure is its population when I first walk in. It changes
   only if I go back to before it was written.
2. **No rabbit is harmed or lost.** My tools only move rabbits, and the total only grows by births.
3. **I can predict the breeding.** Kits come only at the bell, by the rule that the game states.
4. **Every warren can be won.** Whatever the seed, the lines that `solution` prints bring it into
   perfect agreement at dusk when I type them. A hint, typed as it's worded, leaves a win open.
5. **Looking and thinking cost no time.** A line with a mistake or a refused move in it costs none
   either, and changes nothing.
6. **The audit is fair.** I pass just when every chamber has a figure and holds that many rabbits,
   and my hat is empty if the Auditor looks under it.
7. **My hat holds three rabbits at most.**
8. **I go deeper only by winning.** `next` needs an audit that was passed at dusk.
9. **I'm never told to give up on a day that I could still win.**
10. **I'm told as soon as a chamber that I can't reach is bound to fail the audit.**
11. **Every seed keeps its warrens and printed solutions,** from one version to the next.
12. **Going back is exact.** Going back to a turn, by `retry` or by the lines that `quit` prints,
    gives exactly the warren that I had then.
13. **A hint sends me back to a win.** If I go straight back to where it says, and obey the hints
    from there, I win.
14. **I dig at most once on a form.**
15. **Digging moves no rabbit, costs no carrot and writes no figure.**
16. **While I follow the printed solution or my last win, a hint sees a win.** My last win is the last
    day that was approved on this level, and no `retry` forgets it. A hint never sends me back further
    than the latest turn at which I was following either.
17. **A command that HELP lists is never called unknown.**

## Other rules
- Every move takes one turn. The bell rings after the turn's move, so a chamber that's entered on
  that turn is written down before its kits arrive.
- At a bell, two grown rabbits have one kit, unless the chamber's aunt is awake. A sweethearts'
  tunnel adds one if both ends have a grown rabbit, whatever the aunts do. Then older kits grow up.
- Kits count on the form. Aunts don't, and nor do rabbits under the hat, who grow up but don't breed.
- The map shows the true numbers of every chamber, even one that hasn't been entered.
- The audit is only at dusk, so figures that agree at teatime have to be kept true.
- The Auditor overlooks the hat on levels 1 to 3, and has it lifted from level 4. Every warren can be
  won with an empty hat.
- A chamber that's never entered fails the audit.
- A carrot trail runs along one open tunnel, to or from your chamber, and costs a carrot a rabbit.
- A count takes grown rabbits first, unless it asks for kits. So one move can't take a kit along with
  only some of the grown rabbits.
- A take, drop or lure with no count moves one rabbit. But if it says "rabbits" or "kits", it's a
  mistake, and the game asks how many.
- A word that doesn't belong in a move makes it a mistake, as in `take the aunt`. Only "the" is
  skipped. "A" is one rabbit before "rabbit" or "kit", and otherwise the chamber. "A tunnel" doesn't
  say which, and is a mistake. `e` and `h` are chambers E and H, and never east or help.
- The gong, from level 5, draws one rabbit from each neighboring chamber, a grown one if it can.
- A collapsed tunnel stays shut unless it's dug out, even if that makes the day impossible to win.
- From level 4, each form comes with a spade. `dig B` reopens the collapsed tunnel to B, from either
  end, as a plain tunnel that can be collapsed again. Going back to before the dig restores the spade.
- A dig's place is read as a collapse's is. Then it's refused for the first of these: no spade on this
  level, a bent spade, no tunnel, or an open tunnel. The map has no mark for the spade.
- `solution` never digs, and a hint digs only when it retraces my own dig. Otherwise, on a day that
  only a dig can save, it says that it can't see a way, and doesn't mention the spade.
- A lost day is announced after a move, after going back, in `think` and for `hint`, with the first
  reason that applies: more blanks than turns, a blank behind rubble, a full form with too many
  rabbits, or a chamber behind rubble that will be over or under its figure at dusk, whatever it
  holds now.
- While I have the spade, rubble loses the day only if no one dig opens a way to every such chamber,
  as when one is behind two heaps, or two need a dig each. The reason given is the blank if no one
  dig opens a way to all the blanks, and otherwise the figure.
- The spade stops counting when there's no turn to spare for it: on the last turn, or when every turn
  left is needed for a blank. A dig counts only if I could walk to its rubble by open tunnels, dig, and
  still have a turn left. That walk isn't added to the turns for the blanks, and no other is counted.
- A line of several moves is carried out whole or not at all. One that would run past dusk is refused.
- A free command other than `think` goes on a line of its own, and so does `undo`. If a line has a
  comma or a semicolon, and any part of it begins with one, even after `think`, nothing is done and
  the reply names the word. With no comma or semicolon, one that has words that it doesn't take, or
  comes after `think`, gets that reply without "with no commas". `retry soon` is shown `retry 3`.
- `think` has to begin its line, with moves straight after it. In the place of a move, it gets the
  example that a bare `think` does.
- A tab is read as a space.
- A line that begins with `look`, `help` or `ask`, under any name, is refused if it has the word "then"
  or "and". Any punctuation but a hyphen ends a word. A refused question doesn't count as asked.
- Of several mistakes in a line, the first is reported. Its words are all read before any move is tried.
- A warren comes with three more carrots than its solution eats, and at least two turns that the
  solution spends waiting.
- `diary` is free, by day and at dusk. It lists each turn on this form in `solution`'s words, with a
  `wait` for each turn waited, and marks a figure that was written and a bell. Refused lines and
  thoughts aren't in it. `retry` and a new level empty it.
- There's no undo. `retry` restarts the same warren, as often as you like, and so does `retry 0`.
- `retry 3` or `restart 3` repeats the first three turns, and forgets the later ones, with their ink
  and any approval. The number has to be less than the turns taken. Anything but digits is a mistake.
- When the day is announced as lost, when it can't see a way, and after a rejected audit, `hint`
  names the latest earlier turn at which a hint would see a win, which may be 0. Where finding that
  would take over five seconds or so, it may name an earlier one. The same lines get the same answer.
- Hints keep to the last win that they saw, even after going back to a turn after dawn. If the rest of
  it no longer wins, they try the printed solution, then my last win, and only then search. So they
  may retrace my own moves.
- Nothing is saved. `quit` prints the seed and the level. After at least one turn, even at dusk, it
  adds the lines that bring the day back. But once a level from 1 to 5 is approved, and until any
  `retry` or `next`, it just names the next level. The end of the input also ends the game, and prints
  no way back.
