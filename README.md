# The Rabbit Census Is Final

A puzzle game for the terminal. You take the census of a warren in permanent ink: the first time you
enter a chamber, its population goes on the form. The rabbits keep breeding and the Auditor comes at
dusk, so you have to make the warren match the paperwork, with a hat, some carrots, a few aunts, a
spade and a dinner gong. There are six levels, dug afresh from each seed.

    stet build
    tmp/main                       # a random seed, from level 1
    tmp/main --seed 42 --level 3

Type `help` for the commands and `rules` for how rabbits breed. `think go B, take 2` shows the map
as it would be, and `hint` suggests a move. This line wins the first level of `--seed 1`:

    lure 1 to B, wait 2, take 1, drop 1, wait 3, go B, go A, go C, go D, audit

`look`, `help` and `ask` go on lines of their own, and refuse one that has a comma, a semicolon or the
word "then" or "and". Any other words after them are ignored, so `look around` works, but `look go B`
only looks.

From level 4, `dig B` reopens a tunnel that you collapsed, without its sweethearts. The spade is good
for one dig on each form.

`diary` lists your turns, and `retry 3` repeats the first three on a fresh form. When the day is lost,
`hint` says which turn to go back to. Nothing is saved, but `quit` prints the lines that bring the day
back.

## What's proved
About each move:
- It's accepted just when the rules allow it. Then it takes one turn, and otherwise changes nothing.
- It leaves just the grown rabbits and kits that the rules say in every chamber and in the hat, and
  does just what they say to the carrots, the aunts, the tunnels, the spade and where you stand.
- A figure is the number of rabbits that were in the chamber when you first entered, and no move
  changes it.
- No move loses a rabbit. The total changes only by the kits that are born at a bell.
- The bell rings every fourth turn before dusk, after that turn's move, and gives each chamber just
  the kits that the breeding rule says.
- The hat never holds more than three.
- No form has two digs on it. A dig moves no rabbit, costs no carrot and writes no figure.

About each line that you type:
- It keeps every figure, loses no rabbit, and adds none unless a bell rings. The exceptions start a
  fresh form: `retry` brings back the same warren at dawn or at an earlier turn, and `next` may deal
  a new one.
- `next` goes one level deeper, or from the deepest ends the game, just when it's dusk and the audit
  is passed. No other line changes the level.
- Looking, thinking, asking and getting a hint don't change the warren. Nor does a line with a
  refused move anywhere in it, or one in which the game finds a mistake.

About going back:
- The diary holds the move and the warren of every turn since dawn, and each warren is what the move
  before it left. Only `retry` and a new level remove a turn from it, and nothing rewrites one.
- `retry 3` gives exactly the warren that you had after turn 3, and forgets just the later turns. So
  the figures written by then are as they were. It's refused unless you've got past that turn.
- The turn that's chosen for you to go back to is dawn, or an earlier turn from which a hint can see
  a win. It's never before a turn from which the rest of a plan that the hint was given still wins.
- The moves of a day that you win are remembered until your next win or the next level, whatever you
  retry.

About the end of the day:
- The audit passes just when every figure is written and true, and the hat is empty if it's checked.
  The verdict is APPROVED if so, and REJECTED if not.
- When the game finds that a day can't be won, the reason that it finds is true, and no lines of
  moves can win that day.
- It finds that the day is lost whenever rubble cuts you off from a chamber that's bound to fail the
  audit. The exception is when you have the spade and more turns than blanks, one dig would open a
  way to every such chamber, and you could walk to its rubble by open tunnels, dig, and still have a
  turn left. The walk beyond the rubble isn't counted.

The proofs don't rule out a crash. They cover what the game does once it has read your words. How it
reads them, and the text that it prints, are mostly only tested.

## What's checked as it runs
- Before a warren is dealt, the lines that `solution` prints are read and played as yours would be,
  and have to leave every figure true at dusk and the hat empty. It's proved that no warren is dealt
  without passing this check, and that typing a line does what it did there.
- A hinted move is the first step of a plan whose words have just been read and played to a win in
  the same way. A hint tries the printed solution and your last win on this level before it searches.
  The search can miss a win, and then says that it can't see one. It never tries a dig, though after
  you go back, a hint may repeat a dig of your own.
- A warren's tunnels end in its chambers, and no two chambers are joined twice.

## What's only tested
- That the search for a warren ends. On the deepest level it usually takes about half a second, and
  the slowest of 2,000 seeds took about four.
- That the turn that a hint names is the latest, and that obeying the hints from there wins. Finding
  it takes up to about six seconds on the deepest level, where the search is cut short after a fixed
  amount of work. A hint that first fails to see a way takes a second or two more.
- That a hint is given the printed solution and your last win as plans, and so sees a win for as long
  as you follow either.
- That the lines that `quit` prints bring back the same warren.
- That `solution` never digs.
- That a seed deals what it always has, for four seeds on every level.
- That each level has its own chambers, turns and tools, and that the hat is lifted from level 4.
- Which moves your words mean, which words are mistakes, and that a line's moves are made in order.
- That `retry` with a number is understood as going back.
- That the other plain losses are noticed, which reason is given if several apply, and that the
  warning is printed just when a reason is found. A subtle loss isn't noticed.
- The forecasts: the map's numbers for dusk, what `think` shows, and "Touch nothing, and you'll pass".
- The map and all other text, including the sentence that a hint is put in, which reason a
  refusal gives, the diary's wording and marks, the level that `quit` names, and reading and
  printing lines.

## The code
src/warren.stet has the rules. src/rulebook.stet states them again for the claims, and
src/lost_causes.stet proves the warning. src/solver.stet searches for wins, and src/puzzle.stet uses
it to deal warrens. src/hints.stet uses it for hints, and src/diary.stet has the record of turns.
src/session.stet answers each line, and only src/main.stet reads or prints.
