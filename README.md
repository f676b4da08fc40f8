# The Rabbit Census Is Final

A puzzle game for the terminal. You take the census of a warren in permanent ink: the first time you
enter a chamber, its population goes on the form. The rabbits keep breeding and the Auditor comes at
dusk, so you have to make the warren match the paperwork, with a hat, some carrots, a few aunts and a
dinner gong. There are six levels, dug afresh from each seed.

    stet build
    tmp/main                       # a random seed, from level 1
    tmp/main --seed 42 --level 3

Type `help` for the commands and `rules` for how rabbits breed. `think go B, take 2` shows the map
as it would be, and `hint` suggests a move. This line wins the first level of `--seed 1`:

    lure 1 to B, wait 2, take 1, drop 1, wait 3, go B, go A, go C, go D, audit

## What's proved
- A figure is the number of rabbits that were in the chamber when you first entered, and no move
  changes it.
- No move loses a rabbit. The total changes only by the kits that are born at a bell.
- The bell rings every fourth turn before dusk, and gives each chamber just the kits that the
  breeding rule says.
- A move takes one turn, and one that's refused changes nothing. Nor does looking, thinking, asking
  or getting a hint change the warren.
- The audit passes just when every figure is written and true, and the hat is empty if it's checked.
- The hat never holds more than three.

## What's checked as it runs
- Before a warren is dealt, its solution is played through, and has to leave every figure true and
  the hat empty. That the search for such a warren ends is only tested. It takes about a second at
  worst on the deepest level, among the seeds that were timed.
- A hint is the first step of a plan that has just been played through to a win. The search can miss
  a win, and then says that it can't see one.

## What's only tested
Which moves are allowed, where each tool sends the rabbits, that a tool acts before the bell of the
same turn, how typed words become commands, the map and all other text, and the warning that a day
can no longer be won.

## The code
src/warren.stet has the rules. src/solver.stet searches for wins, and src/puzzle.stet uses it to deal
warrens. src/session.stet answers each line, and only src/main.stet reads or prints.
