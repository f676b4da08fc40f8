# The Rabbit Census Is Final

This is a puzzle game for the terminal. You take the census of a warren in permanent ink: the first
time you enter a chamber, its population goes on the form. The rabbits keep breeding and the Auditor
comes at dusk, so you have to move them around until the warren matches the paperwork. There are six
levels. A seed decides their warrens, and every warren can be won.

    stet build
    tmp/main                       # a random seed, from level 1
    tmp/main --seed 42 --level 3

## How a day goes
You start in chamber A, whose figure is already written. Every move takes one turn, and a day has from
12 to 28 turns, depending on the level. The audit comes only at dusk. To pass it, you must have entered
every chamber, and each must hold just as many rabbits as you wrote. The Auditor overlooks rabbits
under your hat on levels 1 to 3, but from level 4 it has to be empty.

A bell rings after every fourth turn, except at dusk, and that's when rabbits breed:
1. A chamber gets one kit for each two grown rabbits in it, unless it has an aunt who is awake.
2. A sweethearts' tunnel with a grown rabbit at both ends adds one kit where its arrow points, whatever
   the aunts do.
3. The kits that were already there grow up.

Kits count on the form, and aunts don't. Rabbits under your hat grow up, but they don't breed, and they
aren't counted.

## A first day
Run `tmp/main --seed 1`. In this example, `>` marks a line that you type. The game prints no prompt.

```
> look
[ 12 turns to dusk, bell in 4 | 4 carrots | hat: empty ]
.- A Atrium ----[YOU]-.     .- C Cloakroom -------.     .- D Den -------------.
| ink 3      actual 3 |     | ink __     actual 1 |     | ink __     actual 2 |
| RRR          +1 due |=====| R                   |=====| RR           +1 due |
| agrees       dusk 5 |     | not entered  dusk 1 |     | not entered  dusk 4 |
'---------------------'     '---------------------'     '---------------------'
          | |
.- B Ballroom --------.
| ink __     actual 2 |
| RR           +1 due |
| not entered  dusk 4 |
'---------------------'
In all: ink 3, rabbits 8. Left alone, the inked chambers end 2 over.
```

The top line counts the turns to dusk and to the next bell, and shows what you carry. Each box is a
chamber, and shows its true numbers even if you haven't entered it.
- `[YOU]` marks where you stand.
- `ink 3` is the figure on the form, and `ink __` is a blank. `actual 3` is how many rabbits are there.
- Each `R` is a grown rabbit, and each `r` is a kit.
- `+1 due` is how many kits the next bell will bring, and `dusk 5` is how many rabbits will be there at
  dusk, if you do nothing more.
- `=====` and `| |` are tunnels. Deeper down, `~~~~>` and `~v~` are sweethearts' tunnels, and an aunt is
  shown on her box's bottom edge. `XXX` marks a tunnel that you've collapsed.

So the Atrium is written down as 3, and is going to hold 5. The other chambers can still be any number.
Lure one rabbit into the Ballroom, hide another under your hat so that the first bell finds no pair in
the Atrium, and wait for the last bell.

```
> lure 1 to B, wait 2, take 1, drop 1, wait 3
You roll carrots toward the Ballroom (B), and 1 grown rabbit must see where
they went.
You wait, and look official.
You tuck 1 grown rabbit under your hat. It is warm, and has opinions.
* The bell rings. New kits: 1 in B, 1 in D.
You tip your hat, releasing 1 grown rabbit.
You wait, and look official.
* The bell rings. New kits: 1 in A, 1 in B, 1 in D.

[ 4 turns to dusk, no more bells | 3 carrots | hat: empty ]
.- A Atrium ----[YOU]-.     .- C Cloakroom -------.     .- D Den -------------.
| ink 3      actual 3 |     | ink __     actual 1 |     | ink __     actual 4 |
| RRr                 |=====| R                   |=====| RRRr                |
| agrees       dusk 3 |     | not entered  dusk 1 |     | not entered  dusk 4 |
'---------------------'     '---------------------'     '---------------------'
          | |
.- B Ballroom --------.
| ink __     actual 5 |
| RRRRr               |
| not entered  dusk 5 |
'---------------------'
In all: ink 3, rabbits 13.
```

No more kits will be born, so any figure that you write now will stay true.

```
> go B, go A, go C, go D
You raise the lantern in the Ballroom (B) and write 5 on the form. The ink
dries with a smug little shine.
You return to the Atrium (A), keeping your thumb over the figure.
You raise the lantern in the Cloakroom (C) and write 1 on the form. A fine
figure. Everyone promises to keep to it.
You raise the lantern in the Den (D) and write 4 on the form. The pen clicks
shut like a verdict.

Dusk. The Auditor descends, wiping each foot twice.

  Chamber      Written  Actual  Finding
  A Atrium           3       3  agrees
  B Ballroom         5       5  agrees
  C Cloakroom        1       1  agrees
  D Den              4       4  agrees

The Auditor counts it all again, hoping, and then reaches for the stamp.
APPROVED.

The day is yours. Type NEXT to go deeper.
```

## What you can type
These are the moves. Join several with commas, and they're carried out all together or not at all.
- `go B` walks to a neighboring chamber. You can also give a direction, as in `go north`.
- `take 2` and `drop 2` move rabbits into your hat and out of it. It holds three. Grown rabbits move
  first, unless you say `take 2 kits`.
- `lure 2 to B` and `lure 2 from B` move rabbits along one open tunnel, from or to your chamber. Each
  rabbit eats a carrot.
- `wake` and `hush` wake the chamber's aunt, and put her back to sleep.
- `collapse B` brings down the tunnel to B, which parts its sweethearts and lets nobody through.
- `dig B` reopens a collapsed tunnel, without its sweethearts. You have a spade from level 4, and it's
  good for one dig on each form.
- `gong` draws one rabbit from each neighboring chamber, a grown one if it can. You have it from level 5.
- `wait` and `wait 3` let turns pass, and `audit` waits until dusk.

The other commands cost no time.
- `look` shows the map, `help` lists the commands, `rules` explains breeding, and `ask` questions the
  residents.
- `think go B, take 2` shows the map as it would be after those moves.
- `hint` suggests a move. When the day is lost, it says which turn to go back to.
- `solution` prints one way to win from the start.
- `diary` lists your turns. There's no undo, but `retry` starts the same warren again with a fresh
  form, and `retry 3` also repeats your first three turns.
- `next` goes one level deeper, once the Auditor approves.
- `quit` ends the game. Nothing is saved, but it prints the seed, the level and the lines that bring an
  unfinished day back.

`look`, `help` and `ask` go on lines of their own, and refuse one that has a comma, a semicolon or the
word "then" or "and". Any other words after them are ignored, so `look around` works, but `look go B`
only looks.

## What's proved
The compiler proves these things of each move:
- It's accepted just when the rules allow it. Then it takes one turn, and otherwise changes nothing.
- It leaves just the grown rabbits and kits that the rules say in every chamber and in the hat, and
  does just what they say to the carrots, the aunts, the tunnels, the spade and where you stand.
- A figure is the number of rabbits that were in the chamber when you first entered, and no move
  changes it.
- No move loses a rabbit. The total changes only by the kits that are born at a bell.
- The bell rings every fourth turn before dusk, after that turn's move, and gives each chamber just
  the kits that the breeding rule says.
- The hat never holds more than three.
- No form has two digs on it. A dig moves no rabbit, costs no carrot and writes no figure.

It proves these of each line that you type:
- It keeps every figure, loses no rabbit, and adds none unless a bell rings. The exceptions start a
  fresh form: `retry` brings back the same warren at dawn or at an earlier turn, and `next` may deal
  a new one.
- `next` goes one level deeper, or from the deepest ends the game, just when it's dusk and the audit
  is passed. No other line changes the level.
- Looking, thinking, asking and getting a hint don't change the warren. Nor does a line with a
  refused move anywhere in it, or one in which the game finds a mistake.

It proves these of going back:
- The diary holds the move and the warren of every turn since dawn, and each warren is what the move
  before it left. Only `retry` and a new level remove a turn from it, and nothing rewrites one.
- `retry 3` gives exactly the warren that you had after turn 3, and forgets just the later turns. So
  the figures written by then are as they were. It's refused unless you've got past that turn.
- The turn that's chosen for you to go back to is dawn, or an earlier turn from which a hint can see
  a win. It's never before a turn from which the rest of a plan that the hint was given still wins.
- The moves of a day that you win are remembered until your next win or the next level, whatever you
  retry.

It proves these of the end of the day:
- The audit passes just when every figure is written and true, and the hat is empty if it's checked.
  The verdict is APPROVED if so, and REJECTED if not.
- When the game finds that a day can't be won, the reason that it finds is true, and no lines of
  moves can win that day.
- It finds that the day is lost whenever rubble cuts you off from a chamber that's bound to fail the
  audit. The exception is when you have the spade and more turns than blanks, one dig would open a
  way to every such chamber, and you could walk to its rubble by open tunnels, dig, and still have a
  turn left. The walk beyond the rubble isn't counted.

The proofs don't rule out a crash. They cover what the game does once it has read your words. How it
reads them, and the text that it prints, are mostly only tested.

## What's checked as it runs
- Before a warren is dealt, the lines that `solution` prints are read and played as yours would be,
  and have to leave every figure true at dusk and the hat empty. It's proved that no warren is dealt
  without passing this check, and that typing a line does what it did there.
- A hinted move is the first step of a plan whose words have just been read and played to a win in
  the same way. A hint tries the printed solution and your last win on this level before it searches.
  The search can miss a win, and then says that it can't see one. It never tries a dig, though after
  you go back, a hint may repeat a dig of your own.
- A warren's tunnels end in its chambers, and no two chambers are joined twice.

## What's only tested
- The search for a warren ends. On the deepest level it usually takes about half a second, and the
  slowest of 2,000 seeds took about four.
- The turn that a hint names is the latest, and obeying the hints from there wins. Finding it takes up
  to about six seconds on the deepest level, where the search is cut short after a fixed amount of
  work. A hint that first fails to see a way takes a second or two more.
- A hint is given the printed solution and your last win as plans, and so sees a win for as long as
  you follow either.
- The lines that `quit` prints bring back the same warren.
- `solution` never digs.
- A seed deals what it always has. This is tested for four seeds on every level.
- Each level has its own chambers, turns and tools, and the hat is lifted from level 4.
- Your words are read as the right moves or mistakes, and a line's moves are made in order.
- `retry` with a number is understood as going back.
- The other plain losses are noticed, the right reason is given if several apply, and the warning is
  printed just when a reason is found. A subtle loss isn't noticed.
- The forecasts come true. They are the map's numbers for dusk, what `think` shows, and "Touch nothing,
  and you'll pass".
- The map and all other text are right, and lines are read and printed properly. That includes the
  sentence that a hint is put in, which reason a refusal gives, the diary's wording and marks, the
  level that `quit` names, and the example above.

## The code
It's all in src/, and only main.stet reads or prints.
- **The rules** are in warren.stet, and rulebook.stet states them again for the claims.
  lost_causes.stet decides whether a day is lost, and lost_cause_proofs.stet shows that it's never wrong
  to say so.
- **A typed line** is read by commands.stet, which finds every mistake in its words. orders.stet turns
  each order into a move when its turn comes, day.stet carries them out, and diary.stet keeps the turns.
  spelling.stet writes moves as words again.
- **A warren** is dealt by puzzle.stet, to the sizes in levels.stet. layout.stet has the types for its
  chambers' names and places. solver.stet searches for wins, both for dealing and for hints.stet.
- **The replies** are chosen by session.stet, whose parts in session/ have the pages, moves, hints, going
  back and leaving. Their words are in story.stet, manual.stet and residents.stet, and map.stet draws
  the map.

A file's tests are in the .tests file beside it, and samples.tests has the small warrens that they
share. The scripts in test/ play the built game. To check a change, run `stet prove --thorough`, and
then `stet test --thorough --scripts`.
