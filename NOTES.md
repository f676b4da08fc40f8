# Notes

## Open questions
- **Do rabbits under the hat count against you at the audit?** The spec offers the hat as a way to
  make the figures true, and doesn't say. Here the Auditor overlooks the hat on levels 1 to 3, and
  has it lifted from level 4. Every warren can be won with an empty hat, whichever was meant.
- **May the Auditor be called early?** Here, no. The audit is at dusk, so figures that agree at
  teatime have to be kept true.

## Rules that must always hold
1. **Ink is permanent.** A chamber's figure is its population when I first walk in, and nothing
   changes it afterward.
2. **No rabbit is harmed or lost.** My tools only move rabbits, and the total only grows by births.
3. **I can predict the breeding.** Kits come only at the bell, by the rule that the game states.
4. **Every warren can be won.** Whatever the seed, some moves bring it into perfect agreement by dusk.
5. **Looking and thinking cost no time.** Nor does a typing mistake, or a move that's refused.
6. **The audit is fair.** I pass just when every chamber has a figure and holds that many rabbits,
   and my hat is empty if the Auditor looks under it.
7. **My hat holds three rabbits at most.**
