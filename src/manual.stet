// The game's fixed pages, such as the opening, the commands, the rules and each level's briefing.
import ./levels { Level }

pub const opening = """
  THE RABBIT CENSUS IS FINAL

  You have a lantern, a roomy hat and a pen that cannot be corrected. The first
  time you enter a chamber, its population goes on the form. Rabbits being
  rabbits, it won't stay true. At dusk the Auditor checks every chamber, and
  since the form can't be made to match the warren, the warren will have to be
  made to match the form.
  """

pub const commands = """
  Each of these takes one turn:
    go B            walk to a neighboring chamber (or just B, or north)
    take 2, drop 2  move rabbits into your hat or out of it. It holds three
    lure 2 to B     lay a trail to the next chamber, at a carrot a rabbit
    lure 2 from B   the same, toward you
    wake, hush      wake this chamber's aunt, or put her back to sleep
    collapse B      bring down the tunnel to B
    dig B           reopen the collapsed tunnel to B, once a day (from level 4)
    gong            draw one rabbit from each neighboring chamber (from level 5)
    wait            or wait 3, or audit to wait until dusk
  Grown rabbits move first, unless you say "take 2 kits". "all" is a count too.
  Commas join moves, as in "take 2, go B, drop all".

  These are free:
    look            show the map
    rules           how rabbits breed, and how to read the map
    think go B, ... see the map as it would be after some moves
    ask             question the residents
    hint            overhear a good next move, or a turn to go back to
    solution        see one way to win this warren from the start
    diary           list the turns that you have taken
    retry           start this warren again, with a fresh form
    retry 3         the same, and repeat the first three turns in your diary
    next            go deeper, once the Auditor approves
    quit
  """

const common_rules = """
  The bell rings after every fourth turn, but not at dusk. At each bell:
    1. A chamber gets one kit for each two grown rabbits in it, unless it has an
       aunt who is awake.
    2. Each sweethearts' tunnel with a grown rabbit in the chambers at both ends
       adds one kit where its arrow points. Aunts can't see into tunnels.
    3. The kits that were already there grow up.
  Kits count on the form. Aunts don't: an aunt is not a population, she is a
  climate. Rabbits under your hat grow up, but don't breed or get written down.
  No rabbit ever leaves the warren, or moves unless you move it.

  To pass, enter every chamber, and have each one hold its figure at dusk.
  """

pub fn rules(checks_hat: Bool) -> Text {
  hat = if checks_hat { "\nThis Auditor also lifts your hat, which has to be empty." } else { "" }
  "{common_rules}{hat}"
}

pub const undo = "The pen cannot be corrected. You may THINK first, or RETRY afterward. DIARY lists your turns, and RETRY 3 repeats the first three on a fresh form."

pub const solution_heading = "From a fresh form, these lines pass:"

pub fn level_heading(seed: Int, level: Level) -> Text {
  "Level {level.number()} of {Level.all.size}: {level.title} (seed {seed})"
}

pub table briefing(level: Level) -> Str {
  :topsoil => "Every fourth turn a bell rings: each two grown rabbits (R) in a chamber have a kit (r), and older kits grow up. A chamber that you haven't entered can still be any number, so LURE your surplus into one, and only then walk in. This Auditor is too polite to look under a hat. Type HELP for the commands."
  :roots   => "There are aunts down here. WAKE one, and nobody in her chamber courts until you HUSH her again. The Auditor still doesn't look under hats."
  :clay    => "Sweethearts meet in the wavy tunnels. While both ends have a grown rabbit, each bell brings a kit where the arrow points, aunt or no aunt. You may COLLAPSE a tunnel, but mind which side you're on. Your hat is safe for one more day."
  :chalk   => "Word has got around about the hat. From here down, the Auditor will ask you to lift it, and it had better be empty. You have been issued a spade, good for one DIG through rubble each day."
  :flint   => "You have been issued a dinner GONG. It draws one rabbit from each neighboring chamber, and costs no carrots. Rabbits never learn. The hat will be lifted."
  :bedrock => "The oldest warren of all, last counted by someone who wrote \"several\" and retired to the coast. The hat will be lifted. Good luck."
}

pub const ending = "There is nothing below but rock, population 0. The census is bound in green cloth and shelved, the only perfectly accurate document in the Ministry. Far beneath your feet, a bell rings. You decide that you didn't hear it."
