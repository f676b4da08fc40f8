// What the game says as a day goes on. Each Text is a paragraph, or a sentence for one.
import unicode
import ./commands { Mistake }
import ./layout { Site, letter }
import ./levels { Level }
import ./map
import ./orders { Direction }
import ./warren { Action, LostCause, Rabbits, Refusal, Warren }

// Moves

const ink_remarks: List<Text> = [
  "The ink dries with a smug little shine.",
  "It is, for the moment, true.",
  "You underline it, which you will regret.",
  "Somebody giggles.",
  "The pen clicks shut like a verdict.",
  "It has never been so easy to be right.",
  "A fine figure. Everyone promises to keep to it.",
]

fn chamber_name(sites: [Site], at: Size) -> Text { "the {sites[at].name} ({letter(at)})" }

fn party_name(party: Rabbits) -> Text {
  grown = party.grown.with_noun("grown rabbit", "grown rabbits")
  kits = party.kits.with_noun("kit", "kits")
  if party.count() == 0 { return "nobody" }
  if party.kits == 0 { grown } else if party.grown == 0 { kits } else { "{grown} and {kits}" }
}

// Describes the first visit to a chamber, given the warren as it was just before.
pub fn first_visit(sites: [Site], warren: Warren, at: Size) -> Text {
  count = warren.chambers[at].rabbits.count()
  remark = ink_remarks[(at + warren.turn + count) % ink_remarks.size]
  "You raise the lantern in {chamber_name(sites, at)} and write {count} on the form. {remark}"
}

// Describes an action that was allowed in this warren. Waiting needs no words.
pub fn action(sites: [Site], before: Warren, action: Action) -> Text? {
  match action {
    :wait => none
    :walk(to) if before.chambers[to].written is none => first_visit(sites, before, to)
    :walk(to) => "You return to {chamber_name(sites, to)}, keeping your thumb over the figure."
    :pick_up(party) => "You tuck {party_name(party)} under your hat. It is warm, and has opinions."
    :put_down(party) => "You tip your hat, releasing {party_name(party)}."
    :lure_to(to, party) => "You roll carrots toward {chamber_name(sites, to)}, and {party_name(party)} must see where they went."
    :lure_from(from, party) =>
      "Your carrot trail brings {party_name(party)} from {chamber_name(sites, from)}, chewing."
    :wake => "The aunt opens one eye. Everyone moves to opposite ends of the sofa."
    :hush => "You read the aunt the notes to Schedule 4. She sleeps. Paws are held."
    :collapse(toward) => collapse(sites, before, toward)
    :dig(toward) =>
      "You dig out the tunnel to {chamber_name(sites, toward)}. The spade bends, as specified."
    :gong => gong(sites, before)
  }
}

fn collapse(sites: [Site], before: Warren, toward: Size) -> Text {
  has_sweethearts = before.tunnels.any(tunnel => {
    tunnel.joins(before.here, toward) and tunnel.passage == :sweethearts
  })

  aftermath = if has_sweethearts { "The sweethearts vow to write." } else { "It had done nothing." }
  "You check that the tunnel to {chamber_name(sites, toward)} is empty, and bring it down. {aftermath}"
}

fn gong(sites: [Site], before: Warren) -> Text {
  var sources = List<Text>()
  for at in 0..sites.size {
    if before.answers_gong(at) { sources.push("one from {letter(at)}") }
  }

  "BONNNG. Rabbits hurry in, {sources.join(", ")}. There is no dinner."
}

pub fn bell(litters: [Size]) -> Text {
  var births = List<Text>()
  for at, kits in litters {
    if kits > 0 { births.push("{kits} in {letter(at)}") }
  }

  if births.is_empty() { return "* The bell rings. Nobody is born. It is bliss." }
  "* The bell rings. New kits: {births.join(", ")}."
}

// Refused lines

pub fn no_time_passed(reason: Str) -> Text { "{reason} (No time has passed.)" }

pub fn refusal(sites: [Site], refusal: Refusal) -> Text {
  match refusal {
    :after_dusk => "There aren't that many turns before dusk."
    :no_tunnel(to) => "No tunnel leads from where you stand to {chamber_name(sites, to)}."
    :tunnel_collapsed(to) => "The tunnel to {chamber_name(sites, to)} is rubble. You were there."
    :nobody_to_move => "There's nobody there to move."
    :too_few_rabbits(available) => "You have {party_name(available)} to choose from."
    :hat_full => "The hat is roomy, but it holds three."
    :too_few_carrots => "That takes a carrot for each rabbit, and you haven't enough."
    :no_aunt => "There's no aunt in this chamber."
    :aunt_already_awake => "She could not be more awake."
    :aunt_already_asleep => "She's asleep already."
    :no_gong => "The Ministry doesn't issue gongs at this depth."
    :no_spade => "The Ministry doesn't issue spades at this depth."
    :spade_bent => "The spade is bent. A new one takes six weeks."
    :tunnel_open => "That tunnel needs no digging."
  }
}

pub fn mistake(mistake: Mistake) -> Text {
  match mistake {
    :unknown_word(word) => "The form has no box for \"{echo(word)}\". Try HELP."
    :unknown_place(word) => "No chamber is called \"{echo(word)}\". Use a letter from the map."
    :usage(example) => "Put it like this: {example}"
    :no_count => "How many? Give a number, or say \"all\"."
    :needs_own_line(word, false) => "{word.upper_ascii()} goes on a line of its own."
    :needs_own_line(word, true) => "{word.upper_ascii()} goes on a line of its own, with no commas."
  }
}

pub fn solid_earth(direction: Direction) -> Text { "To the {direction.name} there's only earth." }

pub const turn_not_passed = "You haven't got past that turn. Try DIARY."

// Keeps a stray key from sending an escape sequence back to the terminal.
fn echo(word: Str) -> Text {
  var shown = ""
  for char in word.first_bytes(30).chars {
    shown.push_char(if char.is_unsafe_to_print() { '?' } else { char })
  }

  shown
}

// Advice and thoughts

pub fn lost_cause(cause: LostCause) -> Text {
  match cause {
    :too_many_rabbits => "The form is full, and there are more rabbits than it can ever explain."
    :too_little_time => "There are more blanks on the form than turns in the day."
    :sealed_off => "A chamber that you haven't counted is sealed behind rubble."
    :beyond_mending => "A chamber behind the rubble won't match its figure at dusk."
  }
}

pub fn warning(cause: LostCause) -> Text {
  "{lost_cause(cause)} You may RETRY, ask for a HINT, or face the AUDIT."
}

pub const touch_nothing = "Touch nothing, and you'll pass. Type AUDIT."
pub const would_pass = "That would pass the audit."
pub const eyes_shut = "You shut your eyes and picture it."

// The prospect is how the imagined day would end, if that's plain.
pub fn eyes_open(prospect: Text?) -> Text {
  ending = "You open your eyes. None of it has happened."
  if prospect is some(sentence) { "{sentence} {ending}" } else { ending }
}

// Hints and going back

pub fn hinted_move(step: Str) -> Text {
  "An old rabbit murmurs, to nobody: \"If it were me, which it isn't, I'd {step}.\""
}

pub const no_way_seen = "An old rabbit studies your form for a long time. \"There may be a way, dear, but I can't see it.\""

pub const day_is_over = "The day is over."

pub fn hinted_turn(reason: Str, turn: Size) -> Text {
  "{reason} RETRY {turn} takes you back to a day that can still be won."
}

pub fn going_back(turn: Size) -> Text {
  how = if turn == 0 { "with a fresh form" } else { "and repeat it as far as turn {turn}" }
  "You come back on a day exactly like this one, {how}."
}

// The audit

pub const auditor_arrives = "Dusk. The Auditor descends, wiping each foot twice."

// The Auditor's reading of the form, as the lines of a table.
pub fn audit_table(sites: [Site], warren: Warren) -> List<Text> {
  var rows: List<List<Text>> = [["Chamber", "Written", "Actual", "Finding"]]
  for at, chamber in warren.chambers {
    rows.push([
      "{letter(at)} {sites[at].name}",
      if chamber.written is some(written) { "{written}" } else { "blank" },
      "{chamber.rabbits.count()}",
      map.discrepancy(chamber),
    ])
  }

  unicode.format_table(rows, [:left, :right, :right]).lines().map(line => "  {line}")
}

pub fn verdict(warren: Warren) -> Text {
  claim result.ends_with(if warren.passes_audit() { "APPROVED." } else { "REJECTED." })

  hat = if warren.hat.count() == 0 {
    if warren.checks_hat { "The hat is lifted, and holds only you. " } else { "" }
  } else if warren.checks_hat {
    "The hat is lifted, revealing {party_name(warren.hat)}, undeclared. "
  } else {
    "Your hat sneezes. \"Bless you,\" says the Auditor. "
  }

  if warren.passes_audit() {
    "{hat}The Auditor counts it all again, hoping, and then reaches for the stamp. APPROVED."
  } else {
    "{hat}\"The form,\" says the Auditor, \"is never wrong. So what have you done to the warren?\" REJECTED."
  }
}

// Leaving a level

pub const day_lost = "The day is over. Type RETRY for a fresh form, HINT for a turn to go back to, or SOLUTION to peek."

pub fn day_won(level: Level) -> Text {
  purpose = if level.deeper() is none { "hand in the census" } else { "go deeper" }
  "The day is yours. Type NEXT to {purpose}."
}

pub const stairs_closed = "The stairs are closed until this warren passes its audit."

pub fn how_to_go_on(seed: Int, level: Level) -> Text { bookmark("To go on from here", seed, level) }

pub fn how_to_come_back(seed: Int, level: Level) -> Text {
  bookmark("To come back here", seed, level)
}

fn bookmark(purpose: Str, seed: Int, level: Level) -> Text {
  "You cap the pen. {purpose}: --seed {seed} --level {level.number()}"
}

pub const then_type = "Then type:"
