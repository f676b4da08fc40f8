// Writes moves in the words that a player would type, as the solution, hints and the diary do.
import ./layout { letter }
import ./warren { Action, Rabbits, Warren }

const phrases_per_line = 4

pub fn phrase(move: Action) -> Text {
  match move {
    :walk(to) => "go {letter(to)}"
    :wait => "wait"
    :pick_up(party) => "take {party_words(party)}"
    :put_down(party) => "drop {party_words(party)}"
    :lure_to(to, party) => "lure {party_words(party)} to {letter(to)}"
    :lure_from(from, party) => "lure {party_words(party)} from {letter(from)}"
    :wake => "wake"
    :hush => "hush"
    :collapse(toward) => "collapse {letter(toward)}"
    :dig(toward) => "dig {letter(toward)}"
    :gong => "gong"
  }
}

fn party_words(party: Rabbits) -> Text {
  if party.grown == 0 { party.kits.with_noun("kit", "kits") } else { "{party.count()}" }
}

// What to type for just these moves. A run of waits is one phrase.
pub fn phrases(moves: [Action]) -> List<Text> {
  moves.chunks_by(move => move).flat_map(run => {
    if run[0] == :wait and run.size > 1 { ["wait {run.size}"] } else { run.map(phrase) }
  })
}

// What to type for these moves and then the audit, which does the last of the waiting.
pub fn phrases_to_audit(moves: [Action]) -> List<Text> {
  last = moves.find_last_where(move => move != :wait) else return ["audit"]
  phrases(moves[..last + 1]) + ["audit"]
}

// Breaks lines only between phrases, so that each line can be typed as it stands.
pub fn lines(typed: [Text]) -> List<Text> {
  typed.chunks(phrases_per_line).map(chunk => "  {chunk.join(", ")}")
}

// Whether any words mean this move now. A count takes grown rabbits first, so none ask for kits
// along with only some of the grown ones. A move can come to need that if an earlier one changes.
pub fn can_spell(move: Action, warren: Warren) -> Bool {
  (source, party) = match move {
    :pick_up(party) | :lure_to(_, party) => (warren.chambers[warren.here].rabbits, party)
    :put_down(party) => (warren.hat, party)
    :lure_from(from, party) => ((warren.chambers.get(from) else return false).rabbits, party)
    :walk(_) | :wait | :wake | :hush | :collapse(_) | :dig(_) | :gong => return true
  }

  party.grown == 0 or party.kits == 0 or party.grown >= source.grown
}
