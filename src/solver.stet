// Looks for moves that pass the audit. It's a beam search, so it can miss a win that exists.
// It never digs.
import ./spelling
import ./warren { Action, Rabbits, Warren, hat_capacity }

// A trail longer than this is legal, but rarely needed, and would slow the search.
const largest_party = 4

type Attempt { warren: Warren, moves: List<Action>, error: Int }

// Makes the moves and then waits for the Auditor. Returns none if a move is refused, or if a player
// couldn't ask for it.
fn play_to_dusk(start: Warren, moves: [Action]) -> Warren? {
  var warren = copy start
  for move in moves {
    if not spelling.can_spell(move, warren) { return none }
    _ = warren.act(move) catch _ { return none }
  }

  warren.wait_for_dusk()
  warren
}

pub fn wins(start: Warren, moves: [Action]) -> Bool {
  play_to_dusk(start, moves) is some(warren) and warren.passes_audit()
}

// Returns moves after which it's enough to wait for dusk. A wider search is slower and misses less.
pub fn solve(start: Warren, width: Size) -> List<Action>? {
  claim if result is some(moves) { wins(start, moves) }

  search(start, width).moves
}

// `effort` counts the attempts that were weighed. It stands in for time, and is the same every run.
pub data Search { moves: List<Action>?, effort: Int }

pub fn search(start: Warren, width: Size) -> Search {
  claim if result.moves is some(moves) { wins(start, moves) }

  var beam: List<Attempt> = [Attempt { warren: start, moves: [], error: error_at_dusk(start) }]
  var effort = 0
  while not beam.is_empty() {
    for attempt in beam {
      if attempt.error == 0 and wins(start, attempt.moves) {
        return Search { moves: tidy(start, attempt.moves), effort }
      }
    }

    attempts = one_turn_later(beam)
    effort += attempts.size
    beam = most_promising(attempts, width)
  }

  Search { moves: none, effort }
}

// Replaces needless moves with waits, one or two at a time, since a detour is two moves.
fn tidy(start: Warren, take moves: List<Action>) -> List<Action> {
  claim if wins(start, old moves) { wins(start, result) }

  for last in 0..moves.size {
    for first in 0..=last {
      if moves[first] == :wait or moves[last] == :wait { continue }
      var fewer = copy moves
      fewer[first] = :wait
      fewer[last] = :wait
      if wins(start, fewer) { moves = fewer }
    }
  }

  moves
}

fn one_turn_later(beam: [Attempt]) -> List<Attempt> {
  var attempts = List<Attempt>()
  for attempt in beam {
    for move in candidate_moves(attempt.warren) {
      var warren = copy attempt.warren
      _ = warren.act(move) catch _ { continue }

      // Dropping any more attempts would change which warrens the seeds deal.
      if warren.is_plainly_lost_without_digging() { continue }
      attempts.push(Attempt { error: error_at_dusk(warren), warren, moves: attempt.moves + [move] })
    }
  }

  attempts
}

// Keeps `width` attempts for each position and number of blanks. If they all competed together, the
// ones that tidy the first few chambers would crowd out the ones that get on with the census.
fn most_promising(take attempts: List<Attempt>, width: Size) -> List<Attempt> {
  attempts.sort_by(attempt => (attempt.error, -attempt.warren.carrots))
  var groups = Map<(Int, Int), List<Attempt>>()
  for attempt in take attempts {
    edit group = groups.get_or_insert((attempt.warren.here, attempt.warren.blanks()), [])
    if group.size < width and not group.any(kept => kept.warren == attempt.warren) {
      group.push(attempt)
    }
  }

  groups.values().flat_map(group => group)
}

// Roughly how many rabbits would be in the wrong place if the blanks were filled in now, and
// nothing else were done.
fn error_at_dusk(now: Warren) -> Int {
  var dusk = copy now
  dusk.wait_for_dusk()
  var misplaced = if now.checks_hat { now.hat.count() } else { 0 }
  var surplus = misplaced
  for at, chamber in now.chambers {
    difference = dusk.chambers[at].rabbits.count() - (chamber.written else chamber.rabbits.count())
    misplaced += difference.abs()
    surplus += difference
  }

  // A surplus is worse than a misplaced rabbit, since it can't be mended by shuffling.
  misplaced + surplus.abs()
}

// Some of these will be refused. Waiting comes first, so that it wins a tie with a pointless move.
fn candidate_moves(warren: Warren) -> List<Action> {
  residents = warren.chambers[warren.here].rabbits
  var moves: List<Action> = [:wait, :wake, :hush, :gong]
  for party in parties(residents, hat_capacity - warren.hat.count()) { moves.push(:pick_up(party)) }
  for party in parties(warren.hat, hat_capacity) { moves.push(:put_down(party)) }

  limit = min(warren.carrots, largest_party)
  for neighbor in warren.neighbors(warren.here) {
    moves.push(:walk(neighbor))
    for party in parties(residents, limit) { moves.push(:lure_to(neighbor, party)) }
    for party in parties(warren.chambers[neighbor].rabbits, limit) {
      moves.push(:lure_from(neighbor, party))
    }

    if warren.tunnels.any(
      tunnel => tunnel.passage == :sweethearts and tunnel.joins(warren.here, neighbor)
    ) {
      moves.push(:collapse(neighbor))
    }
  }

  moves
}

// The groups that a player can ask for: the eldest few, or a few kits.
fn parties(rabbits: Rabbits, limit: Int) -> List<Rabbits> {
  var parties = List<Rabbits>()
  for count in 1..=min(limit, rabbits.count()) {
    parties.push(rabbits.eldest(count))
    if rabbits.grown > 0 and count <= rabbits.kits { parties.push(Rabbits { kits: count }) }
  }

  parties
}
