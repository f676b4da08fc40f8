// What the old rabbit can see: a win from here, or else the last turn that had one. A plan has a
// move for each turn since dawn, while the moves that a hint finds start from the present turn.
import ./day
import ./diary { Entry }
import ./layout { Site }
import ./solver { Search }
import ./spelling
import ./warren { Action, Warren }

// A hint tries these searches in turn, from the quickest to the most thorough.
const widths: List<Size> = [2, 8, 32]

// This much of the solver's effort takes about five seconds. A clock would make the answers vary.
const full_patience = 3_500_000

pub fn passes_untouched(warren: Warren) -> Bool { solver.wins(warren, []) }

pub fn winning_moves(warren: Warren, sites: [Site], plans: [List<Action>]) -> List<Action>? {
  claim if result is some(moves) { wins_as_hinted(warren, sites, moves) }
  claim every plan in plans {
    if still_wins(warren, sites, plan) { result is not none }
  }

  look_ahead(warren, sites, plans, widths.size).moves
}

// Keeps to the first of the plans that still wins. Otherwise tries up to this many searches.
fn look_ahead(warren: Warren, sites: [Site], plans: [List<Action>], searches: Size) -> Search {
  require searches <= widths.size
  claim if result.moves is some(moves) { wins_as_hinted(warren, sites, moves) }
  claim (result.moves is not none)
    == ((any plan in plans { still_wins(warren, sites, plan) })
      or (not warren.is_lost_without_digging() and any at in 0..searches {
        solver.search(warren, widths[at]).moves is some(moves)
          and wins_as_hinted(warren, sites, moves)
      }))

  if plans.first_where(plan => still_wins(warren, sites, plan)) is some(plan) {
    return Search { moves: copy plan[warren.turn..], effort: 0 }
  }

  // The solver never digs, so it would search in vain on a day that only the spade could save.
  if warren.is_lost_without_digging() { return Search { moves: none, effort: 0 } }

  var effort = 0
  for width in widths[..searches] {
    found = solver.search(warren, width)
    effort += found.effort
    if found.moves is some(moves) and wins_as_hinted(warren, sites, moves) {
      return Search { moves, effort }
    }
  }

  Search { moves: none, effort }
}

// Whether the rest of a plan wins from here.
fn still_wins(warren: Warren, sites: [Site], plan: [Action]) -> Bool {
  claim if result and warren.lost_cause() returns cause { cause is none } by {
    if warren.turn < plan.size and warren.lost_cause() is not none {
      day.warning_is_true(warren, sites, spelling.phrases_to_audit(plan[warren.turn..]))
    }
  }

  warren.turn < plan.size and wins_as_hinted(warren, sites, plan[warren.turn..])
}

// Whether the moves win when they're typed in the words that hints give them, one to a line.
fn wins_as_hinted(warren: Warren, sites: [Site], moves: [Action]) -> Bool {
  day.won_by_typing(warren, sites, spelling.phrases_to_audit(moves)) is not none
}

// The latest turn in the diary at which a hint would see a win. Once patience has run out, a turn
// gets only the plans and the quickest search, so the answer may be an earlier one. Dawn needs no
// search, since the solution wins from there.
pub fn turn_to_go_back_to(
  entries: [Entry],
  sites: [Site],
  plans: [List<Action>],
  patience: Int = full_patience,
) -> Size {
  claim result == 0 or result < entries.size

  // However little patience there is, a hint at that turn will see a win.
  claim if result > 0 { entries[result].before.lost_cause() is none }
  claim if result > 0 and winning_moves(entries[result].before, sites, plans) returns moves {
    moves is not none or passes_untouched(entries[result].before)
  }

  // Nor does it pass over a turn from which one of the plans would win.
  claim every later in result + 1..entries.size {
    every plan in plans { not still_wins(entries[later].before, sites, plan) }
  }

  var effort = 0
  for turn in reverse 1..entries.size {
    warren = entries[turn].before
    if warren.lost_cause() is not none { continue }
    if passes_untouched(warren) { return turn }
    found = look_ahead(warren, sites, plans, if effort < patience { widths.size } else { 1 })
    if found.moves is not none { return turn }
    effort += found.effort
  }

  0
}
