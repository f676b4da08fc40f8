// What the old rabbit can see: a win from here, or else the last turn that had one.
import ./day
import ./diary { Entry }
import ./orders
import ./puzzle { Site }
import ./solver
import ./warren { Action, Warren }

// A hint tries these searches in turn, from the quickest to the most thorough.
const widths: List<Size> = [2, 8, 32]

pub fn passes_untouched(warren: Warren) -> Bool { solver.wins(warren, []) }

// Keeps to the plan, which has a move for each turn since dawn, if the rest of it still wins.
pub fn winning_moves(warren: Warren, sites: [Site], plan: [Action]) -> List<Action>? {
  claim if result is some(moves) { wins_as_hinted(warren, sites, moves) }

  if warren.turn < plan.size and wins_as_hinted(warren, sites, plan[warren.turn..]) {
    return copy plan[warren.turn..]
  }

  for width in widths {
    if solver.solve(warren, width) is some(moves) and wins_as_hinted(warren, sites, moves) {
      return moves
    }
  }

  none
}

// Whether the moves win when they're typed in the words that hints give them, one to a line.
fn wins_as_hinted(warren: Warren, sites: [Site], moves: [Action]) -> Bool {
  day.won_by_typing(warren, sites, orders.spell_plan(moves)) is not none
}

// The latest turn in the diary at which a hint would see a win. Dawn needs no search, since going
// back there brings back the solution.
pub fn turn_to_go_back_to(entries: [Entry], sites: [Site], plan: [Action]) -> Size {
  for turn in reverse 1..entries.size {
    warren = entries[turn].before
    if warren.lost_cause() is not none { continue }
    if passes_untouched(warren) or winning_moves(warren, sites, plan) is not none { return turn }
  }

  0
}
