// Carries out a line of orders, and tells what happened.
import ./commands
import ./diary { Entry, records }
import ./layout { Site }
import ./orders { Order }
import ./story
import ./warren { Warren, can_follow, warning_is_final }

pub data Played { warren: Warren, events: List<Text>, entries: List<Entry> }

// Works on a copy, so a line with one bad order can be thrown away whole, as can a daydream.
pub fn play(start: Warren, sites: [Site], orders: [Order]) -> Played {
  claim if succeeds { can_follow(start, result.warren) }
  claim if succeeds { records(result.entries, start, result.warren) }

  // No refusal is passed over.
  claim if succeeds { Warren.act never failed }

  var warren = copy start, events = List<Text>(), entries = List<Entry>()
  for order in orders {
    invariant records(entries, start, warren)

    (action, times) = order.resolve(sites, warren)
    if action == :wait { events.push("You wait, and look official.") }
    for _ in 0..times {
      before = copy warren
      litters = warren.act(action)
      if story.action(sites, before, action) is some(event) { events.push(event) }
      if litters is some(kits) { events.push(story.bell(kits)) }
      entries.push(Entry { before, move: action, has_bell: litters is not none })
    }
  }

  Played { warren, events, entries }
}

// The warren after a player types this line. Returns none if it isn't a line of moves, or has a
// mistake or a refusal in it. At dusk, moves are read and do nothing.
pub fn after_line(start: Warren, sites: [Site], line: Str) -> Warren? {
  command = commands.parse(line, sites) catch _ { return none }
  :play(typed) = command else return none
  if start.is_dusk() { return start }
  played = play(start, sites, typed) catch _ { return none }
  played.warren
}

// The warren that the Auditor approves, if typing these lines plays the day out to a win.
pub fn won_by_typing(start: Warren, sites: [Site], lines: [Text]) -> Warren? {
  claim if result is some(dusk) { dusk.is_approved() and can_follow(start, dusk) }

  var warren = copy start
  for line in lines { warren = try after_line(warren, sites, line) }
  if warren.is_won() { warren } else { none }
}

// After the warning that the day can't be won, no lines at all win it.
pub proof fn warning_is_true(start: Warren, sites: [Site], lines: [Text]) {
  require start.lost_cause() is not none
  claim won_by_typing(start, sites, lines) is none

  if won_by_typing(start, sites, lines) is some(dusk) { warning_is_final(start, dusk) }
}
