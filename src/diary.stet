// The turns that have been taken on this form, and how they're shown.
import ./spelling
import ./warren { Action, Warren, can_follow }

const number_width = 4

// One turn, with the warren as it was just before the move.
pub data Entry { before: Warren, move: Action, has_bell: Bool }

// The entries are all the turns from `start` to `now`, each with the warren that it was taken in.
pub spec fn records(entries: [Entry], start: Warren, now: Warren) -> Bool {
  entries.size == now.turn - start.turn
    and warren_at(entries, 0, now) == start
    and every at, entry in entries {
      entry.before.turn == start.turn + at
        and entry.outcome() == warren_at(entries, at + 1, now)
        and can_follow(entry.before, now)
        and every earlier in 0..at { can_follow(entries[earlier].before, entry.before) }
    }
}

pub spec fn warren_at(entries: [Entry], turn: Int, now: Warren) -> Warren {
  if 0 <= turn < entries.size { entries[turn].before } else { now }
}

// What the rules make of the entry's move. Only claims use this.
pub fn Entry.outcome(self) -> Warren? {
  var warren = copy @before
  _ = warren.act(@move) catch _ { return none }
  warren
}

pub fn moves(entries: [Entry]) -> List<Action> { entries.map(entry => entry.move) }

pub fn page(entries: [Entry]) -> List<Text> {
  if entries.is_empty() { return ["Your diary is blank."] }
  ["Your diary:"] + entries.map(entry => entry.line())
}

fn Entry.line(self) -> Text {
  var marks = List<Text>()
  if @move is :walk(to) and @before.chambers[to].written is none {
    marks.push("wrote {@before.chambers[to].rabbits.count()}")
  }

  if @has_bell { marks.push("bell") }
  number = "{@before.turn + 1}".pad_start(number_width)
  note = if marks.is_empty() { "" } else { " ({marks.join(", ")})" }
  "{number}  {spelling.phrase(@move)}{note}"
}
