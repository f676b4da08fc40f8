// The turns that have been taken on this form, and how they're shown.
import ./orders
import ./warren { Action, Warren }

const number_width = 4

// One turn, with the warren as it was just before the move.
pub data Entry { before: Warren, move: Action, has_bell: Bool }

pub fn moves(entries: [Entry]) -> List<Action> { entries.map(entry => entry.move) }

pub fn page(entries: [Entry]) -> List<Text> {
  if entries.is_empty() { return ["Your diary is blank."] }
  ["Your diary:"] + entries.map(entry => entry.line())
}

fn Entry.line(self) -> Text {
  var marks = List<Text>()
  if @move is :walk(to) and @before.chambers[to].written is none {
    marks.push("wrote {@before.chambers[to].rabbits.count()}")
  }

  if @has_bell { marks.push("bell") }
  number = "{@before.turn + 1}".pad_start(number_width)
  note = if marks.is_empty() { "" } else { " ({marks.join(", ")})" }
  "{number}  {orders.spell(@move)}{note}"
}
