// Small warrens for the tests of every module.
import ./commands
import ./layout { Cell, Site }
import ./orders { Order }
import ./puzzle { Puzzle }
import ./warren { Action, Rabbits, Setup, Tunnel, Warren }

// Four chambers, lettered clockwise from the top left.
pub const square: List<Site> = [
  Site { name: "Alcove", cell: Cell { row: 0, column: 0 } },
  Site { name: "Buttery", cell: Cell { row: 0, column: 1 } },
  Site { name: "Cellar", cell: Cell { row: 1, column: 1 } },
  Site { name: "Den", cell: Cell { row: 1, column: 0 } },
]

// A corridor of chambers with these numbers of grown rabbits, each joined to the next.
pub fn corridor(grown: [Size], dusk: Size = 12) -> Setup {
  Setup {
    residents: grown.map(count => Rabbits { grown: count }),
    tunnels: List.filled_by(grown.size - 1, at => Tunnel { from: at, to: at + 1 }),
    dusk,
    carrots: 5,
  }
}

// Two chambers, with sweethearts whose kits are born in the second.
pub fn courtship(first: Size, second: Size) -> Setup {
  Setup { ..corridor([first, second]), tunnels: [Tunnel { from: 0, to: 1, passage: :sweethearts }] }
}

pub fn with_spade(setup: Setup) -> Setup { Setup { ..setup, has_spade: true } }

pub fn after(setup: Setup, actions: [Action]) -> Warren {
  var warren = Warren.new(setup)
  for action in actions { _ = warren.act(action) }
  warren
}

pub fn waits(turns: Size) -> List<Action> { List.filled(turns, Action.wait) }

pub fn orders_in(line: Str, sites: [Site]) -> List<Order> {
  :play(typed) = commands.parse(line, sites) else panic("that isn't a line of moves")
  typed
}

// A puzzle that's drawn on the square. Nothing checks that its solution wins.
pub fn small_puzzle(setup: Setup, solution: [Action]) -> Puzzle {
  Puzzle { sites: square[..setup.residents.size], start: Warren.new(setup), solution }
}

// The plan wins this warren, but no words ask for its trail of a kit and only one grown rabbit.
pub fn unspellable_win() -> (Setup, List<Action>) {
  setup = Setup { ..corridor([0, 0], 8), residents: [Rabbits { grown: 3, kits: 1 }, Rabbits {}] }
  plan = waits(3)
    + [:lure_to(1, Rabbits { grown: 1, kits: 1 }), :lure_from(1, Rabbits { grown: 1 }), :walk(1)]

  (setup, plan)
}
