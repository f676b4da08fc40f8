// Small warrens for the tests of every module.
import ./puzzle { Cell, Site }
import ./warren { Action, Rabbits, Setup, Tunnel, Warren }

// Four chambers, lettered clockwise from the top left.
pub const square: List<Site> = [
  Site { name: "Alcove", cell: Cell { row: 0, column: 0 } },
  Site { name: "Buttery", cell: Cell { row: 0, column: 1 } },
  Site { name: "Cellar", cell: Cell { row: 1, column: 1 } },
  Site { name: "Den", cell: Cell { row: 1, column: 0 } },
]

// A corridor of chambers with these numbers of grown rabbits, each joined to the next.
pub fn corridor(grown: [Size], dusk: Size = 12) -> Setup {
  Setup {
    residents: grown.map(count => Rabbits { grown: count }),
    tunnels: List.filled_by(grown.size - 1, at => Tunnel { from: at, to: at + 1 }),
    dusk,
    carrots: 5,
  }
}

// Two chambers, with sweethearts whose kits are born in the second.
pub fn courtship(first: Size, second: Size) -> Setup {
  Setup { ..corridor([first, second]), tunnels: [Tunnel { from: 0, to: 1, passage: :sweethearts }] }
}

pub fn with_spade(setup: Setup) -> Setup { Setup { ..setup, has_spade: true } }

pub fn after(setup: Setup, actions: [Action]) -> Warren {
  var warren = Warren.new(setup)
  for action in actions { _ = warren.act(action) }
  warren
}

pub fn waits(turns: Size) -> List<Action> { List.filled(turns, Action.wait) }
