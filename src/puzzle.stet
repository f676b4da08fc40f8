// Turns a seed and a level into a warren that can be won. Warrens are laid out at random until the
// solver wins one in an interesting way.
import random { Rng }
import ./day
import ./layout { Cell, Site, grid_size }
import ./levels { Level }
import ./solver
import ./spelling
import ./warren { Action, Rabbits, Setup, Tunnel, Warren }

const search_width = 2

// What a player has beyond the needs of the intended solution.
const spare_turns = 2
const spare_carrots = 3

// Each chamber's name begins with its letter, and has at most ten, to fit on the map.
const names: List<List<Text>> = [
  ["Atrium", "Arrivals", "Alcove"],
  ["Ballroom", "Boudoir", "Buttery", "Belfry"],
  ["Cloakroom", "Crumbery", "Chapel", "Cellar"],
  ["Dormitory", "Dairy", "Dugout", "Den"],
  ["Earery", "Embassy", "Elbow", "Exchequer"],
  ["Fernery", "Folly", "Flopping", "Foyer"],
  ["Gallery", "Grotto", "Gnawery", "Garret"],
  ["Hayloft", "Hutch", "Hoppodrome", "Hollow"],
  ["Inglenook", "Icehouse", "Infirmary"],
]

pub data Puzzle { sites: List<Site>, start: Warren, solution: List<Action> }

pub fn generate(seed: Int, level: Level) -> Puzzle {
  claim result.ends_perfectly() and result.start.turn == 0

  var rng = random.stream(seed, level.number())
  loop {
    (cells, tunnels) = lay_out(edit rng, level)
    setup = populate(edit rng, level, tunnels)

    // The solution mustn't lean on the Auditor's good manners.
    solution =
      solver.solve(Warren.new(Setup { ..setup, checks_hat: true }), search_width) else continue
    if not is_interesting(level, solution) { continue }

    start = Warren.new(Setup { ..setup, carrots: solution.sum(carrots_eaten) + spare_carrots })
    dealt = Puzzle { sites: name_sites(edit rng, cells), start, solution }
    if dealt.ends_perfectly() { return dealt }
  }
}

// The solution as it's printed.
pub fn Puzzle.solution_lines(self) -> List<Text> {
  spelling.lines(spelling.phrases_to_audit(@solution))
}

// Whether the solution, typed as it's printed, leaves every figure true at dusk with nobody under
// the hat.
pub fn Puzzle.ends_perfectly(self) -> Bool {
  day.won_by_typing(@start, @sites, @solution_lines()) is some(dusk) and dusk.hat.count() == 0
}

// Grows a connected warren on the grid, and then adds tunnels that make loops.
fn lay_out(edit rng: Rng, level: Level) -> (List<Cell>, List<Tunnel>) {
  rows = if level.chambers <= 2 * grid_size { 2 } else { grid_size }
  var cells: List<Cell> = [Cell { row: 0, column: rng.below(grid_size) }]
  var tunnels = List<Tunnel>()
  while cells.size < level.chambers {
    from = rng.below(cells.size)
    cell = Cell { row: rng.below(rows), column: rng.below(grid_size) }
    if cell.is_beside(cells[from]) and not cells.has(cell) {
      tunnels.push(Tunnel { from, to: cells.size })
      cells.push(cell)
    }
  }

  for to, cell in cells {
    for from in 0..to {
      is_new = cell.is_beside(cells[from]) and not tunnels.any(tunnel => tunnel.joins(from, to))
      if is_new and rng.chance(0.6) { tunnels.push(Tunnel { from, to }) }
    }
  }

  rng.shuffle(edit tunnels)
  for edit tunnel in tunnels[..level.sweethearts] {
    (from, to) = if rng.chance(0.5) { (tunnel.from, tunnel.to) } else { (tunnel.to, tunnel.from) }
    tunnel = Tunnel { from, to, passage: :sweethearts }
  }

  (cells, tunnels)
}

fn populate(edit rng: Rng, level: Level, tunnels: [Tunnel]) -> Setup {
  aunts = rng.sample(List.filled_by(level.chambers, at => Size(at)), level.aunts)
  var residents = List<Rabbits>()
  for at in 0..level.chambers {
    // Aunts keep larger households, and the first figure has to be one that won't stay true.
    grown = if aunts.has(at) {
      rng.between(2, 5)
    } else if at == 0 {
      rng.between(2, 3)
    } else if tunnels.any(
      tunnel => tunnel.passage == :sweethearts and (tunnel.from == at or tunnel.to == at)
    ) {
      1
    } else {
      rng.between(0, 2)
    }

    residents.push(Rabbits { grown, kits: if rng.chance(0.25) { 1 } else { 0 } })
  }

  Setup {
    residents,
    tunnels,
    aunts,
    dusk: level.dusk,
    carrots: 2 * level.chambers,  // the most that a solution may use
    has_gong: level.has_gong(),
    has_spade: level.has_spade(),
    checks_hat: level.checks_hat(),
  }
}

// A solution has to leave some slack, do more than stroll, and use the tool that the level adds.
fn is_interesting(level: Level, solution: [Action]) -> Bool {
  work = solution.count(move => move != :wait)
  tool_uses = work - solution.count(move => move is :walk(_))
  uses_new_tool = match level {
    :roots => solution.has(:wake)
    :clay => solution.any(move => move is :collapse(_))
    :flint => solution.has(:gong)
    :topsoil | :chalk | :bedrock => true
  }

  work <= level.dusk - spare_turns and tool_uses >= 3 and uses_new_tool
}

fn carrots_eaten(move: Action) -> Int {
  if move is :lure_to(_, party) | :lure_from(_, party) { party.count() } else { 0 }
}

fn name_sites(edit rng: Rng, cells: [Cell]) -> List<Site> {
  List.filled_by(cells.size, at => Site {
    name: names[at][rng.below(names[at].size)],
    cell: cells[at],
  })
}
