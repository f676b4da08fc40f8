import ./samples { after, small_puzzle, unspellable_win, waits }

fn check_puzzle(seed: Int, level: Level) {
  Puzzle { sites, start, solution } = generate(seed, level)
  expect start.chambers.size == level.chambers and sites.size == level.chambers
  expect Set.of(sites.map(site => site.cell)).size == level.chambers
  expect start.tunnels.all(tunnel => sites[tunnel.from].cell.is_beside(sites[tunnel.to].cell))
  expect start.chambers.count(chamber => chamber.aunt == :asleep) == level.aunts
  expect start.tunnels.count(tunnel => tunnel.passage == :sweethearts) == level.sweethearts
  expect start.dusk == level.dusk and start.turn == 0 and start.hat == Rabbits {}
  expect start.checks_hat == (level.number() >= 4) and start.has_gong == (level.number() >= 5)
  expect start.spade == (if level.number() >= 4 { :straight } else { :unissued })
  expect not solution.any(move => move is :dig(_))
  expect solution.count(move => move != :wait) <= level.dusk - 2

  var warren = copy start
  for move in solution { _ = warren.act(move) }
  while warren.turn < level.dusk { _ = warren.act(:wait) }
  expect warren.chambers.all(chamber => chamber.written == chamber.rabbits.count())
  expect warren.hat == Rabbits {} and warren.carrots == spare_carrots
}

test "every level deals a drawable warren whose solution works" {
  set_time_limit(120s)
  check_puzzle(each(0, 7, Int.max_value()), each(Level.all))
}

test "any seed does" (seed: Int) { check_puzzle(seed, :topsoil) }

test "the seed decides the warren" {
  expect generate(5, :roots) == generate(5, :roots)
  expect generate(5, :roots) != generate(6, :roots)
}

test "a win with a rabbit under the hat isn't perfect" {
  setup = Setup { residents: [Rabbits { grown: 2 }], tunnels: [], dusk: 6 }
  moves: List<Action> = [:wait, :wait, :wait, :wait, :pick_up(Rabbits { kits: 1 })]
  expect solver.wins(Warren.new(setup), moves)
  expect not small_puzzle(setup, moves).ends_perfectly()
}

test "a solution isn't perfect if its words mean other moves" {
  (setup, solution) = unspellable_win()
  expect after(setup, solution + waits(2)).passes_audit()
  expect not small_puzzle(setup, solution).ends_perfectly()
}

expect names.all(choices => choices.all(name => name.size <= 10))
