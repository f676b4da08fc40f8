import ./samples { after, corridor, courtship }
import ./warren { Setup }

fn strictly(setup: Setup) -> Warren { Warren.new(Setup { ..setup, checks_hat: true }) }

test "a win needs legal moves, every figure, and agreement that lasts until dusk" {
  expect wins(strictly(corridor([1, 1])), [:walk(1)])
  expect not wins(strictly(corridor([1, 1])), [])
  expect not wins(strictly(corridor([1, 1])), [:walk(1), :wake])
  expect not wins(strictly(corridor([1, 2])), [:walk(1)])
}

test "it finds the tool that the warren calls for" {
  expect solve(strictly(Setup { ..courtship(1, 1), carrots: 0 }), 4) == [:walk(1), :collapse(0)]
  expect solve(strictly(Setup { ..corridor([4]), aunts: [0] }), 4) == [:wake]
}

test "it puts the overflow in a chamber before entering it" {
  start = strictly(corridor([2, 0], 8))
  moves = solve(start, 4) else panic("no win was found")
  dusk = play_to_dusk(start, moves) else panic("a move was refused")
  expect dusk.passes_audit()
}

test "it returns no moves when waiting wins, and none when nothing does" {
  expect solve(after(corridor([1, 1]), [:walk(1)]), 4) == []
  expect solve(strictly(corridor([9])), 4) is none
}

test "tidying drops a detour, and keeps what's needed" {
  moves: List<Action> = [:walk(1), :walk(0), :walk(1), :walk(2)]
  expect tidy(strictly(corridor([1, 1, 1])), moves) == [:wait, :wait, :walk(1), :walk(2)]
}

// Each number picks one of the moves on offer, so that few are refused.
test "the map's forecast comes true, and a lost cause stays lost" (
  picks: List<u8>,
  checks_hat: Bool,
  has_spade: Bool,
) {
  setup = Setup { ..courtship(3, 2), aunts: [1], has_gong: true, checks_hat, has_spade }
  var warren = Warren.new(setup), was_lost = false
  for pick in picks {
    moves = candidate_moves(warren) + [:dig(1 - warren.here)]
    _ = warren.act(moves[Int(pick) % moves.size]) catch _ { continue }
    was_lost = was_lost or warren.lost_cause() is not none
  }

  var forecast = copy warren
  forecast.wait_for_dusk()
  while warren.turn < 12 { _ = warren.act(:wait) }
  expect warren == forecast
  expect not (was_lost and warren.passes_audit())
}

// No words ask for a kit and only some of the grown rabbits: "take 2" would mean two grown ones.
test "a win needs moves that a player can ask for" {
  setup = Setup { ..corridor([0, 0], 2), residents: [Rabbits { grown: 2, kits: 1 }, Rabbits {}] }
  for party in [Rabbits { grown: 2 }, Rabbits { kits: 1 }, Rabbits { grown: 2, kits: 1 }] {
    expect play_to_dusk(strictly(setup), [:pick_up(party), :put_down(party)]) is not none
  }

  mixed = Rabbits { grown: 1, kits: 1 }
  unspellable: List<List<Action>> = [
    [:pick_up(mixed)],
    [:lure_to(1, mixed)],
    [:walk(1), :lure_from(0, mixed)],
    [:pick_up(Rabbits { grown: 2, kits: 1 }), :put_down(mixed)],
  ]

  for moves in unspellable {
    _ = after(setup, moves)
    expect play_to_dusk(strictly(setup), moves) is none
  }
}
