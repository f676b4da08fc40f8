import ./samples { after, corridor, waits, with_spade }

test "a cause is lost once the full form has no room for the rabbits" {
  expect after(corridor([6, 0], 40), [:walk(1)] + waits(3)).lost_cause() is none
  expect after(corridor([8, 0], 40), [:walk(1)] + waits(3)).lost_cause() == :too_many_rabbits
  expect after(corridor([8, 0], 40), waits(4)).lost_cause() is none

  strict = Setup { ..corridor([2, 0], 40), checks_hat: true }
  expect after(strict, [:walk(1)]).lost_cause() is none
  expect after(strict, [:walk(1)] + waits(3)).lost_cause() == :too_many_rabbits
}

test "a cause is lost once a blank can't be reached" {
  expect after(corridor([1, 1, 1], 3), waits(1)).lost_cause() is none
  expect after(corridor([1, 1, 1], 3), waits(2)).lost_cause() == :too_little_time
  expect after(corridor([1, 1, 1]), [:walk(1), :collapse(2)]).lost_cause() == :sealed_off
  expect after(corridor([1, 1, 1]), [:walk(1), :collapse(0)]).lost_cause() is none
}

// A ring of four with a fifth off it, so that what's sealed off can be several chambers, with an
// aunt and sweethearts of their own.
const ring: List<Tunnel> = [
  Tunnel { from: 0, to: 1 },
  Tunnel { from: 1, to: 2, passage: :sweethearts },
  Tunnel { from: 2, to: 3 },
  Tunnel { from: 0, to: 3, passage: :sweethearts },
  Tunnel { from: 4, to: 3 },
]

type Few = Int where 0 <= it <= 3

// Whether a chamber that no walk leads to fails the audit, whichever tunnel is dug out in time.
fn Warren.fails_out_of_reach(self) -> Bool {
  spare_turns = @dusk - @turn - max(1, @figures().count(figure => figure is none))
  if @spade != :straight or spare_turns < 1 { return @fails_off_every_walk(none) }
  @fails_off_every_walk(none) and @digs_in_time().all(dug => @fails_off_every_walk(dug))
}

// Plays out the shortest walk to each chamber, and each dig there, to see which leave a turn.
fn Warren.digs_in_time(self) -> List<Int> {
  var walks: List<Warren> = [self], tried = 0, digs = List<Int>()
  while tried < walks.size {
    for to in 0..@chambers.size {
      if walks[tried].after_move(:dig(to)) is some(dug) and dug.turn < dug.dusk {
        digs.push(dug.find_tunnel(to))
      }

      walked = walks[tried].after_move(:walk(to)) else continue
      if not walks.any(walk => walk.here == to) { walks.push(walked) }
    }

    tried += 1
  }

  digs
}

fn Warren.after_move(self, move: Action) -> Warren? {
  var warren = copy self
  _ = warren.act(move) catch _ { return none }
  warren
}

fn Warren.fails_off_every_walk(self, dug: Int?) -> Bool {
  var reached = Set.of([@here])
  for _ in @chambers {
    for at, tunnel in @tunnels {
      if tunnel.passage == :collapsed and at != dug { continue }
      if reached.has(tunnel.from) or reached.has(tunnel.to) {
        reached.extend([tunnel.from, tunnel.to])
      }
    }
  }

  var dusk = copy self
  while dusk.turn < dusk.dusk { _ = dusk.act(:wait) }
  any at, count in dusk.counts() { not reached.has(at) and dusk.figures()[at] != count }
}

// The tour fills in the form, except for the fifth chamber if it's cut short.
test "a day is lost as soon as a chamber out of reach is bound to fail" (
  grown: [Few; 5],
  bells: Few,
  is_cut_short: Bool,
  has_spade: Bool,
  picks: List<(u8, u8)>,
) {
  setup = Setup { ..corridor(grown.map(count => Size(count)), 10 + 4 * bells), tunnels: ring }
  tour: List<Action> = [:walk(1), :walk(2), :walk(3), :walk(4), :walk(3)]
  var warren = after(
    Setup { ..setup, aunts: [1, 3], has_gong: true, has_spade },
    if is_cut_short { tour[..3] } else { tour },
  )

  for (pick, way) in picks {
    ways = warren.neighbors(warren.here)
    to = if ways.is_empty() { 0 } else { ways[Int(way) % ways.size] }
    moves: List<Action> = [
      :collapse(to),
      :walk(to),
      :collapse(to),
      :walk(to),
      :wait,
      :wake,
      :hush,
      :gong,
      :pick_up(one),
      :put_down(one),
      :lure_to(to, one),
      :lure_from(to, one),
      :dig(Int(way) % 5),
    ]

    _ = warren.act(moves[Int(pick) % moves.size]) catch _ { continue }
    warren.check_warning()
  }
}

fn Warren.check_warning(self) {
  if @lost_cause() is not some(:too_many_rabbits | :too_little_time) {
    expect (@lost_cause() is not none) == @fails_out_of_reach()
  }
}

// Each chamber has one rabbit, so a figure of 1 is true and any other is bound to fail.
test "wherever the rubble lies, the spade counts just while there's time to walk there and dig" (
  is_rubble: [Bool; 5],
  figures: [Few?; 5],
) {
  tunnels = List.filled_by(ring.size, at => {
    Tunnel { ..ring[at], passage: if is_rubble[at] { :collapsed } else { :plain } }
  })

  for here in 0..figures.size {
    var warren = Warren.new(Setup { ..with_spade(corridor([1, 1, 1, 1, 1], 8)), tunnels })
    for at, figure in figures {
      warren.chambers[at].written = if at == here { 1 } else { figure }
    }

    warren.here = here
    while not warren.is_dusk() {
      warren.check_warning()
      _ = warren.act(:wait)
    }
  }
}

test "a sealed chamber's figure is the cause only when there's no other" {
  sealing: List<Action> = [:walk(1), :collapse(0)]
  expect after(corridor([2, 1, 1]), sealing).lost_cause() == :beyond_mending
  expect after(corridor([2, 1, 1]), sealing + [:collapse(2)]).lost_cause() == :sealed_off
  expect after(corridor([2, 1, 1]), sealing + waits(10)).lost_cause() == :too_little_time
  expect after(corridor([8, 1]), sealing).lost_cause() == :beyond_mending
  expect after(corridor([8, 1]), sealing + waits(2)).lost_cause() == :too_many_rabbits
}

test "one heap of rubble loses no day until the spade is bent" {
  setup = with_spade(corridor([1, 1]))
  (sealing, cause): (List<Action>, LostCause) = each(
    ([:collapse(1)], :sealed_off),
    ([:walk(1), :pick_up(one), :walk(0), :collapse(1)], :beyond_mending),
  )

  expect after(setup, sealing).lost_cause() is none
  expect after(setup, sealing + [:dig(1)]).lost_cause() is none
  expect after(setup, sealing + [:dig(1), :collapse(1)]).lost_cause() == cause
}

test "one dig can reach several chambers, by rubble that's a walk away" {
  setup = with_spade(corridor([1, 1, 1, 1]))
  expect after(setup, [:walk(1), :collapse(2), :walk(0)]).lost_cause() is none
}

test "the spade doesn't save a day that needs two digs" {
  (grown, moves, cause): (List<Size>, List<Action>, LostCause) = each(
    // One chamber is behind two heaps.
    ([1, 1, 1], [:walk(1), :collapse(2), :walk(0), :collapse(1)], :sealed_off),
    ([2, 1, 1, 1], [:walk(1), :collapse(0), :walk(2), :collapse(1)], :beyond_mending),
    // A blank and a figure are behind one each.
    ([2, 1, 1], [:walk(1), :collapse(0), :collapse(2)], :beyond_mending),
  )

  expect after(with_spade(corridor(grown)), moves[..moves.size - 1]).lost_cause() is none
  expect after(with_spade(corridor(grown)), moves).lost_cause() == cause
}

test "two blanks that need a dig each are sealed off, unless a tunnel joins them" {
  fork: List<Tunnel> = [Tunnel { from: 0, to: 1 }, Tunnel { from: 0, to: 2 }]
  setup = Setup { ..with_spade(corridor([1, 1, 1])), tunnels: fork }
  expect after(setup, [:collapse(1), :collapse(2)]).lost_cause() == :sealed_off

  joined = Setup { ..setup, tunnels: fork + [Tunnel { from: 1, to: 2 }] }
  expect after(joined, [:collapse(1), :collapse(2)]).lost_cause() is none
}

test "the spade counts until the last turn on which a dig could win" {
  setup = with_spade(corridor([1, 1]))
  (sealing, mend, cause): (List<Action>, Action, LostCause) = each(
    ([:collapse(1)], :walk(1), :sealed_off),
    (
      [:walk(1), :walk(0)] + waits(6) + [:lure_to(1, one), :collapse(1)],
      :lure_from(1, one),
      :beyond_mending,
    ),
  )

  late = sealing + waits(10 - sealing.size)
  expect after(setup, late).lost_cause() is none
  expect after(setup, late + [:dig(1), mend]).passes_audit()
  expect after(setup, late + [:wait]).lost_cause() == cause
}
