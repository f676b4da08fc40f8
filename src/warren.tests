import ./samples { after, corridor, courtship, waits, with_spade }

fn Warren.figures(self) -> List<Int?> { @chambers.map(chamber => chamber.written) }

fn Warren.counts(self) -> List<Int> { @chambers.map(chamber => chamber.rabbits.count()) }

test "only the first visit writes a figure" {
  expect after(corridor([1, 2, 5]), []).figures() == [1, none, none]

  warren = after(corridor([1, 2, 5]), [:walk(1), :walk(0), :wait, :wait, :walk(1), :walk(2)])
  expect warren.figures() == [1, 2, 7]
  expect warren.counts() == [1, 3, 7]
}

test "a figure is written before the bell that ends the same turn" {
  warren = after(corridor([1, 2]), [:wait, :wait, :wait, :walk(1)])
  expect warren.figures() == [1, 2] and warren.counts() == [1, 3]
}

test "each pair has a kit at each bell, and a kit grows up at the next" {
  counts = [3, 4, 8, 12, 16, 20].map(turns => after(corridor([2], 40), waits(turns)).counts()[0])
  expect counts == [2, 3, 4, 5, 7, 9]
}

test "no bell rings at dusk, and nothing happens after it" {
  var warren = after(corridor([2], 8), waits(8))
  expect warren.counts() == [3]
  expect warren.act(:wait) fails :after_dusk
}

test "walking needs a tunnel, and a refusal takes no time" {
  var warren = after(corridor([1, 1, 1]), [])
  to = each(0, 2, 99)
  expect warren.act(:walk(to)) fails :no_tunnel(_)
  expect warren == after(corridor([1, 1, 1]), [])
}

test "the audit wants every figure written and true" {
  expect after(corridor([1, 0]), [:walk(1)]).passes_audit()
  expect not after(corridor([1, 0]), []).passes_audit()

  var growing = after(corridor([1, 2]), [:walk(1)])
  growing.wait_for_dusk()
  expect growing.turn == 12 and not growing.passes_audit()
}

const one = Rabbits { grown: 1 }
const two = Rabbits { grown: 2 }

test "rabbits under the hat aren't counted, and can be put down elsewhere" {
  warren = after(corridor([3, 1]), [:pick_up(two), :walk(1), :put_down(one)])
  expect warren.figures() == [3, 1] and warren.counts() == [1, 2] and warren.hat == one
}

test "the hat holds three, and gives back only what's in it" {
  var warren = after(corridor([5]), [:pick_up(two)])
  expect warren.act(:pick_up(two)) fails :hat_full
  expect warren.act(:put_down(Rabbits { kits: 1 })) fails :too_few_rabbits(_)
  expect warren.act(:pick_up(Rabbits {})) fails :nobody_to_move
  _ = warren.act(:pick_up(one))
  expect warren.hat.count() == 3
}

test "under the hat, kits grow up and nobody breeds" {
  warren = after(corridor([2]), waits(4) + [:pick_up(Rabbits { grown: 2, kits: 1 })] + waits(3))
  expect warren.hat == Rabbits { grown: 3 } and warren.counts() == [0]
}

test "a rabbit that's lured ahead of you is counted twice" {
  warren = after(corridor([3, 1]), [:lure_to(1, two), :walk(1), :lure_from(0, one)])
  expect warren.figures() == [3, 3] and warren.counts() == [0, 4] and warren.carrots == 2
}

test "a trail needs a tunnel, rabbits and a carrot for each" {
  var warren = after(corridor([9, 1, 1]), [])
  expect warren.act(:lure_to(2, one)) fails :no_tunnel(2)
  expect warren.act(:lure_from(0, one)) fails :no_tunnel(0)
  expect warren.act(:lure_from(1, two)) fails :too_few_rabbits(_)
  expect warren.act(:lure_to(1, Rabbits { grown: 6 })) fails :too_few_carrots
}

test "a spare rabbit in the hat passes unless the Auditor looks" {
  checks_hat = each(false, true)
  warren = after(Setup { ..corridor([2], 8), checks_hat }, waits(4) + [:pick_up(one)])
  expect warren.passes_audit() == not checks_hat
}

test "an aunt halts her chamber's courting only while she's awake" {
  setup = Setup { ..corridor([4, 2]), aunts: [0] }
  expect after(setup, waits(4)).counts() == [6, 3]
  expect after(setup, [:wake] + waits(3)).counts() == [4, 3]
  expect after(setup, [:wake] + waits(3) + [:hush] + waits(3)).counts() == [6, 4]
}

test "waking and hushing need an aunt in the other state" {
  var warren = after(Setup { ..corridor([1, 1]), aunts: [0] }, [])
  expect warren.act(:hush) fails :aunt_already_asleep
  _ = warren.act(:wake)
  expect warren.act(:wake) fails :aunt_already_awake
  _ = warren.act(:walk(1))
  expect warren.act(each(Action.wake, Action.hush)) fails :no_aunt
}

test "sweethearts need a grown rabbit at each end, and ignore aunts" {
  expect after(courtship(1, 1), waits(4)).counts() == [1, 2]
  expect after(courtship(1, 2), waits(4)).counts() == [1, 4]
  expect after(courtship(0, 1), waits(4)).counts() == [0, 1]
  expect after(courtship(1, 0), waits(4)).counts() == [1, 0]
  chaperoned = Setup { ..courtship(2, 2), aunts: [0, 1] }
  expect after(chaperoned, [:wake, :walk(1), :wake, :wait]).counts() == [2, 3]
}

test "a collapsed tunnel parts sweethearts, and lets nobody through" {
  var warren = after(courtship(1, 1), [:collapse(1)] + waits(3))
  expect warren.counts() == [1, 1]
  action = each(Action.walk(1), Action.lure_to(1, one), Action.collapse(1))
  expect warren.act(action) fails :tunnel_collapsed(1)
}

test "a dig from either end brings back a plain tunnel, which can be collapsed again" {
  moves: List<Action> = each([:collapse(1), :dig(1)], [:walk(1), :collapse(0), :dig(0), :walk(0)])
  var warren = after(with_spade(courtship(1, 1)), moves + waits(4))
  expect warren.tunnels == [Tunnel { from: 0, to: 1 }] and warren.counts() == [1, 1]
  _ = warren.act(:collapse(1))
  expect warren.act(:walk(1)) fails :tunnel_collapsed(1)
}

test "a dig leaves the rabbits, the carrots and the form as a wait would, even at a bell" {
  setup = with_spade(courtship(3, 2))
  start = waits(each(0..4)) + [:collapse(1)]
  (dug, idle) = (after(setup, start + [:dig(1)]), after(setup, start + [:wait]))
  expect dug.chambers == idle.chambers and dug.hat == idle.hat and dug.carrots == idle.carrots
  expect dug.here == 0 and dug.turn == idle.turn
}

test "a dig needs a spade, a straight one, a tunnel and rubble, in that order" {
  setup = corridor([1, 1, 1, 1])
  var empty_handed = after(setup, [:walk(1), :collapse(0)])
  for to in 0..4 { expect empty_handed.act(:dig(to)) fails :no_spade }

  var warren = after(with_spade(setup), [:walk(1), :collapse(0)])
  expect warren.act(:dig(1)) fails :no_tunnel(1)
  expect warren.act(:dig(3)) fails :no_tunnel(3)
  expect warren.act(:dig(2)) fails :tunnel_open
  _ = warren.act(:dig(0))
  _ = warren.act(:collapse(0))
  for to in 0..4 { expect warren.act(:dig(to)) fails :spade_bent }
}

test "the gong draws one rabbit through each open tunnel" {
  setup = Setup { ..corridor([3, 0, 1, 1]), has_gong: true }
  expect after(setup, [:walk(1), :gong]).counts() == [2, 2, 0, 1]
  expect after(setup, [:walk(1), :gong, :gong]).counts() == [1, 3, 0, 1]
  expect after(setup, [:walk(1), :collapse(0), :gong]).counts() == [3, 1, 0, 1]
  expect after(setup, [:gong]) fails :nobody_to_move
  expect after(corridor([1, 1]), [:gong]) fails :no_gong
}
