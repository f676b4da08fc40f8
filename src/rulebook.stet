// The rules as the player is told them, for claims to use. Nothing here calls the code that it
// judges, or shares its constants, so that one slip can't change both.
part of warren

spec fn keeps_ink(before: [Chamber], after: [Chamber]) -> Bool {
  before.size == after.size and every at in 0..before.size {
    before[at].written is none or after[at].written == before[at].written
  }
}

pub spec fn is_true(chamber: Chamber) -> Bool {
  chamber.written is some(figure) and figure == chamber.rabbits.grown + chamber.rabbits.kits
}

spec fn Warren.total(self) -> Int { population(@chambers) + @hat.grown + @hat.kits }

spec fn population(chambers: [Chamber]) -> Int {
  chambers.sum(chamber => chamber.rabbits.grown + chamber.rabbits.kits)
}

// The breeding rule as the player is told it.
spec fn kits_due(chambers: [Chamber], tunnels: [Tunnel], at: Int) -> Int {
  from_pairs = if chambers[at].aunt is :awake { 0 } else { chambers[at].rabbits.grown / 2 }
  from_pairs + tunnels.count(tunnel => {
    tunnel.to == at
      and tunnel.passage is :sweethearts
      and has_grown(chambers, tunnel.from)
      and has_grown(chambers, tunnel.to)
  })
}

spec fn has_grown(chambers: [Chamber], at: Int) -> Bool {
  chambers.get(at) is some(chamber) and chamber.rabbits.grown >= 1
}

spec fn connects(tunnel: Tunnel, a: Int, b: Int) -> Bool {
  (tunnel.from == a and tunnel.to == b) or (tunnel.from == b and tunnel.to == a)
}

// Every tunnel ends in chambers, and no two chambers are joined twice.
spec fn is_well_dug(tunnels: [Tunnel], chambers: Int) -> Bool {
  every at, tunnel in tunnels {
    tunnel.from < chambers
      and tunnel.to < chambers
      and every other in 0..at { not connects(tunnels[other], tunnel.from, tunnel.to) }
  }
}

spec fn has_way(tunnels: [Tunnel], a: Int, b: Int) -> Bool {
  any tunnel in tunnels { connects(tunnel, a, b) and tunnel.passage is not :collapsed }
}

spec fn can_spare(source: Rabbits, party: Rabbits) -> Bool {
  party.grown + party.kits >= 1 and party.grown <= source.grown and party.kits <= source.kits
}

spec fn Warren.can_lure(self, from: Int, to: Int, party: Rabbits) -> Bool {
  has_way(@tunnels, from, to)
    and party.grown + party.kits <= @carrots
    and @chambers.get(from) is some(source)
    and can_spare(source.rabbits, party)
}

spec fn Warren.hears_gong(self, at: Int) -> Bool {
  has_way(@tunnels, @here, at)
    and @chambers.get(at) is some(chamber)
    and chamber.rabbits.grown + chamber.rabbits.kits >= 1
}

spec fn Warren.allows(self, action: Action) -> Bool {
  chamber = @chambers[@here]
  @turn < @dusk and match action {
    :wait => true
    :walk(to) | :collapse(to) => has_way(@tunnels, @here, to)
    :pick_up(party) =>
      can_spare(chamber.rabbits, party) and @hat.grown + @hat.kits + party.grown + party.kits <= 3
    :put_down(party) => can_spare(@hat, party)
    :lure_to(to, party) => @can_lure(@here, to, party)
    :lure_from(from, party) => @can_lure(from, @here, party)
    :wake => chamber.aunt is :asleep
    :hush => chamber.aunt is :awake
    :gong => @has_gong and any at in 0..@chambers.size { @hears_gong(at) }
  }
}
