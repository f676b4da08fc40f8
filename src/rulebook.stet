// The rules as the player is told them, for claims to use. Nothing here calls the code that it
// judges, or shares its constants, so that one slip can't change both.
part of warren

spec fn keeps_ink(before: [Chamber], after: [Chamber]) -> Bool {
  before.size == after.size and every at in 0..before.size {
    before[at].written is none or after[at].written == before[at].written
  }
}

// What holds between a warren and the same warren later in the day, whatever was done meanwhile.
pub spec fn can_follow(before: Warren, after: Warren) -> Bool {
  keeps_ink(before.chambers, after.chambers)
    and after.total() >= before.total()
    and (after.total() == before.total() or after.bells_rung() > before.bells_rung())
    and after.turn >= before.turn
    and after.dusk == before.dusk
    and after.checks_hat == before.checks_hat
    and (before.spade is :straight or after.spade == before.spade)
    and (after.is_lost() or not before.is_lost())
}

spec fn Warren.bells_rung(self) -> Int { min(@turn, @dusk - 1) / 4 }

// It's dusk, every figure is written and true, and the hat is empty if the Auditor looks.
pub spec fn Warren.is_approved(self) -> Bool {
  @turn >= @dusk
    and (every chamber in @chambers { is_true(chamber) })
    and (not @checks_hat or @hat.grown + @hat.kits == 0)
}

// The reasons for giving up. No move undoes one, and no warren that has one passes the audit.
pub spec fn Warren.is_lost(self) -> Bool {
  opaque

  @is_overfull() or @is_out_of_time() or @is_sealed_off() or @is_beyond_mending() or @is_rejected()
}

// A dig on the last turn can bring a chamber within reach, too late to mend it.
spec fn Warren.is_rejected(self) -> Bool {
  @turn >= @dusk and any chamber in @chambers { not is_true(chamber) }
}

spec fn Warren.is_overfull(self) -> Bool {
  (every chamber in @chambers { chamber.written is not none })
    and @total() > ink_total(@chambers) + (if @checks_hat { 0 } else { 3 })
}

spec fn ink_total(chambers: [Chamber]) -> Int { chambers.sum(chamber => chamber.written else 0) }

spec fn Warren.is_out_of_time(self) -> Bool { blank_count(@chambers) > @dusk - @turn }

spec fn blank_count(chambers: [Chamber]) -> Int {
  chambers.count(chamber => chamber.written is none)
}

// After a dig, there would still be a turn to make use of it, and one for each blank.
spec fn Warren.can_afford_dig(self) -> Bool {
  turns_after = @dusk - @turn - 1
  @spade is :straight and turns_after >= 1 and turns_after >= blank_count(@chambers)
}

// There would also be a turn left after walking to either end of this tunnel and digging it.
spec fn Warren.can_dig_in_time(self, choice: DigChoice) -> Bool {
  turns = @dusk - @turn - 2
  @can_afford_dig()
    and choice is :reopen(at)
    and @tunnels.get(at) is some(tunnel)
    and (@can_walk_to(tunnel.from, turns) or @can_walk_to(tunnel.to, turns))
}

// A walk by open tunnels gets there in at most this many turns.
spec fn Warren.can_walk_to(self, to: Int, turns: Int) -> Bool {
  claim if to == @here { result }

  if turns <= 0 { return to == @here }
  @can_walk_to(to, turns - 1) or any from in 0..@chambers.size {
    @can_walk_to(from, turns - 1) and has_way(@tunnels, from, to)
  }
}

// A blank can't be reached, whatever is done with the spade.
spec fn Warren.is_sealed_off(self) -> Bool {
  every choice: DigChoice {
    if choice is :no_dig or @can_dig_in_time(choice) { @misses_blank(choice) }
  }
}

spec fn Warren.misses_blank(self, choice: DigChoice) -> Bool {
  any region: List<Size> { @is_shut_in(region, choice) }
}

spec fn Warren.is_shut_in(self, region: [Size], choice: DigChoice) -> Bool {
  @is_confined_to(region, choice)
    and any at, chamber in @chambers { chamber.written is none and not region.has(at) }
}

// The census taker is in these chambers, and no open tunnel leaves them. Nor does one that the
// choice reopens.
spec fn Warren.is_confined_to(self, region: [Size], choice: DigChoice) -> Bool {
  region.has(@here) and every at, tunnel in @tunnels {
    (tunnel.passage is :collapsed and choice != :reopen(at))
      or region.has(tunnel.from) == region.has(tunnel.to)
  }
}

// No rubble parts the census taker from any of these chambers, once the dig is done.
spec fn Warren.can_reach_all(self, chambers: [Size], choice: DigChoice) -> Bool {
  every region: List<Size> {
    if @is_confined_to(region, choice) {
      every at in chambers { region.has(at) }
    }
  }
}

// Whatever is done with the spade, a chamber that can't be reached won't hold its figure at dusk.
spec fn Warren.is_beyond_mending(self) -> Bool {
  every choice: DigChoice {
    if choice is :no_dig or @can_dig_in_time(choice) { @misses_error(choice) }
  }
}

spec fn Warren.misses_error(self, choice: DigChoice) -> Bool {
  any region: List<Size> { @fails_outside(region, choice) }
}

spec fn Warren.fails_outside(self, region: [Size], choice: DigChoice) -> Bool {
  @is_confined_to(region, choice)
    and any at in 0..@chambers.size { not region.has(at) and not @ends_true(at) }
}

// Whether the chamber holds its figure at dusk, if nothing more is done.
spec fn Warren.ends_true(self, at: Int) -> Bool {
  @chambers.get(at)?.written is some(figure)
    and @left_alone(@bells_to_come()).get(at) is some(herd)
    and figure == herd.grown + herd.kits
}

spec fn Warren.bells_to_come(self) -> Int { (@dusk - 1) / 4 - @bells_rung() }

// Each chamber's rabbits after this many more bells, if nothing is done meanwhile.
spec fn Warren.left_alone(self, bells: Int) -> [Herd] {
  claim result.size == @chambers.size

  if bells <= 0 {
    return @chambers.map(chamber => Herd {
      grown: chamber.rabbits.grown,
      kits: chamber.rabbits.kits,
    })
  }

  herds = @left_alone(bells - 1)
  range_list(0, herds.size).map(at => after_bell(herds[at], @litter_among(herds, at)))
}

// Nothing has been done between these two, but time may have passed.
spec fn has_idled(before: Warren, after: Warren) -> Bool {
  herds = before.left_alone(after.bells_rung() - before.bells_rung())
  after.turn >= before.turn
    and after.dusk == before.dusk
    and after.tunnels == before.tunnels
    and after.chambers.size == before.chambers.size
    and every at, chamber in after.chambers {
      holds(chamber.rabbits, herds[at])
        and chamber.aunt == before.chambers[at].aunt
        and chamber.written == before.chambers[at].written
    }
}

// The breeding rule again, for a bell that finds these rabbits in the chambers.
spec fn Warren.litter_among(self, herds: [Herd], at: Int) -> Int {
  from_pairs = if @chambers.get(at)?.aunt is some(:awake) { 0 } else { grown_in(herds, at) / 2 }
  from_pairs + @tunnels.count(tunnel => {
    tunnel.to == at
      and tunnel.passage is :sweethearts
      and grown_in(herds, tunnel.from) >= 1
      and grown_in(herds, tunnel.to) >= 1
  })
}

spec fn grown_in(herds: [Herd], at: Int) -> Int { herds.get(at)?.grown else 0 }

pub spec fn is_true(chamber: Chamber) -> Bool {
  chamber.written is some(figure) and figure == chamber.rabbits.grown + chamber.rabbits.kits
}

spec fn Warren.total(self) -> Int { population(@chambers) + @hat.grown + @hat.kits }

spec fn population(chambers: [Chamber]) -> Int {
  chambers.sum(chamber => chamber.rabbits.grown + chamber.rabbits.kits)
}

// The breeding rule as the player is told it.
spec fn kits_due(chambers: [Chamber], tunnels: [Tunnel], at: Int) -> Int {
  from_pairs = if chambers[at].aunt is :awake { 0 } else { chambers[at].rabbits.grown / 2 }
  from_pairs + tunnels.count(tunnel => {
    tunnel.to == at
      and tunnel.passage is :sweethearts
      and has_grown(chambers, tunnel.from)
      and has_grown(chambers, tunnel.to)
  })
}

spec fn has_grown(chambers: [Chamber], at: Int) -> Bool {
  chambers.get(at) is some(chamber) and chamber.rabbits.grown >= 1
}

spec fn connects(tunnel: Tunnel, a: Int, b: Int) -> Bool {
  (tunnel.from == a and tunnel.to == b) or (tunnel.from == b and tunnel.to == a)
}

spec fn reconnects(tunnels: [Tunnel], choice: DigChoice, a: Int, b: Int) -> Bool {
  choice is :reopen(at) and tunnels.get(at) is some(tunnel) and connects(tunnel, a, b)
}

// Every tunnel ends in chambers, and no two chambers are joined twice.
spec fn is_well_formed(tunnels: [Tunnel], chambers: Int) -> Bool {
  every at, tunnel in tunnels {
    tunnel.from < chambers
      and tunnel.to < chambers
      and every other in 0..at { not connects(tunnels[other], tunnel.from, tunnel.to) }
  }
}

spec fn has_way(tunnels: [Tunnel], a: Int, b: Int) -> Bool {
  any tunnel in tunnels { connects(tunnel, a, b) and tunnel.passage is not :collapsed }
}

spec fn has_rubble(tunnels: [Tunnel], a: Int, b: Int) -> Bool {
  any tunnel in tunnels { connects(tunnel, a, b) and tunnel.passage is :collapsed }
}

spec fn can_spare(source: Rabbits, party: Rabbits) -> Bool {
  party.grown + party.kits >= 1 and party.grown <= source.grown and party.kits <= source.kits
}

spec fn Warren.can_lure(self, from: Int, to: Int, party: Rabbits) -> Bool {
  has_way(@tunnels, from, to)
    and party.grown + party.kits <= @carrots
    and @chambers.get(from) is some(source)
    and can_spare(source.rabbits, party)
}

spec fn Warren.hears_gong(self, at: Int) -> Bool {
  has_way(@tunnels, @here, at)
    and @chambers.get(at) is some(chamber)
    and chamber.rabbits.grown + chamber.rabbits.kits >= 1
}

spec fn Warren.allows(self, action: Action) -> Bool {
  chamber = @chambers[@here]
  @turn < @dusk and match action {
    :wait => true
    :walk(to) | :collapse(to) => has_way(@tunnels, @here, to)
    :dig(to) => @spade is :straight and has_rubble(@tunnels, @here, to)
    :pick_up(party) =>
      can_spare(chamber.rabbits, party) and @hat.grown + @hat.kits + party.grown + party.kits <= 3
    :put_down(party) => can_spare(@hat, party)
    :lure_to(to, party) => @can_lure(@here, to, party)
    :lure_from(from, party) => @can_lure(from, @here, party)
    :wake => chamber.aunt is :asleep
    :hush => chamber.aunt is :awake
    :gong => @has_gong and any at in 0..@chambers.size { @hears_gong(at) }
  }
}

// The rest describe the warren once an allowed move is made, and before any bell.

spec data Herd { grown: Int, kits: Int }

spec fn with_party(rabbits: Rabbits, times: Int, party: Rabbits) -> Herd {
  Herd { grown: rabbits.grown + times * party.grown, kits: rabbits.kits + times * party.kits }
}

spec fn Warren.herd_after(self, action: Action, at: Int) -> Herd {
  rabbits = @chambers.get(at)?.rabbits else Rabbits {}
  Rabbits { grown, kits } = rabbits
  match action {
    :pick_up(party) | :lure_to(_, party) if at == @here => with_party(rabbits, -1, party)
    :put_down(party) | :lure_from(_, party) if at == @here => with_party(rabbits, 1, party)
    :lure_to(to, party) if at == to => with_party(rabbits, 1, party)
    :lure_from(from, party) if at == from => with_party(rabbits, -1, party)
    :gong if at == @here => Herd {
      grown: grown + range_list(0, @chambers.size).count(from => @sends_grown(from)),
      kits: kits + range_list(0, @chambers.size).count(from => @sends_kit(from)),
    }
    :gong if @sends_grown(at) => Herd { grown: grown - 1, kits }
    :gong if @sends_kit(at) => Herd { grown, kits: kits - 1 }
    else => Herd { grown, kits }
  }
}

spec fn Warren.sends_grown(self, at: Int) -> Bool { @hears_gong(at) and has_grown(@chambers, at) }

spec fn Warren.sends_kit(self, at: Int) -> Bool { @hears_gong(at) and not has_grown(@chambers, at) }

spec fn Warren.hat_after(self, action: Action) -> Herd {
  match action {
    :pick_up(party) => with_party(@hat, 1, party)
    :put_down(party) => with_party(@hat, -1, party)
    else => Herd { grown: @hat.grown, kits: @hat.kits }
  }
}

spec fn Warren.aunt_after(self, action: Action, at: Int) -> Aunt {
  match action {
    :wake if at == @here => :awake
    :hush if at == @here => :asleep
    else => @chambers.get(at)?.aunt else :absent
  }
}

spec fn Warren.passage_after(self, action: Action, tunnel: Tunnel) -> Passage {
  match action {
    :collapse(to) if connects(tunnel, @here, to) => :collapsed
    :dig(to) if connects(tunnel, @here, to) => :plain
    else => tunnel.passage
  }
}

// The breeding rule again, for the bell that ends this move's turn.
spec fn Warren.litter_after(self, action: Action, at: Int) -> Int {
  from_pairs = if @aunt_after(action, at) is :awake { 0 } else { @herd_after(action, at).grown / 2 }
  from_pairs + @tunnels.count(tunnel => {
    tunnel.to == at
      and @passage_after(action, tunnel) is :sweethearts
      and @herd_after(action, tunnel.from).grown >= 1
      and @herd_after(action, tunnel.to).grown >= 1
  })
}

spec fn holds(rabbits: Rabbits, herd: Herd) -> Bool {
  rabbits.grown == herd.grown and rabbits.kits == herd.kits
}

// At a bell the kits grow up, and the litter takes their place.
spec fn after_bell(herd: Herd, litter: Int) -> Herd {
  Herd { grown: herd.grown + herd.kits, kits: litter }
}

// What a move does to everything but the rabbits, the form and the clock.
spec fn has_other_effects(before: Warren, action: Action, after: Warren) -> Bool {
  eaten = if action is :lure_to(_, party) | :lure_from(_, party) {
    party.grown + party.kits
  } else {
    0
  }

  after.here == (if action is :walk(to) { to } else { before.here })
    and after.carrots == before.carrots - eaten
    and after.has_gong == before.has_gong
    and after.spade == (if action is :dig(_) { :bent } else { before.spade })
    and (every at, chamber in after.chambers { chamber.aunt == before.aunt_after(action, at) })
    and after.tunnels.size == before.tunnels.size
    and every at, tunnel in before.tunnels {
      after.tunnels[at].from == tunnel.from
        and after.tunnels[at].to == tunnel.to
        and after.tunnels[at].passage == before.passage_after(action, tunnel)
    }
}
