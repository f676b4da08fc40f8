// Why the warning that a day can't be won is never false.
part of warren

// Once the warning is given, no later state of that warren passes the audit.
pub proof fn warning_is_final(now: Warren, later: Warren) {
  require now.lost_cause() is not none, can_follow(now, later)
  claim not later.is_approved()

  lost_fails_audit(later)
}

proof fn lost_fails_audit(warren: Warren) {
  require warren.is_lost()
  claim not warren.is_approved()

  // At dusk, the forecast is what's there.
  if warren.is_approved() {
    prove warren.bells_to_come() == 0
    prove every at in 0..warren.chambers.size { warren.ends_true(at) }
    prove not warren.misses_blank(:no_dig) and not warren.misses_error(:no_dig)
  }
}

// Digging where there's no rubble would reach nothing new.
proof fn only_rubble_counts(warren: Warren, choice: DigChoice) {
  require every at, tunnel in warren.tunnels {
    choice != :reopen(at) or tunnel.passage is not :collapsed
  }

  claim if warren.misses_blank(:no_dig) { warren.misses_blank(choice) }
  claim if warren.misses_error(:no_dig) { warren.misses_error(choice) }
}

// The move is allowed, and leads from one warren to the other.
spec fn is_step(before: Warren, action: Action, after: Warren) -> Bool {
  before.allows(action)
    and has_other_effects(before, action, after)
    and after.turn == before.turn + 1
    and after.dusk == before.dusk
    and keeps_ink(before.chambers, after.chambers)
    and before.leaves_herds(action, after)
    and every at, chamber in before.chambers {
      (action is :walk(to) and at == to) or after.chambers[at].written == chamber.written
    }
}

// A move fills at most the blank that it walks into, and any dig has been allowed for.
proof fn stays_lost(before: Warren, action: Action, after: Warren) {
  require is_step(before, action, after)
  require after.checks_hat == before.checks_hat and after.total() >= before.total()
  claim if before.is_lost() { after.is_lost() }

  // A full form can't gain any ink, and the rabbits never get fewer.
  if before.is_overfull() {
    prove ink_total(after.chambers) == ink_total(before.chambers)
  }

  // The blanks can't run out faster than the turns.
  prove blank_count(after.chambers) >= blank_count(before.chambers) - 1

  if action is :dig(to) {
    digs_in_vain(before, to, after)
  } else {
    stays_sealed(before, action, after)
  }
}

// Any other move leaves each dig as useless as it was.
proof fn stays_sealed(before: Warren, action: Action, after: Warren) {
  require is_step(before, action, after), action is not :dig(_)
  require before.can_afford_dig() or not after.can_afford_dig()
  claim if before.is_sealed_off() { after.is_sealed_off() }
  claim if before.is_beyond_mending() { after.is_beyond_mending() }

  prove every choice: DigChoice {
    (after.misses_blank(choice) or not before.misses_blank(choice))
      and (after.misses_error(choice) or not before.misses_error(choice))
  } by {
    still_misses(before, action, after, choice)
  }

  prove every choice: DigChoice {
    if after.can_dig_in_time(choice) { before.can_dig_in_time(choice) }
  } by {
    if choice is :reopen(at) and before.tunnels.get(at) is some(tunnel) {
      gains_no_ground(before, action, after, tunnel.from, after.dusk - after.turn - 2)

      // Rubble can be dug from its other end too.
      gains_no_ground(before, action, after, tunnel.to, after.dusk - after.turn - 2)
    }
  }
}

// Without a dig, a move shortens no walk by more than the turn that it takes.
proof fn gains_no_ground(before: Warren, action: Action, after: Warren, to: Int, turns: Int) {
  require before.allows(action), has_other_effects(before, action, after), action is not :dig(_)
  require after.chambers.size == before.chambers.size, turns >= 0
  claim if after.can_walk_to(to, turns) { before.can_walk_to(to, turns + 1) }

  if turns > 0 {
    gains_no_ground(before, action, after, to, turns - 1)
    prove every from in 0..after.chambers.size {
      if after.can_walk_to(from, turns - 1) and has_way(after.tunnels, from, to) {
        before.can_walk_to(from, turns) and has_way(before.tunnels, from, to)
      }
    } by {
      gains_no_ground(before, action, after, from, turns - 1)
    }
  }
}

// A dig was either allowed for, or takes a turn that couldn't be spared.
proof fn digs_in_vain(before: Warren, to: Size, after: Warren) {
  require is_step(before, :dig(to), after)
  claim if before.is_sealed_off() or before.is_beyond_mending() { after.is_lost() }

  if before.can_afford_dig() {
    if before.tunnels.find_where(tunnel => connects(tunnel, before.here, to)) is some(at) {
      still_misses(before, :dig(to), after, :reopen(at))
    }
  } else {
    // Either a blank needed that turn, or it was the last, and dusk finds what was forecast.
    if not after.is_out_of_time() {
      prove every at, chamber in after.chambers { is_true(chamber) == before.ends_true(at) }
    }
  }
}

// What this choice wouldn't reach stays out of reach, so long as the move digs no other tunnel.
proof fn still_misses(before: Warren, action: Action, after: Warren, choice: DigChoice) {
  require is_step(before, action, after)
  require if action is :dig(to) { reconnects(before.tunnels, choice, before.here, to) }
  claim if before.misses_blank(choice) { after.misses_blank(choice) }
  claim if before.misses_error(choice) { after.misses_error(choice) }

  // Whatever shut the census taker in still does.
  prove every region: List<Size> {
    if before.is_shut_in(region, choice) { after.is_shut_in(region, choice) }
  }

  // What's out of reach goes on as if it had been left alone.
  prove every region: List<Size> {
    if before.fails_outside(region, choice) { after.fails_outside(region, choice) }
  } by {
    keeps_forecast(before, action, after, region)
  }
}

// The rabbits are where the move put them, and have bred if its turn ended with a bell.
spec fn Warren.leaves_herds(self, action: Action, after: Warren) -> Bool {
  every at, chamber in after.chambers {
    herd = @herd_after(action, at)
    has_rung = after.bells_rung() > @bells_rung()
    holds(
      chamber.rabbits,
      if has_rung { after_bell(herd, @litter_after(action, at)) } else { herd },
    )
  }
}

// No move changes what a chamber outside the region will hold at dusk.
proof fn keeps_forecast(before: Warren, action: Action, after: Warren, region: [Size]) {
  require before.allows(action), has_other_effects(before, action, after)
  require after.turn == before.turn + 1 and after.dusk == before.dusk
  require after.chambers.size == before.chambers.size, before.leaves_herds(action, after)
  require before.is_confined_to(region, :no_dig)
  require if action is :dig(to) { region.has(to) }
  claim after.is_confined_to(region, :no_dig)
  claim agree_outside(
    region,
    before.left_alone(before.bells_to_come()),
    after.left_alone(after.bells_to_come()),
  )

  // The move changes neither the rabbits out there nor their next litters.
  herds = before.left_alone(0)
  prove every at in 0..herds.size {
    if not region.has(at) { before.herd_after(action, at) == herds[at] }
  }

  prove every at in 0..herds.size {
    if not region.has(at) {
      before.litter_after(action, at) == before.litter_among(herds, at)
    }
  }

  rung = after.bells_rung() - before.bells_rung()
  breeds_apart(before, after, region, rung, after.bells_to_come())
}

spec fn agree_outside(region: [Size], these: [Herd], those: [Herd]) -> Bool {
  these.size == those.size
    and every at in 0..these.size { region.has(at) or these[at] == those[at] }
}

// The two have the same aunts and tunnels outside the region.
spec fn same_rules_outside(region: [Size], before: Warren, after: Warren) -> Bool {
  after.chambers.size == before.chambers.size
    and after.tunnels.size == before.tunnels.size
    and (every at, chamber in before.chambers {
      region.has(at) or after.chambers[at].aunt == chamber.aunt
    })
    and every at, tunnel in before.tunnels {
      after.tunnels[at].to == tunnel.to and (region.has(tunnel.to) or after.tunnels[at] == tunnel)
    }
}

// Rabbits outside the region breed the same way, whatever is inside it.
proof fn breeds_apart(before: Warren, after: Warren, region: [Size], rung: Int, bells: Int) {
  require before.is_confined_to(region, :no_dig), same_rules_outside(region, before, after)
  require rung >= 0, bells >= 0, agree_outside(region, before.left_alone(rung), after.left_alone(0))
  claim agree_outside(region, before.left_alone(rung + bells), after.left_alone(bells))

  if bells > 0 {
    breeds_apart(before, after, region, rung, bells - 1)
    (these, those) = (before.left_alone(rung + bells - 1), after.left_alone(bells - 1))
    prove every at in 0..these.size {
      if not region.has(at) {
        before.litter_among(these, at) == after.litter_among(those, at)
      }
    }
  }
}

// While nothing is done, the next bell brings the litters that were forecast.
proof fn idles_on(start: Warren, before: Warren) {
  require has_idled(start, before)
  claim every at in 0..before.chambers.size {
    kits_due(before.chambers, before.tunnels, at)
      == start.litter_among(start.left_alone(before.bells_rung() - start.bells_rung()), at)
  }
}
