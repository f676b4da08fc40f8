// Decides whether a day is lost. lost_cause_proofs.stet shows why the answer is never false.
part of warren

pub type LostCause = too_many_rabbits | too_little_time | sealed_off | beyond_mending

pub const no_digging: List<Size?> = [none]

// Says why the audit can no longer be passed, if that's plain. A game can also be lost subtly.
pub fn Warren.lost_cause(self) -> LostCause? {
  claim match result {
    some(:too_many_rabbits) => @is_overfull()
    some(:too_little_time) => @is_out_of_time()
    some(:sealed_off) => @is_sealed_off()
    some(:beyond_mending) => @is_beyond_mending()
    none => not @is_beyond_mending()
  }

  digs = @possible_digs()
  prove every dug: Size? {
    if @can_dig_in_time(dug) and not digs.has(dug) {
      (@misses_blank(dug) or not @misses_blank(none))
        and (@misses_error(dug) or not @misses_error(none))
    }
  } by {
    only_rubble_counts(self, dug)
  }

  @lost_cause_despite(digs)
}

// Rubble is a cause only if it would be one whichever one of these digs were chosen.
pub fn Warren.lost_cause_despite(self, digs: [Size?]) -> LostCause? {
  if @lost_cause_at_a_glance(digs) is some(cause) { return cause }
  if digs.all(dug => @has_sealed_error(dug)) { :beyond_mending } else { none }
}

// The causes that can be seen without a forecast.
pub fn Warren.lost_cause_at_a_glance(self, digs: [Size?]) -> LostCause? {
  blanks = @blanks()
  if blanks > @turns_left() { return :too_little_time }
  if blanks > 0 {
    return if digs.all(dug => @has_sealed_blank(dug)) { :sealed_off } else { none }
  }

  excused = if @checks_hat { 0 } else { hat_capacity }
  if @rabbit_total() > @written_total() + excused { :too_many_rabbits } else { none }
}

// The position of each tunnel that the spade might yet reopen, and none for leaving it unused.
fn Warren.possible_digs(self) -> List<Size?> {
  claim every dug: Size? {
    result.has(dug) == match dug {
      none => true
      some(at) => @can_dig_in_time(dug) and @tunnels.get(at)?.passage is some(:collapsed)
    }
  }

  var digs = copy no_digging

  // A dig only helps if there's a turn after it, and one for each blank.
  if @spade != :straight or @turns_left() <= max(@blanks(), 1) { return digs }

  // The walk to the rubble has to leave one turn for the dig, and one after it.
  is_near = @within_walk(@turns_left() - 2)
  for at, tunnel in @tunnels {
    if tunnel.passage == :collapsed and (is_near[tunnel.from] or is_near[tunnel.to]) {
      digs.push(at)
    }
  }

  digs
}

// Says of each chamber whether open tunnels lead to it in this many turns or fewer.
fn Warren.within_walk(self, turns: Size) -> List<Bool> {
  claim result.size == @chambers.size
  claim every at, is_near in result { is_near == @can_walk_to(at, turns) }

  var near = List.filled_by(@chambers.size, at => at == @here)
  for walked in 0..turns {
    invariant near.size == @chambers.size
    invariant every at, is_near in near { is_near == @can_walk_to(at, walked) }

    near = List.filled_by(near.size, to => {
      near[to] or any from in 0..near.size { near[from] and @is_open(from, to) }
    })
  }

  near
}

fn Warren.has_sealed_blank(self, dug: Size?) -> Bool {
  claim if result { @misses_blank(dug) }

  if @tunnels.all(tunnel => tunnel.passage != :collapsed) { return false }
  reached = @reachable(dug)
  any at, chamber in @chambers { chamber.written is none and not reached.has(at) }
}

// No move touches a chamber that's out of reach, so its forecast for dusk is final.
fn Warren.has_sealed_error(self, dug: Size?) -> Bool {
  claim result == @misses_error(dug)

  reached = @reachable(dug)
  var dusk = copy self
  dusk.wait_for_dusk()
  any at, chamber in dusk.chambers {
    chamber.written != chamber.rabbits.count() and not reached.has(at)
  }
}

// The chambers that open tunnels lead to from here, and this one. `dug` counts as open.
fn Warren.reachable(self, dug: Size?) -> List<Size> {
  claim @is_confined_to(result, dug)
  claim @can_reach_all(result, dug)

  var reached: List<Size> = [@here], explored = 0
  while explored < reached.size {
    invariant every at in 0..explored {
      every to in 0..@chambers.size {
        if has_way(@tunnels, reached[at], to) or reconnects(@tunnels, dug, reached[at], to) {
          reached.has(to)
        }
      }
    }

    invariant @can_reach_all(reached, dug)

    neighbors = @neighbors(reached[explored], dug)
    for index, neighbor in neighbors {
      invariant every done in neighbors[..index] { reached.has(done) }
      invariant @can_reach_all(reached, dug)

      prove has_way(@tunnels, reached[explored], neighbor)
        or reconnects(@tunnels, dug, reached[explored], neighbor)
      prove every region: List<Size> {
        if @is_confined_to(region, dug) { region.has(neighbor) }
      }

      reached.push_unique(neighbor)
    }

    explored += 1
  }

  reached
}
