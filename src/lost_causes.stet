// Decides whether a day is lost. lost_cause_proofs.stet shows why the answer is never false.
part of warren

pub type LostCause = too_many_rabbits | too_little_time | sealed_off | beyond_mending

// What might yet be done with the spade. The number is a tunnel's position in `tunnels`, and not a
// chamber as in the move `:dig`.
type DigChoice = no_dig | reopen(tunnel: Size)

// What the player is warned of: why the audit can no longer be passed, if that's plain, whatever is
// done with the spade. A day can also be lost subtly.
pub fn Warren.lost_cause(self) -> LostCause? {
  claim match result {
    some(:too_many_rabbits) => @is_overfull()
    some(:too_little_time) => @is_out_of_time()
    some(:sealed_off) => @is_sealed_off()
    some(:beyond_mending) => @is_beyond_mending()
    none => not @is_beyond_mending()
  }

  choices = @dig_choices()
  prove every choice: DigChoice {
    if @can_dig_in_time(choice) and not choices.has(choice) {
      (@misses_blank(choice) or not @misses_blank(:no_dig))
        and (@misses_error(choice) or not @misses_error(:no_dig))
    }
  } by {
    // The choices that were left out would only dig a tunnel that's open already.
    only_rubble_counts(self, choice)
  }

  @cause_despite(choices)
}

// Whether it's in vain to start a search, which never digs. The player may still have a way.
pub fn Warren.is_lost_without_digging(self) -> Bool { @cause_despite([:no_dig]) is not none }

// The same without a forecast, so it misses more. It's quick enough for each step of a search.
pub fn Warren.is_plainly_lost_without_digging(self) -> Bool {
  @plain_cause_despite([:no_dig]) is not none
}

// Rubble is a cause only if it would be one whichever of these choices were made.
fn Warren.cause_despite(self, choices: [DigChoice]) -> LostCause? {
  if @plain_cause_despite(choices) is some(cause) { return cause }
  if choices.all(choice => @has_sealed_error(choice)) { :beyond_mending } else { none }
}

// The causes that can be seen without a forecast.
fn Warren.plain_cause_despite(self, choices: [DigChoice]) -> LostCause? {
  blanks = @blanks()
  if blanks > @turns_left() { return :too_little_time }
  if blanks > 0 {
    return if choices.all(choice => @has_sealed_blank(choice)) { :sealed_off } else { none }
  }

  excused = if @checks_hat { 0 } else { hat_capacity }
  if @rabbit_total() > @written_total() + excused { :too_many_rabbits } else { none }
}

// The spade can be left unused, or can reopen any rubble that there's time to reach.
fn Warren.dig_choices(self) -> List<DigChoice> {
  claim every choice: DigChoice {
    result.has(choice) == match choice {
      :no_dig => true
      :reopen(at) => @can_dig_in_time(choice) and @tunnels.get(at)?.passage is some(:collapsed)
    }
  }

  var choices: List<DigChoice> = [:no_dig]

  // A dig only helps if there's a turn after it, and one for each blank.
  if @spade != :straight or @turns_left() <= max(@blanks(), 1) { return choices }

  // The walk to the rubble has to leave one turn for the dig, and one after it.
  is_near = @within_walk(@turns_left() - 2)
  for at, tunnel in @tunnels {
    if tunnel.passage == :collapsed and (is_near[tunnel.from] or is_near[tunnel.to]) {
      choices.push(:reopen(at))
    }
  }

  choices
}

// Says of each chamber whether open tunnels lead to it in this many turns or fewer.
fn Warren.within_walk(self, turns: Size) -> List<Bool> {
  claim result.size == @chambers.size
  claim every at, is_near in result { is_near == @can_walk_to(at, turns) }

  var near = List.filled_by(@chambers.size, at => at == @here)
  for walked in 0..turns {
    invariant near.size == @chambers.size
    invariant every at, is_near in near { is_near == @can_walk_to(at, walked) }

    near = List.filled_by(near.size, to => {
      near[to] or any from in 0..near.size { near[from] and @is_open(from, to) }
    })
  }

  near
}

fn Warren.has_sealed_blank(self, choice: DigChoice) -> Bool {
  claim if result { @misses_blank(choice) }

  if @tunnels.all(tunnel => tunnel.passage != :collapsed) { return false }
  reached = @reachable(choice)
  any at, chamber in @chambers { chamber.written is none and not reached.has(at) }
}

// No move touches a chamber that's out of reach, so its forecast for dusk is final.
fn Warren.has_sealed_error(self, choice: DigChoice) -> Bool {
  claim result == @misses_error(choice)

  reached = @reachable(choice)
  var dusk = copy self
  dusk.wait_for_dusk()
  any at, chamber in dusk.chambers {
    chamber.written != chamber.rabbits.count() and not reached.has(at)
  }
}

// The chambers that open tunnels would lead to from here after this choice, and this one.
fn Warren.reachable(self, choice: DigChoice) -> List<Size> {
  claim @is_confined_to(result, choice)
  claim @can_reach_all(result, choice)

  var reached: List<Size> = [@here], explored = 0
  while explored < reached.size {
    invariant every at in 0..explored {
      every to in 0..@chambers.size {
        if has_way(@tunnels, reached[at], to) or reconnects(@tunnels, choice, reached[at], to) {
          reached.has(to)
        }
      }
    }

    invariant @can_reach_all(reached, choice)

    neighbors = @neighbors_after(choice, reached[explored])
    for index, neighbor in neighbors {
      invariant every done in neighbors[..index] { reached.has(done) }
      invariant @can_reach_all(reached, choice)

      prove has_way(@tunnels, reached[explored], neighbor)
        or reconnects(@tunnels, choice, reached[explored], neighbor)
      prove every region: List<Size> {
        if @is_confined_to(region, choice) { region.has(neighbor) }
      }

      reached.push_unique(neighbor)
    }

    explored += 1
  }

  reached
}

// The chambers that an open tunnel would join to this one after this choice.
fn Warren.neighbors_after(self, choice: DigChoice, chamber: Size) -> List<Size> {
  claim every at in 0..@chambers.size {
    result.has(at) == (has_way(@tunnels, chamber, at) or reconnects(@tunnels, choice, chamber, at))
  }

  var neighbors = @neighbors(chamber)
  if choice is :reopen(position) {
    Tunnel { from, to, .. } = @tunnels[position]
    if from == chamber { neighbors.push(to) } else if to == chamber { neighbors.push(from) }
  }

  neighbors
}
