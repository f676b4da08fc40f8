// The rules of the game: the warren, the census form, the bell and the audit. Chambers are known by
// their positions in a list. Nothing here is random, so a copy of a warren predicts the original.
part rulebook, lost_causes, lost_cause_proofs

const turns_per_bell = 4
pub const hat_capacity = 3

pub data Rabbits { grown: Size = 0, kits: Size = 0 }

pub fn Rabbits.count(self) -> Int { @grown + @kits }

// Chooses `count` of these rabbits, grown ones first. If there are too few, the rest are asked for
// anyway, so that the move is refused.
pub fn Rabbits.eldest(self, count: Size) -> Rabbits {
  grown = min(count, @grown)
  Rabbits { grown, kits: count - grown }
}

// Every tool moves rabbits through here.
fn transfer(edit source: Rabbits, edit target: Rabbits, party: Rabbits) {
  if party.count() == 0 { fail Refusal.nobody_to_move }
  if party.grown > source.grown or party.kits > source.kits { fail Refusal.too_few_rabbits(source) }
  source = Rabbits { grown: source.grown - party.grown, kits: source.kits - party.kits }
  target = Rabbits { grown: target.grown + party.grown, kits: target.kits + party.kits }
}

// Aunts aren't part of the population, and never move.
pub type Aunt = absent | asleep | awake

// `written` is the chamber's figure on the form, which is blank until the first visit.
pub data Chamber { rabbits: Rabbits, aunt: Aunt = :absent, written: Int? = none }

pub type Passage = plain | sweethearts | collapsed

// A tunnel can be walked both ways. Its direction only says where its sweethearts' kits are born.
pub data Tunnel { from: Size, to: Size, passage: Passage = :plain } where from != to

// A spade is good for one dig, which bends it.
pub type Spade = unissued | straight | bent

// A warren before the census taker arrives. The way in is the first chamber.
pub data Setup {
  residents: List<Rabbits>,
  tunnels: List<Tunnel>,
  dusk: Size,              // the number of turns before the audit
  aunts: List<Size> = [],  // the chambers that have one
  carrots: Size = 0,
  has_gong: Bool = false,
  has_spade: Bool = false,
  checks_hat: Bool = false,  // whether the Auditor looks under it
}

pub type Action =
  | walk(Size)
  | wait
  | pick_up(Rabbits)
  | put_down(Rabbits)
  | lure_to(Size, Rabbits)
  | lure_from(Size, Rabbits)
  | wake
  | hush
  | collapse(Size)
  | dig(Size)
  | gong

pub type Refusal =
  | after_dusk
  | no_tunnel(Size)
  | nobody_to_move
  | too_few_rabbits(available: Rabbits)
  | hat_full
  | too_few_carrots
  | tunnel_collapsed(Size)
  | no_aunt
  | aunt_already_awake
  | aunt_already_asleep
  | no_gong
  | no_spade
  | spade_bent
  | tunnel_open

pub type Warren {
  pub readonly chambers: List<Chamber>,
  pub readonly tunnels: List<Tunnel>,
  pub readonly dusk: Size,
  pub readonly checks_hat: Bool,
  pub readonly has_gong: Bool,
  pub readonly spade: Spade,
  pub readonly carrots: Size,
  pub readonly hat: Rabbits = Rabbits {},
  pub readonly here: Size = 0,
  pub readonly turn: Size = 0,
}
  claim @here < @chambers.size
  claim @turn <= @dusk
  claim is_well_formed(@tunnels, @chambers.size)
  claim @hat.grown + @hat.kits <= 3
  claim every method { keeps_ink(old @chambers, @chambers) }
  claim every method { @total() >= old @total() }

pub fn Warren.new(setup: Setup) -> Warren {
  require setup.residents.size > 0
  require every at, tunnel in setup.tunnels {
    max(tunnel.from, tunnel.to) < setup.residents.size
      and every other in 0..at { not setup.tunnels[other].joins(tunnel.from, tunnel.to) }
  }

  // Only the chamber that you start in has a figure, and it's true.
  claim result.here == 0 and result.chambers.size == setup.residents.size
  claim every at, chamber in result.chambers {
    chamber.rabbits == setup.residents[at]
      and if at == 0 { is_true(chamber) } else { chamber.written is none }
  }

  var chambers = setup.residents.map(rabbits => Chamber { rabbits })
  for at in setup.aunts { chambers[at].aunt = :asleep }
  chambers[0].written = chambers[0].rabbits.count()
  Warren {
    chambers,
    tunnels: setup.tunnels,
    dusk: setup.dusk,
    checks_hat: setup.checks_hat,
    has_gong: setup.has_gong,
    spade: if setup.has_spade { :straight } else { :unissued },
    carrots: setup.carrots,
  }
}

pub fn Warren.turns_left(self) -> Int { @dusk - @turn }

pub fn Warren.is_dusk(self) -> Bool { @turn >= @dusk }

// Returns none once the last bell has rung. No bell rings at dusk itself.
pub fn Warren.turns_to_bell(self) -> Int? {
  turns = turns_per_bell - @turn % turns_per_bell
  if turns < @turns_left() { turns } else { none }
}

pub fn Tunnel.joins(self, a: Size, b: Size) -> Bool {
  (@from == a and @to == b) or (@from == b and @to == a)
}

fn Warren.is_open(self, a: Size, b: Size) -> Bool {
  @tunnels.any(tunnel => tunnel.joins(a, b) and tunnel.passage != :collapsed)
}

// The chambers that an open tunnel joins to this one.
pub fn Warren.neighbors(self, chamber: Size) -> List<Size> {
  claim every at in 0..@chambers.size { result.has(at) == has_way(@tunnels, chamber, at) }

  var neighbors = List<Size>()
  for at in 0..@chambers.size {
    if @is_open(chamber, at) { neighbors.push(at) }
  }

  neighbors
}

// The number of kits that each chamber would get if the bell rang now.
pub fn Warren.litters(self) -> List<Size> { List.filled_by(@chambers.size, at => @litter(at)) }

pub fn Warren.litter(self, at: Size) -> Size {
  claim result == kits_due(@chambers, @tunnels, at)

  chamber = @chambers[at]
  pairs = if chamber.aunt == :awake { 0 } else { chamber.rabbits.grown / 2 }
  pairs + @tunnels.count(tunnel => tunnel.to == at and @is_courting(tunnel))
}

// Sweethearts meet in the tunnel, where no aunt can see them.
pub fn Warren.is_courting(self, tunnel: Tunnel) -> Bool {
  tunnel.passage == :sweethearts
    and @chambers[tunnel.from].rabbits.grown > 0
    and @chambers[tunnel.to].rabbits.grown > 0
}

// Takes one turn. Returns each chamber's new kits if the bell rang at the end of it.
pub fn Warren.act(edit self, action: Action) -> List<Size>? {
  claim succeeds == (old self).allows(action)
  claim if fails { identical(self, old self) } else { @turn == old @turn + 1 }

  // Walking in fills a blank with the number of rabbits that were there, and nothing else does.
  claim every at, chamber in old @chambers {
    if succeeds and action == :walk(at) and chamber.written is none {
      @chambers[at].written is some(figure)
        and figure == chamber.rabbits.grown + chamber.rabbits.kits
    } else {
      @chambers[at].written == chamber.written
    }
  }

  // The bell rings every fourth turn before dusk, and its kits are the only change in the total.
  claim if succeeds { (result is not none) == (@turn % 4 == 0 and @turn < @dusk) }
  claim if succeeds {
    @total() == old @total() + (if result is some(litters) { litters.sum() } else { 0 })
  }

  // Digging moves nobody, costs no carrot and writes no figure.
  claim if action is :dig(_) {
    @here == old @here
      and @carrots == old @carrots
      and @hat.grown + @hat.kits == old @hat.grown + old @hat.kits
      and every at, chamber in old @chambers { @chambers[at].written == chamber.written }
  }

  // With these moves, a chamber changes by its litter at the bell, and in no other way.
  claim if succeeds and action is :wait | :walk(_) | :dig(_) {
    every at, chamber in old @chambers {
      if result is none {
        @chambers[at].rabbits == chamber.rabbits
      } else {
        @chambers[at].rabbits.kits == kits_due(old @chambers, old @tunnels, at)
          and @chambers[at].rabbits.grown == chamber.rabbits.grown + chamber.rabbits.kits
      }
    }
  }

  // Every move leaves just these rabbits in each chamber and in the hat. The bell comes after it.
  claim if succeeds and result is none {
    holds(@hat, (old self).hat_after(action)) and every at, chamber in @chambers {
      holds(chamber.rabbits, (old self).herd_after(action, at))
    }
  }

  claim if succeeds and result is some(litters) {
    holds(@hat, after_bell((old self).hat_after(action), 0))
      and litters.size == @chambers.size
      and every at, chamber in @chambers {
        litters[at] == (old self).litter_after(action, at)
          and holds(chamber.rabbits, after_bell((old self).herd_after(action, at), litters[at]))
      }
  }

  claim if succeeds { has_other_effects(old self, action, self) }
  claim can_follow(old self, self) by {
    if succeeds { stays_lost(old self, action, self) }
  }

  if @is_dusk() { fail Refusal.after_dusk }
  match action {
    :walk(to) => @walk(to)
    :wait => {}
    :pick_up(party) => @pick_up(party)
    :put_down(party) => transfer(edit @hat, edit @chambers[@here].rabbits, party)
    :lure_to(chamber, party) => @lure(@here, chamber, party)
    :lure_from(chamber, party) => @lure(chamber, @here, party)
    :wake => @wake_aunt()
    :hush => @hush_aunt()
    :collapse(toward) => @collapse(toward)
    :dig(toward) => @dig(toward)
    :gong => @sound_gong()
  }

  prove has_other_effects(old self, action, self)
  prove holds(@hat, (old self).hat_after(action))
  prove every at, chamber in @chambers { holds(chamber.rabbits, (old self).herd_after(action, at)) }
  prove every at in 0..@chambers.size {
    kits_due(@chambers, @tunnels, at) == (old self).litter_after(action, at)
  }

  @pass_turn()
}

pub fn Warren.wait_for_dusk(edit self) {
  claim has_idled(old self, self) and @turn == @dusk

  while not @is_dusk() {
    proof idles_on(old self, self)
    _ = @pass_turn()
  }
}

fn Warren.find_tunnel(self, chamber: Size) -> Size {
  @tunnels.find_where(tunnel => tunnel.joins(@here, chamber)) else fail Refusal.no_tunnel(chamber)
}

// The tunnel has to be open.
fn Warren.tunnel_to(self, chamber: Size) -> Size {
  at = @find_tunnel(chamber)
  if @tunnels[at].passage == :collapsed { fail Refusal.tunnel_collapsed(chamber) }
  at
}

fn Warren.walk(edit self, to: Size) {
  _ = @tunnel_to(to)
  @here = to
  edit chamber = @chambers[to]
  if chamber.written is none { chamber.written = chamber.rabbits.count() }
}

fn Warren.pick_up(edit self, party: Rabbits) {
  if @hat.count() + party.count() > hat_capacity { fail Refusal.hat_full }
  transfer(edit @chambers[@here].rabbits, edit @hat, party)
}

// Each rabbit eats one carrot. One end of the trail is the census taker's chamber.
fn Warren.lure(edit self, from: Size, to: Size, party: Rabbits) {
  _ = @tunnel_to(if from == @here { to } else { from })
  if party.count() > @carrots { fail Refusal.too_few_carrots }
  @move_rabbits(from, to, party)
  @carrots -= party.count()
}

fn Warren.move_rabbits(edit self, from: Size, to: Size, party: Rabbits) {
  require from != to

  @chambers.edit_two(from, to, (edit source, edit target) => {
    transfer(edit source.rabbits, edit target.rabbits, party)
  })
}

fn Warren.wake_aunt(edit self) {
  match @chambers[@here].aunt {
    :absent => fail Refusal.no_aunt
    :awake => fail Refusal.aunt_already_awake
    :asleep => @chambers[@here].aunt = :awake
  }
}

fn Warren.hush_aunt(edit self) {
  match @chambers[@here].aunt {
    :absent => fail Refusal.no_aunt
    :asleep => fail Refusal.aunt_already_asleep
    :awake => @chambers[@here].aunt = :asleep
  }
}

fn Warren.collapse(edit self, toward: Size) {
  at = @tunnel_to(toward)
  @tunnels[at].passage = :collapsed
}

fn Warren.dig(edit self, toward: Size) {
  if @spade == :unissued { fail Refusal.no_spade }
  if @spade == :bent { fail Refusal.spade_bent }
  at = @find_tunnel(toward)
  if @tunnels[at].passage != :collapsed { fail Refusal.tunnel_open }
  @tunnels[at].passage = :plain
  @spade = :bent
}

// Whether this chamber would send a rabbit if the gong sounded.
pub fn Warren.answers_gong(self, at: Size) -> Bool {
  @is_open(@here, at) and @chambers[at].rabbits.count() > 0
}

fn Warren.sound_gong(edit self) {
  claim @total() == old @total()
  claim if succeeds {
    every at, chamber in @chambers { holds(chamber.rabbits, (old self).herd_after(:gong, at)) }
  }

  if not @has_gong { fail Refusal.no_gong }
  if not any at in 0..@chambers.size { @answers_gong(at) } { fail Refusal.nobody_to_move }
  for at in 0..@chambers.size {
    invariant every other in 0..@chambers.size {
      if other != @here {
        if other < at {
          holds(@chambers[other].rabbits, (old self).herd_after(:gong, other))
        } else {
          @chambers[other].rabbits == (old @chambers)[other].rabbits
        }
      }
    }

    invariant @chambers[@here].rabbits.grown
      == (old @chambers)[@here].rabbits.grown
        + range_list(0, at).count(from => (old self).sends_grown(from))
    invariant @chambers[@here].rabbits.kits
      == (old @chambers)[@here].rabbits.kits
        + range_list(0, at).count(from => (old self).sends_kit(from))

    if @answers_gong(at) { @move_rabbits(at, @here, @chambers[at].rabbits.eldest(1)) }
  }
}

fn Warren.pass_turn(edit self) -> List<Size>? {
  require @turn < @dusk

  is_bell_due = @turns_to_bell() == 1
  @turn += 1
  if is_bell_due { @ring_bell() } else { none }
}

// Kits that grow up at this bell are too late to court at it.
fn Warren.ring_bell(edit self) -> List<Size> {
  claim @hat.grown == old @hat.grown + old @hat.kits and @hat.kits == 0
  claim result.size == @chambers.size and @total() == old @total() + result.sum()
  claim every at, chamber in old @chambers {
    result[at] == kits_due(old @chambers, @tunnels, at)
      and @chambers[at].rabbits.kits == result[at]
      and @chambers[at].rabbits.grown == chamber.rabbits.grown + chamber.rabbits.kits
  }

  litters = @litters()
  for at, kits in litters {
    @chambers[at].rabbits = Rabbits { grown: @chambers[at].rabbits.count(), kits }
  }

  @hat = Rabbits { grown: @hat.count() }
  litters
}

pub fn Warren.passes_audit(self) -> Bool {
  claim result
    == ((every chamber in @chambers { is_true(chamber) })
      and (not @checks_hat or (@hat.grown == 0 and @hat.kits == 0)))

  is_hat_excused = not @checks_hat or @hat.count() == 0
  is_hat_excused and @chambers.all(chamber => chamber.written == chamber.rabbits.count())
}

// Figures that agree before dusk haven't won yet.
pub fn Warren.is_won(self) -> Bool {
  claim result == @is_approved()

  @is_dusk() and @passes_audit()
}

// The number of chambers that have no figure yet.
pub fn Warren.blanks(self) -> Int { @chambers.count(chamber => chamber.written is none) }

pub fn Warren.rabbit_total(self) -> Int {
  @chambers.sum(chamber => chamber.rabbits.count()) + @hat.count()
}

pub fn Warren.written_total(self) -> Int { @chambers.sum(chamber => chamber.written else 0) }
