// Draws the warren as text, with each chamber's written and actual numbers side by side.
import ./layout { Cell, Site, grid_size, letter }
import ./warren { Chamber, Rabbits, Tunnel, Warren }

// Three boxes and the tunnels between them fit in 80 columns.
const inner_width = 19
const box_width = inner_width + 4
const box_height = 5
const tunnel_width = 5
const most_rabbits_drawn = 11

pub const legend = """
  ink 3  actual 5   what the form says, and how many are really there
  RRRrr             grown rabbits and kits
  +1 due            kits that the next bell will bring, as things stand
  dusk 7            how many will be there at dusk, if you do nothing more
  =====  | |        a tunnel
  ~~~~>  ~v~        a tunnel with sweethearts, whose kits arrive at the arrow
  =XXX=  XXX        a collapsed tunnel
  """

pub fn draw(sites: [Site], warren: Warren) -> List<Text> {
  var dusk = copy warren
  dusk.wait_for_dusk()

  var canvas = Canvas.new()
  for at, site in sites {
    for row, line in box(site.name, at, warren, dusk) { canvas.put(site.cell, row, 0, line) }
  }

  for tunnel in warren.tunnels { canvas.put_tunnel(sites, tunnel) }

  [status(warren)] + canvas.lines() + [totals(warren, dusk)]
}

fn status(warren: Warren) -> Text {
  time = if warren.is_dusk() {
    "DUSK"
  } else {
    bell = if warren.turns_to_bell() is some(turns) { "bell in {turns}" } else { "no more bells" }
    "{warren.turns_left().with_noun("turn", "turns")} to dusk, {bell}"
  }

  hat = if warren.hat.count() == 0 { "empty" } else { herd(warren.hat) }
  "[ {time} | {warren.carrots.with_noun("carrot", "carrots")} | hat: {hat} ]"
}

// How a chamber's population differs from its figure.
pub fn discrepancy(chamber: Chamber) -> Text {
  written = chamber.written else return "not entered"
  difference = chamber.rabbits.count() - written
  if difference == 0 { "agrees" } else { over_or_short(difference) }
}

fn over_or_short(difference: Int) -> Text {
  if difference > 0 { "{difference} over" } else { "{-difference} short" }
}

fn totals(warren: Warren, dusk: Warren) -> Text {
  sums = "In all: ink {warren.written_total()}, rabbits {warren.rabbit_total()}."
  surplus = dusk.chambers.sum(chamber => {
    if chamber.written is some(written) { chamber.rabbits.count() - written } else { 0 }
  })

  if surplus == 0 or warren.is_dusk() { return sums }
  "{sums} Left alone, the inked chambers end {over_or_short(surplus)}."
}

fn box(name: Str, at: Size, warren: Warren, dusk: Warren) -> List<Text> {
  chamber = warren.chambers[at]
  ink = if chamber.written is some(written) { "{written}" } else { "__" }
  litter = warren.litter(at)
  due = if litter > 0 and warren.turns_to_bell() is not none { "+{litter} due" } else { "" }
  forecast = if warren.is_dusk() { "" } else { "dusk {dusk.chambers[at].rabbits.count()}" }
  marker = if at == warren.here { "[YOU]" } else { "" }
  aunt = match chamber.aunt {
    :absent => ""
    :asleep => " aunt asleep "
    :awake => " AUNT AWAKE "
  }

  [
    ".-{spread(" {letter(at)} {name} ", marker, "-")}-.",
    "| {spread("ink {ink}", "actual {chamber.rabbits.count()}", " ")} |",
    "| {spread(herd(chamber.rabbits), due, " ")} |",
    "| {spread(discrepancy(chamber), forecast, " ")} |",
    "'-{spread(aunt, "", "-")}-'",
  ]
}

fn spread(left: Str, right: Str, fill: Str) -> Text {
  "{left}{fill.repeat(max(inner_width - left.size - right.size, 0))}{right}"
}

fn herd(rabbits: Rabbits) -> Text {
  if rabbits.count() > most_rabbits_drawn { return "{rabbits.grown}R {rabbits.kits}r" }
  "R".repeat(rabbits.grown) + "r".repeat(rabbits.kits)
}

type Canvas { rows: List<List<u8>> }

fn Canvas.new() -> Canvas {
  blank_row = List.filled(grid_size * (box_width + tunnel_width), u8(' '))
  Canvas { rows: List.filled(grid_size * (box_height + 1), blank_row) }
}

// The row and column count from the top left corner of the cell's box.
fn Canvas.put(edit self, cell: Cell, row: Int, column: Int, text: Str) {
  left = cell.column * (box_width + tunnel_width) + column
  for offset, byte in text.bytes {
    @rows[cell.row * (box_height + 1) + row][left + offset] = byte
  }
}

fn Canvas.put_tunnel(edit self, sites: [Site], tunnel: Tunnel) {
  (from, to) = (sites[tunnel.from].cell, sites[tunnel.to].cell)
  is_forward = (from.row, from.column) < (to.row, to.column)
  (across, down) = match tunnel.passage {
    :plain => ("=====", "| |")
    :sweethearts if is_forward => ("~~~~>", "~v~")
    :sweethearts => ("<~~~~", "~^~")
    :collapsed => ("=XXX=", "XXX")
  }

  first = if is_forward { from } else { to }
  if from.row == to.row {
    @put(first, box_height / 2, box_width, across)
  } else {
    @put(first, box_height, box_width / 2 - 1, down)
  }
}

fn Canvas.lines(self) -> List<Text> {
  @rows.filter(row => row.trim().size > 0).map(row => row.trim_end().utf8_lossy())
}
