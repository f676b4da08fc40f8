// Moves as the player words them. An order such as "take 2" or "go north" only becomes an action
// when its turn comes, since its meaning depends on the orders before it.
import ./commands
import ./map { letter }
import ./puzzle { Cell, Site }
import ./warren { Action, Rabbits, Warren }

pub table Direction | rows: Int | columns: Int {
  north             | -1        | 0
  south             | 1         | 0
  east              | 0         | 1
  west              | 0         | -1
}

pub type Place = chamber(Size) | toward(Direction)

// A count of none means all of them.
pub data Party { count: Size?, only_kits: Bool }

pub type Order =
  | go(Place)
  | pick_up(Party)
  | put_down(Party)
  | lure_to(Place, Party)
  | lure_from(Place, Party)
  | collapse(Place)
  | dig(Place)
  | wake
  | hush
  | gong
  | wait(turns: Size)
  | await_audit

pub type Mistake =
  | unknown_word(Text)
  | unknown_place(Text)
  | usage(example: Text)
  | no_count
  | needs_own_line(word: Text, in_list: Bool)
  | solid_earth(Direction)
  | turn_not_passed

pub const think_example = "think take 2, go B"

// Reads orders that are separated by commas or semicolons. The text has to be in lower case.
// Only "the" is skipped. There's no undo, so any other word is a mistake where it doesn't belong.
pub fn parse(text: Str, sites: [Site]) -> List<Order> {
  is_list = commands.is_list(text)
  var orders = List<Order>()
  for phrase in text.replace(";", ",").split(',') {
    words = phrase.words().map(word => Text(word)).filter(word => word != "the")
    verb = words.first() else continue
    if verb == "think" { fail Mistake.usage(think_example) }
    if commands.standing_alone(verb) is not none { fail Mistake.needs_own_line(verb, is_list) }
    orders.push(parse_order(verb, words[1..], sites))
  }

  if orders.is_empty() { fail Mistake.usage("go B, take 2") }
  orders
}

fn parse_order(verb: Str, rest: [Text], sites: [Site]) -> Order {
  match verb {
    "go" | "walk" | "enter" => :go(parse_destination(without_to(rest), sites, "go B"))
    "collapse" => :collapse(parse_destination(without_to(rest), sites, "collapse B"))
    "dig" => :dig(parse_destination(without_to(rest), sites, "dig B"))
    "take" | "get" => :pick_up(parse_party(rest) else fail Mistake.usage("take 2"))
    "drop" | "put" => :put_down(parse_party(rest) else fail Mistake.usage("drop 2"))
    "lure" | "trail" => parse_lure(rest, sites)
    "wait" => :wait(parse_wait(rest) else fail Mistake.usage("wait 2"))
    else => {
      order = parse_lone_word(verb, sites) else fail Mistake.unknown_word(verb)
      names_aunt = order is :wake | :hush and rest is ["aunt"]
      if not (rest.is_empty() or names_aunt) { fail Mistake.usage(verb) }
      order
    }
  }
}

fn parse_lone_word(word: Str, sites: [Site]) -> Order? {
  match word {
    "wake" => :wake
    "hush" => :hush
    "gong" => :gong
    "audit" => :await_audit
    else => :go(try parse_place(word, sites))
  }
}

fn parse_lure(words: [Text], sites: [Site]) -> Order {
  example = "lure 2 to B"
  split = words.find_where(word => word is "to" | "from") else fail Mistake.usage(example)
  party = parse_party(words[..split]) else fail Mistake.usage(example)
  place = parse_destination(words[split + 1..], sites, example)
  if words[split] == "to" { :lure_to(place, party) } else { :lure_from(place, party) }
}

fn without_to(words: [Text]) -> [Text] {
  if words is ["to", ..] { words[1..] } else { words }
}

fn parse_destination(words: [Text], sites: [Site], example: Str) -> Place {
  // Neither of these says which tunnel, though "a" is also a chamber's letter.
  if words is ["tunnel"] | ["a", "tunnel"] { fail Mistake.usage(example) }
  ([word] | [word, "tunnel"] | ["tunnel", word] | ["tunnel", "to", word]) =
    words else fail Mistake.usage(example)
  parse_place(word, sites) else fail Mistake.unknown_place(word)
}

fn parse_place(word: Str, sites: [Site]) -> Place? {
  if Direction.from_name(word) is some(direction) { return :toward(direction) }
  for at, site in sites {
    if word == "{letter(at).lower_ascii()}" or word == site.name.lower_ascii() {
      return :chamber(at)
    }
  }

  none
}

fn parse_party(words: [Text]) -> Party? {
  only_kits = words.last() is some("kit" | "kits")
  noun_size = match words {
    [.., "rabbit", "kit" | "kits"] => 2
    [.., "rabbit" | "rabbits" | "kit" | "kits"] => 1
    else => 0
  }

  match words[..words.size - noun_size] {
    [] if words.last() is some("rabbits" | "kits") => fail Mistake.no_count
    [] => Party { count: 1, only_kits }
    ["a"] if noun_size > 0 => Party { count: 1, only_kits }  // By itself, it's chamber A.
    ["all"] => Party { count: none, only_kits }
    [number] => Party { count: try parse_count(number), only_kits }
    else => none
  }
}

fn parse_wait(words: [Text]) -> Size? {
  match words {
    [] => 1
    [number] => parse_count(number)
    else => none
  }
}

fn parse_count(word: Str) -> Size? {
  count = try Size.of(try word.parse_digits(10))
  if count == 0 { none } else { count }
}

// Returns the action that the order means now, and the number of times to do it.
pub fn Order.resolve(self, sites: [Site], warren: Warren) -> (Action, Int) {
  residents = warren.chambers[warren.here].rabbits
  action: Action = match self {
    :wait(turns) => return (:wait, turns)
    :await_audit => return (:wait, warren.turns_left())
    :go(place) => :walk(place.resolve(sites, warren))
    :collapse(place) => :collapse(place.resolve(sites, warren))
    :dig(place) => :dig(place.resolve(sites, warren))
    :pick_up(party) => :pick_up(party.among(residents))
    :put_down(party) => :put_down(party.among(warren.hat))
    :lure_to(place, party) => :lure_to(place.resolve(sites, warren), party.among(residents))
    :lure_from(place, party) => {
      from = place.resolve(sites, warren)
      :lure_from(from, party.among(warren.chambers[from].rabbits))
    }
    :wake => :wake
    :hush => :hush
    :gong => :gong
  }

  (action, 1)
}

fn Place.resolve(self, sites: [Site], warren: Warren) -> Size {
  match self {
    :chamber(at) => at
    :toward(direction) => {
      here = sites[warren.here].cell
      cell = Cell { row: here.row + direction.rows, column: here.column + direction.columns }
      sites.find_where(site => site.cell == cell) else fail Mistake.solid_earth(direction)
    }
  }
}

fn Party.among(self, rabbits: Rabbits) -> Rabbits {
  if @only_kits { return Rabbits { kits: @count else rabbits.kits } }
  if @count is some(count) { rabbits.eldest(count) } else { rabbits }
}
