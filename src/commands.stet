// Reads a typed line. It's either a command, or one of the mistakes that can be seen in its words
// alone, which are all found here.
import ./layout { Site, letter }
import ./orders { Direction, Order, Party, Place }

pub type Command =
  | look
  | help
  | rules
  | think(List<Order>)
  | ask
  | hint
  | solution
  | diary
  | undo
  | retry(turn: Size)  // 0 is dawn
  | next
  | quit
  | play(List<Order>)

pub type Mistake =
  | unknown_word(Text)
  | unknown_place(Text)
  | usage(example: Text)
  | no_count
  | needs_own_line(word: Text, in_list: Bool)

// Punctuation ends a word, as a space does, but "hide-and-seek" is all one.
const word_breaks = ascii_set_where(c => not (c.is_letter() or c.is_digit() or c == '-'))

pub fn parse(line: Str, sites: [Site]) -> Command {
  spec typed = line.trim().lower_ascii().replace("\t", " ")

  // Nothing but these words starts a fresh form, and only a number chooses a turn after dawn.
  claim if typed is "retry" | "restart" { succeeds and result == :retry(0) }
  claim if succeeds and result is :retry(turn) {
    typed is "retry" | "restart"
      or (typed.cut(' ') is ("retry" | "restart", some(number))
        and number.trim().parse_size_clamped() == turn)
  }

  claim (succeeds and result is :next) == (typed == "next")

  // These are never taken for moves.
  spec first = typed.cut(' ').0
  claim if first is "look" | "think" | "ask" | "help" | "hint" | "rules" | "solution" | "diary" {
    fails or result is not :play(_)
  }

  // A line of several parts never goes to a command that would read only the first.
  spec has_parts = typed.has(',') or typed.has(';')
  claim if has_parts and succeeds { result is :think(_) | :play(_) }
  claim if has_parts and standing_alone(first) returns some(_) {
    fails Mistake.needs_own_line(_, true)
  }

  text = line.trim().lower_ascii().replace("\t", " ")
  is_list = text.has(',') or text.has(';')
  (verb, rest) = text.cut(' ')
  if verb == "think" and rest is some(moves) and not moves.is_blank() {
    return :think(parse_orders(moves, is_list, sites))
  }

  command = standing_alone(verb) else return :play(parse_orders(text, is_list, sites))
  if is_list { fail Mistake.needs_own_line(verb, in_list: true) }
  words = rest else return command
  if command is :retry(_) {
    // A number that's too large to hold is still a turn that the player hasn't got past.
    return :retry(words.trim().parse_size_clamped() else fail Mistake.usage("retry 3"))
  }

  can_ignore = command is :look | :help | :ask and not has_conjunction(words)
  if can_ignore { command } else { fail Mistake.needs_own_line(verb, in_list: false) }
}

// The command that this word names, if it's one that needs a line of its own. A `think` that begins
// its line and has moves after it never gets here, and any other is misplaced.
fn standing_alone(word: Str) -> Command? {
  match word {
    "" | "look" | "l" | "map" | "inventory" => :look
    "help" | "?" => :help
    "ask" | "talk" => :ask
    "rules" => :rules
    "hint" => :hint
    "solution" => :solution
    "diary" => :diary
    "undo" | "erase" => :undo
    "retry" | "restart" => :retry(0)
    "next" => :next
    "quit" | "exit" => :quit
    "think" => fail Mistake.usage("think take 2, go B")
    else => none
  }
}

fn has_conjunction(text: Str) -> Bool {
  text.split_in(word_breaks).any(word => word is "then" | "and")
}

// Reads orders that are separated by commas or semicolons. The text has to be in lower case.
// Only "the" is skipped. There's no undo, so any other word is a mistake where it doesn't belong.
fn parse_orders(text: Str, is_list: Bool, sites: [Site]) -> List<Order> {
  var orders = List<Order>()
  for phrase in text.replace(";", ",").split(',') {
    words = phrase.words().map(word => Text(word)).filter(word => word != "the")
    verb = words.first() else continue
    if standing_alone(verb) is not none { fail Mistake.needs_own_line(verb, is_list) }
    orders.push(parse_order(verb, words[1..], sites))
  }

  if orders.is_empty() { fail Mistake.usage("go B, take 2") }
  orders
}

fn parse_order(verb: Str, rest: [Text], sites: [Site]) -> Order {
  match verb {
    "go" | "walk" | "enter" => :go(parse_destination(without_to(rest), sites, "go B"))
    "collapse" => :collapse(parse_destination(without_to(rest), sites, "collapse B"))
    "dig" => :dig(parse_destination(without_to(rest), sites, "dig B"))
    "take" | "get" => :pick_up(parse_party(rest) else fail Mistake.usage("take 2"))
    "drop" | "put" => :put_down(parse_party(rest) else fail Mistake.usage("drop 2"))
    "lure" | "trail" => parse_lure(rest, sites)
    "wait" => :wait(parse_wait(rest) else fail Mistake.usage("wait 2"))
    else => {
      order = parse_lone_word(verb, sites) else fail Mistake.unknown_word(verb)
      names_aunt = order is :wake | :hush and rest is ["aunt"]
      if not (rest.is_empty() or names_aunt) { fail Mistake.usage(verb) }
      order
    }
  }
}

fn parse_lone_word(word: Str, sites: [Site]) -> Order? {
  match word {
    "wake" => :wake
    "hush" => :hush
    "gong" => :gong
    "audit" => :await_audit
    else => :go(try parse_place(word, sites))
  }
}

fn parse_lure(words: [Text], sites: [Site]) -> Order {
  example = "lure 2 to B"
  split = words.find_where(word => word is "to" | "from") else fail Mistake.usage(example)
  party = parse_party(words[..split]) else fail Mistake.usage(example)
  place = parse_destination(words[split + 1..], sites, example)
  if words[split] == "to" { :lure_to(place, party) } else { :lure_from(place, party) }
}

fn without_to(words: [Text]) -> [Text] {
  if words is ["to", ..] { words[1..] } else { words }
}

fn parse_destination(words: [Text], sites: [Site], example: Str) -> Place {
  // Neither of these says which tunnel, though "a" is also a chamber's letter.
  if words is ["tunnel"] | ["a", "tunnel"] { fail Mistake.usage(example) }
  ([word] | [word, "tunnel"] | ["tunnel", word] | ["tunnel", "to", word]) =
    words else fail Mistake.usage(example)
  parse_place(word, sites) else fail Mistake.unknown_place(word)
}

fn parse_place(word: Str, sites: [Site]) -> Place? {
  if Direction.from_name(word) is some(direction) { return :toward(direction) }
  for at, site in sites {
    if word == "{letter(at).lower_ascii()}" or word == site.name.lower_ascii() {
      return :chamber(at)
    }
  }

  none
}

fn parse_party(words: [Text]) -> Party? {
  only_kits = words.last() is some("kit" | "kits")
  noun_size = match words {
    [.., "rabbit", "kit" | "kits"] => 2
    [.., "rabbit" | "rabbits" | "kit" | "kits"] => 1
    else => 0
  }

  match words[..words.size - noun_size] {
    [] if words.last() is some("rabbits" | "kits") => fail Mistake.no_count
    [] => Party { count: 1, only_kits }
    ["a"] if noun_size > 0 => Party { count: 1, only_kits }  // By itself, it's chamber A.
    ["all"] => Party { count: none, only_kits }
    [number] => Party { count: try parse_count(number), only_kits }
    else => none
  }
}

fn parse_wait(words: [Text]) -> Size? {
  match words {
    [] => 1
    [number] => parse_count(number)
    else => none
  }
}

fn parse_count(word: Str) -> Size? {
  count = try Size.of(try word.parse_digits(10))
  if count == 0 { none } else { count }
}
