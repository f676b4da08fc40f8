import ./orders { SolidEarth }
import ./samples { after, corridor, orders_in, square, waits }
import ./spelling
import ./warren { Action, Rabbits }

// What the order means in chamber A, which has two grown rabbits and a kit. B has three and a kit.
fn meaning(text: Str) -> (Action, Int) {
  [order] = orders_in(text, square) else panic("expected one order")
  order.resolve(square, after(corridor([2, 3, 0, 0]), waits(4)))
}

test "a chamber is named by its letter, its name or a direction" {
  text = each("go b", "b", "go to the buttery", "buttery", "east", "  walk   east , ")
  expect meaning(text) == (:walk(1), 1)
}

test "a count takes grown rabbits first, unless it asks for kits" {
  expect meaning("take").0 == :pick_up(Rabbits { grown: 1 })
  expect meaning("take 3 rabbits").0 == :pick_up(Rabbits { grown: 2, kits: 1 })
  expect meaning("take a kit").0 == :pick_up(Rabbits { kits: 1 })
  expect meaning("lure 3 from b").0 == :lure_from(1, Rabbits { grown: 3 })
  expect meaning("lure all to b").0 == :lure_to(1, Rabbits { grown: 2, kits: 1 })
  expect meaning("lure all kits from east").0 == :lure_from(1, Rabbits { kits: 1 })
  expect meaning("drop all").0 == :put_down(Rabbits {})
}

test "waits are repeated" {
  expect meaning("wait") == (:wait, 1) and meaning("wait 3") == (:wait, 3)
  expect meaning("audit") == (:wait, 8)
}

test "a line can hold several orders" {
  expect orders_in("wake aunt, collapse tunnel to b; gong", square)
    == [:wake, :collapse(:chamber(1)), :gong]
}

test "mistakes are named" {
  expect meaning("juggle 3") fails :unknown_word("juggle")
  expect meaning("e") fails :unknown_word("e")
  expect meaning("go z") fails :unknown_place("z")
  expect meaning("north") fails SolidEarth { direction: :north }
  text =
    each("go", "take 0", "take -1", "take 99999999999999999999", "lure 2 b", "wait 0", "b c", ",")
  expect meaning(text) fails :usage(_)
}

test "a spelled action reads back as itself" {
  party = each(Rabbits { grown: 1 }, Rabbits { kits: 1 }, Rabbits { grown: 2, kits: 1 })
  actions: List<Action> = [
    :walk(3),
    :wait,
    :pick_up(party),
    :lure_to(1, party),
    :lure_from(0, party),
    :put_down(Rabbits { kits: 2 }),
    :wake,
    :hush,
    :collapse(1),
    :dig(1),
    :gong,
  ]

  for action in actions {
    expect meaning(spelling.phrase(action).lower_ascii()) == (action, 1)
  }
}

const verbs: List<Text> = [
  "go", "collapse", "dig", "take", "drop", "lure", "wake", "hush", "gong", "wait", "audit",
]

const vocabulary: List<Text> = [
  "the", "a", "b", "south", "to", "from", "2", "all", "rabbit", "rabbits", "kits", "aunt", "tunnel",
]

// Whether the order takes account of this word, which stands between these two.
fn heeds(order: Order, previous: Str, word: Str, next: Str) -> Bool {
  (place, party): (Place?, Party?) = match order {
    :go(to) | :collapse(to) | :dig(to) => (to, none)
    :pick_up(some_of) | :put_down(some_of) => (none, some_of)
    :lure_to(end, some_of) | :lure_from(end, some_of) => (end, some_of)
    :wake | :hush | :gong | :wait(_) | :await_audit => (none, none)
  }

  match word {
    "aunt" => order is :wake | :hush
    "rabbit" | "rabbits" => party is not none
    "kits" => party?.only_kits == true
    "tunnel" => place is not none
    "2" => party is some(Party { count: some(2), .. }) or order == :wait(2)
    "all" => party is some(Party { count: none, .. })
    "a" if next is "rabbit" | "rabbits" | "kits" => party is some(Party { count: some(1), .. })
    "a" => place == :chamber(0) and next != "tunnel"
    "b" => place == :chamber(1)
    "south" => place == :toward(:south)
    "from" => order is :lure_from(_, _)
    "to" => order is :go(_) | :collapse(_) | :dig(_) | :lure_to(_, _) or previous == "tunnel"
    else => panic("the word isn't in the vocabulary")
  }
}

// Whether these words say how many rabbits they mean, by a count or by having no plural.
fn says_how_many(words: [Text]) -> Bool {
  plural = words.find_where(word => word is "rabbits" | "kits") else return true
  words[..plural].any(word => word is "a" | "2" | "all")
}

// Tries these words, and every way to add up to `room` more.
fn first_misreading(words: [Text], room: Int) -> Text? {
  phrase = words.join(" ")
  orders = orders_in(phrase, square) catch _ { List<Order>() }
  said = words.filter(word => word != "the")
  for order in orders {
    if not says_how_many(said) {
      return "{phrase} is read as {order}, which guesses the count"
    }

    for at, word in said {
      if verbs.has(word) { continue }
      if not heeds(order, said.get(at - 1) else "", word, said.get(at + 1) else "") {
        return "{phrase} is read as {order}, which ignores {word}"
      }
    }
  }

  if room == 0 { return none }
  for word in vocabulary {
    if first_misreading(words + [word], room - 1) is some(misreading) { return misreading }
  }

  none
}

test "a phrase is either a mistake, or an order that heeds every word of it" {
  for first in verbs + vocabulary { expect first_misreading([first], 4) is none }
}

test "a noun that belongs in an order leaves its meaning alone" {
  (wordy, plain) = each(
    ("take a rabbit", "take 1"),
    ("take all the rabbits", "take all"),
    ("drop the rabbit", "drop 1"),
    ("drop", "drop 1"),
    ("take the kit", "take 1 kit"),
    ("lure the rabbit kit to b", "lure 1 kit to b"),
    ("take 2 rabbit kits", "take 2 kits"),
    ("lure a rabbit to a", "lure 1 to a"),
    ("lure 2 rabbits from the tunnel to b", "lure 2 from b"),
    ("lure a kit to the south tunnel", "lure 1 kit to south"),
    ("hush the aunt", "hush"),
    ("collapse the tunnel to a", "collapse a"),
    ("collapse the east tunnel", "collapse east"),
    ("collapse tunnel b", "collapse b"),
    ("dig the tunnel to b", "dig b"),
    ("dig the west tunnel", "dig west"),
    ("enter the tunnel to the den", "go d"),
  )

  expect orders_in(wordy, square) == orders_in(plain, square)
}
