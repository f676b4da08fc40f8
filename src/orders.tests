import ./samples { after, corridor, square, waits }

// What the order means in chamber A, which has two grown rabbits and a kit. B has three and a kit.
fn meaning(text: Str) -> (Action, Int) {
  [order] = parse(text, square) else panic("expected one order")
  order.resolve(square, after(corridor([2, 3, 0, 0]), waits(4)))
}

test "a chamber is named by its letter, its name or a direction" {
  text = each("go b", "b", "go to the buttery", "buttery", "east", "  walk   east , ")
  expect meaning(text) == (:walk(1), 1)
}

test "a count takes grown rabbits first, unless it asks for kits" {
  expect meaning("take").0 == :pick_up(Rabbits { grown: 1 })
  expect meaning("take 3 rabbits").0 == :pick_up(Rabbits { grown: 2, kits: 1 })
  expect meaning("take a kit").0 == :pick_up(Rabbits { kits: 1 })
  expect meaning("lure 3 from b").0 == :lure_from(1, Rabbits { grown: 3 })
  expect meaning("lure all to b").0 == :lure_to(1, Rabbits { grown: 2, kits: 1 })
  expect meaning("lure all kits from east").0 == :lure_from(1, Rabbits { kits: 1 })
  expect meaning("drop all").0 == :put_down(Rabbits {})
}

test "waits are repeated" {
  expect meaning("wait") == (:wait, 1) and meaning("wait 3") == (:wait, 3)
  expect meaning("audit") == (:wait, 8)
}

test "a line can hold several orders" {
  expect parse("wake aunt, collapse tunnel to b; gong", square)
    == [:wake, :collapse(:chamber(1)), :gong]
}

test "mistakes are named" {
  expect meaning("juggle 3") fails :unknown_word("juggle")
  expect meaning("e") fails :unknown_word("e")
  expect meaning("go z") fails :unknown_place("z")
  expect meaning("north") fails :solid_earth(:north)
  text =
    each("go", "take 0", "take -1", "take 99999999999999999999", "lure 2 b", "wait 0", "b c", ",")
  expect meaning(text) fails :usage(_)
}

test "a spelled action reads back as itself" {
  party = each(Rabbits { grown: 1 }, Rabbits { kits: 1 }, Rabbits { grown: 2, kits: 1 })
  actions: List<Action> = [
    :walk(3),
    :wait,
    :pick_up(party),
    :lure_to(1, party),
    :lure_from(0, party),
    :put_down(Rabbits { kits: 2 }),
    :wake,
    :hush,
    :collapse(1),
    :gong,
  ]

  for action in actions { expect meaning(spell(action).lower_ascii()) == (action, 1) }
}

expect spell_plan([:wait, :wait, :wake, :wait, :walk(1), :wait])
  == ["wait 2", "wake", "wait", "go B", "audit"]
