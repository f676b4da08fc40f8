import ./levels { Level }

test "with less patience the turn may be earlier, but a hint still sees a win there" {
  var earlier = 0
  for seed in 1..=8 {
    dealt = puzzle.generate(seed, Level.roots)
    (sites, plan) = (dealt.sites, dealt.solution)
    entries = day.play(dealt.start, sites, [:await_audit]).entries
    latest = turn_to_go_back_to(entries, sites, plan)
    hasty = turn_to_go_back_to(entries, sites, plan, patience: 0)
    expect hasty <= latest and winning_moves(entries[hasty].before, sites, plan) is not none
    if hasty < latest { earlier += 1 }
  }

  expect earlier > 0
}

test "the kept plan is seen with no patience at all" {
  dealt = puzzle.generate(43, Level.clay)
  line = orders.parse(orders.spell_plan(dealt.solution).join(",").lower_ascii(), dealt.sites)
  entries = day.play(dealt.start, dealt.sites, line).entries
  for turns in 1..=entries.size {
    expect turn_to_go_back_to(entries[..turns], dealt.sites, dealt.solution, 0) == turns - 1
  }
}
