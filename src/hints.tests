import ./levels { Level }
import ./puzzle
import ./samples { after, corridor, orders_in, square, with_spade }

test "with less patience the turn may be earlier, but a hint still sees a win there" {
  var earlier = 0
  for seed in 1..=8 {
    dealt = puzzle.generate(seed, Level.roots)
    (sites, plans) = (dealt.sites, [dealt.solution])
    entries = day.play(dealt.start, sites, [:await_audit]).entries
    latest = turn_to_go_back_to(entries, sites, plans)
    hasty = turn_to_go_back_to(entries, sites, plans, patience: 0)
    expect hasty <= latest and winning_moves(entries[hasty].before, sites, plans) is not none
    if hasty < latest { earlier += 1 }
  }

  expect earlier > 0
}

test "the kept plan is seen with no patience at all" {
  dealt = puzzle.generate(43, Level.clay)
  line = orders_in(spelling.phrases_to_audit(dealt.solution).join(","), dealt.sites)
  entries = day.play(dealt.start, dealt.sites, line).entries
  for turns in 1..=entries.size {
    expect turn_to_go_back_to(entries[..turns], dealt.sites, [dealt.solution], 0) == turns - 1
  }
}

test "no patience is spent on a day that only the spade could save" {
  sealed = after(with_spade(corridor([2, 1, 1])), [:walk(1), :collapse(0)])
  expect sealed.lost_cause() is none
  expect look_ahead(sealed, square[..3], [], widths.size) == Search { moves: none, effort: 0 }
}
