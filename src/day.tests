import ./samples { after, corridor, courtship, orders_in, square }
import ./warren { Setup }

fn played(setup: Setup, line: Str) -> Played {
  sites = square[..setup.residents.size]
  play(after(setup, []), sites, orders_in(line, sites))
}

test "each order sees what the earlier ones did" {
  expect played(corridor([3, 1, 0]), "take 2, east, south, drop all, lure 1 to north").events == [
    "You tuck 2 grown rabbits under your hat. It is warm, and has opinions.",
    "You raise the lantern in the Buttery (B) and write 1 on the form. Somebody giggles.",
    "You raise the lantern in the Cellar (C) and write 0 on the form. The pen clicks shut like a verdict.",
    "You tip your hat, releasing 2 grown rabbits.",
    "* The bell rings. New kits: 1 in C.",
    "You roll carrots toward the Buttery (B), and 1 grown rabbit must see where they went.",
  ]
}

test "waiting for the audit lets every bell ring" {
  Played { warren, events, .. } = played(courtship(2, 1), "audit")
  expect warren.is_dusk()
  expect events[1..] == List.filled(2, Text("* The bell rings. New kits: 1 in A, 1 in B."))
}

test "one refusal fails the line" {
  expect played(corridor([1, 1]), "b, wake") fails :no_aunt
  expect played(corridor([1, 1]), "wait 9999999999999") fails :after_dusk
}

test "the audit table sets each figure beside the count" {
  warren = played(corridor([2, 1, 0]), "b, audit").warren
  expect story.audit_table(square[..3], warren) == [
    "  Chamber    Written  Actual  Finding",
    "  A Alcove         2       4  2 over",
    "  B Buttery        1       1  agrees",
    "  C Cellar     blank       0  not entered",
  ]
}

test "the verdict depends on whether the hat is lifted" {
  checks_hat = each(false, true)
  warren = played(Setup { ..corridor([2], 8), checks_hat }, "wait 4, take kit, audit").warren
  expect story.verdict(warren).ends_with(if checks_hat { "REJECTED." } else { "APPROVED." })
}

test "lines win only if each is carried out, and the last leaves an approved warren at dusk" {
  (start, sites) = (after(corridor([1, 1]), []), square[..2])
  expect won_by_typing(start, sites, ["  Go B", "audit"]) is not none
  expect won_by_typing(start, sites, ["go B, wait 11", "audit"]) is not none

  losing: List<List<Text>> = [
    ["audit"],
    ["go B"],
    ["go B", "wake", "audit"],
    ["go B", "juggle", "audit"],
    ["think go B", "audit"],
  ]

  for lines in losing { expect won_by_typing(start, sites, lines) is none }
}
