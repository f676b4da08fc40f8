import ../spelling
import ../warren { LostCause }

test "thinking shows the map that the moves would make, and changes nothing" {
  var game = Session.new(1, :topsoil)
  thought = game.say("think take 2, b")
  expect game == Session.new(1, :topsoil)
  _ = game.say("take 2, b")
  expect thought.contains(game.say("look"))
}

// Digging

const dug_to_belfry = "You dig out the tunnel to the Belfry (B). The spade bends, as specified."
const spade_bent = "The spade is bent. A new one takes six weeks. (No time has passed.)"

test "level 4 issues the spade, and help lists it" {
  var game = chalk_game()
  expect game.opening()
    .join(" ")
    .contains(
      "better be empty. You have been issued a spade, good for one DIG through rubble each day.  You raise"
    )

  expect game.say("help").contains("dig B") and not game.say("help").contains("for good")
}

test "level 3 has no spade" {
  var game = Session.new(43, :clay)
  refusal = "The Ministry doesn't issue spades at this depth. (No time has passed.)"
  expect game.say("dig B") == refusal and game.say("think dig F") == refusal
  expect game.say("dig") == "Put it like this: dig B (No time has passed.)"
}

test "a dug tunnel is drawn plain, and can be walked" {
  var game = chalk_game()
  expect game.say("collapse B").contains("|=XXX=| RR           +1 due |")
  reply = game.respond(each("dig B", "dig west", "dig the tunnel to B"))
  expect reply == [dug_to_belfry, ""] + game.respond("look")
  expect reply[2] == "[ 22 turns to dusk, bell in 2 | 3 carrots | hat: empty ]"
  expect reply[5].ends_with("|=====| RR           +1 due |")
  expect game.say("go B").starts_with("You raise the lantern in the Belfry (B) and write 1")
}

test "a refused dig says why, and costs neither time nor the spade" {
  var game = chalk_game()
  (line, reason) = each(
    ("dig", "Put it like this: dig B"),
    ("dig north", "To the north there's only earth."),
    ("dig G", "No tunnel leads from where you stand to the Grotto (G)."),
    ("dig B", "That tunnel needs no digging."),
    ("collapse B, dig B, dig B", "The spade is bent. A new one takes six weeks."),
  )

  expect game.say(line) == "{reason} (No time has passed.)"
  expect game == chalk_game()
}

test "a tunnel that's collapsed again stays shut" {
  var game = chalk_game()
  expect game.say("collapse B, dig the tunnel to B, collapse B").contains("It had done nothing.")
  expect game.say(each("dig B", "dig G")) == spade_bent
}

test "thinking keeps the spade, and going back restores it only from before the dig" {
  var game = chalk_game()
  expect game.say("think collapse C, dig C").contains("22 turns to dusk")
  expect game.say("collapse B, dig B, go B").contains(dug_to_belfry)
  _ = game.say("retry 2")
  expect game.say("collapse C, dig C") == spade_bent
  _ = game.say("retry 1")
  expect game.say("dig west").starts_with(dug_to_belfry)
  _ = game.say("retry")
  expect game == chalk_game()
}

test "a day with a dig in it wins seed 2 on level 6" {
  set_time_limit(120s)
  var game = Session.new(2, :bedrock)
  _ = game.say("go B, wake, gong, go A, go F, wake, go A, wake, go B, collapse G, dig G, wait 4")
  _ = game.say("go A, go E, go C, go B, lure 4 to D, lure 2 to D, wait 3")
  expect game.say("go D, go H, go G, go I, audit").contains("APPROVED")
}

// Warnings and advice

test "a full form with too many rabbits is a lost day, after a move and in thought" {
  var game = Session.new(1, :topsoil)
  reason = "The form is full, and there are more rabbits than it can ever explain."
  expect game.say("go B, go A, go C, go D, wait 4")
    .ends_with("{reason} You may RETRY, ask for a HINT, or face the AUDIT.")
  expect game.say("think wait").ends_with("{reason} You open your eyes. None of it has happened.")
}

test "a day with rabbits under the hat is advised to wait, and is approved on level 1" {
  var game = Session.new(1, :topsoil)
  expect game.say("lure 1 to B, wait 3, go B, take 1, go A, wait, take 1, go C, go D")
    .ends_with("In all: ink 12, rabbits 14. Touch nothing, and you'll pass. Type AUDIT.")

  reply = game.say("audit")
  expect reply.contains("Dusk. The Auditor descends") and reply.contains("Your hat sneezes.")
  expect reply.ends_with("APPROVED.  The day is yours. Type NEXT to go deeper.")
  expect game.say("go C") == "The day is yours. Type NEXT to go deeper."
}

test "a sealed chamber that agrees now, and will be over at dusk, loses the day" {
  var game = Session.new(1, :topsoil)
  warning = "{sealed_figure} You may RETRY, ask for a HINT, or face the AUDIT."
  expect game.say("go B, go A, collapse B").ends_with(warning)
  expect game.say("hint") == "{sealed_figure} {back_to(2)}"
}

test "thinking warns of a sealed chamber that will be short, or was never counted" {
  var game = Session.new(1, :topsoil)
  (line, reason) = each(
    ("think go B, lure 1 to A, go A, collapse B", sealed_figure),
    ("think collapse B", sealed_blank),
  )

  expect game.say(line).ends_with("{reason} You open your eyes. None of it has happened.")
}

test "a sealed chamber that's short now may come right" {
  var game = Session.new(43, :clay)
  _ = game.say("take 3, go B, go C, lure 1 to D, go D, wake, wait 3, go C, go B, go A, drop 2")
  expect game.say("go B, collapse A").ends_with("the inked chambers end 1 short.")
  expect game.say("go C, drop 1, go E, go F, audit").contains("APPROVED")
}

test "nothing calls a sealed day lost until the spade is bent" {
  var game = chalk_game()
  (moves, is_lost) =
    each(("collapse B, collapse C", false), ("collapse B, dig B, collapse B, collapse C", true))

  for line in ["think {moves}", "{moves}, wait 3", "retry 4", "hint"] {
    expect game.say(line).contains("sealed behind rubble") == is_lost
  }
}

// In each, the rubble is two or three chambers away, and one more wait leaves no turn after a dig.
test "the warning comes as soon as the rubble is too far off to dig" {
  set_time_limit(120s)
  var game = Session.new(1, :chalk)
  (moves, reason, turn) = each(
    ("b, collapse a, c, e, d, g, wait 14", sealed_figure, 1),
    ("b, c, e, collapse f, d, g, collapse f, d, b, a, wait 9", sealed_blank, 2),
  )

  expect not game.say(moves).contains("RETRY")
  expect game.say("think wait").ends_with("{reason} You open your eyes. None of it has happened.")
  expect game.say("wait").ends_with("{reason} You may RETRY, ask for a HINT, or face the AUDIT.")
  expect game.say("hint") == "{reason} {back_to(turn)}"
}

// Follows the solution for a while, so that some days are nearly won, and then strays from it.
test "the advice fits the warren, both after a move and in thought" (
  kept: u8,
  picks: List<(u8, u8)>,
) {
  for dealt in dealt_games {
    var game = copy dealt
    solution = spelling.phrases_to_audit(game.puzzle.solution)
    for line in solution[..Int(kept) % solution.size] { game.check_advice(line) }
    for (pick, way) in picks { game.check_advice(game.detour(pick, way)) }
  }
}

fn Session.check_advice(edit self, line: Str) {
  turn = @warren.turn
  thought = @say("think {line}")
  reply = @say(line)
  if @warren.turn == turn or @warren.is_dusk() { return }

  for cause in LostCause.all {
    warning = story.lost_cause(cause)
    expect reply.contains(warning) == (@warren.lost_cause() == cause)
    expect thought.contains(warning) == reply.contains(warning)
  }

  var idler = copy self
  is_approved = idler.say("audit").contains("APPROVED")
  expect reply.contains("Touch nothing") == is_approved
  expect thought.contains("That would pass") == is_approved
  expect not (is_approved and reply.contains("RETRY"))
}
