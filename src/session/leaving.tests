import ../samples { corridor }

fn Session.win(edit self) -> Text {
  listing = @respond("solution")
  var replies = ""
  for line in listing[1..] { replies.add(@say(line)) }
  replies
}

test "the solutions, typed in, win every level and reach the ending" {
  set_time_limit(120s)
  var game = Session.new(7, :topsoil)
  for level in Level.all {
    expect game.level == level and not game.is_over
    expect game.win().contains("APPROVED")
    _ = game.say("NEXT")
  }

  expect game.is_over
}

// Tidying this solution once left it with a trail for a kit and only some of the grown rabbits.
test "the solution of seed 582 on level 5, typed in, wins" {
  set_time_limit(120s)
  var game = Session.new(582, :flint)
  expect game.win().contains("APPROVED")
}

test "a failed audit closes the stairs, and retry brings back the same warren" {
  var game = Session.new(1, :topsoil)
  expect game.say("audit").contains("REJECTED")
  expect game.say("wait").contains("The day is over")
  expect game.say("next").contains("The stairs are closed")
  _ = game.say("retry")
  expect game == Session.new(1, :topsoil)
}

test "figures that agree before dusk don't open the stairs" {
  var game = small_game(:topsoil, corridor([1, 1]), [:walk(1)])
  _ = game.say("go b, wait 10")
  expect game.warren.passes_audit() and game.say("next").contains("The stairs are closed")
  _ = game.say("wait")
  _ = game.say("next")
  expect game == Session.new(1, :roots)
}

test "quitting after a win names the next level, until the level is retried" {
  var game = Session.new(1, :topsoil)
  _ = game.say(first_win)
  var retrying = copy game
  expect game.say("quit") == "You cap the pen. To go on from here: --seed 1 --level 2"
  _ = retrying.say("retry")
  _ = retrying.say("audit")
  expect retrying.respond("quit")
    == ["You cap the pen. To come back here: --seed 1 --level 1", "Then type:", "  wait 12"]
}

// In a corridor of two, "b, audit" wins, and "b" leaves the figures true before dusk.
test "quit names the level that the player has yet to win, or else the deepest" {
  level = each(Level.all)
  var game = Session { ..small_game(level, corridor([1, 1]), [:walk(1)]), seed: -5 }
  dawn = copy game
  var is_approved = false
  for _ in 0..3 {
    line = each("b", "b, audit", "audit", "think b, audit", "retry", "retry, b", "look")
    is_approved = game.say(line).contains("APPROVED") or (is_approved and line != "retry")
  }

  game.check_way_back(dawn)
  expect game.respond("quit")[0].ends_with(
    if is_approved and level != :bedrock {
      "To go on from here: --seed -5 --level {level.number() + 1}"
    } else {
      "To come back here: --seed -5 --level {level.number()}"
    }
  )
}

test "quitting after next names the level that was just reached" {
  var game = Session.new(1, :topsoil)
  _ = game.win()
  _ = game.say("next")
  expect game.say("quit") == "You cap the pen. To come back here: --seed 1 --level 2"
}

test "quit lists the turns so far, with each run of waits as one order" {
  var game = Session.new(1, :topsoil)
  (lines, listed): (List<Text>, List<Text>) = each(
    (wordy_day, ["  take 3, wait, drop 3, go B", "  take 3, drop 1 kit, wait 2"]),
    ([first_win, "restart 8"], ["  lure 1 to B, wait 2, take 1, drop 1", "  wait 3"]),
    (["wait 5, go B", "retry 2", "go B"], ["  wait 2, go B"]),
    (["wait", "wait 10"], ["  wait 11"]),
    (["wait"], ["  wait"]),
    (["go B, audit"], ["  go B, wait 11"]),
    (["wait 3", "audit"], ["  wait 12"]),
    (["wait 3", "wait 9"], ["  wait 12"]),
  )

  for line in lines { _ = game.say(line) }
  expect game.respond("quit")
    == ["You cap the pen. To come back here: --seed 1 --level 1", "Then type:"] + listed
}

test "quit lists nothing at dawn" {
  var game = Session.new(1, :topsoil)
  _ = game.say("wait 3")
  _ = game.say("retry 0")
  expect game.respond("quit") == ["You cap the pen. To come back here: --seed 1 --level 1"]
}

test "an approved level 6 is left by quit with its turns, or by next with the ending" {
  set_time_limit(120s)
  var game = Session.new(2, :bedrock)
  lines: List<Text> = [
    "  go B, wake, gong, go A",
    "  go F, wake, go A, wake",
    "  go B, collapse G, wait 5, go A",
    "  go E, go C, go B, lure 4 to D",
    "  lure 2 to D, wait 3, go D, go H",
    "  go G, go I",
  ]

  expect game.say("{lines.join(",")}, audit")
    .ends_with("APPROVED.  The day is yours. Type NEXT to hand in the census.")

  var finisher = copy game
  expect finisher.say("next").starts_with("There is nothing below but rock") and finisher.is_over
  expect game.respond("quit")
    == ["You cap the pen. To come back here: --seed 2 --level 6", "Then type:"] + lines
}
