fn Session.say(edit self, line: Str) -> Text { @respond(line).join(" ") }

fn Session.win(edit self) -> Text {
  moves = @puzzle.solution.map(orders.spell) + ["audit"]
  @say(moves.join(", "))
}

test "the solutions, typed in, win every level and reach the ending" {
  set_time_limit(120s)
  var game = Session.new(7, :topsoil)
  for level in Level.all {
    expect game.level == level and not game.is_over
    expect game.win().contains("APPROVED")
    _ = game.say("NEXT")
  }

  expect game.is_over
}

test "a failed audit closes the stairs, and retry brings back the same warren" {
  var game = Session.new(1, :topsoil)
  expect game.say("audit").contains("REJECTED")
  expect game.say("wait").contains("The day is over")
  expect game.say("next").contains("The stairs are closed")
  _ = game.say("retry")
  expect game == Session.new(1, :topsoil)
}

test "a line with a mistake in it does nothing at all" {
  var game = Session.new(1, :topsoil)
  line = each("take 1, juggle", "take 1, wake", "wait, go a", "wait 13")
  expect game.say(line).contains("No time has passed")
  expect game == Session.new(1, :topsoil)
}

test "every page fits in 80 columns" {
  var game = Session.new(1, :clay)
  pages = game.opening() + game.respond("help") + game.respond("rules") + game.respond("audit")
  expect pages.all(line => line.size <= 80)
}
