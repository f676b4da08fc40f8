test "the diary has each turn in the solution's words, and no thought or refused line" {
  var game = Session.new(1, :topsoil)
  expect game.respond("diary") == ["Your diary is blank."]
  for line in wordy_day { _ = game.say(line) }

  expect game.respond("diary") == [
    "Your diary:",
    "   1  take 3",
    "   2  wait",
    "   3  drop 3",
    "   4  go B (wrote 2, bell)",
    "   5  take 3",
    "   6  drop 1 kit",
    "   7  wait",
    "   8  wait (bell)",
  ]
}

test "the diary can be read at dusk, until a fresh form empties it" {
  var game = Session.new(1, :topsoil)
  _ = game.say(first_win)
  _ = game.say("wait")
  expect game.respond("diary") == [
    "Your diary:",
    "   1  lure 1 to B",
    "   2  wait",
    "   3  wait",
    "   4  take 1 (bell)",
    "   5  drop 1",
    "   6  wait",
    "   7  wait",
    "   8  wait (bell)",
    "   9  go B (wrote 5)",
    "  10  go A",
    "  11  go C (wrote 1)",
    "  12  go D (wrote 4)",
  ]

  _ = game.say(each("retry", "next"))
  expect game.say("diary") == "Your diary is blank."
}

test "the diary marks a figure of nought, and has a wait for each turn before the audit" {
  var game = Session.new(1, :topsoil)
  _ = game.say("lure all from B, wait 7, B, audit")
  expect game.respond("diary")[9..]
    == ["   9  go B (wrote 0)", "  10  wait", "  11  wait", "  12  wait"]
}

test "the diary and quit word a dig by its chamber, and quit's lines bend the spade again" {
  var game = chalk_game()
  _ = game.say("collapse B, go C, go E, go B, wait 3, dig east")
  expect game.respond("diary")[7..] == ["   7  wait", "   8  dig A (bell)"]
  expect game.resumed_from(chalk_game()) == game
  expect game.respond("quit")[2..] == ["  collapse B, go C, go E, go B", "  wait 3, dig A"]
}

fn repeated_to(turn: Int) -> Text {
  "You come back on a day exactly like this one, and repeat it as far as turn {turn}."
}

test "retry with a number can stop partway through a wait, and forgets the later ink" {
  var game = Session.new(1, :topsoil), direct = Session.new(1, :topsoil)
  expect game.say("wait 5, go B").contains("write 3 on the form")
  _ = direct.say("wait 2")
  line = each("retry 2", "restart 2", " RETRY   02 ", "retry 00000000000000000000002")
  expect game.respond(line) == [repeated_to(2), ""] + direct.respond("look")
  expect game == direct
  _ = game.say("go B")
  expect game.respond("diary")
    == ["Your diary:", "   1  wait", "   2  wait", "   3  go B (wrote 2)"]
}

test "a plain retry starts the day as the game did" {
  var game = Session.new(1, :topsoil)
  _ = game.say("wait 10")
  reply = game.respond("retry")
  expect reply[0] == "You come back on a day exactly like this one, with a fresh form."
  expect reply[2] == "Level 1 of 6: The Topsoil (seed 1)"
  expect reply[1..] == Session.new(1, :topsoil).opening().last_items(reply.size - 1)
}

test "retry 0 is just retry" {
  var game = Session.new(1, :topsoil)
  _ = game.say(each("look", "wait 3", first_win))
  last_win: List<Action> = if game.warren.is_won() { diary.moves(game.entries) } else { [] }
  var plain = copy game
  expect game.respond(each("retry 0", "restart 000")) == plain.respond("retry")
  expect game == Session { ..Session.new(1, :topsoil), last_win }
}

test "retry refuses a turn that isn't past, and anything but digits" {
  var game = Session.new(1, :topsoil)
  not_past = "You haven't got past that turn. Try DIARY. (No time has passed.)"
  expect game.say("retry 1") == not_past
  _ = game.say("wait 3")
  before = copy game
  for number in ["3", "4", "72057594037927937", "18446744073709551617", "9".repeat(23)] {
    expect game.say("retry {number}") == not_past
  }

  for words in ["soon", "-1", "+1", "1 2", "1.0", "1_0", "the 1", "{"9".repeat(23)}x", "２"] {
    expect game.say("restart {words}") == "Put it like this: retry 3 (No time has passed.)"
  }

  for line in ["retry 1, wait", "retry 0;", "retry soon, wait", "wait, retry 1"] {
    expect game.say(line) == no_commas_reply("RETRY")
  }

  expect game == before
}

test "going back forgets an approval" {
  var game = Session.new(1, :topsoil)
  _ = game.say(first_win)
  expect game.say("retry 12").starts_with("You haven't got past")
  expect game.say("restart 8").starts_with(repeated_to(8))
  expect game.say("next").contains("The stairs are closed")
  expect game.say("quit").contains("To come back here: --seed 1 --level 1")
}

test "going back gives the warning or advice that the move did" {
  var game = Session.new(43, :clay)
  (moves, advice) =
    each(("collapse B", "sealed behind rubble"), ("{clay_start}, c, drop 1, e, f", "Touch nothing"))

  reply = game.respond(moves)
  turn = game.warren.turn
  _ = game.say("audit")
  expect game.respond("retry {turn}") == [repeated_to(turn)] + reply[(reply.find("") else 0)..]
  expect reply.join(" ").contains(advice)
}

// `past` has the warren at each turn on this form. Only a wait takes several turns at once.
test "retry and the lines from quit give the warren that the player had then" (steps: List<Step>) {
  for dealt in dealt_games {
    var game = copy dealt, past: List<Warren> = [dealt.warren]
    for step in steps {
      match step {
        :stray(pick, way) => {
          _ = game.say(game.detour(pick, way))
          while past.size < game.warren.turn {
            var idle = copy past[past.size - 1]
            _ = idle.act(:wait)
            past.push(idle)
          }

          if past.size == game.warren.turn { past.push(game.warren) }
        }
        :go_back(pick) => {
          turn = Int(pick) % (past.size + 1)
          _ = game.say("retry {turn}")
          past.truncate(turn + 1)
        }
      }

      expect game.warren == past[past.size - 1]
      expect game.respond("diary").size == past.size
      game.check_way_back(dealt)
    }
  }
}
