import ../samples { corridor, unspellable_win, with_spade }
import ../solver
import ../spelling
import ../warren { Rabbits, Setup }

const cant_see = "An old rabbit studies your form for a long time. \"There may be a way, dear, but I can't see it.\""

// The turn that a hint sends the player back to, if it does.
fn Session.hinted_turn(edit self) -> Int? {
  (_, rest) = @say("hint").cut_text("RETRY ")
  (try rest).cut(' ').0.to_int()
}

fn Session.follow_hints(edit self) {
  while not passes_untouched(@warren) {
    turn = @warren.turn
    (_, some(step)) = @say("hint").cut_text("I'd ") else panic("no hint was given")
    expect @warren.turn == turn
    _ = @say(step.trim_suffix(".\""))
    expect @warren.turn > turn
  }

  // The last hinted move may itself have ended the day.
  if not @warren.is_dusk() {
    expect @say("hint").contains("Touch nothing") and @say("audit").contains("APPROVED")
  }
}

test "following the hints wins, even after leaving the intended solution" {
  var game = Session.new(each(1, 2, 3), each(Level.topsoil, Level.roots, Level.clay))
  _ = game.say("take 1")
  game.follow_hints()
  expect game.warren.is_won()
}

test "following the hints wins seed 582 on level 5" {
  set_time_limit(120s)
  var game = Session.new(582, :flint)
  game.follow_hints()
  expect game.warren.is_won()
}

// The kept plan would win here, but only with a trail that nobody can ask for.
test "hints drop a plan whose words have come to mean other moves" {
  (setup, plan) = unspellable_win()
  strict = Setup { ..setup, checks_hat: true }
  solution = solver.solve(Warren.new(strict), 4) else panic("no win was found")
  var game = Session { ..small_game(:topsoil, strict, solution), plan }
  game.follow_hints()
  expect game.warren.is_won()
}

test "a hint doesn't think of digging, but can retrace the player's dig to a win" {
  set_time_limit(120s)
  var game = chalk_game()
  _ = game.say("take 2, go C, wake, go E, go G, wake, go E, go B, go F, wake, collapse B")
  expect game.say("hint") == "{cant_see} {back_to(10)}"
  _ = game.say("dig B")
  _ = game.say("hint")
  _ = game.say("retry 11")
  expect game.say("hint").contains("I'd dig B.")
  game.follow_hints()
  expect game.warren.is_won()
}

test "a hint admits it when the day is lost" {
  var game = Session.new(1, :topsoil)
  expect game.say("wait 10").contains("more blanks on the form than turns")
  expect game.say("hint").contains("more blanks on the form than turns")
  _ = game.say("retry")
  _ = game.say("wait 9")
  expect game.say("hint").contains("I can't see it")
}

test "a rejected day points to the hint, and an approved one needs none" {
  var game = Session.new(1, :topsoil)
  day_over = "The day is over. Type RETRY for a fresh form, HINT for a turn to go back to, or SOLUTION to peek."

  expect game.say("audit").ends_with(day_over)
  expect game.say("wait") == day_over and game.say("think wait") == day_over
  _ = game.say("retry")
  _ = game.say(first_win)
  expect game.say("hint") == "The day is yours. Type NEXT to go deeper."
}

test "a hint names the last turn that could be won" {
  (seed, level, lines, reply): (Int, Level, List<Text>, Text) = each(
    (
      1,
      :topsoil,
      ["lure 1 to B, wait 2, take 1, drop 1, wait 3, go B, audit"],
      "The day is over. {back_to(9)}",
    ),
    (1, :topsoil, ["collapse B, wait 2", "retry 1"], "{sealed_blank} {back_to(0)}"),
    (43, :clay, ["{clay_start}, c, lure 1 to d"], "{cant_see} {back_to(16)}"),
    (43, :clay, ["{clay_start}, c, drop 1, e, f, lure 1 to e"], "The day is over. {back_to(19)}"),
  )

  var game = Session.new(seed, level)
  for line in lines { _ = game.say(line) }
  before = copy game
  expect game.say("hint") == reply
  expect game == before
}

// Hints along the way replace the kept plan, and going back leaves it behind.
test "a hint sends the player to the latest turn that has a hint, and the hints win from there" (
  steps: List<(Step, Bool)>,
) {
  set_time_limit(120s)
  for dealt in dealt_games[..2] {
    var game = copy dealt
    for (step, asks) in steps.first_items(12) {
      _ = game.say(match step {
        :stray(pick, way) => game.detour(pick, way)
        :go_back(pick) => "retry {Int(pick) % (game.warren.turn + 1)}"
      })

      if asks { _ = game.say("hint") }
    }

    if game.hinted_turn() is none { _ = game.say("audit") }
    if game.warren.is_won() { continue }
    turn = game.hinted_turn() else panic("a lost day got no turn to go back to")
    for later in turn + 1..game.warren.turn {
      var nearer = copy game
      _ = nearer.say("retry {later}")
      expect nearer.hinted_turn() == turn
    }

    expect game.say("retry {turn}").starts_with("You come back")
    game.follow_hints()
    expect game.warren.is_won()
  }
}

test "a hint sees the solution again, after an earlier hint has left it" {
  set_time_limit(120s)
  var game = Session.new(3, :chalk)
  for line in ["take 2, wait 2", "hint", "retry 1", "go C, wake"] { _ = game.say(line) }
  expect game.say("hint").ends_with("I'd go E.\"")
}

test "a hint sees the player's own win, even after a plain retry" {
  set_time_limit(120s)
  var game = Session.new(242, :flint)
  twenty_turns = "b, wake, gong, wait, a, c, g, wake, c, a, wake, gong, wait 2, b, "
    + "lure 3 to e, e, lure 2 kits to f, b, hush"

  expect game.say("{twenty_turns}, lure 7 to d, d, f, h").contains("APPROVED")
  _ = game.say("retry 20")
  expect game.say("hint").ends_with("I'd lure 7 to D.\"")
  _ = game.say("retry")
  _ = game.say("{twenty_turns}, audit")
  expect game.say("hint") == "The day is over. {back_to(20)}"
}

// The search never digs or lures five, so it can't finish this solution or any of `unseen_wins`.
fn game_of_five() -> Session {
  five = Rabbits { grown: 5 }
  setup = Setup { ..with_spade(corridor([5, 0], 4)), carrots: 10, checks_hat: true }
  small_game(:chalk, setup, [:wait, :lure_to(1, five), :lure_from(1, five), :walk(1)])
}

const unseen_wins: List<Text> = [
  "wait, collapse B, dig B, go B",
  "wait, go B, lure 5 from A, lure 5 to A",
  "go B, lure 5 from A, wait, lure 5 to A",
]

const other_lines: List<Text> = ["wait", "wait 2", "go B", "hint", "audit", "retry", "retry 1"]

type Deed = win(u8) | other(u8)

test "whatever came before, hints see a win all along the solution and the last win" (
  deeds: List<Deed>,
) {
  var game = game_of_five(), last_win = List<Action>()
  for deed in deeds {
    lines: List<Text> = match deed {
      :win(pick) => ["retry", unseen_wins[Int(pick) % unseen_wins.size]]
      :other(pick) => [other_lines[Int(pick) % other_lines.size]]
    }

    for line in lines {
      if game.say(line).contains("APPROVED") { last_win = diary.moves(game.entries) }
    }

    game.check_hints_along(game.puzzle.solution)
    game.check_hints_along(last_win)
  }
}

// Goes back to where the diary leaves this win, and then follows it. At each turn, a hint has to
// give a move, and after throwing the day away there, it mustn't name an earlier turn.
fn Session.check_hints_along(self, win: [Action]) {
  var game = copy self
  if @entries.find_where(entry => win.get(entry.before.turn) != entry.move) is some(turn) {
    _ = game.say("retry {turn}")
  }

  for turn in game.warren.turn..win.size {
    var asker = copy game, idler = copy game
    expect asker.say("hint").contains("I'd ") or passes_untouched(game.warren)
    if idler.say("audit").contains("REJECTED") {
      expect idler.hinted_turn() is some(named) and named >= turn
    }

    _ = game.say(spelling.phrase(win[turn]))
  }
}
