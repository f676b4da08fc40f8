import ../samples { corridor }
import ../warren { Setup }

test "every page fits in 80 columns" {
  var game = Session.new(1, :clay)
  pages = game.opening() + game.respond("help") + game.respond("rules") + game.respond("audit")
  expect pages.all(line => line.size <= 80)
}

test "undo and help point to the diary and to going back" {
  var game = Session.new(1, :topsoil)
  _ = game.say("wait")
  before = copy game
  reply = game.say(each("undo", "erase", "help")).lower_ascii()
  expect reply.contains("diary") and reply.contains("retry 3") and game == before
}

test "an adventurer's habits get an answer" {
  var game = Session.new(1, :topsoil)
  expect game.say("undo").contains("cannot be corrected")
  expect game.say("help lure") == game.say("help")
  expect game.say("Look around") == game.say("")
}

test "asking twice gets two answers" {
  var game = Session.new(1, :topsoil)
  first = game.say("ask")
  expect game.say("ask the rabbits how many") != first
}

// What the rules page says that it takes to pass.
fn Session.terms(edit self) -> Text {
  (_, some(terms)) = @say("rules").cut_text("To pass") else panic("the rules don't say how to pass")
  terms
}

test "the rules warn of the hat that fails seed 1 on level 4" {
  var game = Session.new(1, :chalk)
  _ = game.say("take 2, b, c, wake, e, wait, d, wake, wait 5, drop 1, b, a, drop 1, b, d")
  expect game.say("take 1, g, f, audit").contains("REJECTED")
  expect game.warren.chambers.all(chamber => chamber.written == chamber.rabbits.count())
  expect game.terms().contains("your hat")
}

// Each line plays a day with just one flaw in it.
table Flaw | line: Str                         | term: Str {
  blank    | "audit"                           | "enter every chamber"
  untrue   | "b, lure 1 to a, audit"           | "hold its figure"
  hat      | "lure 1 from b, take 1, b, audit" | "your hat"
}

test "the rules name a term just when that level's Auditor rejects a day for it" {
  (level, flaw) = (each(Level.all), each(Flaw.all))
  setup = Setup { ..corridor([1, 1]), checks_hat: level.checks_hat() }
  var game = small_game(level, setup, [:walk(1)])
  expect game.terms().contains(flaw.term) == game.say(flaw.line).contains("REJECTED")
  expect game.warren.is_dusk()
}
