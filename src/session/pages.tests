import ../samples { corridor }
import ../warren { Setup }

test "every page fits in 80 columns" {
  var game = Session.new(1, :clay)
  pages = game.opening() + game.respond("help") + game.respond("rules") + game.respond("audit")
  expect pages.all(line => line.size <= 80)
}

test "undo and help point to the diary and to going back" {
  var game = Session.new(1, :topsoil)
  _ = game.say("wait")
  before = copy game
  reply = game.say(each("undo", "erase", "help")).lower_ascii()
  expect reply.contains("diary") and reply.contains("retry 3") and game == before
}

test "undo, solution and inventory have their pages" {
  var game = Session.new(1, :topsoil)
  expect game.respond("undo") == [
    "The pen cannot be corrected. You may THINK first, or RETRY afterward. DIARY",
    "lists your turns, and RETRY 3 repeats the first three on a fresh form.",
  ]

  expect game.respond("solution") == [
    "From a fresh form, these lines pass:",
    "  lure 1 to B, wait 2, take 1, drop 1",
    "  wait 3, go B, go A, go C",
    "  go D, audit",
  ]

  expect game.respond("inventory") == game.respond("look")
}

test "an adventurer's habits get an answer" {
  var game = Session.new(1, :topsoil)
  expect game.say("undo").contains("cannot be corrected")
  expect game.say("help lure") == game.say("help")
  expect game.say("Look around") == game.say("")
}

test "asking twice gets two answers" {
  var game = Session.new(1, :topsoil)
  first = game.say("ask")
  expect game.say("ask the rabbits how many") != first
}

test "the residents' answers keep up with the aunt, the gong and the hat" {
  set_time_limit(120s)
  var game = Session.new(242, :flint)
  asleep = "\"Hmp,\" says the aunt in her sleep. \"Paws where I can see them.\""
  exchanges: List<(Text, Text)> = [
    ("ask", "I am knitting 1 very small cardigan for unrelated reasons."),
    ("ask", asleep),
    ("hush", "She's asleep already. (No time has passed.)"),
    ("wake", "The aunt opens one eye. Everyone moves to opposite ends of the sofa."),
    ("wake", "She could not be more awake. (No time has passed.)"),
    ("ask", "We are exactly as many as you say, and we resent it."),
    ("go B, gong", "Rabbits hurry in, one from A, one from D, one from E. There is no dinner."),
    ("lure 2 from D", "Your carrot trail brings 2 grown rabbits from the Dugout (D), chewing."),
    ("ask", "Extra? Us? Some of these are coats."),
    ("go A, hush, take 1", "You read the aunt the notes to Schedule 4. She sleeps."),
    ("ask", "\"There's nobody under here,\" says your hat."),
    ("ask", "Your hat asks whether you are nearly there yet."),
    ("ask", asleep),
    ("ask", "\"There's nobody under here,\" says your hat."),
    ("diary", "2  go B (wrote 4)    3  gong    4  lure 2 from D (bell)    5  go A    6  hush"),
  ]

  for (line, reply) in exchanges { expect game.say(line).contains(reply) }
}

// What the rules page says that it takes to pass.
fn Session.terms(edit self) -> Text {
  (_, some(terms)) = @say("rules").cut_text("To pass") else panic("the rules don't say how to pass")
  terms
}

test "the rules warn of the hat that fails seed 1 on level 4" {
  var game = Session.new(1, :chalk)
  _ = game.say("take 2, b, c, wake, e, wait, d, wake, wait 5, drop 1, b, a, drop 1, b, d")
  reply = game.say("take 1, g, f, audit")
  expect reply.contains("revealing 1 grown rabbit, undeclared.") and reply.contains("REJECTED")
  expect game.warren.chambers.all(chamber => chamber.written == chamber.rabbits.count())
  expect game.terms().contains("your hat")
}

// Each line plays a day with just one flaw in it.
table Flaw | line: Str                         | term: Str {
  blank    | "audit"                           | "enter every chamber"
  untrue   | "b, lure 1 to a, audit"           | "hold its figure"
  hat      | "lure 1 from b, take 1, b, audit" | "your hat"
}

test "the rules name a term just when that level's Auditor rejects a day for it" {
  (level, flaw) = (each(Level.all), each(Flaw.all))
  setup = Setup { ..corridor([1, 1]), checks_hat: level.checks_hat() }
  var game = small_game(level, setup, [:walk(1)])
  expect game.terms().contains(flaw.term) == game.say(flaw.line).contains("REJECTED")
  expect game.warren.is_dusk()
}

const readme: Str = embed "../../README.md"

// Each fenced block is a typed line, and then the whole of its reply.
test "the example in README.md runs as shown, and wins" {
  var game = Session.new(1, :topsoil)
  for at, block in readme.split_text("```").list() {
    if at % 2 == 0 { continue }
    lines = block.trim().lines()
    expect game.respond(lines[0].trim_prefix("> ")).join("\n") == lines[1..].join("\n")
  }

  expect game.warren.is_won()
}
