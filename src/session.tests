// The helpers that all the session's tests share, and then the tests of lines that it refuses. Each
// other subject has its tests beside its code, in session/.
import ./layout { letter }
import ./samples { corridor, small_puzzle, with_spade }
import ./warren { Setup }

// Shared helpers

fn Session.say(edit self, line: Str) -> Text { @respond(line).join(" ") }

// This wins level 1 of seed 1.
const first_win = "lure 1 to B, wait 2, take 1, drop 1, wait 3, go B, go A, go C, go D, audit"

// Eight turns on that level, among a thought and some lines that are refused.
const wordy_day: List<Text> = [
  "get all, wait, put all rabbits, south",
  "think go A",
  "go D",
  "take all",
  "wait, go D",
  "drop all kits, wait 2",
  "diary, go A",
]

const sealed_blank = "A chamber that you haven't counted is sealed behind rubble."
const sealed_figure = "A chamber behind the rubble won't match its figure at dusk."

fn back_to(turn: Int) -> Text {
  "RETRY {turn} takes you back to a day that can still be won."
}

// The two replies to a misplaced command. The second is for a line with a comma or a semicolon.
fn own_line_reply(word: Str) -> Text { "{word} goes on a line of its own. (No time has passed.)" }

fn no_commas_reply(word: Str) -> Text {
  "{word} goes on a line of its own, with no commas. (No time has passed.)"
}

// These are the first 15 turns of a win for level 3 of seed 43.
const clay_start = "take 3, b, c, lure 1 to d, d, wake, wait 3, c, b, a, drop 2, b, collapse a"

// A has sweethearts' tunnels to B, on the west, and to C. The long way round is by E.
fn chalk_game() -> Session { Session.new(3, :chalk) }

// A sitting in a handmade warren. The level only decides what the game says, and what comes next.
fn small_game(level: Level, setup: Setup, solution: [Action]) -> Session {
  dealt = small_puzzle(setup, solution)
  Session { seed: 1, level, warren: dealt.start, plan: dealt.solution, puzzle: dealt }
}

fn small_game_with_spade() -> Session {
  small_game(:chalk, with_spade(corridor([1, 1, 1], 20)), [:walk(1), :walk(2)])
}

// The deeper levels are too slow to deal for each run, so a small warren stands in for them.
const dealt_games: List<Session> = [
  Session.new(1, :topsoil),
  Session.new(2, :roots),
  Session.new(3, :clay),
  small_game_with_spade(),
]

// The @ stands for a neighboring chamber.
const detours: List<Text> = [
  "wait", "wait 3", "take", "drop all", "wake", "hush", "gong", "go @", "lure 1 to @",
  "lure all from @", "collapse @", "take all", "take kit", "drop 2", "lure all kits to @",
  "dig A", "dig B", "dig C",
]

fn Session.detour(self, pick: u8, way: u8) -> Text {
  ways = @warren.neighbors(@warren.here)
  toward = if ways.is_empty() { 0 } else { ways[Int(way) % ways.size] }
  detours[Int(pick) % detours.size].replace("@", "{letter(toward)}")
}

// One step of a generated day: a detour, or a retry of some turn.
type Step = stray(u8, u8) | go_back(u8)

// Quits, and types the lines that are printed into a new sitting.
fn Session.resumed_from(self, dealt: Session) -> Session {
  var quitter = copy self, resumed = copy dealt
  for line in quitter.respond("quit") {
    if line.starts_with("  ") { _ = resumed.say(line) }
  }

  resumed
}

// Whenever quit offers to bring the player back here, doing as it says has to.
fn Session.check_way_back(self, dealt: Session) {
  var quitter = copy self
  resumed = @resumed_from(dealt)
  if quitter.say("quit").contains("To come back here") {
    expect resumed.warren == @warren and resumed.entries == @entries
  } else {
    expect @warren.is_won() and resumed == dealt
  }
}

// Mistakes

test "a line with a mistake in it does nothing at all" {
  var game = Session.new(1, :topsoil)
  line = each("take 1, juggle", "take 1, wake", "wait, go a", "wait 13")
  expect game.say(line).contains("No time has passed")
  expect game == Session.new(1, :topsoil)
}

test "each refusal gives its own reason" {
  var game = Session.new(1, :topsoil)
  (line, reason) = each(
    ("take 4", "The hat is roomy, but it holds three."),
    ("take 1 kit", "You have 3 grown rabbits to choose from."),
    ("drop 1", "You have nobody to choose from."),
    ("wake", "There's no aunt in this chamber."),
    ("gong", "The Ministry doesn't issue gongs at this depth."),
    ("wait 13", "There aren't that many turns before dusk."),
    ("go D", "No tunnel leads from where you stand to the Den (D)."),
    ("go Z", "No chamber is called \"z\". Use a letter from the map."),
    ("go north", "To the north there's only earth."),
    ("lure 2 from B, lure 3 to C", "That takes a carrot for each rabbit, and you haven't enough."),
    ("lure 2 B", "Put it like this: lure 2 to B"),
    ("go B then go A", "Put it like this: go B"),
    ("think ,", "Put it like this: go B, take 2"),
    ("h", "The form has no box for \"h\". Try HELP."),
    ("help?", "The form has no box for \"help?\". Try HELP."),
  )

  expect game.say(line) == "{reason} (No time has passed.)"
  expect game == Session.new(1, :topsoil)
}

// B has three rabbits and an aunt, and tunnels to A, D and E.
test "an order about one thing isn't carried out on another" {
  var game = Session.new(3, :roots)
  _ = game.say("go B, wake, take 1")
  before = copy game
  line = each(
    "take the aunt",
    "drop the aunt",
    "lure the aunt to D",
    "take the tunnel",
    "hush the rabbits",
    "audit the aunt",
    "collapse a tunnel",
    "lure A to D",
    "lure 1 from to D",
  )

  expect game.say(line).contains("No time has passed")
  expect game == before
}

test "a plural with no count asks how many, and costs nothing" {
  var game = Session.new(1, :topsoil)
  _ = game.say("take 2")
  before = copy game
  line = each("drop the rabbits", "lure kits to B", "think take 1, drop rabbits", "get rabbit kits")
  expect game.say(line) == "How many? Give a number, or say \"all\". (No time has passed.)"
  expect game == before
  expect game.say("drop the rabbit").starts_with("You tip your hat, releasing 1 grown rabbit.")
  expect game.say("drop all rabbits")
    .contains("9 turns to dusk, bell in 1 | 4 carrots | hat: empty")
}

test "of several mistakes in the words, the first is reported" {
  var game = Session.new(3, :roots)
  (line, reply) = each(
    ("take rabbits, help", "How many?"),
    ("help, take rabbits", "HELP goes"),
    ("lure kits to Z", "How many?"),
    ("juggle, look", "The form has no box for \"juggle\""),
    ("wait, think wait, look", "Put it like this: think"),
    ("think, look", "Put it like this: think"),
    ("think think look", "Put it like this: think"),
    ("think look think", "LOOK goes"),
    ("dance, think go B", "The form has no box for \"dance\""),
    ("go E, look", "LOOK goes"),
  )

  expect game.say(line).starts_with(reply)
}

table Word | text: Str {
  go       | "go"
  pick_up  | "take"
  drop     | "drop"
  lure     | "lure"
  to       | "to"
  from     | "from"
  a        | "a"
  b        | "b"
  e        | "e"
  south    | "south"
  two      | "2"
  huge     | "72057594037927936"
  all      | "all"
  kits     | "kits"
  comma    | ","
  wait     | "wait"
  wake     | "wake"
  collapse | "collapse"
  dig      | "dig"
  think    | "think"
  ask      | "ask"
  audit    | "audit"
  hint     | "hint"
}

test "no jumble of words rewrites a figure or loses a rabbit" (
  lines: List<List<Word>>,
  noise: Text,
) {
  var game = Session.new(1, :roots)
  for line in lines.map(words => words.map(word => word.text).join(" ")) + ["go {noise}"] {
    before = copy game.warren
    _ = game.respond(line)
    expect game.warren.rabbit_total() >= before.rabbit_total()
    for at, chamber in before.chambers {
      expect chamber.written is none or game.warren.chambers[at].written == chamber.written
    }
  }
}

// Misplaced commands

const free_words: List<Text> = [
  "look", "l", "map", "inventory", "help", "?", "rules", "ask", "talk", "hint", "solution", "undo",
  "erase", "retry", "restart", "next", "quit", "exit", "diary",
]

test "a free command that shares its line is named, and nothing is done" {
  var game = Session.new(3, :roots)
  (line, word) = each(
    ("look around, go B", "LOOK"),
    ("ask the aunt, wake", "ASK"),
    ("l around; go B", "L"),
    ("take 1, look", "LOOK"),
    ("think wait, hint", "HINT"),
    ("wait, retry", "RETRY"),
    ("talk to me, please", "TALK"),
  )

  before = copy game
  expect game.say(line) == no_commas_reply(word)
  expect game == before
  expect game.say("ask how many you are").starts_with("\"Expecting? No.")
}

test "a free command with spare words, or after think, is told to go on a line of its own" {
  var game = Session.new(1, :topsoil)
  _ = game.say(each("look", first_win))
  before = copy game
  expect game.say("next level") == own_line_reply("NEXT")
  expect game.say("hint please") == own_line_reply("HINT")
  expect game.say("exit game") == own_line_reply("EXIT")
  expect game.say("undo 2") == own_line_reply("UNDO")
  expect game.say("think retry 3") == own_line_reply("RETRY")
  expect game.say("hint please, go B") == no_commas_reply("HINT")
  for word in free_words {
    expect game.say("think {word}") == own_line_reply(word.upper_ascii())
  }

  expect game == before
}

test "a misplaced think gets what a bare one does" {
  var game = Session.new(1, :topsoil)
  line = each(
    "think",
    "think \u{a0}",
    "go B, think go A",
    "think, go B",
    "think think go B",
    "wait; think",
  )
  expect game.say(line) == "Put it like this: think take 2, go B (No time has passed.)"
  expect game == Session.new(1, :topsoil)
}

test "a tab after a free command is as good as a space" {
  var game = Session.new(1, :topsoil)
  _ = game.say("wait 3")
  var spaced = copy game
  line = each("think go B", "retry 2", "look around", "look then go B", "hint please")
  expect game.say(line.replace(" ", "\t")) == spaced.say(line)
}

// The @ stands for the command, with or without more words after it.
const shared_lines: List<Text> = [
  "@, wait", "@;wait", "wait,@", "wait; @, wait", "@,", " ; @", "@, quit", "think @, wait",
  "think wait; @", "think @,",
]

test "no free command shares a line, under any name, in any place, by day or at dusk" {
  var game = Session.new(1, :topsoil)
  _ = game.say(each("take 1", "audit"))
  before = copy game
  for word in free_words {
    for part in [word, word.upper_ascii(), "{word} the aunt"] {
      for line in shared_lines {
        expect game.say(line.replace("@", part)) == no_commas_reply(word.upper_ascii())
        expect game == before
      }
    }
  }
}

test "look, help and ask refuse a line with then or and, and ignore any other words" {
  var game = Session.new(1, :topsoil)
  expect game.say("look then go B") == own_line_reply("LOOK")
  expect game.say("ask then go B") == own_line_reply("ASK")
  expect game.say("Talk AND go B") == own_line_reply("TALK")
  expect game.say("help and take 2") == own_line_reply("HELP")
  expect game.say("look, then go B") == no_commas_reply("LOOK")
  expect game == Session.new(1, :topsoil)
  expect game.say("ask about the sand").starts_with("\"Expecting? No.")
  for words in ["around", "thence", "at Andy", "for hide-and-seek"] {
    expect game.say("look {words}") == game.say("look")
  }
}

const move_lines: List<Text> = [
  "go B", "B", "south", "take 2", "drop all", "lure 1 to B", "wake", "hush", "collapse B", "dig B",
  "gong", "wait", "audit",
]

const joints: List<Text> = [
  " then ", " and ", " AND THEN ", " around then ", " now\tand\t", " first...then ", " (and: ",
]

test "any two commands that are joined by then or and are refused whole" {
  var game = Session.new(1, :topsoil)
  _ = game.say(each("take 1", "audit"))
  before = copy game
  phrases = free_words + move_lines + ["think wait", "retry 0"]
  for first in phrases {
    for line in joints.flat_map(joint => phrases.map(second => "{first}{joint}{second}")) {
      expect "{line}: {game.say(line)}".ends_with("(No time has passed.)")
      expect game == before
    }
  }
}

// These come from the page itself, so that a command that's added to it is tried too.
fn words_in_help() -> List<Text> {
  rows = manual.commands.lines().filter(line => line.starts_with("  "))
  rows.map(row => Text(row.trim().cut(' ').0.trim_suffix(","))) + ["hush", "audit"]
}

test "no command is called unknown, whatever comes before it or after it" {
  dealt = small_game_with_spade()
  words = Set.of(words_in_help() + free_words).keys()
  for start in ["", "the ", "think ", "wait, ", "think wait; "] {
    for gap in [" ", "\t", "\r", ",", " ; ", " please ", " 2 "] {
      for line in words.flat_map(first => words.map(second => "{start}{first}{gap}{second}")) {
        var game = copy dealt
        (_, some(unknown)) = game.say(line).cut_text("no box for \"") else continue
        expect not words.has(unknown.cut('"').0)
      }
    }
  }
}
