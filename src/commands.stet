// Sorts a typed line into a command to the game, or a line of moves.

pub type Command =
  | look
  | help
  | rules
  | think(Text)
  | ask
  | hint
  | solution
  | undo
  | retry
  | next
  | quit
  | play(Text)

pub fn parse(line: Str) -> Command {
  spec typed = line.trim().lower_ascii()

  // Nothing but these words starts a fresh form.
  claim (result is :retry) == (typed is "retry" | "restart")
  claim (result is :next) == (typed == "next")

  // These are never taken for moves.
  claim if typed.cut(' ').0 is "look" | "think" | "ask" | "help"
      or typed is "hint" | "rules" | "solution" {
    result is not :play(_)
  }

  // A line of several parts never goes to a command that would read only the first.
  claim if typed.has(',') or typed.has(';') { result is :think(_) | :play(_) }

  text = line.trim().lower_ascii()
  (verb, rest) = text.cut(' ')
  if verb == "think" { return :think(rest else "") }
  if verb is "ask" | "talk" { return :ask }
  if verb is "" | "look" | "l" | "map" | "inventory" { return :look }
  if verb is "help" | "?" { return :help }
  match text {
    "rules" => :rules
    "hint" => :hint
    "solution" => :solution
    "undo" | "erase" => :undo
    "retry" | "restart" => :retry
    "next" => :next
    "quit" | "exit" => :quit
    else => :play(text)
  }
}
