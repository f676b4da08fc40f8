// Sorts a typed line into a command to the game, or a line of moves.

pub type Command =
  | look
  | help
  | rules
  | think(Text)
  | ask
  | hint
  | solution
  | undo
  | retry
  | next
  | quit
  | play(Text)

pub fn parse(line: Str) -> Command {
  text = line.trim().lower_ascii()
  (verb, rest) = text.cut(' ')
  if verb == "think" { return :think(rest else "") }
  if verb is "ask" | "talk" { return :ask }
  if verb is "" | "look" | "l" | "map" | "inventory" { return :look }
  if verb is "help" | "?" { return :help }
  match text {
    "rules" => :rules
    "hint" => :hint
    "solution" => :solution
    "undo" | "erase" => :undo
    "retry" | "restart" => :retry
    "next" => :next
    "quit" | "exit" => :quit
    else => :play(text)
  }
}
