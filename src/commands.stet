// Sorts a typed line into a command to the game, or a line of moves.

pub type Command =
  | look
  | help
  | rules
  | think(Text)
  | ask
  | hint
  | solution
  | diary
  | undo
  | retry(turn: Size)  // 0 is dawn
  | unclear_retry
  | next
  | quit
  | play(Text)
  | crowded(word: Text, in_list: Bool)  // begins with a command that has to stand alone

// Punctuation ends a word, as a space does, but "hide-and-seek" is all one.
const word_breaks = ascii_set_where(c => not (c.is_letter() or c.is_digit() or c == '-'))

pub fn parse(line: Str) -> Command {
  spec typed = line.trim().lower_ascii().replace("\t", " ")

  // Nothing but these words starts a fresh form, and only a number chooses a turn after dawn.
  claim if typed is "retry" | "restart" { result == :retry(0) }
  claim if result is :retry(turn) {
    typed is "retry" | "restart"
      or (typed.cut(' ') is ("retry" | "restart", some(number))
        and number.trim().parse_size_clamped() == turn)
  }

  claim (result is :next) == (typed == "next")

  // These are never taken for moves.
  spec first = typed.cut(' ').0
  claim if first is "look" | "think" | "ask" | "help" | "hint" | "rules" | "solution" | "diary" {
    result is not :play(_)
  }

  // A line of several parts never goes to a command that would read only the first.
  claim if typed.has(',') or typed.has(';') { result is :think(_) | :play(_) | :crowded(_, true) }

  text = line.trim().lower_ascii().replace("\t", " ")
  (verb, rest) = text.cut(' ')
  if verb == "think" { return :think(rest else "") }
  command = standing_alone(verb) else return :play(text)
  if is_list(text) { return :crowded(verb, in_list: true) }
  if command is :retry(_) and rest is some(number) {
    // A number that's too large to hold is still a turn that the player hasn't got past.
    return :retry(number.trim().parse_size_clamped() else return :unclear_retry)
  }

  words = rest else return command
  can_ignore = command is :look | :help | :ask and not has_conjunction(words)
  if can_ignore { command } else { :crowded(verb, in_list: false) }
}

fn has_conjunction(text: Str) -> Bool {
  text.split_in(word_breaks).any(word => word is "then" | "and")
}

pub fn is_list(text: Str) -> Bool { text.has(',') or text.has(';') }

// The command that this word names, if it's one that needs a line of its own.
pub fn standing_alone(word: Str) -> Command? {
  match word {
    "" | "look" | "l" | "map" | "inventory" => :look
    "help" | "?" => :help
    "ask" | "talk" => :ask
    "rules" => :rules
    "hint" => :hint
    "solution" => :solution
    "diary" => :diary
    "undo" | "erase" => :undo
    "retry" | "restart" => :retry(0)
    "next" => :next
    "quit" | "exit" => :quit
    else => none
  }
}
