// One sitting at the game: takes a line that the player typed, and returns the lines to print.
import unicode/wrapping
import ./day
import ./levels { Level }
import ./manual
import ./map
import ./orders { Mistake }
import ./puzzle { Puzzle }
import ./story
import ./warren { Refusal, Warren }

const page_width = 79.0

type Command = look | help | rules | retry | next | quit | play(Text)

pub type Session {
  seed: Int,
  level: Level,
  puzzle: Puzzle,
  warren: Warren,
  pub readonly is_over: Bool = false,
}

pub fn Session.new(seed: Int, level: Level) -> Session {
  dealt = puzzle.generate(seed, level)
  Session { seed, level, warren: dealt.start, puzzle: dealt }
}

pub fn Session.opening(self) -> List<Text> { page(manual.opening) + [""] + @arrival() }

pub fn Session.respond(edit self, line: Str) -> List<Text> {
  @obey(parse_command(line)) catch e {
    reason = match e {
      Mistake(mistake) => story.mistake(mistake)
      Refusal(refusal) => story.refusal(@puzzle.sites, refusal)
    }

    paragraph("{reason} (No time has passed.)")
  }
}

fn parse_command(line: Str) -> Command {
  text = line.trim().lower_ascii()
  match text {
    "" | "look" | "l" | "map" => :look
    "help" | "?" => :help
    "rules" => :rules
    "retry" | "restart" => :retry
    "next" => :next
    "quit" | "exit" => :quit
    else => :play(text)
  }
}

fn Session.obey(edit self, command: Command) -> List<Text> {
  match command {
    :look => @map()
    :help => page(manual.commands)
    :rules => page(manual.rules) + [""] + page(map.legend).map(line => "  {line}")
    :play(text) => @play(text)
    :retry => {
      @warren = @puzzle.start
      paragraph("You come back on a day exactly like this one, with a fresh form.")
        + [""]
        + @arrival()
    }
    :next => @descend()
    :quit => {
      @is_over = true
      paragraph("You cap the pen. To come back here: --seed {@seed} --level {@level.number()}")
    }
  }
}

fn Session.map(self) -> List<Text> { map.draw(@puzzle.sites, @warren) }

fn Session.arrival(self) -> List<Text> {
  ["Level {@level.number()} of {Level.all.size}: {@level.title} (seed {@seed})", ""]
    + paragraph(manual.briefing(@level))
    + [""]
    + paragraph(story.first_visit(@puzzle.sites, @warren, @warren.here))
    + [""]
    + @map()
}

fn Session.has_won(self) -> Bool { @warren.is_dusk() and @warren.passes_audit() }

fn Session.play(edit self, text: Str) -> List<Text> {
  line = orders.parse(text, @puzzle.sites)
  if @warren.is_dusk() { return @way_onward() }

  played = day.play(@warren, @puzzle.sites, line)
  @warren = played.warren
  events = played.events.flat_map(paragraph) + [""]
  if @warren.is_dusk() { return events + @audit() + [""] + @way_onward() }
  events + @map() + advice(@warren)
}

fn advice(warren: Warren) -> List<Text> {
  if warren.lost_cause() is some(cause) {
    return paragraph("{story.lost_cause(cause)} You may RETRY, or face the AUDIT.")
  }

  var dusk = copy warren
  dusk.wait_for_dusk()
  if dusk.passes_audit() { paragraph("Touch nothing, and you'll pass. Type AUDIT.") } else { [] }
}

fn Session.audit(self) -> List<Text> {
  paragraph("Dusk. The Auditor descends, wiping each foot twice.")
    + [""]
    + story.audit_table(@puzzle.sites, @warren)
    + [""]
    + paragraph(story.verdict(@warren))
}

fn Session.way_onward(self) -> List<Text> {
  paragraph(
    if not @has_won() {
      "The day is over. Type RETRY for a fresh form."
    } else if @level.deeper() is none {
      "The day is yours. Type NEXT to hand in the census."
    } else {
      "The day is yours. Type NEXT to go deeper."
    }
  )
}

fn Session.descend(edit self) -> List<Text> {
  if not @has_won() {
    return paragraph("The stairs are closed until this warren passes its audit.")
  }

  deeper = @level.deeper() else {
    @is_over = true
    return paragraph(manual.ending)
  }

  self = Session.new(@seed, deeper)
  @arrival()
}

fn paragraph(text: Str) -> List<Text> {
  wrapping.at_spaces(text, page_width, word => F64(word.char_count()))
}

fn page(text: Str) -> List<Text> { text.lines().map(line => Text(line)) }
