// One sitting at the game: takes a line that the player typed, and returns the lines to print.
// It chooses what to say, and the words are in story.stet and manual.stet.
part session/pages, session/moves, session/hinting, session/going_back, session/leaving

import unicode/wrapping
import ./commands { Command, Mistake }
import ./day
import ./diary { Entry, records }
import ./hints { passes_untouched }
import ./levels { Level }
import ./manual
import ./map
import ./orders { Order, SolidEarth }
import ./puzzle { Puzzle }
import ./residents
import ./spelling
import ./story
import ./warren { Action, Refusal, Warren, can_follow }

pub type Session {
  seed: Int,
  level: Level,
  puzzle: Puzzle,
  warren: Warren,
  entries: List<Entry> = [],  // the diary, which has one for each turn since dawn
  // The latest winning plan, as a move for each turn since dawn. Hints keep to it while it works,
  // since a fresh search might not find it again. Going back keeps it, except to dawn.
  plan: List<Action>,
  last_win: List<Action> = [],  // the moves of the last day that was approved on this level
  times_asked: Size = 0,
  pub readonly is_over: Bool = false,
}
  claim @puzzle.ends_perfectly()
  claim can_follow(@puzzle.start, @warren)
  claim @puzzle.start.turn == 0 and records(@entries, @puzzle.start, @warren)
  // A day that's won is remembered, until the next win or the next level.
  claim if @warren.is_approved() { @last_win == diary.moves(@entries) }
  claim every method {
    @last_win == old @last_win or @warren.is_approved() or @level != old @level
  }
  // The only way to another warren is one level down, after an audit that was passed at dusk.
  claim every method {
    (@level == old @level and @puzzle == old @puzzle)
      or ((old @warren).is_approved() and Int(@level) == Int(old @level) + 1)
  }

// In any sitting, no two turns on the form are digs.
pub proof fn has_one_dig_at_most(game: Session, first: Size, later: Size) {
  require first < later < game.entries.size
  claim not (game.entries[first].move is :dig(_) and game.entries[later].move is :dig(_))
}

pub fn Session.new(seed: Int, level: Level) -> Session {
  dealt = puzzle.generate(seed, level)
  Session { seed, level, warren: dealt.start, plan: dealt.solution, puzzle: dealt }
}

pub fn Session.respond(edit self, line: Str) -> List<Text> {
  spec command = some(commands.parse(line, old @puzzle.sites)) catch _ { none }

  // No line rewrites a figure or loses a rabbit, unless it starts a fresh form.
  claim if command is some(:retry(0)) {
    @warren == old @puzzle.start and @level == old @level
  } else if command is some(:retry(turn)) and turn < old @entries.size {
    @warren == (old @entries)[turn].before and @level == old @level
  } else if command is some(:next) and (old @warren).is_approved() and old @level != :bedrock {
    @warren == @puzzle.start and Int(@level) == Int(old @level) + 1
  } else {
    can_follow(old @warren, @warren) and @level == old @level
  }

  // Going back forgets just the later turns, and every figure that's left is as it was. No other
  // line on this level changes what the diary has already.
  claim if command is some(:retry(turn)) and turn < (old @warren).turn {
    @warren.turn == turn and @entries == (old @entries)[..turn] and can_follow(@warren, old @warren)
  } else if @level == old @level {
    @entries.size >= old @entries.size
      and @entries[..old @entries.size] == old @entries
      and diary.warren_at(@entries, (old @warren).turn, @warren) == old @warren
  }

  // Only a line of moves that's carried out whole takes any time.
  claim if command is not some(:retry(_) | :next)
      and day.after_line(old @warren, old @puzzle.sites, line) is none {
    @warren == old @warren
  }

  // A line does just what it did when the solution or the hint was checked.
  claim if day.after_line(old @warren, old @puzzle.sites, line) is some(after) { @warren == after }

  @obey(commands.parse(line, @puzzle.sites)) catch e {
    reason = match e {
      Mistake(mistake) => story.mistake(mistake)
      SolidEarth(earth) => story.solid_earth(earth.direction)
      TurnNotPassed(_) => story.turn_not_passed
      Refusal(refusal) => story.refusal(@puzzle.sites, refusal)
    }

    paragraph(story.no_time_passed(reason))
  }
}

fn Session.obey(edit self, command: Command) -> List<Text> {
  spec was_approved = (old @warren).is_approved()

  // Looking, thinking and making mistakes cost no time, and change nothing in the warren.
  claim if fails or command is not (:play(_) | :retry(_) | :next) {
    identical(@warren, old @warren)
  }

  claim if command is not :next { @level == old @level and @puzzle == old @puzzle }
  claim if command is :retry(0) {
    succeeds and @warren == old @puzzle.start
  } else if command is :retry(turn) and turn < old @entries.size {
    succeeds
      and @warren == (old @entries)[turn].before
      and @entries == (old @entries)[..turn]
      and @plan == old @plan
  } else if command is :retry(_) {
    fails
  }

  claim if command is :next and was_approved and old @level != :bedrock {
    succeeds and @warren == @puzzle.start and Int(@level) == Int(old @level) + 1
  } else if command is :next {
    @warren == old @warren and @level == old @level
  }

  claim if command is :play(_) { can_follow(old @warren, @warren) }
  claim if fails or (command is not :retry(_) and @level == old @level) {
    @entries.size >= old @entries.size and @entries[..old @entries.size] == old @entries
  }

  // The game ends only when the player quits, or hands in the deepest level's approved form.
  claim if not old @is_over {
    @is_over == (command is :quit or (command is :next and was_approved and old @level == :bedrock))
  }

  claim if command is :solution { succeeds and result[1..] == @puzzle.solution_lines() }

  match command {
    :look => @map()
    :help => page(manual.commands)
    :rules => @rules()
    :think(typed) => @think(typed)
    :ask => {
      @times_asked += 1
      paragraph(residents.answer(@warren, @times_asked - 1))
    }
    :hint => @hint()
    :solution => [manual.solution_heading] + @puzzle.solution_lines()
    :diary => diary.page(@entries)
    :undo => paragraph(manual.undo)
    :play(typed) => @play(typed)
    :retry(turn) => @go_back(turn)
    :next => @descend()
    :quit => {
      @is_over = true
      @farewell()
    }
  }
}
