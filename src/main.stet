// Reads the player's lines and prints the session's replies, until either of them is done.
import cli
import io
import ./levels { Level }
import ./session { Session }

// A seed that's chosen for the player is kept short, so that it's easy to pass on.
const random_seeds = 100_000

type LevelNumber = Int where 1 <= it <= Level.all.size

// The Rabbit Census Is Final: make the warren match the paperwork.
data Options {
  seed: Int?,              // chooses the warrens, which are random without it
  level: LevelNumber = 1,  // the level to start on
}

Options is cli.Cli { seed as "--seed N", level as "--level N" }

fn print(lines: [Text]) {
  Console.print("")
  for line in lines { Console.print(line) }
  Console.print("")
}

fn main() -> u8 {
  options = cli.read<Options>("census") catch e { return cli.report(e) }
  var game = Session.new(options.seed else Random.below(random_seeds), Level.all[options.level - 1])
  print(game.opening())

  var input = io.stdin()
  while not game.is_over {
    typed = input.read_line() catch e { return io.report(1, "census: {e}") }
    line = typed else break
    print(game.respond(line.utf8_lossy()))
  }

  0
}
