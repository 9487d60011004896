// Take the Next Exit: reads a line, and prints what follows from it.
import cli
import io
import ./lessons { lessons }
import ./page { Page }
import ./session { Session }

// A board game about leaving a roundabout. Type 'help' once it has started.
data Options {
  lesson: Int = 1,  // the lesson to start with
} where 1 <= lesson <= lessons.size, "there's no lesson with that number"

Options is cli.Cli { lesson as "LESSON" }

fn print(output: Page) {
  for line in output.lines { Console.print(line) }
}

fn main() -> u8 {
  options = cli.read<Options>("next-exit") catch e { return cli.report(e) }
  var game = Session.new(options.lesson - 1), input = io.stdin()
  print(game.greet())
  while not game.has_quit {
    read = input.read_line() catch e { return io.report(1, "next-exit: {e}") }
    line = read else break
    print(game.respond(line.utf8_lossy()))
  }

  0
}
