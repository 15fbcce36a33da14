import cli
import io
import ./page { Page }
import ./session { Session }

// Plays a family saga, in which every child grows up with the lessons of your choices.
data Options {
  seed: Int?,  // meet the same family, with the same luck, as in an earlier game
}

Options is cli.Cli { seed as "--seed N" }

fn show(page: Page) {
  for line in page.lines { Console.print(line) }
}

fn play(seed: Int) {
  var session = Session(seed), input = io.stdin()
  show(session.open())
  while not session.is_over() {
    show(
      if input.read_line() is some(line) {
        session.reply(line.utf8_lossy())
      } else {
        session.reply("quit")
      }
    )
  }
}

fn main() -> u8 {
  options = cli.read<Options>("shoes") catch e { return cli.report(e) }
  play(options.seed else Random.below(1_000_000)) catch e { return io.report(1, "shoes: {e}") }
  0
}
