// The Voice Next Door: reads a command from each line, and prints the game's answer.
import cli
import io
import unicode/wrapping
import ./game { Game }

const line_width = 76.0

// A dungeon escape, with hints from the prisoner next door. Type HELP once it starts.
data Options {}

Options is cli.Cli

// Line breaks in a paragraph count as spaces, except before a list item, which starts with "- ".
fn lay_out(paragraph: Str) -> List<Text> {
  var lines = List<Text>()
  for at, part in paragraph.split_text("\n- ").list() {
    text = (if at == 0 { "" } else { "- " }) + part.replace("\n", " ")
    lines += wrapping.at_spaces(text, line_width, word => F64(word.char_count()))
  }

  lines
}

fn show(paragraphs: [Text]) {
  for paragraph in paragraphs {
    for line in lay_out(paragraph) { Console.print(line) }
    Console.print("")
  }
}

fn play() {
  var game = Game(), input = io.stdin()
  is_interactive = Terminal.is_terminal(:input) and Terminal.is_terminal(:output)
  show(game.opening())
  while not game.is_over() {
    if is_interactive { io.write_stdout("> ") }
    line = input.read_line() else return
    if not line.trim().is_empty() { show(game.respond(line.utf8_lossy())) }
  }
}

fn main() -> u8 {
  _ = cli.read<Options>("voice") catch e { return cli.report(e) }
  play() catch e { return io.report(1, "voice: {e}") }
  0
}
