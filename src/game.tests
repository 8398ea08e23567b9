import ./walkthroughs { by_drain, by_gate, by_window }

// Types commands that are separated by commas, and returns the last answer as one line.
fn Game.say(edit self, commands: Str) -> ignorable Text {
  var answer = ""
  for command in commands.split(',') { answer = @respond(command).join(" ").replace("\n", " ") }
  answer
}

fn typed(moves: [Move]) -> Text { moves.map(move => command_for(move)).join(",") }

test "each way out has its own ending" {
  (moves, ending) = each((by_window, "wet grass"), (by_gate, "dancing"), (by_drain, "ducks"))
  var game = Game()
  answer = game.say(typed(moves))
  expect answer.contains(ending) and answer.contains("opened her door") and game.is_over()
}

test "opening Maud's door changes the ending" {
  var game = Game()
  game.say(typed(by_drain[..by_drain.size - 1]))
  expect game.say("w, unlock black door, e, d").contains("somebody taps on your wall")
}

test "she names a ruinous move at once, and her offer stands while the player carries on" {
  var game = Game()
  game.say("search straw")
  before = game.escape.world
  blame = "until you chose to eat the bean, in the cell."
  expect game.say("eat bean").contains(blame)
  expect game.say("no, search bench, pick lock, e, hint").contains(blame)
  expect game.say(each("yes", "rewind")).contains("You were just about to eat the bean.")
  expect game.escape.world == before
}

test "there's nothing to rewind while there's a way out" {
  var game = Game()
  expect game.say("take cup, drink water, undo").contains("You can still get out")
  expect game.escape.world.liquid(:cup) is none
}
