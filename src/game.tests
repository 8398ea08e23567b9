import random
import ./answers { deep_pockets, which_way }
import ./grammar { read_sentence }
import ./reachable { every_move }
import ./walkthroughs { by_drain, by_gate, by_window }
import ./words { words_of }

// A game that's played by a test. The files of tests on each subject share it.
pub type Playtest { game: Game }

pub fn Playtest.new() -> Playtest { Playtest { game: Game() } }
pub fn Playtest.escape(self) -> Escape { @game.escape }
pub fn Playtest.discovered(self) -> Set<Thing> { @game.discovered }
pub fn Playtest.opening(self) -> List<Text> { @game.opening() }
pub fn Playtest.is_over(self) -> Bool { @game.is_over() }

// Types commands that are separated by commas, and returns the last answer as one line.
pub fn Playtest.say(edit self, commands: Str) -> ignorable Text {
  var answer = ""
  for command in commands.split(',') {
    answer = @game.respond(command).join(" ").replace("\n", " ")
  }

  answer
}

pub fn Playtest.would_say(self, line: Str) -> Text {
  var game = copy @game
  game.respond(line).join(" ")
}

// The line gets the answer and changes nothing, not even what she has heard the player try.
pub fn Playtest.expect_refusal(self, line: Str, answer: Str) {
  var game = copy self
  expect (line, game.say(line)) == (line, answer)
  expect game == Playtest { game: Game { ..@game, offer: none } }
}

// Types each line in turn, and expects its whole answer.
pub fn Playtest.expect_answers(edit self, script: [(Str, Str)]) {
  for (line, answer) in script { expect (line, @say(line)) == (line, answer) }
}

// Asks until she gives a command, and types it.
pub fn Playtest.obey(edit self) {
  for _ in 0..3 {
    if @say("hint").cut_text("(Type: ") is (_, some(command)) {
      @say(command.trim_suffix(")"))
      return
    }
  }

  panic("her third hint is an instruction")
}

// Mostly tries a move at random, but follows her often enough to get deep into the dungeon.
pub fn Playtest.wander(edit self, edit rng: random.Rng) -> ignorable Text {
  if @escape().any_way is :lost(_) and rng.below(4) == 0 { return @say("rewind") }
  if @escape().next_step() is some(step) and rng.below(4) == 0 { return @say(command_for(step)) }
  may_be_refused = rng.below(3) == 0
  choices = every_move().filter(move => may_be_refused or @escape().world.allows(move))
  move = rng.choice(choices) else return @say("rewind")
  @say(command_for(move))
}

pub fn typed(moves: [Move]) -> Text { moves.map(move => command_for(move)).join(",") }

// The player has the iron key, and is one step from the way out.
pub fn at_the_drain() -> Playtest {
  var game = Playtest()
  game.say(typed(by_drain[..by_drain.size - 1]))
  game
}

// ---- Endings ----

test "each way out has its own ending" {
  (moves, ending) = each((by_window, "wet grass"), (by_gate, "dancing"), (by_drain, "ducks"))
  var game = Playtest()
  answer = game.say(typed(moves))
  expect answer.contains(ending) and answer.contains("opened her door") and game.is_over()
}

test "opening Maud's door changes the ending" {
  var game = Playtest()
  game.say(typed(by_drain[..by_drain.size - 1]))
  expect game.say("w, unlock black door, e, d").contains("somebody taps on your wall")
}

// ---- Lines that make no move ----

test "looking, asking and being refused or misunderstood leave the escape alone" {
  var game = Playtest()
  game.say(each("take cup, search straw", "take cup, search straw, eat bean, search bench"))
  before = game.escape()
  for line in "look,x cup,i,help,no,hint,hint,hint,dance,take moon,open door,e,fill cup".split(
    ','
  ) {
    game.say(line)
    expect (line, game.escape() == before) == (line, true)
  }
}

test "a line that can't be carried out says what's wrong with it" {
  var game = Playtest()
  game.expect_answers([
    ("  TAKE ALL!  ", "You take the tin cup."),
    ("take all", "There's nothing lying about to take."),
    ("open", "Type the whole command, and say what you want to open."),
    ("take it", "Use the thing's name in place of IT."),
    ("take the bench", "You don't need the bench, but you can SEARCH it."),
    ("drop the cup", deep_pockets),
    ("use the cup", "Say what to use it on: USE THE TIN CUP ON ..."),
    ("chop the bench", "You have nothing to do that with."),
    ("go", which_way),
    ("xyzzy", "That's not a command I know. Type HELP for a list, or HINT to ask Maud."),
    ("quit", "\"Another night, then,\" says Maud."),
  ])
  expect game.is_over()
}

test "every command that HELP gives in capitals is understood" {
  in_capitals = help.words().filter(word => word == word.upper_ascii()).flat_map(words_of)
  commands = in_capitals
    .filter(word => word is not "cup" | "with" | "on")
    .map(word => if word == "free" { "free maud" } else { word })
  expect commands.size > 25
  expect commands.filter(word => read_sentence(word) is none) == []
}

// ---- Answering her questions ----

test "N turns down her offer of a rewind, and is north at other times" {
  (declined, no_route) = (
    "\"Look around, then,\" says Maud. \"You can REWIND whenever you like.\"",
    "You can't go that way.",
  )
  var game = Playtest()
  expect game.say("search straw, eat bean, n") == declined
  expect game.say("n") == no_route
  expect game.say("hint, north") == no_route
  expect game.say("hint, n") == declined
  expect game.say("y").starts_with("Maud hums a tune backward")
  expect game.say("n") == no_route
}

test "N turns down her offer of a hint" {
  var game = Playtest()
  expect game.say("open door, n") == "You can't go that way."
  expect game.say("open door, n") == "\"As you like,\" says Maud."
  expect game.say("n") == "You can't go that way."
}

// This goes by the printed text, and not by the game's own record of what she asked.
test "in any game, N is NO just after a question and north otherwise" (seed: u64, turns: u8) {
  set_time_limit(120s)
  questions = ["Shall we go back to the moment before?", "Would you like a HINT?"]
  asides = ["hint", "look", "help", "dance", "take moon", "open door", "n", "no", "y", "north"]
  var game = Playtest(), rng = random.new(seed), answer = game.opening().join(" ")
  for _ in 0..turns {
    if game.is_over() { return }
    meaning = if questions.any(question => answer.contains(question)) { "no" } else { "north" }
    for line in ["n", "N, thanks."] { expect game.would_say(line) == game.would_say(meaning) }
    for line in ["north", "go n"] { expect game.would_say(line) == "You can't go that way." }
    answer = if rng.below(2) == 0 {
      game.say(asides[rng.below(asides.size)])
    } else {
      game.wander(edit rng)
    }
  }
}
