import random
import ./answers {
  deep_pockets, denial, no_good, one_at_a_time, only_scenery, unwound, which_way, wrong_liquid,
  youll_find,
}
import ./grammar { read_sentence }
import ./reachable { every_move }
import ./walkthroughs { by_drain, by_gate, by_window, to_belfry, to_kitchen, to_wine }
import ./words { words_of }

// A game that's played by a test. The files of tests on each subject share it.
pub type Playtest { game: Game }

pub fn Playtest.new() -> Playtest { Playtest { game: Game() } }
pub fn Playtest.escape(self) -> Escape { @game.escape }
pub fn Playtest.discovered(self) -> Set<Thing> { @game.discovered }
pub fn Playtest.opening(self) -> List<Text> { @game.opening() }
pub fn Playtest.is_over(self) -> Bool { @game.is_over() }

// Types commands that are separated by commas, and returns the last answer as one line.
pub fn Playtest.say(edit self, commands: Str) -> ignorable Text {
  var answer = ""
  for command in commands.split(',') {
    answer = @game.respond(command).join(" ").replace("\n", " ")
  }

  answer
}

pub fn typed(moves: [Move]) -> Text { moves.map(move => command_for(move)).join(",") }

test "each way out has its own ending" {
  (moves, ending) = each((by_window, "wet grass"), (by_gate, "dancing"), (by_drain, "ducks"))
  var game = Playtest()
  answer = game.say(typed(moves))
  expect answer.contains(ending) and answer.contains("opened her door") and game.is_over()
}

test "opening Maud's door changes the ending" {
  var game = Playtest()
  game.say(typed(by_drain[..by_drain.size - 1]))
  expect game.say("w, unlock black door, e, d").contains("somebody taps on your wall")
}

test "looking, asking and being refused or misunderstood leave the escape alone" {
  var game = Playtest()
  game.say(each("take cup, search straw", "take cup, search straw, eat bean, search bench"))
  before = game.escape()
  for line in "look,x cup,i,help,no,hint,hint,hint,dance,take moon,open door,e,fill cup".split(
    ','
  ) {
    game.say(line)
    expect (line, game.escape() == before) == (line, true)
  }
}

// Asks until she gives a command, and types it.
pub fn Playtest.obey(edit self) {
  for _ in 0..3 {
    if @say("hint").cut_text("(Type: ") is (_, some(command)) {
      @say(command.trim_suffix(")"))
      return
    }
  }

  panic("her third hint is an instruction")
}

// Mostly tries a move at random, but follows her often enough to get deep into the dungeon.
pub fn Playtest.wander(edit self, edit rng: random.Rng) -> ignorable Text {
  if @escape().any_way is :lost(_) and rng.below(4) == 0 { return @say("rewind") }
  if @escape().next_step() is some(step) and rng.below(4) == 0 { return @say(command_for(step)) }
  may_be_refused = rng.below(3) == 0
  choices = every_move().filter(move => may_be_refused or @escape().world.allows(move))
  move = rng.choice(choices) else return @say("rewind")
  @say(command_for(move))
}

test "S is short for south, as HELP says" {
  var game = Playtest()
  expect game.say(each("s", "go s", "S please")) == "You can't go that way."
}

test "every command that HELP gives in capitals is understood" {
  in_capitals = help.words().filter(word => word == word.upper_ascii()).flat_map(words_of)
  commands = in_capitals
    .filter(word => word is not "cup" | "with" | "on")
    .map(word => if word == "free" { "free maud" } else { word })
  expect commands.size > 25
  expect commands.filter(word => read_sentence(word) is none) == []
}

test "going back west is a walk, whether or not the escape is ruined" {
  var game = Playtest()
  game.say("search bench, pick lock, search straw, {each("look", "eat bean")}, e")
  was_ruined = game.escape().any_way is :lost(_)
  expect game.say(each("go back west", "go back to the cell")).starts_with("CELL.")
  expect (game.escape().any_way is :lost(_)) == was_ruined
}

test "the guard's coat and the great gate are there, as the room says" {
  var game = Playtest()
  room = game.say(typed(to_kitchen) + ", e")
  expect room.contains("the great gate") and room.contains("guard's coat")
  expect game.say("search the guard's coat").contains("an iron key")
  expect game.say("open the great gate").contains("The gate won't budge")
}

test "a command can follow USE THE NAIL TO, TRY TO or I WANT TO" {
  var picking = Playtest(), gardening = Playtest()
  expect picking.say("search bench, try to open the door")
    == "The cell door won't budge. You'll have to open it with something."
  expect picking.say("use the nail to open the door").starts_with("You pick the lock of the cell")
  expect picking.say("east").starts_with("PASSAGE.")
  expect gardening.say("try to take the cup") == "You take the tin cup."
  expect gardening.say("I want to search the straw").starts_with("Deep in the straw")
  expect gardening.say("plant bean, use the cup to water the bean")
    .starts_with("You empty the cup over the plant.")
}

test "two commands on a line are asked for one at a time" {
  var game = Playtest()
  line = each("take cup and search straw", "take the bean then the cup")
  expect game.say(line) == one_at_a_time
  expect game == Playtest()
  expect game.say("i") == "You're carrying nothing."
}

test "saying that you're stuck gets a hint, and only I by itself gets the inventory" {
  var game = Playtest()
  expect game.say("I need a hint").contains("I wouldn't leave the tin cup behind")
  expect game.say("I'm stuck").contains("You need the tin cup from the cell.")
  expect game.say("I am stuck.").ends_with("(Type: TAKE THE TIN CUP)")
  expect game.say("I want a hint").ends_with("(Type: TAKE THE TIN CUP)")
  expect game.say(each("I give up", "I need water")).starts_with("That's not a command I know.")
  expect game.say("i") == "You're carrying nothing."
}

test "decoration is only scenery in its own room, and isn't seen from any other" {
  var game = Playtest()
  expect game.say("examine the flagstone") == only_scenery
  expect game.say("examine the {each("ashes", "bean", "unicorn")}") == denial
  expect game == Playtest()
  expect game.say("take cup, search straw, plant bean, water bean, up").contains("in the ashes")
  expect game.say("examine the ashes") == only_scenery
  expect game.say("take the poker from the ashes") == "You take the poker."
  expect game.say("take ashes") == only_scenery
  expect game.say("examine the flagstone") == denial
}

test "N turns down her offer of a rewind, and is north at other times" {
  (declined, no_route) = (
    "\"Look around, then,\" says Maud. \"You can REWIND whenever you like.\"",
    "You can't go that way.",
  )
  var game = Playtest()
  expect game.say("search straw, eat bean, n") == declined
  expect game.say("n") == no_route
  expect game.say("hint, north") == no_route
  expect game.say("hint, n") == declined
  expect game.say("y").starts_with("Maud hums a tune backward")
  expect game.say("n") == no_route
}

test "N turns down her offer of a hint" {
  var game = Playtest()
  expect game.say("open door, n") == "You can't go that way."
  expect game.say("open door, n") == "\"As you like,\" says Maud."
  expect game.say("n") == "You can't go that way."
}

// This goes by the printed text, and not by the game's own record of what she asked.
test "in any game, N is NO just after a question and north otherwise" (seed: u64, turns: u8) {
  set_time_limit(120s)
  questions = ["Shall we go back to the moment before?", "Would you like a HINT?"]
  asides = ["hint", "look", "help", "dance", "take moon", "open door", "n", "no", "y", "north"]
  var game = Playtest(), rng = random.new(seed), answer = game.opening().join(" ")
  for _ in 0..turns {
    if game.is_over() { return }
    meaning = if questions.any(question => answer.contains(question)) { "no" } else { "north" }
    for line in ["n", "N, thanks."] { expect game.would_say(line) == game.would_say(meaning) }
    for line in ["north", "go n"] { expect game.would_say(line) == "You can't go that way." }
    answer = if rng.below(2) == 0 {
      game.say(asides[rng.below(asides.size)])
    } else {
      game.wander(edit rng)
    }
  }
}

pub fn Playtest.would_say(self, line: Str) -> Text {
  var game = copy @game
  game.respond(line).join(" ")
}

test "the wine is all gone once the bottle's emptied, even if it's then filled with water" {
  var game = Playtest()
  game.say("search bench, pick the lock, east, up, west, search cupboard, empty the bottle")
  expect game.say("drink the wine") == "The wine is all gone."
  expect game.say("east, down, east, fill the bottle") == "You fill the bottle from the pool."
  before = game
  expect game.say(each("drink the wine", "pour the wine")) == "The wine is all gone."
  expect game == before
  expect game.say("examine the wine bottle") == "A stout green bottle, full of water."
}

test "the player can drink from the pool, and keeps the water in the cup" {
  var game = Playtest()
  game.say("take cup, search bench, pick the lock, east, east")
  before = game
  expect game.say("drink from the pool") == "You drink from your hands. It's very cold."
  expect game == before
  expect game.say("i") == "You're carrying: - the tin cup, full of water"
  expect game.say("look at the cracks") == only_scenery
  expect game.say("west, drink from the pool") == youll_find("the pool in the cistern")
}

test "whatever is carried, any drink from the pool is from the hands, and changes nothing" {
  // The player passes the pool with no vessel, or with each state of the cup and the bottle.
  cup = each("look", "take cup", "take cup, drink cup")
  bottle = each("look", "search cupboard", "search cupboard, drink wine")
  refill = each("look", "fill bottle")
  var game = Playtest()
  game.say("{cup}, search bench, pick lock, e, u, w, {bottle}, e, d, e, {refill}")
  before = game
  for verb in ["drink", "sip", "try to drink"] {
    for source in ["pool", "from the pool", "water from the cistern", "the pool of clear water"] {
      line = "{verb} {source}"
      expect (line, game.say(line)) == (line, "You drink from your hands. It's very cold.")
      expect game == before
    }
  }
}

test "asking for the liquid that the bottle doesn't hold changes nothing" {
  var game = Playtest()
  game.say(typed(to_kitchen) + ", search the cupboard")
  before = game
  line = each(
    "drink water from the bottle",
    "pour water from the bottle on the plant",
    "use the bottle to drink water",
  )
  expect game.say(line) == wrong_liquid and game == before
  expect game.say("drink the wine from the bottle").starts_with("You drink the bottle dry")
  expect game.say("e, d, e, fill the bottle, drink the wine from the bottle") == wrong_liquid
  expect game.say("drink the wine") == "The wine is all gone."
  expect game.say("drink from the wine bottle").starts_with("You drink the bottle dry")
}

test "the player can pry the chest open with the poker" {
  var game = Playtest()
  game.say(typed(to_kitchen) + ", take the poker, east")
  line = each("pry the chest open with the poker", "use the poker to pry the chest open")
  expect game.say(line).starts_with("You pry the chest open.")
}

// The player has the iron key, and is one step from the way out.
pub fn at_the_drain() -> Playtest {
  var game = Playtest()
  game.say(typed(by_drain[..by_drain.size - 1]))
  game
}

// The line gets the answer and changes nothing, not even what she has heard the player try.
pub fn Playtest.expect_refusal(self, line: Str, answer: Str) {
  var game = copy self
  expect (line, game.say(line)) == (line, answer)
  expect game == Playtest { game: Game { ..@game, offer: none } }
}

test "mentioning the rope or the window doesn't end the game" {
  var game = Playtest()
  expect game.say("{typed(to_belfry)}, climb down the beanstalk with the rope")
    .starts_with("CHAPEL.")
  game.say("up, tie rope")
  game.expect_refusal("go down the beanstalk and leave the rope", one_at_a_time)
  for line in ["go to the window", "go away from the window", "leave the rope"] {
    game.expect_refusal(line, which_way)
  }

  for line in ["climb down the beanstalk with the rope", "go down to get the rope"] {
    expect game.would_say(line).starts_with("CHAPEL.")
  }

  for line in ["climb down the rope", "climb out of the window"] {
    expect game.would_say(line).ends_with("*** You have escaped. ***")
  }
}

test "neither of two walks on a line is made" {
  var game = Playtest()
  game.say(typed(to_wine))
  game.expect_refusal(
    each("go through the arch and then down", "go east and then up"),
    one_at_a_time,
  )
}

test "putting something down doesn't spend it" {
  var game = Playtest()
  game.say("search bench")
  game.expect_refusal("put the nail on the door", deep_pockets)
  expect game.would_say("put the nail in the lock").starts_with("You pick the lock")
  game.say("take cup, search straw, plant bean")
  for line in ["put the cup on the ground", "put the cup in the soil"] {
    game.expect_refusal(line, deep_pockets)
  }

  expect game.say("put some water on the plant").starts_with("You empty the cup")
  game.say("up, search cupboard, take poker, down")
  for rest in ["bottle on the ground", "wine on the ground", "bottle on the beanstalk"] {
    game.expect_refusal("put the {rest}", deep_pockets)
  }

  expect game.would_say("put some wine on the plant").starts_with("You empty the bottle")
  game.say("up, east")
  for rest in ["poker on the chest", "nail on the chest", "poker in the chest"] {
    game.expect_refusal("put the {rest}", deep_pockets)
  }

  expect game.say("use the poker on the chest").starts_with("You pry the chest open.")
  expect game.say("down, east, put the cup in the pool") == "You fill the cup from the pool."
}

test "pouring into the wine bottle doesn't pour the wine out" {
  var game = Playtest()
  game.say("{typed(to_wine)}, {each("look", "east")}")
  for rest in [
    "some into the wine bottle",
    "some in the wine bottle",
    "into the wine bottle",
    "into the wine",
  ] {
    game.expect_refusal("pour {rest}", no_good)
  }

  expect game.say("west, pour the wine bottle on the plant").starts_with("You empty the bottle")
}

test "going back one floor is a walk, even when there's a move to take back" {
  var game = Playtest()
  game.say("{typed(to_belfry)}, free Maud, no, tie rope")
  game.expect_refusal(each("go back one floor", "go back one room"), which_way)
  expect game.say("go back one step down").starts_with("CHAPEL.")
  expect game.say("go back to when I was in the kitchen")
    .starts_with("{unwound}water the plant with the bottle.")
}

test "the nail and the poker aren't spent by a player who says to use their back" {
  var game = Playtest()
  game.say("search bench")
  game.expect_refusal("pick the lock with my back", denial)
  game.say("{typed(to_wine)}, take poker, east")
  game.expect_refusal("pry the chest with my back", denial)
  expect game.say("force the chest").starts_with("You pry the chest open.")
}

// Types each line in turn, and expects its whole answer.
pub fn Playtest.expect_answers(edit self, script: [(Str, Str)]) {
  for (line, answer) in script { expect (line, @say(line)) == (line, answer) }
}

test "a line that can't be carried out says what's wrong with it" {
  var game = Playtest()
  game.expect_answers([
    ("  TAKE ALL!  ", "You take the tin cup."),
    ("take all", "There's nothing lying about to take."),
    ("open", "Type the whole command, and say what you want to open."),
    ("take it", "Use the thing's name in place of IT."),
    ("take the bench", "You don't need the bench, but you can SEARCH it."),
    ("drop the cup", deep_pockets),
    ("use the cup", "Say what to use it on: USE THE TIN CUP ON ..."),
    ("chop the bench", "You have nothing to do that with."),
    ("go", which_way),
    ("xyzzy", "That's not a command I know. Type HELP for a list, or HINT to ask Maud."),
    ("quit", "\"Another night, then,\" says Maud."),
  ])
  expect game.is_over()
}

test "GO TO THE GATE goes through once it's open, but turning from it doesn't" {
  var game = Playtest()
  game.say(typed(by_gate[..by_gate.size - 3]))
  game.expect_answers([
    ("open gate", "The key fits, but the lock is too rusty to turn."),
    ("oil gate", "You work all of the oil into the gate's lock, and the rust runs out."),
    ("open gate", "The brass key turns, and the gate opens."),
    ("run from the gate", which_way),
    ("leave the gate", which_way),
    ("go east to the kitchen", which_way),
  ])
  expect game.say("go to the gate").starts_with("You stroll out of the great gate")
}

test "GO TO THE TRAPDOOR goes through once it's open, but a walk elsewhere doesn't" {
  var game = at_the_drain()
  for line in ["go down to the passage", "go where I'd be safe", "go back out of the room"] {
    game.expect_refusal(line, which_way)
  }

  expect game.say("go to the trapdoor").starts_with("The drain swallows you")
}

test "going down WITH the rope leads to the chapel, and USING it leads outside" {
  var game = Playtest()
  game.say(typed(by_window[..by_window.size - 4]))
  game.expect_answers([
    ("east", "The beanstalk has plugged the arch."),
    ("water the plant", "There are no floors left for it to break."),
    ("up, up, west", "It's fifty feet down. You'd need something to climb."),
  ])
  expect game.say("tie rope, go down with the rope").starts_with("CHAPEL.")
  expect game.say("up, use the rope to go down").starts_with("You go down the rope")
}

test "the nail and the wine are kept by a line that doesn't make them its tool" {
  var game = Playtest()
  game.say("search bench")
  game.expect_refusal("pick the lock with", denial)
  game.say(typed(to_wine))
  game.expect_refusal("water the bean in the bottle", no_good)
  game.say("east")
  game.expect_refusal("open the chest for the nail", no_good)
  expect game.say("inventory")
    == "You're carrying: - the tin cup, empty - the bottle, full of wine - the nail"
  expect game.say("open the chest using the nail").starts_with("You pick the lock of the chest.")
}
