import random
import ./answers {
  deep_pockets, denial, no_good, one_at_a_time, only_scenery, unwound, which_way, wrong_liquid,
  youll_find,
}
import ./dungeon { Direction }
import ./giveaways { given_away, names_for }
import ./grammar { read_sentence }
import ./hints { clue }
import ./planner { plan_escape }
import ./reachable { every_move, moves_to_escape, reachable_worlds }
import ./things { all_things }
import ./words { words_of }
import ./world { World }
import ./walkthroughs {
  by_drain, by_gate, by_window, fell_from_chapel, to_belfry, to_kitchen, to_last_watering, to_wine,
}

// A game that's played by a test. The files of tests on each subject share it.
pub type Playtest { game: Game }

pub fn Playtest.new() -> Playtest { Playtest { game: Game() } }
pub fn Playtest.escape(self) -> Escape { @game.escape }
pub fn Playtest.discovered(self) -> Set<Thing> { @game.discovered }
pub fn Playtest.opening(self) -> List<Text> { @game.opening() }
pub fn Playtest.is_over(self) -> Bool { @game.is_over() }

// Types commands that are separated by commas, and returns the last answer as one line.
pub fn Playtest.say(edit self, commands: Str) -> ignorable Text {
  var answer = ""
  for command in commands.split(',') {
    answer = @game.respond(command).join(" ").replace("\n", " ")
  }

  answer
}

pub fn typed(moves: [Move]) -> Text { moves.map(move => command_for(move)).join(",") }

test "each way out has its own ending" {
  (moves, ending) = each((by_window, "wet grass"), (by_gate, "dancing"), (by_drain, "ducks"))
  var game = Playtest()
  answer = game.say(typed(moves))
  expect answer.contains(ending) and answer.contains("opened her door") and game.is_over()
}

test "opening Maud's door changes the ending" {
  var game = Playtest()
  game.say(typed(by_drain[..by_drain.size - 1]))
  expect game.say("w, unlock black door, e, d").contains("somebody taps on your wall")
}

test "she names a ruinous move at once, and her offer stands while the player carries on" {
  var game = Playtest()
  game.say("search straw")
  before = game.escape().world
  blame = "until you chose to eat the bean, in the cell."
  expect game.say("eat bean").contains(blame)
  expect game.say("no, search bench, pick lock, e, hint").contains(blame)
  expect game.say(each("yes", "rewind")).contains("You were just about to eat the bean.")
  expect game.escape().world == before
}

test "looking, asking and being refused or misunderstood leave the escape alone" {
  var game = Playtest()
  game.say(each("take cup, search straw", "take cup, search straw, eat bean, search bench"))
  before = game.escape()
  for line in "look,x cup,i,help,no,hint,hint,hint,dance,take moon,open door,e,fill cup".split(
    ','
  ) {
    game.say(line)
    expect (line, game.escape() == before) == (line, true)
  }
}

test "there's nothing to rewind while there's a way out" {
  var game = Playtest()
  expect game.say("take cup, drink water, undo").contains("You can still get out")
  expect game.escape().world.liquid(:cup) is none
}

test "hints sharpen from a nudge to an instruction, and start again for the next step" {
  var game = Playtest()
  game.say("take cup")
  expect game.say("hint").contains("whisper to something in the straw")
  expect game.say("hint").contains("The bean that you need is hidden in the straw")
  expect game.say("hint").ends_with("(Type: SEARCH THE STRAW)")
  expect game.say("hint").ends_with("(Type: SEARCH THE STRAW)")
  expect game.say("search straw, hint").contains("it has ambitions")
}

test "hints go back to a nudge after a rewind, even if the next step is the same" {
  var game = Playtest()
  game.say("take cup, search straw")
  expect game.say("hint, hint, hint").ends_with("(Type: PLANT THE BEAN)")
  expect game.say("eat bean, {each("yes", "rewind")}, hint").contains("it has ambitions")
}

test "hints go back to a nudge when the next step changes and then changes back" {
  var game = Playtest()
  game.say("search bench, pick lock, search straw, plant bean, take cup")
  expect game.say("hint, hint, hint").ends_with("(Type: WATER THE PLANT WITH THE CUP)")
  expect game.say("drink water, e, e, fill cup, w, w, hint").contains("sounds thirsty")
}

test "she stays plain while the player walks to the goal" {
  var game = Playtest()
  game.say("search straw, plant bean, take cup, drink water, search bench, pick lock")
  game.say("e, take oil, w")
  expect game.say("h, h, h").contains("You're making for the cistern, so go east.")
  expect game.say("e, e, h").ends_with("(Type: FILL THE CUP)")
}

// The parser's tests try the second of these in every situation.
test "a command reads the same as it's printed and as the parser words it" {
  move = each(every_move())
  printed = prompt_for(move).trim_prefix("(Type: ").trim_suffix(")")
  expect read_sentence(printed) == read_sentence(command_for(move))
}

// Asks until she gives a command, and types it.
pub fn Playtest.obey(edit self) {
  for _ in 0..3 {
    if @say("hint").cut_text("(Type: ") is (_, some(command)) {
      @say(command.trim_suffix(")"))
      return
    }
  }

  panic("her third hint is an instruction")
}

// Mostly tries a move at random, but follows her often enough to get deep into the dungeon.
pub fn Playtest.wander(edit self, edit rng: random.Rng) -> ignorable Text {
  if @escape().any_way is :lost(_) and rng.below(4) == 0 { return @say("rewind") }
  if @escape().next_step() is some(step) and rng.below(4) == 0 { return @say(command_for(step)) }
  may_be_refused = rng.below(3) == 0
  choices = every_move().filter(move => may_be_refused or @escape().world.allows(move))
  move = rng.choice(choices) else return @say("rewind")
  @say(command_for(move))
}

test "after any wandering, typing her plainest hints leads out" (seed: u64, turns: u8) {
  set_time_limit(120s)
  var game = Playtest(), rng = random.new(seed)
  for _ in 0..turns {
    if not game.is_over() { game.wander(edit rng) }
  }

  if game.escape().any_way is :lost(_) { game.say("rewind") }
  steps = if game.escape().any_way is :hopeful(plan) {
    plan.size
  } else {
    panic("a rewind restores hope")
  }

  for _ in 0..steps { game.obey() }
  expect game.escape().world.is_escaped()
}

fn things_named(text: Str) -> List<Thing> {
  spaced = " {words_of(text).join(" ")} "
  all_things.filter(thing => spaced.contains(" {thing.title()} "))
}

// This goes by the printed text, and not by the game's own record of what's been discovered.
test "a first hint names only what the player has already read about" (seed: u64, turns: u8) {
  set_time_limit(120s)
  var game = Playtest(), rng = random.new(seed)
  var known = Set.of(things_named(game.opening().join(" ")))
  for _ in 0..turns {
    if game.is_over() { return }
    var asking = copy game
    expect things_named(asking.say("hint")).filter(thing => not known.has(thing)) == []
    known.extend(things_named(game.wander(edit rng)))
  }
}

// Unlike the test above, this one really asks her, so she remembers. It keeps its own count of her
// hints, and what she has said in them doesn't count as discovered.
test "in any game, hints sharpen in turn and a rewind undoes the move that she blamed" (
  seed: u64,
  turns: u8,
) {
  set_time_limit(300s)
  var game = Playtest(), rng = random.new(seed)
  var shown = Set.of(given_away(game.opening().join(" ")))
  var asked = 0, before_ruin: World? = none
  for _ in 0..turns {
    if game.is_over() { return }
    before = game.escape()
    if rng.below(2) == 0 {
      hint = game.say("hint")
      expect hint.contains("there's no way out") == (before_ruin is not none)
      :hopeful(plan) = before.any_way else continue
      asked += 1
      expect hint.contains(clue(next_goal(before.world, plan))) == (asked == 2)
      expect hint.ends_with("(Type: {command_for(plan[0]).upper_ascii()})") == (asked >= 3)
      if asked == 1 {
        expect (hint, given_away(hint).filter(thing => not shown.has(thing))) == (hint, [])
      }

      continue
    }

    answer = game.wander(edit rng)
    shown.extend(given_away(answer.cut_text("Maud says").0))
    if answer.contains("hums a tune backward") {
      expect game.escape().world == before_ruin.take()
      asked = 0
    } else if answer.contains("there's no way out") {
      expect before_ruin is none
      before_ruin = before.world
    } else if next_task(before) is some(task) {
      is_done = task is not :go(_)
        and before.world.allows(task)
        and game.escape().world == before.world.after(task)
      if is_done or next_task(game.escape()) != task { asked = 0 }
    }

    if game.escape().world != before.world {
      expect (plan_escape(game.escape().world) is none) == (before_ruin is not none)
    }
  }
}

fn next_task(escape: Escape) -> Move? {
  :hopeful(plan) = escape.any_way else return none
  plan.first_where(move => move is not :go(_)) else plan.last()
}

test "she remarks once on each thing that was tried, and says whether it matters" {
  var game = Playtest()
  game.say(typed(to_kitchen) + ", take poker, e, e, open chest with cup")
  expect game.say("hint").contains(
    "open the chest with the tin cup. That's the wrong tool. You're right that it matters."
  )
  expect game.say("hint").contains("I heard you rattling the gate. My plan doesn't need it.")
  expect not game.say("hint").contains("I heard")
}

test "she recognizes a good idea that came too early, unless it has since worked" {
  var early = Playtest(), solved = Playtest()
  expect not early.say("take cup, water soil, hint").contains("plant")  // There's no bean yet.
  expect early.say("search straw, hint").contains("the right idea at the wrong moment")
  solved.say("take cup, water soil, open door, search bench, pick lock, search straw, plant bean")
  expect not solved.say("water bean, hint").contains("I heard")
}

test "she offers a hint when the player repeats a failure" {
  var game = Playtest()
  expect not game.say("east").contains("Maud")
  expect game.say("east").contains("Would you like a HINT?")
  expect game.say("yes").contains("I heard you rattling the cell door.")
}

test "she warns against a move that was taken back, while it could be made again" {
  var game = Playtest()
  expect game.say("search straw, eat bean, yes, hint").contains("if you eat the bean now")
  expect not game.say("plant bean, take cup, hint").contains("eat the bean")
}

test "she remarks on an unexpected solution, and plans from there" {
  var game = Playtest()
  expect not game.say("search bench").contains("Maud")
  answer = game.say("pick lock")
  expect answer.contains("The nail, on the cell door! I hadn't planned on that.")
  expect game.say("e, take oil, w, {typed(to_kitchen)}, e, oil gate").contains("the rust runs out")
  while not game.is_over() { game.obey() }
  expect game.escape().world.is_open(:gate) and game.escape().world.height == 2
}

test "a setback that can be made good isn't called a ruin" {
  var game = Playtest()
  expect game.say("take cup, drink water").contains("I had plans for that! Never mind.")
}

test "she says how long ago the ruinous move was, counting only moves that were made" {
  var game = Playtest()
  expect game.say("search straw, eat bean").contains("That was just now.")
  expect game.say("take cup, look, east, drink cup, hint").contains("That was 3 moves ago.")
  expect game.say("go back, eat bean").contains("That was just now.")
}

test "S is short for south, as HELP says" {
  var game = Playtest()
  expect game.say(each("s", "go s", "S please")) == "You can't go that way."
}

test "every command that HELP gives in capitals is understood" {
  in_capitals = help.words().filter(word => word == word.upper_ascii()).flat_map(words_of)
  commands = in_capitals
    .filter(word => word is not "cup" | "with" | "on")
    .map(word => if word == "free" { "free maud" } else { word })
  expect commands.size > 25
  expect commands.filter(word => read_sentence(word) is none) == []
}

test "going back west is a walk, whether or not the escape is ruined" {
  var game = Playtest()
  game.say("search bench, pick lock, search straw, {each("look", "eat bean")}, e")
  was_ruined = game.escape().any_way is :lost(_)
  expect game.say(each("go back west", "go back to the cell")).starts_with("CELL.")
  expect (game.escape().any_way is :lost(_)) == was_ruined
}

test "she doesn't say that the player tugged at roots which grew after they tried the door" {
  var game = Playtest()
  hint = game.say("east, take cup, search straw, plant bean, water bean, hint")
  expect not hint.contains("tugging at the roots")
  expect hint.contains("I heard you rattling the cell door.")
}

test "she remarks on a door once, however the player tried it" {
  var game = Playtest()
  expect game.say("open door, east, hint").contains("I heard you rattling the cell door.")
  expect not game.say("hint").contains("I heard")
}

// What the game says when the player is stopped, and what Maud may later say that she heard.
const echoes: List<(Text, Text)> = [
  ("The cell door won't budge", "rattling the cell door"),
  ("The black door won't budge", "rattling the black door"),
  ("The oak door won't budge", "rattling the oak door"),
  ("The chest won't budge", "rattling the chest"),
  ("The gate won't budge", "rattling the gate"),
  ("The trapdoor won't budge", "rattling the trapdoor"),
  ("Roots hold the cell door shut", "tugging at the roots"),
  ("buried in rubble", "digging at the rubble"),
  ("has plugged the arch", "trying to squeeze through the arch"),
  ("a foot of solid stone", "testing the stonework"),
  ("won't bear your weight", "trying to climb"),
  ("fifty feet down", "at the window"),
]

// This goes by the printed text, and not by her own record of what was tried.
test "each obstacle that she remarks on has stopped the player since she last did" (seed: u64) {
  set_time_limit(120s)
  var game = Playtest(), rng = random.new(seed), unremarked = Set<Text>()
  felling = by_drain[..by_drain.size - 5] + [Move.chop_stalk] + by_drain[by_drain.size - 5..]
  for move in rng.choice([by_window, by_gate, by_drain, felling]) else panic("there are four") {
    world = game.escape().world
    tries = Direction.all.filter(way => not world.allows(:go(way))).map(way => "go {way.name}")
      + Lock.all.filter(lock => lock.is_in(world.room)).map(lock => "open {lock.title}")
    for line in tries {
      if rng.below(3) > 0 or parse(line, world) is :act(:open(_, _)) { continue }
      answer = game.say(line)
      for (stopped, heard) in echoes {
        if answer.contains(stopped) { unremarked.add(heard) }
      }
    }

    while rng.below(3) == 0 {
      if game.say("hint").cut_text("I heard you ") is (_, some(rest)) {
        heard = rest.cut('.').0
        expect (heard, unremarked.has(heard)) == (heard, true)
        unremarked.retain(other => other != heard)
      }
    }

    game.say(command_for(move))
  }

  expect game.escape().world.is_escaped()
}

test "the guard's coat and the great gate are there, as the room says" {
  var game = Playtest()
  room = game.say(typed(to_kitchen) + ", e")
  expect room.contains("the great gate") and room.contains("guard's coat")
  expect game.say("search the guard's coat").contains("an iron key")
  expect game.say("open the great gate").contains("The gate won't budge")
}

test "a command can follow USE THE NAIL TO, TRY TO or I WANT TO" {
  var picking = Playtest(), gardening = Playtest()
  expect picking.say("search bench, try to open the door")
    == "The cell door won't budge. You'll have to open it with something."
  expect picking.say("use the nail to open the door").starts_with("You pick the lock of the cell")
  expect picking.say("east").starts_with("PASSAGE.")
  expect gardening.say("try to take the cup") == "You take the tin cup."
  expect gardening.say("I want to search the straw").starts_with("Deep in the straw")
  expect gardening.say("plant bean, use the cup to water the bean")
    .starts_with("You empty the cup over the plant.")
}

test "two commands on a line are asked for one at a time" {
  var game = Playtest()
  line = each("take cup and search straw", "take the bean then the cup")
  expect game.say(line) == one_at_a_time
  expect game == Playtest()
  expect game.say("i") == "You're carrying nothing."
}

test "saying that you're stuck gets a hint, and only I by itself gets the inventory" {
  var game = Playtest()
  expect game.say("I need a hint").contains("I wouldn't leave the tin cup behind")
  expect game.say("I'm stuck").contains("You need the tin cup from the cell.")
  expect game.say("I am stuck.").ends_with("(Type: TAKE THE TIN CUP)")
  expect game.say("I want a hint").ends_with("(Type: TAKE THE TIN CUP)")
  expect game.say(each("I give up", "I need water")).starts_with("That's not a command I know.")
  expect game.say("i") == "You're carrying nothing."
}

test "decoration is only scenery in its own room, and isn't seen from any other" {
  var game = Playtest()
  expect game.say("examine the flagstone") == only_scenery
  expect game.say("examine the {each("ashes", "bean", "unicorn")}") == denial
  expect game == Playtest()
  expect game.say("take cup, search straw, plant bean, water bean, up").contains("in the ashes")
  expect game.say("examine the ashes") == only_scenery
  expect game.say("take the poker from the ashes") == "You take the poker."
  expect game.say("take ashes") == only_scenery
  expect game.say("examine the flagstone") == denial
}

test "N turns down her offer of a rewind, and is north at other times" {
  (declined, no_route) = (
    "\"Look around, then,\" says Maud. \"You can REWIND whenever you like.\"",
    "You can't go that way.",
  )
  var game = Playtest()
  expect game.say("search straw, eat bean, n") == declined
  expect game.say("n") == no_route
  expect game.say("hint, north") == no_route
  expect game.say("hint, n") == declined
  expect game.say("y").starts_with("Maud hums a tune backward")
  expect game.say("n") == no_route
}

test "N turns down her offer of a hint" {
  var game = Playtest()
  expect game.say("open door, n") == "You can't go that way."
  expect game.say("open door, n") == "\"As you like,\" says Maud."
  expect game.say("n") == "You can't go that way."
}

// This goes by the printed text, and not by the game's own record of what she asked.
test "in any game, N is NO just after a question and north otherwise" (seed: u64, turns: u8) {
  set_time_limit(120s)
  questions = ["Shall we go back to the moment before?", "Would you like a HINT?"]
  asides = ["hint", "look", "help", "dance", "take moon", "open door", "n", "no", "y", "north"]
  var game = Playtest(), rng = random.new(seed), answer = game.opening().join(" ")
  for _ in 0..turns {
    if game.is_over() { return }
    meaning = if questions.any(question => answer.contains(question)) { "no" } else { "north" }
    for line in ["n", "N, thanks."] { expect game.would_say(line) == game.would_say(meaning) }
    for line in ["north", "go n"] { expect game.would_say(line) == "You can't go that way." }
    answer = if rng.below(2) == 0 {
      game.say(asides[rng.below(asides.size)])
    } else {
      game.wander(edit rng)
    }
  }
}

pub fn Playtest.would_say(self, line: Str) -> Text {
  var game = copy @game
  game.respond(line).join(" ")
}

test "the wine is all gone once the bottle's emptied, even if it's then filled with water" {
  var game = Playtest()
  game.say("search bench, pick the lock, east, up, west, search cupboard, empty the bottle")
  expect game.say("drink the wine") == "The wine is all gone."
  expect game.say("east, down, east, fill the bottle") == "You fill the bottle from the pool."
  before = game
  expect game.say(each("drink the wine", "pour the wine")) == "The wine is all gone."
  expect game == before
  expect game.say("examine the wine bottle") == "A stout green bottle, full of water."
}

test "the player can drink from the pool, and keeps the water in the cup" {
  var game = Playtest()
  game.say("take cup, search bench, pick the lock, east, east")
  before = game
  expect game.say("drink from the pool") == "You drink from your hands. It's very cold."
  expect game == before
  expect game.say("i") == "You're carrying: - the tin cup, full of water"
  expect game.say("look at the cracks") == only_scenery
  expect game.say("west, drink from the pool") == youll_find("the pool in the cistern")
}

test "whatever is carried, any drink from the pool is from the hands, and changes nothing" {
  // The player passes the pool with no vessel, or with each state of the cup and the bottle.
  cup = each("look", "take cup", "take cup, drink cup")
  bottle = each("look", "search cupboard", "search cupboard, drink wine")
  refill = each("look", "fill bottle")
  var game = Playtest()
  game.say("{cup}, search bench, pick lock, e, u, w, {bottle}, e, d, e, {refill}")
  before = game
  for verb in ["drink", "sip", "try to drink"] {
    for source in ["pool", "from the pool", "water from the cistern", "the pool of clear water"] {
      line = "{verb} {source}"
      expect (line, game.say(line)) == (line, "You drink from your hands. It's very cold.")
      expect game == before
    }
  }
}

test "asking for the liquid that the bottle doesn't hold changes nothing" {
  var game = Playtest()
  game.say(typed(to_kitchen) + ", search the cupboard")
  before = game
  line = each(
    "drink water from the bottle",
    "pour water from the bottle on the plant",
    "use the bottle to drink water",
  )
  expect game.say(line) == wrong_liquid and game == before
  expect game.say("drink the wine from the bottle").starts_with("You drink the bottle dry")
  expect game.say("e, d, e, fill the bottle, drink the wine from the bottle") == wrong_liquid
  expect game.say("drink the wine") == "The wine is all gone."
  expect game.say("drink from the wine bottle").starts_with("You drink the bottle dry")
}

test "the player can pry the chest open with the poker" {
  var game = Playtest()
  game.say(typed(to_kitchen) + ", take the poker, east")
  line = each("pry the chest open with the poker", "use the poker to pry the chest open")
  expect game.say(line).starts_with("You pry the chest open.")
}

const plans_for_two = "Maud says, \"Nobody has ever offered before. I'll plan for two.\""
const lets_you_go = "Maud says, \"Quite right, dear. One of us should get out.\""
const already_free = "Maud says, \"You've seen to that already, bless you.\""
const held_back = "You promised Maud. (Type LEAVE MAUD to go without her.)"

// The player has the iron key, and is one step from the way out.
pub fn at_the_drain() -> Playtest {
  var game = Playtest()
  game.say(typed(by_drain[..by_drain.size - 1]))
  game
}

test "a promise can be made, repeated and withdrawn, and isn't a move" {
  var game = Playtest()
  expect game.say("help").ends_with(
    "your escape - FREE MAUD, to promise that you'll open her door, or LEAVE MAUD - QUIT"
  )
  expect game.say("leave Maud") == lets_you_go and game == Playtest()
  expect game.say("free Maud") == plans_for_two
  expect game.say("rewind").contains("There's nothing to take back")
  expect game.say("I want to rescue Maud.") == plans_for_two
  expect game.escape().has_promised and game.escape().world == World {}
  expect game.say("leave Maud") == lets_you_go and not game.escape().has_promised
}

test "while the player is trapped, FREE MAUD is a hint, and a rewind leaves the promise as it was" {
  has_promised = each(false, true)
  var game = Playtest()
  game.say("{if has_promised { "free Maud" } else { "look" }}, search straw, eat bean")
  expect game.would_say("free Maud") == game.would_say("hint")
  expect game.say("free Maud, yes").contains("You were just about to eat the bean.")
  expect game.escape().has_promised == has_promised
}

test "once her door is open, there's no promise to make" {
  var game = at_the_drain()
  expect game.say("w, unlock black door, free Maud") == already_free
  expect not game.escape().has_promised
}

test "a promise keeps the player inside, and her hints lead back to her door" {
  var game = at_the_drain()
  game.say("free Maud")
  before = game
  line = each("go down", "out", "go through the trapdoor")
  expect game.say(line) == held_back and game.say(line) == held_back and game == before
  expect game.say("hint")
    == "Maud says, \"I keep thinking about the black door, and what you're carrying. "
      + "You'll have to stretch your legs.\""
  expect game.say("hint") == "Maud says, \"The iron key will open the black door, in the passage.\""
  expect game.say("hint").ends_with("(Type: GO WEST)")
  expect game.say("go west, hint").ends_with("(Type: OPEN THE BLACK DOOR WITH THE IRON KEY)")
  expect game.say("open the black door with the iron key, free Maud") == already_free
  expect game.say("go east, go down").contains("somebody taps on your wall")
}

test "a way out that's still shut is refused for that, and not for the promise" {
  var game = Playtest()
  expect game.say("free Maud, {typed(to_kitchen)}, e, e").starts_with("The gate won't budge.")
}

test "hints start again when a promise is made or withdrawn, but not when that's repeated" {
  var game = at_the_drain()
  expect game.say("hint").contains("Can you feel that draft?")
  expect game.say("free Maud, hint").contains("I keep thinking about the black door")
  expect game.say("free Maud, hint").contains("The iron key will open the black door")
  expect game.say("leave Maud, hint").contains("Can you feel that draft?")
  expect game.say("leave Maud, hint").contains("The way out is open, down from the cistern.")
  expect game.say("go down").contains("whether you could have opened her door")
}

test "hints start again after a promise, even if the next step is the same" {
  var game = Playtest()
  first = game.say("hint")
  expect game.say("hint, free Maud, hint") == first
  expect game.say("hint, leave Maud, hint") == first
}

test "her remarks follow the plan for two" {
  var game = at_the_drain()
  game.say("w, open the black door with the hatchet")
  expect game.would_say("hint").contains("That's the wrong tool. My plan doesn't need it.")
  expect game.say("free Maud, hint")
    .contains("That's the wrong tool. You're right that it matters.")
}

const notice =
  "Maud sighs. \"You can still get out, but not with my door open. You could until you "
    + "chose to water the plant with the bottle, in the kitchen. Shall we go back to the moment "
    + "before?\" (Type YES or REWIND to go back, or carry on without her.)"

const last_watering = "water the plant with the bottle"

fn about_to_strand_her() -> Playtest {
  var game = Playtest()
  game.say(typed(to_last_watering))
  game
}

test "after a promise, her notice follows the stranding move, and her offer takes it back" {
  var game = about_to_strand_her()
  expect game.say("free Maud") == plans_for_two
  before = game.escape()
  expect game.say(last_watering).ends_with("plugs the kitchen arch. {notice}")
  expect game.say(each("yes", "y", "rewind", "u, u, tie rope, no, hint, go back"))
    .starts_with("{unwound}{last_watering}. KITCHEN.")
  expect game.escape() == before
  expect game.say("rewind").contains("There's nothing to take back")
}

test "the player can turn her notice down, and then follow her hints out alone" {
  var game = about_to_strand_her()
  game.say("free Maud, {last_watering}")
  expect game.say(each("n", "no")) == "\"As you like,\" says Maud."
  expect game.say("yes").contains("A rope is only as good as what it's tied to.")
  expect game.say("go up, go up, tie the rope to the beam, go west").contains("opened her door")
}

test "YES asks for a hint unless it comes straight after the notice" {
  var game = about_to_strand_her()
  game.say("free Maud, {last_watering}, {each("look", "dance", "up", "hint", "leave Maud")}")
  expect game.would_say("yes") == game.would_say("hint")
  expect game.say("d, d, e, e").contains("Would you like a HINT?")
  expect game.would_say("yes") == game.would_say("hint")
}

test "with no promise she says nothing, and a later one gets the notice" {
  var game = about_to_strand_her()
  before = game.escape().world
  expect game.say(last_watering).ends_with("plugs the kitchen arch.")
  expect game.say("go up, go up, tie the rope, rewind").contains("There's nothing to take back")
  expect game.say("free Maud") == notice and game.say("free Maud") == notice
  expect game.say("leave Maud, rewind").contains("There's nothing to take back")
  expect game.say("rescue Maud") == notice
  expect game.say("go down, rewind").starts_with("{unwound}{last_watering}. KITCHEN.")
  expect game.escape().world == before and game.say("free Maud") == plans_for_two
}

test "being trapped comes first, and a second rewind takes back the stranding move" {
  var game = about_to_strand_her()
  before = game.escape().world
  verdict = game.say("free Maud, {last_watering}, {typed(fell_from_chapel)}")
  expect verdict.contains(
    "until you chose to chop down the beanstalk, in the chapel. That was just"
  )
  expect verdict.ends_with(game.say("free Maud"))
  answer = game.say(each("rewind", "yes"))
  expect answer.starts_with("{unwound}chop down the beanstalk. CHAPEL.")
  expect not answer.contains("Maud sighs") and game.would_say("yes") == game.would_say("hint")
  expect game.say("rewind").starts_with("{unwound}{last_watering}. KITCHEN.")
  expect game.escape().world == before
  expect game.say("rewind").contains("There's nothing to take back")
}

test "while she's stranded, Maud still remarks on a departure from the plan for one" {
  var game = about_to_strand_her()
  expect game.say("free Maud, {last_watering}, take poker, up, pry the oak door")
    .ends_with("The poker, on the oak door! I hadn't planned on that. I can work with it.\"")
}

// The fewest moves that get the player out of each world, going by a search backward from the
// exits.
type Atlas { worlds: Set<World>, alone: List<Int?>, with_her: List<Int?> }

fn Atlas.new() -> Atlas {
  worlds = reachable_worlds()
  Atlas {
    alone: moves_to_escape(worlds),
    with_her: moves_to_escape(worlds, frees_maud: true),
    worlds,
  }
}

fn Atlas.distances(self, world: World) -> (Int?, Int?) {
  at = @worlds.position(world) else panic("every world is listed")
  (@alone[at], @with_her[at])
}

// The rules of the promise, written out plainly. It keeps every move that hasn't been taken back,
// and looks through them for the one to blame.
type Model { world: World = World {}, past: List<(World, Move)> = [], has_promised: Bool = false }

// The position of the move that a rewind would take back.
fn Model.blamed(self, atlas: Atlas) -> Int? {
  match atlas.distances(@world) {
    (none, _) => @past.find_last_where(((world, _)) => atlas.distances(world).0 is not none)
    (_, none) if @has_promised =>
      @past.find_last_where(((world, _)) => atlas.distances(world).1 is not none)
    else => none
  }
}

// Returns the move that her notice names, if the line should get one.
fn Model.hear(edit self, line: Str, last_answer: Str, atlas: Atlas) -> (World, Move)? {
  (alone, with_her) = atlas.distances(@world)
  is_accepting = line == "yes" and (alone is none or last_answer.contains("Maud sighs"))
  if line == "leave maud" {
    @has_promised = false
  } else if line == "free maud" {
    if alone is none or @world.is_open(:black_door) { return none }
    @has_promised = true
    return @past[try @blamed(atlas)]
  } else if line == "rewind" or is_accepting {
    at = try @blamed(atlas)
    @world = @past[at].0
    @past.truncate(at)
  } else if every_move().first_where(move => @world.allows(move) and command_for(move) == line)
      is some(move) {
    next = @world.after(move)
    could_keep = @has_promised and with_her is not none
    if could_keep and next.is_escaped() and not next.is_open(:black_door) { return none }
    @past.push((@world, move))
    @world = next
    if could_keep and atlas.distances(next) is (some(_), none) { return @past.last() }
  }

  none
}

// Mostly follows the plan for one, which is the quickest way to strand her.
fn Playtest.random_line(self, edit rng: random.Rng) -> Text {
  asides = ["free maud", "free maud", "leave maud", "rewind", "yes", "yes", "hint", "no"]
  if rng.below(4) == 0 { return asides[rng.below(asides.size)] }
  if @escape().any_way is :hopeful(plan) and rng.below(3) > 0 { return command_for(plan[0]) }
  move = rng.choice(every_move().filter(move => @escape().world.allows(move))) else return "rewind"
  command_for(move)
}

test "in any game, the promise follows its rules, and her plainest hints keep it if they can" {
  set_time_limit(300s)
  atlas = Atlas()
  var blamed_moves = Set<Move>()
  for seed in 0..60 {
    var game = Playtest(), model = Model {}, rng = random.new(u64(seed)), answer = ""
    for _ in 0..rng.below(150) {
      if game.is_over() { break }
      line = game.random_line(edit rng)
      blamed = model.hear(line, answer, atlas)
      answer = game.say(line)
      expect (seed, line, game.escape().world) == (seed, line, model.world)
      expect (seed, answer, answer.contains("Maud sighs")) == (seed, answer, blamed is not none)
      if answer.contains("no way out") { expect atlas.distances(model.world).0 is none }
      if blamed is some((world, move)) {
        expect answer.contains("you chose to {command_for(move)}, in the {world.room.name}.")
        blamed_moves.add(move)
      }
    }

    (some(alone), with_her) = atlas.distances(model.world) else continue
    steps_for_two = if model.has_promised { with_her } else { none }
    for _ in 0..(steps_for_two else alone) { game.obey() }
    expect game.is_over() and (steps_for_two is none or game.escape().world.is_open(:black_door))
  }

  // The games really do strand her, and in more ways than one.
  expect blamed_moves.size >= 3
}

test "she says where a thing is by its usual name, whatever the player calls it" {
  var game = Playtest()
  game.say(typed(to_kitchen) + ", down")
  expect game.say("take the poker") == youll_find("the poker in the kitchen")
  expect game.say("search the tall cupboard") == youll_find("the cupboard in the kitchen")
  expect game.say("look at the fireplace") == youll_find("the hearth in the kitchen")
  expect game.say("up, examine the hay") == youll_find("the straw in the cell")
  expect game.say("take the poker, down, examine the poker").starts_with("Cheap, soft metal.")
}

test "she says where a tool or a target is, until it's used up" {
  var game = Playtest()
  game.say(typed(to_kitchen) + ", east")
  expect game.say("open the chest with the poker") == youll_find("the poker in the kitchen")
  game.say("west, take poker")
  expect game.say("pry open the chest") == youll_find("the chest in the gatehouse")
  expect game.say("go to the gate") == youll_find("the gate in the gatehouse")
  expect game.say("east, open the chest with the poker").starts_with("You pry the chest open.")
  expect game.say("west, take the poker") == denial
  expect game.say("i") == "You're carrying: - the tin cup, empty - the rope"
}

test "she gives one room for a thing that spans several, even one that the player hasn't visited" {
  var game = Playtest()
  game.say(typed(to_kitchen) + ", search cupboard, east")
  expect game.say("water the plant with the bottle") == youll_find("the beanstalk in the cell")
  expect game.say("examine the roots") == youll_find("the roots in the cell")
  expect game.say("open the cell door") == youll_find("the cell door in the cell")
  expect game.say("west, down, examine the arch") == youll_find("the arch in the kitchen")
  expect game.say("examine the stairs") == youll_find("the stairs in the passage")
  expect game.say("i") == "You're carrying: - the tin cup, empty - the bottle, full of wine"
}

test "a name for several things elsewhere gets the usual question, and chopped roots are gone" {
  var game = at_the_drain()
  expect game.say("examine the oak door") == youll_find("the oak door in the chapel")
  expect game.say("search the drawers") == youll_find("the desk in the study")
  expect game.say("west, west, examine the roots") == denial
  expect game.say("up, examine the door")
    == "Do you mean the cell door or the black door or the oak door or the trapdoor? "
      + "Type the whole command again with that name."
  expect game.say("examine {each("the black", "Maud's")} door")
    == youll_find("the black door in the passage")
  expect game.say("examine the roots") == denial
}

test "a reminder isn't a hint or a failed attempt, and other answers stay as they were" {
  var game = Playtest()
  game.say(typed(to_kitchen) + ", down")
  expect game.say("examine the chimney") == denial and game.say("take the unicorn") == denial
  expect game.say("take the poker and the cupboard") == one_at_a_time
  expect game.say("examine the plant").starts_with("It has broken through 1 floor.")
  expect game.say("pick the poker up") == youll_find("the poker in the kitchen")
  expect game.say("hint")
    == "Maud says, \"How that bench creaks! I wonder what's holding it together.\""
  expect game.say("x poker, x poker") == youll_find("the poker in the kitchen")
  expect game.say("hint")
    == "Maud says, \"The nail that you need is hidden in the bench, in the cell. It's for the chest.\""
}

test "she reminds a player who's trapped or has promised, and goes by the dungeon after a rewind" {
  var game = Playtest()
  game.say("{each("look", "free Maud")}, take cup, search bench, pick the lock, east, west")
  expect game.say("search straw, eat bean").contains("there's no way out")
  expect game.say("take the flask") == youll_find("the oil flask in the passage")
  expect game.say("east, take the flask, west, examine the flask").starts_with("There's enough")
  expect game.say("rewind, examine the flask") == youll_find("the oil flask in the passage")
  expect game.say("i") == "You're carrying: - the bean - the tin cup, full of water"
}

test "an item that a rewind has hidden again is denied, but its hiding place isn't" {
  var game = Playtest()
  game.say("search bench, pick lock, search straw, eat bean, e, u, search coat, rewind")
  expect game.say("take the iron key") == denial
  expect game.say("search the coat") == youll_find("the coat in the gatehouse")
}

test "she doesn't speak of what's undiscovered, whatever the verb, or offer it as a choice" {
  var game = Playtest()
  expect game.say(each("take poker", "x oak door", "open chest", "use hatchet on door")) == denial
  expect game.say(typed(to_kitchen) + ", examine the door")
    == youll_find("the cell door in the cell")
}

// What the name would be taken for if the player stood in each room in turn. The first four
// are in the order that she prefers for a thing that spans several.
fn first_sighting(name: Str, world: World) -> (Thing, Room)? {
  rooms = [Room.cell, :kitchen, :chapel, :passage, :cistern, :gatehouse, :study, :belfry]
  for room in rooms {
    command = parse("take the {name}", World { ..world, room }) catch confusion {
      if confusion is :immovable(thing) { return (thing, room) }
      continue
    }

    if command is :act(:pick_up(item)) { return (:item(item), room) }
  }

  none
}

test "in any game, a discovered thing is traced to where its name works, at no cost" (
  seed: u64,
  turns: u8,
) {
  set_time_limit(120s)
  verbs = ["examine", "search", "take", "open", "use", "water", "chop", "drink from", "go through"]
  var game = Playtest(), rng = random.new(seed)
  if rng.below(2) == 0 { game.say("free Maud") }
  for _ in 0..turns {
    game.wander(edit rng)
    if game.is_over() { return }
    if rng.below(4) == 0 { game.say("hint") }

    names = names_for(all_things[rng.below(all_things.size)])
    name = names[rng.below(names.size)]
    line = "{verbs[rng.below(verbs.size)]} the {name}"
    is_denied = {
      _ = parse(line, game.escape().world)
      false
    } catch confusion {
      confusion is :not_in_view(_)
    }

    if not is_denied { continue }

    expected: Text = match first_sighting(name, game.escape().world) {
      some((thing, room)) if game.discovered().has(thing) =>
        youll_find("the {thing.title()} in the {room.name}")
      else => denial
    }

    game.expect_refusal(line, expected)
    game.say(line)
  }
}

// The line gets the answer and changes nothing, not even what she has heard the player try.
pub fn Playtest.expect_refusal(self, line: Str, answer: Str) {
  var game = copy self
  expect (line, game.say(line)) == (line, answer)
  expect game == Playtest { game: Game { ..@game, offer: none } }
}

test "mentioning the rope or the window doesn't end the game" {
  var game = Playtest()
  expect game.say("{typed(to_belfry)}, climb down the beanstalk with the rope")
    .starts_with("CHAPEL.")
  game.say("up, tie rope")
  game.expect_refusal("go down the beanstalk and leave the rope", one_at_a_time)
  for line in ["go to the window", "go away from the window", "leave the rope"] {
    game.expect_refusal(line, which_way)
  }

  for line in ["climb down the beanstalk with the rope", "go down to get the rope"] {
    expect game.would_say(line).starts_with("CHAPEL.")
  }

  for line in ["climb down the rope", "climb out of the window"] {
    expect game.would_say(line).ends_with("*** You have escaped. ***")
  }
}

test "neither of two walks on a line is made" {
  var game = Playtest()
  game.say(typed(to_wine))
  game.expect_refusal(
    each("go through the arch and then down", "go east and then up"),
    one_at_a_time,
  )
}

test "putting something down doesn't spend it" {
  var game = Playtest()
  game.say("search bench")
  game.expect_refusal("put the nail on the door", deep_pockets)
  expect game.would_say("put the nail in the lock").starts_with("You pick the lock")
  game.say("take cup, search straw, plant bean")
  for line in ["put the cup on the ground", "put the cup in the soil"] {
    game.expect_refusal(line, deep_pockets)
  }

  expect game.say("put some water on the plant").starts_with("You empty the cup")
  game.say("up, search cupboard, take poker, down")
  for rest in ["bottle on the ground", "wine on the ground", "bottle on the beanstalk"] {
    game.expect_refusal("put the {rest}", deep_pockets)
  }

  expect game.would_say("put some wine on the plant").starts_with("You empty the bottle")
  game.say("up, east")
  for rest in ["poker on the chest", "nail on the chest", "poker in the chest"] {
    game.expect_refusal("put the {rest}", deep_pockets)
  }

  expect game.say("use the poker on the chest").starts_with("You pry the chest open.")
  expect game.say("down, east, put the cup in the pool") == "You fill the cup from the pool."
}

test "pouring into the wine bottle doesn't pour the wine out" {
  var game = Playtest()
  game.say("{typed(to_wine)}, {each("look", "east")}")
  for rest in [
    "some into the wine bottle",
    "some in the wine bottle",
    "into the wine bottle",
    "into the wine",
  ] {
    game.expect_refusal("pour {rest}", no_good)
  }

  expect game.say("west, pour the wine bottle on the plant").starts_with("You empty the bottle")
}

test "going back one floor is a walk, even when there's a move to take back" {
  var game = Playtest()
  game.say("{typed(to_belfry)}, free Maud, no, tie rope")
  game.expect_refusal(each("go back one floor", "go back one room"), which_way)
  expect game.say("go back one step down").starts_with("CHAPEL.")
  expect game.say("go back to when I was in the kitchen")
    .starts_with("{unwound}water the plant with the bottle.")
}

test "the nail and the poker aren't spent by a player who says to use their back" {
  var game = Playtest()
  game.say("search bench")
  game.expect_refusal("pick the lock with my back", denial)
  game.say("{typed(to_wine)}, take poker, east")
  game.expect_refusal("pry the chest with my back", denial)
  expect game.say("force the chest").starts_with("You pry the chest open.")
}

// Types each line in turn, and expects its whole answer.
pub fn Playtest.expect_answers(edit self, script: [(Str, Str)]) {
  for (line, answer) in script { expect (line, @say(line)) == (line, answer) }
}

test "a line that can't be carried out says what's wrong with it" {
  var game = Playtest()
  game.expect_answers([
    ("  TAKE ALL!  ", "You take the tin cup."),
    ("take all", "There's nothing lying about to take."),
    ("open", "Type the whole command, and say what you want to open."),
    ("take it", "Use the thing's name in place of IT."),
    ("take the bench", "You don't need the bench, but you can SEARCH it."),
    ("drop the cup", deep_pockets),
    ("use the cup", "Say what to use it on: USE THE TIN CUP ON ..."),
    ("chop the bench", "You have nothing to do that with."),
    ("go", which_way),
    ("xyzzy", "That's not a command I know. Type HELP for a list, or HINT to ask Maud."),
    ("quit", "\"Another night, then,\" says Maud."),
  ])
  expect game.is_over()
}

test "a hint that she offered counts as the first, and a remark can lead into a clue" {
  var game = Playtest()
  expect game.say("east, east")
    .ends_with("You've tried that before, dear. Would you like a HINT?\"")
  expect game.say("yes")
    == "Maud says, \"I heard you rattling the cell door. My plan doesn't need it. I wouldn't leave "
      + "the tin cup behind, if I were you.\""
  expect game.say("hint")
    == "Maud says, \"You need the tin cup from the cell. You have some gardening to do.\""
  expect game.say("hint")
    == "Maud says, \"Do just this: take the tin cup.\" (Type: TAKE THE TIN CUP)"
  expect game.say("take the cup, hint, search bench, open the door with the cup, hint")
    == "Maud says, \"I heard you try to open the cell door with the tin cup. That's the wrong tool. "
      + "My plan doesn't need it. The bean that you need is hidden in the straw, in the cell. You "
      + "have some gardening to do.\""
  expect game.say("pick the lock").ends_with("Now I have a different way out in mind.\"")
}

test "GO BACK TWO MOVES takes back the ruinous move, however long ago that was" {
  var game = Playtest()
  expect game.say("search straw, eat bean, take cup, look, east, drink from the cup, hint")
    == "Maud is quiet for a long moment. \"I've been through it every way I can, and there's no way "
      + "out. There was one until you chose to eat the bean, in the cell. That was 3 moves ago. "
      + "Shall we go back to the moment before?\" "
      + "(Type YES or REWIND to go back, or carry on exploring.)"
  expect game.say("go back two moves").starts_with("{unwound}eat the bean. CELL.")
  expect game.say("hint").ends_with("And remember what comes of it if you eat the bean now.\"")
  expect game.say("plant bean, take cup, hint")
    == "Maud says, \"That plant of yours sounds thirsty.\""
}

test "GO TO THE GATE goes through once it's open, but turning from it doesn't" {
  var game = Playtest()
  game.say(typed(by_gate[..by_gate.size - 3]))
  game.expect_answers([
    ("open gate", "The key fits, but the lock is too rusty to turn."),
    ("oil gate", "You work all of the oil into the gate's lock, and the rust runs out."),
    ("open gate", "The brass key turns, and the gate opens."),
    ("run from the gate", which_way),
    ("leave the gate", which_way),
    ("go east to the kitchen", which_way),
  ])
  expect game.say("go to the gate").starts_with("You stroll out of the great gate")
}

test "GO TO THE TRAPDOOR goes through once it's open, but a walk elsewhere doesn't" {
  var game = at_the_drain()
  for line in ["go down to the passage", "go where I'd be safe", "go back out of the room"] {
    game.expect_refusal(line, which_way)
  }

  expect game.say("go to the trapdoor").starts_with("The drain swallows you")
}

test "going down WITH the rope leads to the chapel, and USING it leads outside" {
  var game = Playtest()
  game.say(typed(by_window[..by_window.size - 4]))
  game.expect_answers([
    ("east", "The beanstalk has plugged the arch."),
    ("water the plant", "There are no floors left for it to break."),
    ("up, up, west", "It's fifty feet down. You'd need something to climb."),
  ])
  expect game.say("tie rope, go down with the rope").starts_with("CHAPEL.")
  expect game.say("up, use the rope to go down").starts_with("You go down the rope")
}

test "the nail and the wine are kept by a line that doesn't make them its tool" {
  var game = Playtest()
  game.say("search bench")
  game.expect_refusal("pick the lock with", denial)
  game.say(typed(to_wine))
  game.expect_refusal("water the bean in the bottle", no_good)
  game.say("east")
  game.expect_refusal("open the chest for the nail", no_good)
  expect game.say("inventory")
    == "You're carrying: - the tin cup, empty - the bottle, full of wine - the nail"
  expect game.say("open the chest using the nail").starts_with("You pick the lock of the chest.")
}
