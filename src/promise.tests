// The promise to free Maud, and her notice when it can no longer be kept.
import random
import ./answers { unwound }
import ./dungeon { Room }
import ./game { Playtest, at_the_drain, typed }
import ./parser { command_for, parse }
import ./reachable { every_move, moves_to_escape, reachable_worlds }
import ./walkthroughs { fell_from_chapel, to_kitchen, to_last_watering }
import ./world { Move, World }

const plans_for_two = "Maud says, \"Nobody has ever offered before. I'll plan for two.\""
const lets_you_go = "Maud says, \"Quite right, dear. One of us should get out.\""
const already_free = "Maud says, \"You've seen to that already, bless you.\""
const held_back = "You promised Maud. (Type LEAVE MAUD to go without her.)"

// ---- Making and withdrawing it ----

test "the promise is made or withdrawn from any room" {
  world = World { room: each(Room.all) }
  lead_in = each("", "please ", "try to ", "I want to ")
  expect parse("{lead_in}{each("free Maud", "RESCUE MAUD!")}", world) == :free_maud
  expect parse("{lead_in}leave Maud.", world) == :leave_maud
}

test "a line that only resembles those commands keeps its answer" {
  passage = World { room: :passage }
  expect parse(
    each("free", "free the bean", "rescue me", "free Maud's door"),
    passage,
  ) fails :unknown_verb
  expect parse(
    each("leave", "leave with Maud", "leave Maud's door", "go to Maud"),
    passage,
  ) fails :needs_direction
  expect parse("Maud", passage) == :hint
}

test "a promise can be made, repeated and withdrawn, and isn't a move" {
  var game = Playtest()
  expect game.say("help").ends_with(
    "your escape - FREE MAUD, to promise that you'll open her door, or LEAVE MAUD - QUIT"
  )
  expect game.say("leave Maud") == lets_you_go and game == Playtest()
  expect game.say("free Maud") == plans_for_two
  expect game.say("rewind").contains("There's nothing to take back")
  expect game.say("I want to rescue Maud.") == plans_for_two
  expect game.escape().has_promised and game.escape().world == World {}
  expect game.say("leave Maud") == lets_you_go and not game.escape().has_promised
}

test "while the player is trapped, FREE MAUD is a hint, and a rewind leaves the promise as it was" {
  has_promised = each(false, true)
  var game = Playtest()
  game.say("{if has_promised { "free Maud" } else { "look" }}, search straw, eat bean")
  expect game.would_say("free Maud") == game.would_say("hint")
  expect game.say("free Maud, yes").contains("You were just about to eat the bean.")
  expect game.escape().has_promised == has_promised
}

test "once her door is open, there's no promise to make" {
  var game = at_the_drain()
  expect game.say("w, unlock black door, free Maud") == already_free
  expect not game.escape().has_promised
}

// ---- Keeping it ----

test "a promise keeps the player inside, and her hints lead back to her door" {
  var game = at_the_drain()
  game.say("free Maud")
  before = game
  line = each("go down", "out", "go through the trapdoor")
  expect game.say(line) == held_back and game.say(line) == held_back and game == before
  expect game.say("hint")
    == "Maud says, \"I keep thinking about the black door, and what you're carrying. "
      + "You'll have to stretch your legs.\""
  expect game.say("hint") == "Maud says, \"The iron key will open the black door, in the passage.\""
  expect game.say("hint").ends_with("(Type: GO WEST)")
  expect game.say("go west, hint").ends_with("(Type: OPEN THE BLACK DOOR WITH THE IRON KEY)")
  expect game.say("open the black door with the iron key, free Maud") == already_free
  expect game.say("go east, go down").contains("somebody taps on your wall")
}

test "a way out that's still shut is refused for that, and not for the promise" {
  var game = Playtest()
  expect game.say("free Maud, {typed(to_kitchen)}, e, e").starts_with("The gate won't budge.")
}

test "hints start again when a promise is made or withdrawn, but not when that's repeated" {
  var game = at_the_drain()
  expect game.say("hint").contains("Can you feel that draft?")
  expect game.say("free Maud, hint").contains("I keep thinking about the black door")
  expect game.say("free Maud, hint").contains("The iron key will open the black door")
  expect game.say("leave Maud, hint").contains("Can you feel that draft?")
  expect game.say("leave Maud, hint").contains("The way out is open, down from the cistern.")
  expect game.say("go down").contains("whether you could have opened her door")
}

test "hints start again after a promise, even if the next step is the same" {
  var game = Playtest()
  first = game.say("hint")
  expect game.say("hint, free Maud, hint") == first
  expect game.say("hint, leave Maud, hint") == first
}

test "her remarks follow the plan for two" {
  var game = at_the_drain()
  game.say("w, open the black door with the hatchet")
  expect game.would_say("hint").contains("That's the wrong tool. My plan doesn't need it.")
  expect game.say("free Maud, hint")
    .contains("That's the wrong tool. You're right that it matters.")
}

// ---- Stranding her ----

const notice =
  "Maud sighs. \"You can still get out, but not with my door open. You could until you "
    + "chose to water the plant with the bottle, in the kitchen. Shall we go back to the moment "
    + "before?\" (Type YES or REWIND to go back, or carry on without her.)"

const last_watering = "water the plant with the bottle"

fn about_to_strand_her() -> Playtest {
  var game = Playtest()
  game.say(typed(to_last_watering))
  game
}

test "after a promise, her notice follows the stranding move, and her offer takes it back" {
  var game = about_to_strand_her()
  expect game.say("free Maud") == plans_for_two
  before = game.escape()
  expect game.say(last_watering).ends_with("plugs the kitchen arch. {notice}")
  expect game.say(each("yes", "y", "rewind", "u, u, tie rope, no, hint, go back"))
    .starts_with("{unwound}{last_watering}. KITCHEN.")
  expect game.escape() == before
  expect game.say("rewind").contains("There's nothing to take back")
}

test "the player can turn her notice down, and then follow her hints out alone" {
  var game = about_to_strand_her()
  game.say("free Maud, {last_watering}")
  expect game.say(each("n", "no")) == "\"As you like,\" says Maud."
  expect game.say("yes").contains("A rope is only as good as what it's tied to.")
  expect game.say("go up, go up, tie the rope to the beam, go west").contains("opened her door")
}

test "YES asks for a hint unless it comes straight after the notice" {
  var game = about_to_strand_her()
  game.say("free Maud, {last_watering}, {each("look", "dance", "up", "hint", "leave Maud")}")
  expect game.would_say("yes") == game.would_say("hint")
  expect game.say("d, d, e, e").contains("Would you like a HINT?")
  expect game.would_say("yes") == game.would_say("hint")
}

test "with no promise she says nothing, and a later one gets the notice" {
  var game = about_to_strand_her()
  before = game.escape().world
  expect game.say(last_watering).ends_with("plugs the kitchen arch.")
  expect game.say("go up, go up, tie the rope, rewind").contains("There's nothing to take back")
  expect game.say("free Maud") == notice and game.say("free Maud") == notice
  expect game.say("leave Maud, rewind").contains("There's nothing to take back")
  expect game.say("rescue Maud") == notice
  expect game.say("go down, rewind").starts_with("{unwound}{last_watering}. KITCHEN.")
  expect game.escape().world == before and game.say("free Maud") == plans_for_two
}

test "being trapped comes first, and a second rewind takes back the stranding move" {
  var game = about_to_strand_her()
  before = game.escape().world
  verdict = game.say("free Maud, {last_watering}, {typed(fell_from_chapel)}")
  expect verdict.contains(
    "until you chose to chop down the beanstalk, in the chapel. That was just"
  )
  expect verdict.ends_with(game.say("free Maud"))
  answer = game.say(each("rewind", "yes"))
  expect answer.starts_with("{unwound}chop down the beanstalk. CHAPEL.")
  expect not answer.contains("Maud sighs") and game.would_say("yes") == game.would_say("hint")
  expect game.say("rewind").starts_with("{unwound}{last_watering}. KITCHEN.")
  expect game.escape().world == before
  expect game.say("rewind").contains("There's nothing to take back")
}

test "while she's stranded, Maud still remarks on a departure from the plan for one" {
  var game = about_to_strand_her()
  expect game.say("free Maud, {last_watering}, take poker, up, pry the oak door")
    .ends_with("The poker, on the oak door! I hadn't planned on that. I can work with it.\"")
}

// ---- Random games, against a model ----

// The fewest moves that get the player out of each world, going by a search backward from the
// exits.
type Atlas { worlds: Set<World>, alone: List<Int?>, with_her: List<Int?> }

fn Atlas.new() -> Atlas {
  worlds = reachable_worlds()
  Atlas {
    alone: moves_to_escape(worlds),
    with_her: moves_to_escape(worlds, frees_maud: true),
    worlds,
  }
}

fn Atlas.distances(self, world: World) -> (Int?, Int?) {
  at = @worlds.position(world) else panic("every world is listed")
  (@alone[at], @with_her[at])
}

// The rules of the promise, written out plainly. It keeps every move that hasn't been taken back,
// and looks through them for the one to blame.
type Model { world: World = World {}, past: List<(World, Move)> = [], has_promised: Bool = false }

// The position of the move that a rewind would take back.
fn Model.blamed(self, atlas: Atlas) -> Int? {
  match atlas.distances(@world) {
    (none, _) => @past.find_last_where(((world, _)) => atlas.distances(world).0 is not none)
    (_, none) if @has_promised =>
      @past.find_last_where(((world, _)) => atlas.distances(world).1 is not none)
    else => none
  }
}

// Returns the move that her notice names, if the line should get one.
fn Model.hear(edit self, line: Str, last_answer: Str, atlas: Atlas) -> (World, Move)? {
  (alone, with_her) = atlas.distances(@world)
  is_accepting = line == "yes" and (alone is none or last_answer.contains("Maud sighs"))
  if line == "leave maud" {
    @has_promised = false
  } else if line == "free maud" {
    if alone is none or @world.is_open(:black_door) { return none }
    @has_promised = true
    return @past[try @blamed(atlas)]
  } else if line == "rewind" or is_accepting {
    at = try @blamed(atlas)
    @world = @past[at].0
    @past.truncate(at)
  } else if every_move().first_where(move => @world.allows(move) and command_for(move) == line)
      is some(move) {
    next = @world.after(move)
    could_keep = @has_promised and with_her is not none
    if could_keep and next.is_escaped() and not next.is_open(:black_door) { return none }
    @past.push((@world, move))
    @world = next
    if could_keep and atlas.distances(next) is (some(_), none) { return @past.last() }
  }

  none
}

// Mostly follows the plan for one, which is the quickest way to strand her.
fn Playtest.random_line(self, edit rng: random.Rng) -> Text {
  asides = ["free maud", "free maud", "leave maud", "rewind", "yes", "yes", "hint", "no"]
  if rng.below(4) == 0 { return asides[rng.below(asides.size)] }
  if @escape().any_way is :hopeful(plan) and rng.below(3) > 0 { return command_for(plan[0]) }
  move = rng.choice(every_move().filter(move => @escape().world.allows(move))) else return "rewind"
  command_for(move)
}

test "in any game, the promise follows its rules, and her plainest hints keep it if they can" {
  set_time_limit(300s)
  atlas = Atlas()
  var blamed_moves = Set<Move>()
  for seed in 0..60 {
    var game = Playtest(), model = Model {}, rng = random.new(u64(seed)), answer = ""
    for _ in 0..rng.below(150) {
      if game.is_over() { break }
      line = game.random_line(edit rng)
      blamed = model.hear(line, answer, atlas)
      answer = game.say(line)
      expect (seed, line, game.escape().world) == (seed, line, model.world)
      expect (seed, answer, answer.contains("Maud sighs")) == (seed, answer, blamed is not none)
      if answer.contains("no way out") { expect atlas.distances(model.world).0 is none }
      if blamed is some((world, move)) {
        expect answer.contains("you chose to {command_for(move)}, in the {world.room.name}.")
        blamed_moves.add(move)
      }
    }

    (some(alone), with_her) = atlas.distances(model.world) else continue
    steps_for_two = if model.has_promised { with_her } else { none }
    for _ in 0..(steps_for_two else alone) { game.obey() }
    expect game.is_over() and (steps_for_two is none or game.escape().world.is_open(:black_door))
  }

  // The games really do strand her, and in more ways than one.
  expect blamed_moves.size >= 3
}
