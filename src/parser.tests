import ./answers {
  deep_pockets, denial, no_good, one_at_a_time, only_scenery, unwound, which_way, wrong_liquid,
  youll_find,
}
import ./giveaways { names_for }
import ./narration { describe_confusion }
import ./stages { staged }
import ./things { all_things }
import ./reachable { every_move, every_view, reachable_worlds }
import ./walkthroughs { by_drain, by_gate, by_window, fetch_water, played, to_kitchen }

test "in every situation, the words for each allowed move are understood as that move" {
  set_time_limit(300s)
  moves = every_move()
  for world in reachable_worlds() {
    for move in moves {
      if world.allows(move) { expect parse(command_for(move), world) == :act(move) }
    }
  }
}

test "there are many ways to ask for a watering" {
  world = played([:search(:straw), :plant_bean, :pick_up(:cup)])
  line = each(
    "water",
    "water bean",
    "pour the cup",
    "pour water on the soil",
    "use cup on bean",
    "empty the cup of water over the seed",
    "put water on plant",
  )
  expect parse(line, world) == :act(:water(:cup))
}

test "there are many ways to climb" {
  line = each("u", "UP!", "climb stalk", "climb up the bean stalk", "go to the kitchen")
  expect parse(line, played(to_kitchen + [:go(:down)])) == :act(:go(:up))
}

test "climbing down the rope leaves by the window" {
  line = each("climb down the rope", "out", "go out of the window", "w")
  expect parse(line, played(by_window[..by_window.size - 1])) == :act(:go(:west))
}

test "a tool that breaks is only used if the player asks for it" {
  world = played([:search(:bench)])
  expect parse("open door", world) == :try_lock(:cell_door)
  expect parse(each("pick the lock", "use nail on door", "unlock door with nail"), world)
    == :act(:open(:cell_door, :nail))
}

fn verb_phrases() -> List<Text> {
  Verb.all.flat_map(verb => verb.phrases.map(phrase => "{phrase}")) + ["go back"]
}

// What typing the line would empty, break or swing.
fn spent_by(line: Str, world: World) -> List<Item> {
  command = parse(line, world) catch _ { return [] }
  :act(move) = command else return []
  next = world.after(move)
  Item.all.filter(item => match item {
    :nail | :poker => world.holds(item) and not next.holds(item)
    :hatchet => move.tool() == :hatchet and next != world
    else => item.vessel() is some(vessel)
      and world.liquid(vessel) is not none
      and next.liquid(vessel) is none
  })
}

test "with no tool named, only picking spends the nail, only prying the poker, and nothing the wine" {
  set_time_limit(120s)
  (room, lock) = each((Room.cell, "door"), (Room.gatehouse, "chest"))
  prying = ["pry", "prise", "force", "lever", "pry open", "prise open", "force open", "lever open"]
  for phrase in verb_phrases() {
    expected: List<Item> = if phrase == "pick" {
      [:nail]
    } else if prying.has(phrase) and lock == "chest" {
      [:poker]
    } else {
      []
    }

    expect (phrase, spent_by("{phrase} {lock}", staged(:breakables, room))) == (phrase, expected)
    for rest in ["", "all", "it", "water", "plant", "water on soil", "plant with water"] {
      expect (phrase, rest, spent_by("{phrase} {rest}", staged(:breakables, room)))
        == (phrase, rest, [])
    }
  }
}

test "naming the nail, the poker or the wine spends just that" {
  expect spent_by("open chest with nail", staged(:breakables, :gatehouse)) == [:nail]
  expect spent_by(
    each("pick chest with poker", "use poker on chest"),
    staged(:breakables, :gatehouse),
  ) == [:poker]
  expect spent_by(each("water bean with wine", "pour the bottle"), staged(:breakables, :cell))
    == [:bottle]
}

test "a key that fits needn't be named" {
  expect parse("open gate", played(by_gate[..by_gate.size - 2])) == :act(:open(:gate, :brass_key))
}

test "asking for water doesn't spend the wine" {
  world = played(to_kitchen + [:search(:cupboard)])
  expect parse("drink water", world) == :act(:drink(:cup))
  expect parse("drink wine", world) == :act(:drink(:bottle))
}

test "a hidden object gets the same answer as one that doesn't exist" {
  expect parse(
    each("take nail", "take unicorn", "open door with iron key"),
    World {},
  ) fails :not_in_view(_)
  expect parse("chop stalk", played(to_kitchen)) fails :needs_tool
}

test "an adjective is no name by itself, and has to suit its thing" {
  expect parse(each("search the rickety", "search the lumpy bench"), World {}) fails :not_in_view(_)
  expect parse("open the chest with the long", staged(:breakables, :gatehouse)) fails :not_in_view(
    _
  )
}

test "the beanstalk drinks through its leaves, as its description says" {
  expect parse("water the leaves", played(to_kitchen + fetch_water)) == :act(:water(:cup))
}

test "a word for two things is ambiguous" {
  passage = played([:search(:bench), :open(:cell_door, :nail), :go(:east)])
  expect parse("open door", passage) fails :ambiguous([:lock(:cell_door), :lock(:black_door)])
}

test "taking everything takes only what's in plain view" {
  expect parse("take all", World {}) == :act(:pick_up(:cup))
  expect parse("take all", played([:pick_up(:cup)])) fails :nothing_to_take
  room = each(Room.all)
  expect Item.all.count(item => item.lies_in == room) <= 1
}

test "phrases that came up in play" {
  passage = played([:search(:bench), :open(:cell_door, :nail), :go(:east)])
  expect parse(each("unlock Maud's door", "open her door"), passage) == :try_lock(:black_door)
  expect parse("look at Maud", passage) == :examine(:scenery(:wall))
  expect parse("climb", passage) == :act(:go(:up))
  expect parse("go back", passage) == :rewind
  expect parse("take it", passage) fails :needs_name
}

test "each direction is understood by its name or its first letter, even if no route leads there" {
  direction = each(Direction.all)
  name = each(direction.name, direction.name.first_bytes(1))
  line = "{each("", "go ", "climb ", "walk to the ")}{name}"
  expect (line, parse(line, World { room: each(Room.all) })) == (line, :act(:go(direction)))
}

test "a line that says where to walk is that walk, however it's put" {
  route = each(Route.all)
  room = each(route.start, route.end)
  direction = route.direction_from(room) else panic("a route touches both of its ends")
  world = World { room, stalk: :growing, height: 3 }
  var ways: List<Text> = [direction.name, "to the {route.other_end(room).name}"]
  for thing in things_in_view(world).filter(thing => route_through(thing) == route) {
    ways.push("through the {thing.title()}")
  }

  for verb in Verb.go.phrases + ["climb"] {
    for way in ways {
      for line in ["{verb} {way}", "{verb} back {way}", "{verb} {way} back"] {
        expect (line, parse(line, world)) == (line, :act(:go(direction)))
      }
    }
  }
}

test "going back in time is a rewind" {
  line = each(
    "go back",
    "Go back, please.",
    "go back to the moment before",
    "go back in time",
    "go back one move",
    "go back to before I ate the bean",
    "go back to when I was in the cell",
  )
  expect parse(line, World {}) == :rewind
}

test "the right move isn't called pointless because of a preposition" {
  world = played([:search(:bench), :search(:straw), :plant_bean, :pick_up(:cup)])
  expect parse(each("water with the cup", "pour water from the cup", "pour on the bean"), world)
    == :act(:water(:cup))
  expect parse("pick the lock on the door", world) == :act(:open(:cell_door, :nail))
}

// Other ways to put a move, with the prepositions in other places.
fn rewordings(move: Move, world: World) -> List<Text> {
  match move {
    :water(vessel) => {
      liquid = world.liquid(vessel) else panic("an allowed watering has something to pour")
      [vessel.name, liquid.name].flat_map(source => [
        "water with the {source}",
        "water using the {source}",
        "water the plant from the {source}",
        "pour the {source} over the plant",
        "pour on the plant with the {source}",
        "pour from the {source}",
      ])
        + ["pour", "empty", "put"].map(
          verb => "{verb} the {liquid.name} from the {vessel.name} onto the plant"
        )
    }
    :open(:trapdoor, tool) => ["chop through the trapdoor with the {tool.title}"]
    :open(lock, tool) => ["on", "to", "in", "of"].flat_map(link => [
      "open the lock {link} the {lock.title} with the {tool.title}",
      "use the {tool.title} on the lock {link} the {lock.title}",
    ])
    :oil_gate => [
      "oil the lock on the gate",
      "pour oil into the lock on the gate",
      "pour oil from the flask onto the gate",
    ]
    :fill(vessel) => [
      "fill the {vessel.name} with water from the pool",
      "take water from the pool",
      "put the {vessel.name} in the pool",
    ]
    :plant_bean => ["plant the bean in the soil", "put the bean into the soil"]
    :tie_rope => ["tie the rope around the beam", "use the rope on the beam"]
    :chop_roots => ["chop through the roots with the hatchet", "use the hatchet on the roots"]
    else => []
  }
}

test "what's poured can come after the preposition" {
  world = played(to_kitchen + fetch_water + [:search(:cupboard)])
  expect parse(each("pour on the water", "pour in the cup of water"), world) == :act(:water(:cup))
  expect parse("pour in some wine", world) == :act(:water(:bottle))
}

test "each move of each way out is understood wherever its prepositions fall" {
  var world = World {}, misread = List<Text>()
  for move in each(by_window, by_gate, by_drain) {
    for line in rewordings(move, world) {
      if (parse(line, world) catch _ { :help }) != :act(move) { misread.push(line) }
    }

    world = played([move], world)
  }

  expect misread == []
}

// The command that the line is understood as, or else what the player is told.
fn reading(line: Str, world: World) -> Text {
  command = parse(line, world) catch confusion { return describe_confusion(confusion) }
  "{command}"
}

test "in every view, a guess at an undiscovered object gets the same answer as a made-up name" {
  set_time_limit(300s)
  for world in every_view() {
    in_view = things_in_view(world)

    // The beanstalk answers to "bean", but it can't be there until the bean has been discovered.
    unseen = all_things.filter(thing => {
      not in_view.has(thing) and not (thing == :item(:bean) and in_view.has(:scenery(:beanstalk)))
    })

    for (verb, ending) in [("examine", ""), ("search", ""), ("take", ""), ("take", " and run")] {
      made_up = reading("{verb} the unicorn{ending}", world)
      for name in unseen.flat_map(thing => names_for(thing)) {
        line = "{verb} the {name}{ending}"
        expect (line, reading(line, world)) == (line, made_up)
      }
    }
  }
}

// Each verb by itself, with each of the objects, and with one that has a preposition.
fn commands_about(objects: [Str]) -> List<Text> {
  phrases = verb_phrases() + ["east", "u", "out"]
  phrases.flat_map(
    phrase => ["{phrase}", "{phrase} water on the soil"]
      + objects.map(object => "{phrase} the {object}")
  )
}

test "TRY TO or I WANT TO in front of any command is that command" {
  set_time_limit(120s)
  world = staged(:breakables, each(Room.cell, :gatehouse))
  lead_in = each("try to", "I want to", "Please, try to", "I want to try to")
  for command in commands_about(["door", "chest", "wine", "unicorn"]) + ["dance"] {
    line = "{lead_in} {command}"
    expect (line, reading(line, world)) == (line, reading(command, world))
  }
}

test "USE, a thing, TO and any command is that command WITH that thing" {
  set_time_limit(120s)
  world = staged(:breakables, each(Room.cell, :gatehouse))
  tool = each("nail", "the poker", "my bottle of wine", "the guard's coat", "the iron key", "it")
  lead_in = each("", "try to ")

  // MAUD and I aren't verbs, though each is a command by itself.
  for command in commands_about(["door", "chest", "soil"]) {
    if command.words().first() is some("maud" | "i") { continue }
    line = "{lead_in}use {tool} to {command}"
    expect (line, reading(line, world)) == (line, reading("{command} with {tool}", world))
  }
}

test "after USE, a TO that leads to a thing is still a preposition" {
  passage = played(by_drain[..by_drain.size - 3])
  expect parse(each("use the key to Maud's door", "use key to black door"), passage)
    == :act(:open(:black_door, :iron_key))
  expect parse("use the rope to the open window", played(by_window[..by_window.size - 2]))
    == :act(:tie_rope)
  expect parse("use the cup to the plant", played(to_kitchen + fetch_water)) == :act(:water(:cup))
}

test "USE something ON something isn't dropped in favor of what it's for" {
  expect reading("use the nail on the door to go east", staged(:breakables, :cell)) == denial
}

test "a command that's to be done with something else doesn't spend the nail, poker or wine" {
  set_time_limit(120s)
  world = staged(:breakables, each(Room.cell, :gatehouse)).after(:pick_up(:cup))
  tool = each("the cup", "the key", "my hands", "my back", "it", "some")
  for command in commands_about(["door", "chest", "lock", "plant", "water"]) {
    line = "use {tool} to {command}"
    expect (line, spent_by(line, world).filter(item => item != :cup)) == (line, [])
  }
}

test "no line with AND or THEN in it is denied" {
  set_time_limit(120s)
  world = staged(:breakables, each(Room.cell, :gatehouse))
  ending = each("and look", "THEN go east", "with the nail and the poker", "on it, and then")
  for command in commands_about(["door", "chest", "wine", "unicorn"]) {
    line = "{command} {ending}"
    expect (line, reading(line, world) == denial) == (line, false)
  }
}

test "a line with AND or THEN that has an answer of its own keeps it" {
  expect parse("go back then", World {}) == :rewind
  expect parse("sing and dance", World {}) fails :unknown_verb
  expect parse("take the sand", World {}) fails :not_in_view(_)
}

test "a line that starts with I and goes on is unknown, unless it's one of the pleas for a hint" {
  set_time_limit(120s)
  pleas = ["I need a hint", "I want a hint", "I am stuck", "I'm stuck", "I\u{2019}m stuck"]
  start =
    each("I", "I'd", "I'll", "I've", "I'm", "I\u{2019}m", "I am", "I need", "I want", "I don't")
  for rest in commands_about(["door", "wine"]) + ["a hint", "back", "stuck here", "not stuck"] {
    line = "{start} {rest}"
    if pleas.has(line) or pleas.has("{start} a {rest}") {
      expect (line, parse(line, World {})) == (line, :hint)
    } else {
      expect (line, reading(line, World {})) == (line, describe_confusion(:unknown_verb))
    }
  }

  expect parse(each("I", "i.", "I, please", "inventory"), World {}) == :inventory
}

// Each piece of decoration, with its room and the narrator's words for it.
const decorations: List<(Text, Room, Text)> = [
  ("flagstone", :cell, "one missing flagstone"),
  ("vault", :passage, "a low vault"),
  ("niche", :passage, "a niche"),
  ("chamber", :cistern, "the chamber"),
  ("cracks", :cistern, "the cracks of a wooden trapdoor"),
  ("ashes", :kitchen, "the ashes"),
  ("chimney", :kitchen, "the narrow chimney"),
  ("saints", :chapel, "the painted saints"),
  ("hole", :chapel, "the hole in their floor"),
  ("pardons", :study, "a pile of unread pardons"),
  ("stars", :belfry, "the stars"),
  ("meadow", :belfry, "the meadow"),
]

// Each verb with the noun as its object, and some with the noun as the tool or the target.
fn commands_naming(noun: Str, world: World) -> List<Text> {
  starts = verb_phrases()
    + ["look at", "go to", "drink from", "water with", "pour water on", "chop the wall with"]
    + Lock.all.filter(lock => lock.is_in(world.room)).map(lock => "open the {lock.title} with")
    + Item.all.filter(item => world.holds(item)).map(item => "use the {item.title} on")
  starts.map(start => "{start} {noun}")
}

test "whatever would deny a made-up name calls decoration scenery, but only in its own room" {
  set_time_limit(120s)
  (name, home, in_full) = each(decorations)
  world = staged(:breakables, each(Room.all))
  for line in commands_naming(name, world) + commands_naming(in_full, world) {
    made_up = reading(line.replace(name, "unicorn"), world)
    is_scenery = made_up == denial and world.room == home
    expected: Text = if is_scenery { only_scenery } else { made_up }
    expect (line, reading(line, world)) == (line, expected)
  }
}

test "decoration doesn't answer to an adjective alone, or to one that doesn't suit it" {
  name = each("painted", "painted hole", "unread saints")
  expect reading("examine the {name}", World { room: :chapel }) == denial
}

test "once the wine has gone, nothing is done with it by that name, but WINE BOTTLE is the bottle" {
  set_time_limit(120s)
  var world = staged(:breakables, each(Room.all)).after(:pick_up(:cup))
  world.liquids[Int(Vessel.bottle)] = each(none, Liquid.water)
  for line in commands_naming(
    each("wine", "the cook's secret wine", "water from the wine"),
    world,
  ) {
    usual = reading(line.replace("wine", "bottle"), world)
    expect (line, reading(line.replace("wine", "wine bottle"), world)) == (line, usual)

    // A request for a hint, a rewind and so on stands, whatever it goes on to say.
    keeps_answer = usual is "inventory" | "hint" | "rewind" | "yes" | "no" | "help" | "quit"
      or read_sentence(line) is none
      or line.contains("bottle")
    expected: Text = if keeps_answer { usual } else { "The wine is all gone." }
    expect (line, reading(line, world)) == (line, expected)
  }
}

test "the wine's being gone doesn't stop a rewind, or excuse a name that isn't the bottle's" {
  world = played(to_kitchen + [:search(:cupboard), :drink(:bottle)])
  expect parse("go back to before I drank the wine", world) == :rewind
  expect reading("examine the wine cellar", world) == denial
}

// Each way to spend what's in the bottle, with LIQUID where the line names it.
const spendings: List<(Text, Move)> = [
  ("drink LIQUID from the bottle", :drink(:bottle)),
  ("sip the LIQUID in the wine bottle", :drink(:bottle)),
  ("drink the bottle of LIQUID", :drink(:bottle)),
  ("use the bottle to drink LIQUID", :drink(:bottle)),
  ("empty the LIQUID from the bottle", :empty(:bottle)),
  ("pour out the LIQUID from the wine bottle", :empty(:bottle)),
  ("pour the LIQUID from the bottle on the plant", :water(:bottle)),
  ("pour LIQUID on the plant with the bottle", :water(:bottle)),
  ("pour on the bottle of LIQUID", :water(:bottle)),
  ("water the plant with LIQUID from the bottle", :water(:bottle)),
]

test "what's in the bottle is spent by its own name, and not by the other liquid's" {
  (held, named) = (each(Liquid.all), each(Liquid.all))
  var world = staged(:breakables, :cell)
  world.liquids[Int(Vessel.bottle)] = held
  world.height = 1
  for (wording, move) in spendings {
    line = wording.replace("LIQUID", named.name)
    expected: Text = if named == held { "{Command.act(move)}" } else { wrong_liquid }
    expect (line, reading(line, world)) == (line, expected)
  }
}

test "neither WINE BOTTLE nor the verb WATER names a liquid" {
  var world = staged(:breakables, :cell)
  world.liquids[Int(Vessel.bottle)] = each(Liquid.all)
  name = each("the bottle", "the wine bottle", "the cook's green WINE BOTTLE")
  expect parse("drink from {name}", world) == :act(:drink(:bottle))
  expect parse(each("water the bean with {name}", "use {name} to water the bean"), world)
    == :act(:water(:bottle))
}

test "a line that wouldn't spend what's in the bottle keeps its answer, whichever liquid it names" {
  var world = staged(:breakables, :cistern)
  expect parse("water with water from the bottle", world) == :act(:water(:bottle))  // No plant.
  expect parse("fill the bottle with water", world) == :act(:fill(:bottle))
  world.liquids[Int(Vessel.bottle)] = none
  expect parse("drink {each("wine", "water")} from the bottle", world) == :act(:drink(:bottle))
  world.liquids[Int(Vessel.bottle)] = :water
  expect parse("examine the bottle of wine", world) == :examine(:item(:bottle))
}

test "a verb that ends in OPEN can be split around its object, before the tool" {
  set_time_limit(120s)
  var world = staged(:breakables, each(Room.cell, :gatehouse))
  world.items[Int(Item.hatchet)] = :held
  verb = each("pry", "prise", "force", "lever", "smash", "break")
  for object in ["the chest", "the lock on the door", "the great gate", "it", "the unicorn"] {
    for tool in ["the poker", "my hatchet", "the long nail", "my hands"] {
      expected = reading("{verb} open {object} with {tool}", world)
      for line in [
        "{verb} {object} open with {tool}",
        "{verb} {object} open using {tool}",
        "use {tool} to {verb} {object} open",
      ] {
        expect (line, reading(line, world)) == (line, expected)
      }
    }
  }
}

test "OPEN isn't joined to any other verb" {
  line = each("pick the chest open with the nail", "cut the chest open with the poker")
  expect reading(line, staged(:breakables, :gatehouse)) == denial
}

fn walk_verbs() -> List<Text> {
  Verb.go.phrases.map(verb => "{verb}") + ["climb", "go back", "climb back"]
}

fn walks(direction: Direction) -> Text { "{Command.act(:go(direction))}" }

test "any walk with AND or THEN in it is asked for one thing at a time" {
  set_time_limit(120s)
  world = staged(:open_exits, each(Room.cell, :cistern, :gatehouse, :belfry))
  ways = ["down", "e", "out", "to the passage", "through the arch", "down the rope", "to the stars"]
  for start in walk_verbs() + ["up", "w", "out"] {
    for way in ways {
      for line in ["{start} {way} and look", "{start} {way} then", "{start} west and then {way}"] {
        expect (line, reading(line, world)) == (line, one_at_a_time)
      }
    }
  }
}

const ways_out_of_the_belfry = ["the rope", "my coil of rope", "the open window", "window"]

test "the rope or the window is the way only for a walk that climbs it or goes by it" {
  set_time_limit(120s)
  world = staged(:open_exits, :belfry)
  (verb, name) = (each(walk_verbs()), each(ways_out_of_the_belfry))
  for link in ["down", "through", "out of", "out", "by", "using", "down by", "out through"] {
    line = "{verb} {link} {name}"
    expect (line, reading(line, world)) == (line, walks(:west))
  }

  line = "{verb} {name}"
  expect (line, reading(line, world))
    == (line, if verb.starts_with("climb") { walks(:west) } else { which_way })
}

test "any other walk that mentions the rope or the window goes the way that it names" {
  set_time_limit(120s)
  world = staged(:open_exits, :belfry)
  (verb, name) = (each("go", "leave", "climb", "go back"), each(ways_out_of_the_belfry))
  ways: List<(Text, Text)> = [
    ("", which_way),
    ("up", walks(:up)),
    ("down", walks(:down)),
    ("down the bean stalk", walks(:down)),
    ("to the chapel", walks(:down)),
    ("west", walks(:west)),
    ("outside", walks(:west)),
  ]

  for (way, expected) in ways {
    for link in ["to", "with", "away from", "past", "to get", "without using", "but not by"] {
      line = "{verb} {way} {link} {name}"
      expect (line, reading(line, world)) == (line, expected)
    }
  }
}

test "a walk that names the beanstalk or the chapel goes down, whatever it says of the rope" {
  set_time_limit(120s)
  world = staged(:open_exits, :belfry)
  (verb, name) = (each("go", "climb"), each(ways_out_of_the_belfry))
  for way in ["the beanstalk", "down the vine", "by the plant", "to the chapel"] {
    for link in ["down", "through", "out of", "by", "using"] {
      for line in ["{verb} {way} {link} {name}", "{verb} {link} {name} {way}"] {
        expect (line, reading(line, world)) == (line, walks(:down))
      }
    }
  }
}

test "USE THE ROPE TO and a walk goes using the rope" {
  line = "use the rope to {each("go down", "climb down", "escape", "go back")}"
  expect parse(line, staged(:open_exits, :belfry)) == :act(:go(:west))
}

// Each room with a way out, the direction of that way, and another way from the room.
const exits: List<(Room, Direction, Text)> = [
  (:cistern, :down, "the passage"),
  (:cistern, :down, "the steps"),
  (:gatehouse, :east, "the kitchen"),
  (:gatehouse, :east, "the stairs"),
  (:belfry, :west, "the chapel"),
  (:belfry, :west, "the beanstalk"),
]

test "a walk that turns from a way out, or names another way too, doesn't take it" {
  (room, way, other) = each(exits)
  verb = each("go", "run", "climb", "go back")
  for rest in [
    "{way.name} to {other}",
    "to {other}, {way.name}",
    "{way.name} or north",
    "away from the {way.name}",
    "anywhere but {way.name}",
    "on, not {way.name}",
    "to the moment I went {way.name}",
  ] {
    line = "{verb} {rest}"
    expect (line, reading(line, staged(:open_exits, room))) == (line, which_way)
  }
}

test "a walk away from the gate, the trapdoor or the west window doesn't take it" {
  (room, name) =
    each((Room.gatehouse, "great gate"), (Room.cistern, "trapdoor"), (Room.belfry, "west window"))
  expect reading("{each("leave", "run from")} the {name}", staged(:open_exits, room)) == which_way
  expect reading("go through the {name}", staged(:open_exits, room)).starts_with("act(go(")
}

test "a walk out of the room isn't a walk outside" {
  expect reading(
    "go back out of the room",
    staged(:open_exits, each(Room.cistern, :gatehouse, :belfry)),
  ) == which_way
  expect reading(
    each("go out of the room with the rope", "go out to the window"),
    staged(:open_exits, :belfry),
  ) == which_way
}

// The left arrow key sends an escape, a bracket and a D.
test "a stray letter doesn't stand for a way out" {
  line = each("\u{1b}[D", "go eats\u{1b}[D\u{1b}[D", "go where I'd be safe")
  expect reading(line, staged(:open_exits, :cistern)) == which_way
}

test "a walk that plainly names a way out takes it" {
  (room, way, _) = each(exits)
  letter = way.name.first_bytes(1)
  for line in [
    "{letter.upper_ascii()}!",
    "go {letter}, quickly",
    "run away {way.name}",
    "leave {way.name}",
    "go {way.name} without Maud",
    "go {way.name} from the {room.name}",
    "go out",
    "go outside",
  ] {
    expect (line, reading(line, staged(:open_exits, room))) == (line, walks(way))
  }
}

test "to PUT a thing anywhere is to USE it there, unless that would empty, break or swing it" {
  set_time_limit(120s)
  var world = staged(:every_tool, each(Room.cell, :cistern, :gatehouse, :chapel))
  if each(false, true) { world.liquids = [none, :water] }
  places =
    things_in_view(world).filter(thing => thing is not :item(_)).map(thing => "{thing.title()}")
  names = Item.all.map(item => "the {item.title}") + [
    "mug", "the cup of water", "my wine", "wine bottle", "the bottle of wine", "the water bottle",
    "axe",
  ]
  for name in names {
    for place in places + ["ground", "bean"] {
      for link in ["on", "into"] {
        used = "use {name} {link} the {place}"
        line = "put {name} {link} the {place}"
        expected: Text = if spent_by(used, world) == [] {
          reading(used, world)
        } else {
          deep_pockets
        }

        expect (line, reading(line, world)) == (line, expected)
      }
    }
  }
}

test "only the nail is spent by being PUT in a lock, and only IN it" {
  world = staged(:every_tool, :chapel)
  lock = each("the lock", "the oak door's lock", "the lock on the door")
  expect parse("put the nail {each("in", "into")} {lock}", world) == :act(:open(:oak_door, :nail))
  for line in ["put the nail on {lock}", "put the poker in {lock}", "put the door on the nail"] {
    expect (line, reading(line, world)) == (line, deep_pockets)
  }
}

test "PUT pours a liquid, unless its name could mean the vessel" {
  world = staged(:every_tool, :cell)
  (liquid, vessel) = each(("water", Vessel.cup), ("wine", Vessel.bottle))
  for rest in [
    "some {liquid} on the plant",
    "{liquid} on the plant",
    "some {liquid} on the ground",
    "some of the {liquid} in the soil",
    "the {liquid} from the {vessel.name} on the ground",
  ] {
    expect (rest, parse("try to put {rest}", world)) == (rest, :act(:water(vessel)))
  }

  for rest in [
    "{liquid} on ground",
    "the {liquid} on the ground",
    "the wine on the plant",
    "{vessel.name} on some leaves",
  ] {
    expect (rest, reading("try to put {rest}", world)) == (rest, deep_pockets)
  }

  expect parse(each("put the water on the plant", "insert the cup in the soil"), world)
    == :act(:water(:cup))
}

test "a vessel isn't emptied by pouring something into it, whatever it's called" {
  set_time_limit(120s)
  world = staged(:every_tool, each(Room.cell, :gatehouse))
  verb = each("pour", "pour out", "empty", "spill", "try to pour")
  bottles: List<Text> = ["bottle", "wine bottle", "bottle of wine", "cook's green wine bottle"]
  for name in bottles + ["wine", "cup", "cup of water", "water", "oil flask"] {
    for link in [
      "into", "to", "some into", "some in", "some on", "some over", "it in", "back into",
    ] {
      line = "{verb} {link} the {name}"
      expect (line, reading(line, world)) == (line, no_good)
    }
  }

  for name in bottles { expect parse("{verb} in the {name}", world) fails :pointless }
  expect parse("{verb} {each("on", "onto", "over")} the wine bottle", world) fails :pointless
}

const how_far: List<Text> = [
  "", "one", "one step", "just one move", "two moves", "a few turns", "now", "in time", "a moment",
]

test "a direction or a place makes GO BACK a walk, whatever time it gives too" {
  set_time_limit(120s)
  world = staged(:open_exits, :kitchen)
  ways: List<(Text, Text)> = [
    ("down", walks(:down)),
    ("u", walks(:up)),
    ("to the east", walks(:east)),
    ("to the cell", walks(:down)),
    ("through the arch", walks(:east)),
    ("up the beanstalk", walks(:up)),
    ("to the cupboard", which_way),
    ("outside", which_way),
    ("out", which_way),
    ("one floor", which_way),
    ("one room", which_way),
    ("one level", which_way),
    ("one floor to the chapel", walks(:up)),
    ("down before the guard comes", walks(:down)),
    ("then west", one_at_a_time),
  ]

  for distance in how_far {
    for (way, expected) in ways {
      line = "go back {distance} {way}"
      expect (line, reading(line, world)) == (line, expected)
    }
  }
}

test "GO BACK with a word that may be a place doesn't rewind" {
  expect reading(
    "go back {each("in", "through", "one")}{each(" there", " hall", " door")}",
    World {},
  ) != "rewind"
  expect reading("go back {each("in", "through")}", World {}) == which_way
}

test "GO BACK with only a time is a rewind, whatever follows BEFORE or WHEN" {
  time = each(how_far)
  for rest in [
    "",
    "to the moment I'd eaten the bean",
    "to when I was in the kitchen",
    "to just before I went up one floor",
    "to the point before I went east and then down",
  ] {
    line = "go back {time} {rest}"
    expect (line, reading(line, staged(:open_exits, :kitchen))) == (line, "rewind")
  }
}

test "any command WITH MY BACK gets the answer that it does WITH MY SHOULDER" {
  set_time_limit(120s)
  world = staged(:every_tool, each(Room.cell, :gatehouse))
  ending = each("with my back", "using back", "with my back to the wall", "open with the back")
  for command in commands_about(["door", "chest", "plant"]) {
    line = "{command} {ending}"
    expect (line, reading(line, world))
      == (line, reading("{command} {ending.replace("back", "shoulder")}", world))
  }
}

// The tools are every kind of word that the grammar drops, and some that it can't read at all.
test "a line that says WITH or USING spends only what it names" {
  set_time_limit(120s)
  world = staged(:breakables, each(Room.cell, :gatehouse))
  tool =
    each("", "my", "some of the", "back", "the back of it", "please", "in", "'s", "3", "\u{1f511}")
  for verb in verb_phrases() {
    for line in [
      "{verb} the door with {tool}",
      "{verb} the chest using {tool}",
      "{verb} with {tool} the chest",
    ] {
      expect (line, spent_by(line, world)) == (line, [])
    }
  }
}

test "the nail, the poker or the wine isn't taken for the tool just because it comes second" {
  set_time_limit(120s)
  (room, object, name) = each(
    (Room.gatehouse, "chest", "nail"),
    (Room.gatehouse, "chest", "poker"),
    (Room.cell, "soil", "bottle"),
  )
  world = staged(:breakables, room)

  // USE THE CHEST ON THE POKER asks for it, in the other order.
  for verb in verb_phrases().filter(verb => verb is not "use" | "insert" | "try") {
    for link in ["for", "on", "in", "at", "to", "over", "around"] {
      line = "{verb} the {object} {link} the {name}"
      expect (line, spent_by(line, world)) == (line, [])
    }
  }
}

test "the back of a tool is the tool, and BACK adds nothing after other prepositions" {
  world = staged(:every_tool, :gatehouse)
  expect parse("hit the chest with the back of the hatchet", world) == :act(:open(:chest, :hatchet))
  expect parse(each("pry back the chest", "pry the chest at the back"), world)
    == :act(:open(:chest, :poker))
}
