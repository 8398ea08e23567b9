import ./answers { deep_pockets, denial, no_good, only_scenery, wrong_liquid, youll_find }
import ./dungeon { Item, Room, Vessel }
import ./game { Playtest, typed }
import ./grammar { read_sentence }
import ./parser { Command, commands_about, commands_naming, parse, reading, spent_by, verb_phrases }
import ./stages { staged }
import ./things { things_in_view }
import ./walkthroughs { fetch_water, played, to_kitchen, to_wine }
import ./world { Liquid, Move }

// ---- Asking for the nail, the poker or the wine ----

test "a tool that breaks is only used if the player asks for it" {
  world = played([:search(:bench)])
  expect parse("open door", world) == :try_lock(:cell_door)
  expect parse(each("pick the lock", "use nail on door", "unlock door with nail"), world)
    == :act(:open(:cell_door, :nail))
}

test "with no tool named, only picking spends the nail, only prying the poker, and nothing the wine" {
  set_time_limit(120s)
  (room, lock) = each((Room.cell, "door"), (Room.gatehouse, "chest"))
  prying = ["pry", "prise", "force", "lever", "pry open", "prise open", "force open", "lever open"]
  for phrase in verb_phrases() {
    expected: List<Item> = if phrase == "pick" {
      [:nail]
    } else if prying.has(phrase) and lock == "chest" {
      [:poker]
    } else {
      []
    }

    expect (phrase, spent_by("{phrase} {lock}", staged(:breakables, room))) == (phrase, expected)
    for rest in ["", "all", "it", "water", "plant", "water on soil", "plant with water"] {
      expect (phrase, rest, spent_by("{phrase} {rest}", staged(:breakables, room)))
        == (phrase, rest, [])
    }
  }
}

test "naming the nail, the poker or the wine spends just that" {
  expect spent_by("open chest with nail", staged(:breakables, :gatehouse)) == [:nail]
  expect spent_by(
    each("pick chest with poker", "use poker on chest"),
    staged(:breakables, :gatehouse),
  ) == [:poker]
  expect spent_by(each("water bean with wine", "pour the bottle"), staged(:breakables, :cell))
    == [:bottle]
}

test "a command that's to be done with something else doesn't spend the nail, poker or wine" {
  set_time_limit(120s)
  world = staged(:breakables, each(Room.cell, :gatehouse)).after(:pick_up(:cup))
  tool = each("the cup", "the key", "my hands", "my back", "it", "some")
  for command in commands_about(["door", "chest", "lock", "plant", "water"]) {
    line = "use {tool} to {command}"
    expect (line, spent_by(line, world).filter(item => item != :cup)) == (line, [])
  }
}

test "the nail and the wine are kept by a line that doesn't make them its tool" {
  var game = Playtest()
  game.say("search bench")
  game.expect_refusal("pick the lock with", denial)
  game.say(typed(to_wine))
  game.expect_refusal("water the bean in the bottle", no_good)
  game.say("east")
  game.expect_refusal("open the chest for the nail", no_good)
  expect game.say("inventory")
    == "You're carrying: - the tin cup, empty - the bottle, full of wine - the nail"
  expect game.say("open the chest using the nail").starts_with("You pick the lock of the chest.")
}

// The tools are every kind of word that the grammar drops, and some that it can't read at all.
test "a line that says WITH or USING spends only what it names" {
  set_time_limit(120s)
  world = staged(:breakables, each(Room.cell, :gatehouse))
  tool =
    each("", "my", "some of the", "back", "the back of it", "please", "in", "'s", "3", "\u{1f511}")
  for verb in verb_phrases() {
    for line in [
      "{verb} the door with {tool}",
      "{verb} the chest using {tool}",
      "{verb} with {tool} the chest",
    ] {
      expect (line, spent_by(line, world)) == (line, [])
    }
  }
}

test "the nail, the poker or the wine isn't taken for the tool just because it comes second" {
  set_time_limit(120s)
  (room, object, name) = each(
    (Room.gatehouse, "chest", "nail"),
    (Room.gatehouse, "chest", "poker"),
    (Room.cell, "soil", "bottle"),
  )
  world = staged(:breakables, room)

  // USE THE CHEST ON THE POKER asks for it, in the other order.
  for verb in verb_phrases().filter(verb => verb is not "use" | "insert" | "try") {
    for link in ["for", "on", "in", "at", "to", "over", "around"] {
      line = "{verb} the {object} {link} the {name}"
      expect (line, spent_by(line, world)) == (line, [])
    }
  }
}

// ---- PUT ----

test "putting something down doesn't spend it" {
  var game = Playtest()
  game.say("search bench")
  game.expect_refusal("put the nail on the door", deep_pockets)
  expect game.would_say("put the nail in the lock").starts_with("You pick the lock")
  game.say("take cup, search straw, plant bean")
  for line in ["put the cup on the ground", "put the cup in the soil"] {
    game.expect_refusal(line, deep_pockets)
  }

  expect game.say("put some water on the plant").starts_with("You empty the cup")
  game.say("up, search cupboard, take poker, down")
  for rest in ["bottle on the ground", "wine on the ground", "bottle on the beanstalk"] {
    game.expect_refusal("put the {rest}", deep_pockets)
  }

  expect game.would_say("put some wine on the plant").starts_with("You empty the bottle")
  game.say("up, east")
  for rest in ["poker on the chest", "nail on the chest", "poker in the chest"] {
    game.expect_refusal("put the {rest}", deep_pockets)
  }

  expect game.say("use the poker on the chest").starts_with("You pry the chest open.")
  expect game.say("down, east, put the cup in the pool") == "You fill the cup from the pool."
}

test "to PUT a thing anywhere is to USE it there, unless that would empty, break or swing it" {
  set_time_limit(120s)
  var world = staged(:every_tool, each(Room.cell, :cistern, :gatehouse, :chapel))
  if each(false, true) { world.liquids = [none, :water] }
  places =
    things_in_view(world).filter(thing => thing is not :item(_)).map(thing => "{thing.title()}")
  names = Item.all.map(item => "the {item.title}") + [
    "mug", "the cup of water", "my wine", "wine bottle", "the bottle of wine", "the water bottle",
    "axe",
  ]
  for name in names {
    for place in places + ["ground", "bean"] {
      for link in ["on", "into"] {
        used = "use {name} {link} the {place}"
        line = "put {name} {link} the {place}"
        expected: Text = if spent_by(used, world) == [] {
          reading(used, world)
        } else {
          deep_pockets
        }

        expect (line, reading(line, world)) == (line, expected)
      }
    }
  }
}

test "only the nail is spent by being PUT in a lock, and only IN it" {
  world = staged(:every_tool, :chapel)
  lock = each("the lock", "the oak door's lock", "the lock on the door")
  expect parse("put the nail {each("in", "into")} {lock}", world) == :act(:open(:oak_door, :nail))
  for line in ["put the nail on {lock}", "put the poker in {lock}", "put the door on the nail"] {
    expect (line, reading(line, world)) == (line, deep_pockets)
  }
}

test "PUT pours a liquid, unless its name could mean the vessel" {
  world = staged(:every_tool, :cell)
  (liquid, vessel) = each(("water", Vessel.cup), ("wine", Vessel.bottle))
  for rest in [
    "some {liquid} on the plant",
    "{liquid} on the plant",
    "some {liquid} on the ground",
    "some of the {liquid} in the soil",
    "the {liquid} from the {vessel.name} on the ground",
  ] {
    expect (rest, parse("try to put {rest}", world)) == (rest, :act(:water(vessel)))
  }

  for rest in [
    "{liquid} on ground",
    "the {liquid} on the ground",
    "the wine on the plant",
    "{vessel.name} on some leaves",
  ] {
    expect (rest, reading("try to put {rest}", world)) == (rest, deep_pockets)
  }

  expect parse(each("put the water on the plant", "insert the cup in the soil"), world)
    == :act(:water(:cup))
}

// ---- POUR ----

test "what's poured can come after the preposition" {
  world = played(to_kitchen + fetch_water + [:search(:cupboard)])
  expect parse(each("pour on the water", "pour in the cup of water"), world) == :act(:water(:cup))
  expect parse("pour in some wine", world) == :act(:water(:bottle))
}

test "pouring into the wine bottle doesn't pour the wine out" {
  var game = Playtest()
  game.say("{typed(to_wine)}, {each("look", "east")}")
  for rest in [
    "some into the wine bottle",
    "some in the wine bottle",
    "into the wine bottle",
    "into the wine",
  ] {
    game.expect_refusal("pour {rest}", no_good)
  }

  expect game.say("west, pour the wine bottle on the plant").starts_with("You empty the bottle")
}

test "a vessel isn't emptied by pouring something into it, whatever it's called" {
  set_time_limit(120s)
  world = staged(:every_tool, each(Room.cell, :gatehouse))
  verb = each("pour", "pour out", "empty", "spill", "try to pour")
  bottles: List<Text> = ["bottle", "wine bottle", "bottle of wine", "cook's green wine bottle"]
  for name in bottles + ["wine", "cup", "cup of water", "water", "oil flask"] {
    for link in [
      "into", "to", "some into", "some in", "some on", "some over", "it in", "back into",
    ] {
      line = "{verb} {link} the {name}"
      expect (line, reading(line, world)) == (line, no_good)
    }
  }

  for name in bottles { expect parse("{verb} in the {name}", world) fails :pointless }
  expect parse("{verb} {each("on", "onto", "over")} the wine bottle", world) fails :pointless
}

// ---- Naming the liquid in the bottle ----

test "asking for water doesn't spend the wine" {
  world = played(to_kitchen + [:search(:cupboard)])
  expect parse("drink water", world) == :act(:drink(:cup))
  expect parse("drink wine", world) == :act(:drink(:bottle))
}

test "asking for the liquid that the bottle doesn't hold changes nothing" {
  var game = Playtest()
  game.say(typed(to_kitchen) + ", search the cupboard")
  before = game
  line = each(
    "drink water from the bottle",
    "pour water from the bottle on the plant",
    "use the bottle to drink water",
  )
  expect game.say(line) == wrong_liquid and game == before
  expect game.say("drink the wine from the bottle").starts_with("You drink the bottle dry")
  expect game.say("e, d, e, fill the bottle, drink the wine from the bottle") == wrong_liquid
  expect game.say("drink the wine") == "The wine is all gone."
  expect game.say("drink from the wine bottle").starts_with("You drink the bottle dry")
}

// Each way to spend what's in the bottle, with LIQUID where the line names it.
const spendings: List<(Text, Move)> = [
  ("drink LIQUID from the bottle", :drink(:bottle)),
  ("sip the LIQUID in the wine bottle", :drink(:bottle)),
  ("drink the bottle of LIQUID", :drink(:bottle)),
  ("use the bottle to drink LIQUID", :drink(:bottle)),
  ("empty the LIQUID from the bottle", :empty(:bottle)),
  ("pour out the LIQUID from the wine bottle", :empty(:bottle)),
  ("pour the LIQUID from the bottle on the plant", :water(:bottle)),
  ("pour LIQUID on the plant with the bottle", :water(:bottle)),
  ("pour on the bottle of LIQUID", :water(:bottle)),
  ("water the plant with LIQUID from the bottle", :water(:bottle)),
]

test "what's in the bottle is spent by its own name, and not by the other liquid's" {
  (held, named) = (each(Liquid.all), each(Liquid.all))
  var world = staged(:breakables, :cell)
  world.liquids[Int(Vessel.bottle)] = held
  world.height = 1
  for (wording, move) in spendings {
    line = wording.replace("LIQUID", named.name)
    expected: Text = if named == held { "{Command.act(move)}" } else { wrong_liquid }
    expect (line, reading(line, world)) == (line, expected)
  }
}

test "neither WINE BOTTLE nor the verb WATER names a liquid" {
  var world = staged(:breakables, :cell)
  world.liquids[Int(Vessel.bottle)] = each(Liquid.all)
  name = each("the bottle", "the wine bottle", "the cook's green WINE BOTTLE")
  expect parse("drink from {name}", world) == :act(:drink(:bottle))
  expect parse(each("water the bean with {name}", "use {name} to water the bean"), world)
    == :act(:water(:bottle))
}

test "a line that wouldn't spend what's in the bottle keeps its answer, whichever liquid it names" {
  var world = staged(:breakables, :cistern)
  expect parse("water with water from the bottle", world) == :act(:water(:bottle))  // No plant.
  expect parse("fill the bottle with water", world) == :act(:fill(:bottle))
  world.liquids[Int(Vessel.bottle)] = none
  expect parse("drink {each("wine", "water")} from the bottle", world) == :act(:drink(:bottle))
  world.liquids[Int(Vessel.bottle)] = :water
  expect parse("examine the bottle of wine", world) == :examine(:item(:bottle))
}

// ---- Wine that has gone ----

test "the wine is all gone once the bottle's emptied, even if it's then filled with water" {
  var game = Playtest()
  game.say("search bench, pick the lock, east, up, west, search cupboard, empty the bottle")
  expect game.say("drink the wine") == "The wine is all gone."
  expect game.say("east, down, east, fill the bottle") == "You fill the bottle from the pool."
  before = game
  expect game.say(each("drink the wine", "pour the wine")) == "The wine is all gone."
  expect game == before
  expect game.say("examine the wine bottle") == "A stout green bottle, full of water."
}

test "once the wine has gone, nothing is done with it by that name, but WINE BOTTLE is the bottle" {
  set_time_limit(120s)
  var world = staged(:breakables, each(Room.all)).after(:pick_up(:cup))
  world.liquids[Int(Vessel.bottle)] = each(none, Liquid.water)
  for line in commands_naming(
    each("wine", "the cook's secret wine", "water from the wine"),
    world,
  ) {
    usual = reading(line.replace("wine", "bottle"), world)
    expect (line, reading(line.replace("wine", "wine bottle"), world)) == (line, usual)

    // A request for a hint, a rewind and so on stands, whatever it goes on to say.
    keeps_answer = usual is "inventory" | "hint" | "rewind" | "yes" | "no" | "help" | "quit"
      or read_sentence(line) is none
      or line.contains("bottle")
    expected: Text = if keeps_answer { usual } else { "The wine is all gone." }
    expect (line, reading(line, world)) == (line, expected)
  }
}

test "the wine's being gone doesn't stop a rewind, or excuse a name that isn't the bottle's" {
  world = played(to_kitchen + [:search(:cupboard), :drink(:bottle)])
  expect parse("go back to before I drank the wine", world) == :rewind
  expect reading("examine the wine cellar", world) == denial
}

// ---- Drinking from the pool ----

test "the player can drink from the pool, and keeps the water in the cup" {
  var game = Playtest()
  game.say("take cup, search bench, pick the lock, east, east")
  before = game
  expect game.say("drink from the pool") == "You drink from your hands. It's very cold."
  expect game == before
  expect game.say("i") == "You're carrying: - the tin cup, full of water"
  expect game.say("look at the cracks") == only_scenery
  expect game.say("west, drink from the pool") == youll_find("the pool in the cistern")
}

test "whatever is carried, any drink from the pool is from the hands, and changes nothing" {
  // The player passes the pool with no vessel, or with each state of the cup and the bottle.
  cup = each("look", "take cup", "take cup, drink cup")
  bottle = each("look", "search cupboard", "search cupboard, drink wine")
  refill = each("look", "fill bottle")
  var game = Playtest()
  game.say("{cup}, search bench, pick lock, e, u, w, {bottle}, e, d, e, {refill}")
  before = game
  for verb in ["drink", "sip", "try to drink"] {
    for source in ["pool", "from the pool", "water from the cistern", "the pool of clear water"] {
      line = "{verb} {source}"
      expect (line, game.say(line)) == (line, "You drink from your hands. It's very cold.")
      expect game == before
    }
  }
}
