import ./answers { denial, one_at_a_time }
import ./dungeon { Item, Room }
import ./game { Playtest, typed }
import ./narration { describe_confusion }
import ./parser { commands_about, parse, reading }
import ./stages { staged }
import ./walkthroughs { by_drain, by_window, fetch_water, played, to_kitchen }
import ./world { World }

// ---- Verbs and phrases ----

test "a line is split into its verb, object and complement" {
  cases: List<(Text, Verb, Text, Text)> = [
    ("Open the oak door with my nail.", :open, "oak door", "nail"),
    ("pick up the cup", :get, "cup", ""),
    ("pick the cup up", :get, "cup", ""),
    ("pick lock", :pick, "lock", ""),
    ("look at the heap of straw", :look, "heap straw", ""),
  ]

  for (line, verb, object, complement) in cases {
    expect read_sentence(line) == Sentence {
      verb,
      object: words_of(object),
      complement: words_of(complement),
      words: words_of(line),
    }
  }

  expect read_sentence(each("dance", "")) is none
}

test "a letter is a direction's initial only if it's typed by itself" {
  expect read_sentence("u") == Sentence { verb: :go, object: ["u"], words: ["u"], initials: [:up] }
  expect read_sentence("Go (W), I'd say") is some(sentence) and sentence.initials == [:west]
}

test "no phrase belongs to two verbs" {
  verb = each(Verb.all)
  for phrase in verb.phrases + verb.whole_commands {
    expect read_sentence(phrase) == Sentence { verb, words: words_of(phrase) }
  }
}

// ---- TRY TO, I WANT TO and USE ... TO ----

test "a command can follow USE THE NAIL TO, TRY TO or I WANT TO" {
  var picking = Playtest(), gardening = Playtest()
  expect picking.say("search bench, try to open the door")
    == "The cell door won't budge. You'll have to open it with something."
  expect picking.say("use the nail to open the door").starts_with("You pick the lock of the cell")
  expect picking.say("east").starts_with("PASSAGE.")
  expect gardening.say("try to take the cup") == "You take the tin cup."
  expect gardening.say("I want to search the straw").starts_with("Deep in the straw")
  expect gardening.say("plant bean, use the cup to water the bean")
    .starts_with("You empty the cup over the plant.")
}

test "TRY TO or I WANT TO in front of any command is that command" {
  set_time_limit(120s)
  world = staged(:breakables, each(Room.cell, :gatehouse))
  lead_in = each("try to", "I want to", "Please, try to", "I want to try to")
  for command in commands_about(["door", "chest", "wine", "unicorn"]) + ["dance"] {
    line = "{lead_in} {command}"
    expect (line, reading(line, world)) == (line, reading(command, world))
  }
}

test "USE, a thing, TO and any command is that command WITH that thing" {
  set_time_limit(120s)
  world = staged(:breakables, each(Room.cell, :gatehouse))
  tool = each("nail", "the poker", "my bottle of wine", "the guard's coat", "the iron key", "it")
  lead_in = each("", "try to ")

  // MAUD and I aren't verbs, though each is a command by itself.
  for command in commands_about(["door", "chest", "soil"]) {
    if command.words().first() is some("maud" | "i") { continue }
    line = "{lead_in}use {tool} to {command}"
    expect (line, reading(line, world)) == (line, reading("{command} with {tool}", world))
  }
}

test "after USE, a TO that leads to a thing is still a preposition" {
  passage = played(by_drain[..by_drain.size - 3])
  expect parse(each("use the key to Maud's door", "use key to black door"), passage)
    == :act(:open(:black_door, :iron_key))
  expect parse("use the rope to the open window", played(by_window[..by_window.size - 2]))
    == :act(:tie_rope)
  expect parse("use the cup to the plant", played(to_kitchen + fetch_water)) == :act(:water(:cup))
}

test "USE something ON something isn't dropped in favor of what it's for" {
  expect reading("use the nail on the door to go east", staged(:breakables, :cell)) == denial
}

// ---- Lines that start with I ----

test "saying that you're stuck gets a hint, and only I by itself gets the inventory" {
  var game = Playtest()
  expect game.say("I need a hint").contains("I wouldn't leave the tin cup behind")
  expect game.say("I'm stuck").contains("You need the tin cup from the cell.")
  expect game.say("I am stuck.").ends_with("(Type: TAKE THE TIN CUP)")
  expect game.say("I want a hint").ends_with("(Type: TAKE THE TIN CUP)")
  expect game.say(each("I give up", "I need water")).starts_with("That's not a command I know.")
  expect game.say("i") == "You're carrying nothing."
}

test "a line that starts with I and goes on is unknown, unless it's one of the pleas for a hint" {
  set_time_limit(120s)
  pleas = ["I need a hint", "I want a hint", "I am stuck", "I'm stuck", "I\u{2019}m stuck"]
  start =
    each("I", "I'd", "I'll", "I've", "I'm", "I\u{2019}m", "I am", "I need", "I want", "I don't")
  for rest in commands_about(["door", "wine"]) + ["a hint", "back", "stuck here", "not stuck"] {
    line = "{start} {rest}"
    if pleas.has(line) or pleas.has("{start} a {rest}") {
      expect (line, parse(line, World {})) == (line, :hint)
    } else {
      expect (line, reading(line, World {})) == (line, describe_confusion(:unknown_verb))
    }
  }

  expect parse(each("I", "i.", "I, please", "inventory"), World {}) == :inventory
}

// ---- AND and THEN ----

test "two commands on a line are asked for one at a time" {
  var game = Playtest()
  line = each("take cup and search straw", "take the bean then the cup")
  expect game.say(line) == one_at_a_time
  expect game == Playtest()
  expect game.say("i") == "You're carrying nothing."
}

test "no line with AND or THEN in it is denied" {
  set_time_limit(120s)
  world = staged(:breakables, each(Room.cell, :gatehouse))
  ending = each("and look", "THEN go east", "with the nail and the poker", "on it, and then")
  for command in commands_about(["door", "chest", "wine", "unicorn"]) {
    line = "{command} {ending}"
    expect (line, reading(line, world) == denial) == (line, false)
  }
}

test "a line with AND or THEN that has an answer of its own keeps it" {
  expect parse("go back then", World {}) == :rewind
  expect parse("sing and dance", World {}) fails :unknown_verb
  expect parse("take the sand", World {}) fails :not_in_view(_)
}

// ---- A verb that's split from its OPEN ----

test "the player can pry the chest open with the poker" {
  var game = Playtest()
  game.say(typed(to_kitchen) + ", take the poker, east")
  line = each("pry the chest open with the poker", "use the poker to pry the chest open")
  expect game.say(line).starts_with("You pry the chest open.")
}

test "a verb that ends in OPEN can be split around its object, before the tool" {
  set_time_limit(120s)
  var world = staged(:breakables, each(Room.cell, :gatehouse))
  world.items[Int(Item.hatchet)] = :held
  verb = each("pry", "prise", "force", "lever", "smash", "break")
  for object in ["the chest", "the lock on the door", "the great gate", "it", "the unicorn"] {
    for tool in ["the poker", "my hatchet", "the long nail", "my hands"] {
      expected = reading("{verb} open {object} with {tool}", world)
      for line in [
        "{verb} {object} open with {tool}",
        "{verb} {object} open using {tool}",
        "use {tool} to {verb} {object} open",
      ] {
        expect (line, reading(line, world)) == (line, expected)
      }
    }
  }
}

test "OPEN isn't joined to any other verb" {
  line = each("pick the chest open with the nail", "cut the chest open with the poker")
  expect reading(line, staged(:breakables, :gatehouse)) == denial
}
