import ./answers { one_at_a_time, which_way }
import ./dungeon { Direction, Room, Route }
import ./game { Playtest, at_the_drain, typed }
import ./parser { parse, reading, walks }
import ./stages { staged }
import ./things { things_in_view }
import ./vocabulary { Verb }
import ./walkthroughs { by_gate, by_window, played, to_belfry, to_kitchen, to_wine }
import ./world { World }

// ---- Saying which way ----

test "S is short for south, as HELP says" {
  var game = Playtest()
  expect game.say(each("s", "go s", "S please")) == "You can't go that way."
}

test "each direction is understood by its name or its first letter, even if no route leads there" {
  direction = each(Direction.all)
  name = each(direction.name, direction.name.first_bytes(1))
  line = "{each("", "go ", "climb ", "walk to the ")}{name}"
  expect (line, parse(line, World { room: each(Room.all) })) == (line, :act(:go(direction)))
}

test "a line that says where to walk is that walk, however it's put" {
  route = each(Route.all)
  room = each(route.start, route.end)
  direction = route.direction_from(room) else panic("a route touches both of its ends")
  world = World { room, stalk: :growing, height: 3 }
  var ways: List<Text> = [direction.name, "to the {route.other_end(room).name}"]
  for thing in things_in_view(world).filter(thing => route_through(thing) == route) {
    ways.push("through the {thing.title()}")
  }

  for verb in Verb.go.phrases + ["climb"] {
    for way in ways {
      for line in ["{verb} {way}", "{verb} back {way}", "{verb} {way} back"] {
        expect (line, parse(line, world)) == (line, :act(:go(direction)))
      }
    }
  }
}

test "there are many ways to climb" {
  line = each("u", "UP!", "climb stalk", "climb up the bean stalk", "go to the kitchen")
  expect parse(line, played(to_kitchen + [:go(:down)])) == :act(:go(:up))
}

test "CLIMB by itself goes up" {
  passage = played([:search(:bench), :open(:cell_door, :nail), :go(:east)])
  expect parse("climb", passage) == :act(:go(:up))
}

// ---- One walk at a time ----

test "neither of two walks on a line is made" {
  var game = Playtest()
  game.say(typed(to_wine))
  game.expect_refusal(
    each("go through the arch and then down", "go east and then up"),
    one_at_a_time,
  )
}

fn walk_verbs() -> List<Text> {
  Verb.go.phrases.map(verb => "{verb}") + ["climb", "go back", "climb back"]
}

test "any walk with AND or THEN in it is asked for one thing at a time" {
  set_time_limit(120s)
  world = staged(:open_exits, each(Room.cell, :cistern, :gatehouse, :belfry))
  ways = ["down", "e", "out", "to the passage", "through the arch", "down the rope", "to the stars"]
  for start in walk_verbs() + ["up", "w", "out"] {
    for way in ways {
      for line in ["{start} {way} and look", "{start} {way} then", "{start} west and then {way}"] {
        expect (line, reading(line, world)) == (line, one_at_a_time)
      }
    }
  }
}

// ---- Going outside ----

// Each room with a way out, the direction of that way, and another way from the room.
const exits: List<(Room, Direction, Text)> = [
  (:cistern, :down, "the passage"),
  (:cistern, :down, "the steps"),
  (:gatehouse, :east, "the kitchen"),
  (:gatehouse, :east, "the stairs"),
  (:belfry, :west, "the chapel"),
  (:belfry, :west, "the beanstalk"),
]

test "a walk that plainly names a way out takes it" {
  (room, way, _) = each(exits)
  letter = way.name.first_bytes(1)
  for line in [
    "{letter.upper_ascii()}!",
    "go {letter}, quickly",
    "run away {way.name}",
    "leave {way.name}",
    "go {way.name} without Maud",
    "go {way.name} from the {room.name}",
    "go out",
    "go outside",
  ] {
    expect (line, reading(line, staged(:open_exits, room))) == (line, walks(way))
  }
}

test "GO TO THE GATE goes through once it's open, but turning from it doesn't" {
  var game = Playtest()
  game.say(typed(by_gate[..by_gate.size - 3]))
  game.expect_answers([
    ("open gate", "The key fits, but the lock is too rusty to turn."),
    ("oil gate", "You work all of the oil into the gate's lock, and the rust runs out."),
    ("open gate", "The brass key turns, and the gate opens."),
    ("run from the gate", which_way),
    ("leave the gate", which_way),
    ("go east to the kitchen", which_way),
  ])
  expect game.say("go to the gate").starts_with("You stroll out of the great gate")
}

test "GO TO THE TRAPDOOR goes through once it's open, but a walk elsewhere doesn't" {
  var game = at_the_drain()
  for line in ["go down to the passage", "go where I'd be safe", "go back out of the room"] {
    game.expect_refusal(line, which_way)
  }

  expect game.say("go to the trapdoor").starts_with("The drain swallows you")
}

test "a walk that turns from a way out, or names another way too, doesn't take it" {
  (room, way, other) = each(exits)
  verb = each("go", "run", "climb", "go back")
  for rest in [
    "{way.name} to {other}",
    "to {other}, {way.name}",
    "{way.name} or north",
    "away from the {way.name}",
    "anywhere but {way.name}",
    "on, not {way.name}",
    "to the moment I went {way.name}",
  ] {
    line = "{verb} {rest}"
    expect (line, reading(line, staged(:open_exits, room))) == (line, which_way)
  }
}

test "a walk away from the gate, the trapdoor or the west window doesn't take it" {
  (room, name) =
    each((Room.gatehouse, "great gate"), (Room.cistern, "trapdoor"), (Room.belfry, "west window"))
  expect reading("{each("leave", "run from")} the {name}", staged(:open_exits, room)) == which_way
  expect reading("go through the {name}", staged(:open_exits, room)).starts_with("act(go(")
}

test "a walk out of the room isn't a walk outside" {
  expect reading(
    "go back out of the room",
    staged(:open_exits, each(Room.cistern, :gatehouse, :belfry)),
  ) == which_way
  expect reading(
    each("go out of the room with the rope", "go out to the window"),
    staged(:open_exits, :belfry),
  ) == which_way
}

// The left arrow key sends an escape, a bracket and a D.
test "a stray letter doesn't stand for a way out" {
  line = each("\u{1b}[D", "go eats\u{1b}[D\u{1b}[D", "go where I'd be safe")
  expect reading(line, staged(:open_exits, :cistern)) == which_way
}

// ---- The rope and the window ----

test "climbing down the rope leaves by the window" {
  line = each("climb down the rope", "out", "go out of the window", "w")
  expect parse(line, played(by_window[..by_window.size - 1])) == :act(:go(:west))
}

test "mentioning the rope or the window doesn't end the game" {
  var game = Playtest()
  expect game.say("{typed(to_belfry)}, climb down the beanstalk with the rope")
    .starts_with("CHAPEL.")
  game.say("up, tie rope")
  game.expect_refusal("go down the beanstalk and leave the rope", one_at_a_time)
  for line in ["go to the window", "go away from the window", "leave the rope"] {
    game.expect_refusal(line, which_way)
  }

  for line in ["climb down the beanstalk with the rope", "go down to get the rope"] {
    expect game.would_say(line).starts_with("CHAPEL.")
  }

  for line in ["climb down the rope", "climb out of the window"] {
    expect game.would_say(line).ends_with("*** You have escaped. ***")
  }
}

test "going down WITH the rope leads to the chapel, and USING it leads outside" {
  var game = Playtest()
  game.say(typed(by_window[..by_window.size - 4]))
  game.expect_answers([
    ("east", "The beanstalk has plugged the arch."),
    ("water the plant", "There are no floors left for it to break."),
    ("up, up, west", "It's fifty feet down. You'd need something to climb."),
  ])
  expect game.say("tie rope, go down with the rope").starts_with("CHAPEL.")
  expect game.say("up, use the rope to go down").starts_with("You go down the rope")
}

const ways_out_of_the_belfry = ["the rope", "my coil of rope", "the open window", "window"]

test "the rope or the window is the way only for a walk that climbs it or goes by it" {
  set_time_limit(120s)
  world = staged(:open_exits, :belfry)
  (verb, name) = (each(walk_verbs()), each(ways_out_of_the_belfry))
  for link in ["down", "through", "out of", "out", "by", "using", "down by", "out through"] {
    line = "{verb} {link} {name}"
    expect (line, reading(line, world)) == (line, walks(:west))
  }

  line = "{verb} {name}"
  expect (line, reading(line, world))
    == (line, if verb.starts_with("climb") { walks(:west) } else { which_way })
}

test "any other walk that mentions the rope or the window goes the way that it names" {
  set_time_limit(120s)
  world = staged(:open_exits, :belfry)
  (verb, name) = (each("go", "leave", "climb", "go back"), each(ways_out_of_the_belfry))
  ways: List<(Text, Text)> = [
    ("", which_way),
    ("up", walks(:up)),
    ("down", walks(:down)),
    ("down the bean stalk", walks(:down)),
    ("to the chapel", walks(:down)),
    ("west", walks(:west)),
    ("outside", walks(:west)),
  ]

  for (way, expected) in ways {
    for link in ["to", "with", "away from", "past", "to get", "without using", "but not by"] {
      line = "{verb} {way} {link} {name}"
      expect (line, reading(line, world)) == (line, expected)
    }
  }
}

test "a walk that names the beanstalk or the chapel goes down, whatever it says of the rope" {
  set_time_limit(120s)
  world = staged(:open_exits, :belfry)
  (verb, name) = (each("go", "climb"), each(ways_out_of_the_belfry))
  for way in ["the beanstalk", "down the vine", "by the plant", "to the chapel"] {
    for link in ["down", "through", "out of", "by", "using"] {
      for line in ["{verb} {way} {link} {name}", "{verb} {link} {name} {way}"] {
        expect (line, reading(line, world)) == (line, walks(:down))
      }
    }
  }
}

test "USE THE ROPE TO and a walk goes using the rope" {
  line = "use the rope to {each("go down", "climb down", "escape", "go back")}"
  expect parse(line, staged(:open_exits, :belfry)) == :act(:go(:west))
}
