import ./answers { denial, one_at_a_time, unwound, which_way }
import ./game { Playtest, typed }
import ./parser { commands_about, parse, reading, walks }
import ./stages { staged }
import ./walkthroughs { played, to_belfry, to_wine }
import ./world { World }

// ---- GO BACK as a rewind ----

test "GO BACK by itself is a rewind, even just after a walk" {
  passage = played([:search(:bench), :open(:cell_door, :nail), :go(:east)])
  expect parse("go back", passage) == :rewind
}

test "going back in time is a rewind" {
  line = each(
    "go back",
    "Go back, please.",
    "go back to the moment before",
    "go back in time",
    "go back one move",
    "go back to before I ate the bean",
    "go back to when I was in the cell",
  )
  expect parse(line, World {}) == :rewind
}

const how_far: List<Text> = [
  "", "one", "one step", "just one move", "two moves", "a few turns", "now", "in time", "a moment",
]

test "GO BACK with only a time is a rewind, whatever follows BEFORE or WHEN" {
  time = each(how_far)
  for rest in [
    "",
    "to the moment I'd eaten the bean",
    "to when I was in the kitchen",
    "to just before I went up one floor",
    "to the point before I went east and then down",
  ] {
    line = "go back {time} {rest}"
    expect (line, reading(line, staged(:open_exits, :kitchen))) == (line, "rewind")
  }
}

// ---- GO BACK as a walk ----

test "going back west is a walk, whether or not the escape is ruined" {
  var game = Playtest()
  game.say("search bench, pick lock, search straw, {each("look", "eat bean")}, e")
  was_ruined = game.escape().any_way is :lost(_)
  expect game.say(each("go back west", "go back to the cell")).starts_with("CELL.")
  expect (game.escape().any_way is :lost(_)) == was_ruined
}

test "going back one floor is a walk, even when there's a move to take back" {
  var game = Playtest()
  game.say("{typed(to_belfry)}, free Maud, no, tie rope")
  game.expect_refusal(each("go back one floor", "go back one room"), which_way)
  expect game.say("go back one step down").starts_with("CHAPEL.")
  expect game.say("go back to when I was in the kitchen")
    .starts_with("{unwound}water the plant with the bottle.")
}

test "a direction or a place makes GO BACK a walk, whatever time it gives too" {
  set_time_limit(120s)
  world = staged(:open_exits, :kitchen)
  ways: List<(Text, Text)> = [
    ("down", walks(:down)),
    ("u", walks(:up)),
    ("to the east", walks(:east)),
    ("to the cell", walks(:down)),
    ("through the arch", walks(:east)),
    ("up the beanstalk", walks(:up)),
    ("to the cupboard", which_way),
    ("outside", which_way),
    ("out", which_way),
    ("one floor", which_way),
    ("one room", which_way),
    ("one level", which_way),
    ("one floor to the chapel", walks(:up)),
    ("down before the guard comes", walks(:down)),
    ("then west", one_at_a_time),
  ]

  for distance in how_far {
    for (way, expected) in ways {
      line = "go back {distance} {way}"
      expect (line, reading(line, world)) == (line, expected)
    }
  }
}

test "GO BACK with a word that may be a place doesn't rewind" {
  expect reading(
    "go back {each("in", "through", "one")}{each(" there", " hall", " door")}",
    World {},
  ) != "rewind"
  expect reading("go back {each("in", "through")}", World {}) == which_way
}

// ---- BACK as a tool ----

test "the nail and the poker aren't spent by a player who says to use their back" {
  var game = Playtest()
  game.say("search bench")
  game.expect_refusal("pick the lock with my back", denial)
  game.say("{typed(to_wine)}, take poker, east")
  game.expect_refusal("pry the chest with my back", denial)
  expect game.say("force the chest").starts_with("You pry the chest open.")
}

test "any command WITH MY BACK gets the answer that it does WITH MY SHOULDER" {
  set_time_limit(120s)
  world = staged(:every_tool, each(Room.cell, :gatehouse))
  ending = each("with my back", "using back", "with my back to the wall", "open with the back")
  for command in commands_about(["door", "chest", "plant"]) {
    line = "{command} {ending}"
    expect (line, reading(line, world))
      == (line, reading("{command} {ending.replace("back", "shoulder")}", world))
  }
}

test "the back of a tool is the tool, and BACK adds nothing after other prepositions" {
  world = staged(:every_tool, :gatehouse)
  expect parse("hit the chest with the back of the hatchet", world) == :act(:open(:chest, :hatchet))
  expect parse(each("pry back the chest", "pry the chest at the back"), world)
    == :act(:open(:chest, :poker))
}
