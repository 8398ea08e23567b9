// What Maud says of the player's failed attempts, and of moves that she hadn't planned.
import random
import ./dungeon { Direction, Lock }
import ./game { Playtest, typed }
import ./parser { command_for, parse }
import ./walkthroughs { by_drain, by_gate, by_window, to_kitchen }
import ./world { Move }

// ---- Failed attempts ----

test "she remarks once on each thing that was tried, and says whether it matters" {
  var game = Playtest()
  game.say(typed(to_kitchen) + ", take poker, e, e, open chest with cup")
  expect game.say("hint").contains(
    "open the chest with the tin cup. That's the wrong tool. You're right that it matters."
  )
  expect game.say("hint").contains("I heard you rattling the gate. My plan doesn't need it.")
  expect not game.say("hint").contains("I heard")
}

test "she recognizes a good idea that came too early, unless it has since worked" {
  var early = Playtest(), solved = Playtest()
  expect not early.say("take cup, water soil, hint").contains("plant")  // There's no bean yet.
  expect early.say("search straw, hint").contains("the right idea at the wrong moment")
  solved.say("take cup, water soil, open door, search bench, pick lock, search straw, plant bean")
  expect not solved.say("water bean, hint").contains("I heard")
}

test "she offers a hint when the player repeats a failure" {
  var game = Playtest()
  expect not game.say("east").contains("Maud")
  expect game.say("east").contains("Would you like a HINT?")
  expect game.say("yes").contains("I heard you rattling the cell door.")
}

test "she doesn't say that the player tugged at roots which grew after they tried the door" {
  var game = Playtest()
  hint = game.say("east, take cup, search straw, plant bean, water bean, hint")
  expect not hint.contains("tugging at the roots")
  expect hint.contains("I heard you rattling the cell door.")
}

test "she remarks on a door once, however the player tried it" {
  var game = Playtest()
  expect game.say("open door, east, hint").contains("I heard you rattling the cell door.")
  expect not game.say("hint").contains("I heard")
}

// What the game says when the player is stopped, and what Maud may later say that she heard.
const echoes: List<(Text, Text)> = [
  ("The cell door won't budge", "rattling the cell door"),
  ("The black door won't budge", "rattling the black door"),
  ("The oak door won't budge", "rattling the oak door"),
  ("The chest won't budge", "rattling the chest"),
  ("The gate won't budge", "rattling the gate"),
  ("The trapdoor won't budge", "rattling the trapdoor"),
  ("Roots hold the cell door shut", "tugging at the roots"),
  ("buried in rubble", "digging at the rubble"),
  ("has plugged the arch", "trying to squeeze through the arch"),
  ("a foot of solid stone", "testing the stonework"),
  ("won't bear your weight", "trying to climb"),
  ("fifty feet down", "at the window"),
]

// This goes by the printed text, and not by her own record of what was tried.
test "each obstacle that she remarks on has stopped the player since she last did" (seed: u64) {
  set_time_limit(120s)
  var game = Playtest(), rng = random.new(seed), unremarked = Set<Text>()
  felling = by_drain[..by_drain.size - 5] + [Move.chop_stalk] + by_drain[by_drain.size - 5..]
  for move in rng.choice([by_window, by_gate, by_drain, felling]) else panic("there are four") {
    world = game.escape().world
    tries = Direction.all.filter(way => not world.allows(:go(way))).map(way => "go {way.name}")
      + Lock.all.filter(lock => lock.is_in(world.room)).map(lock => "open {lock.title}")
    for line in tries {
      if rng.below(3) > 0 or parse(line, world) is :act(:open(_, _)) { continue }
      answer = game.say(line)
      for (stopped, heard) in echoes {
        if answer.contains(stopped) { unremarked.add(heard) }
      }
    }

    while rng.below(3) == 0 {
      if game.say("hint").cut_text("I heard you ") is (_, some(rest)) {
        heard = rest.cut('.').0
        expect (heard, unremarked.has(heard)) == (heard, true)
        unremarked.retain(other => other != heard)
      }
    }

    game.say(command_for(move))
  }

  expect game.escape().world.is_escaped()
}

// ---- Departures from her plan ----

test "she remarks on an unexpected solution, and plans from there" {
  var game = Playtest()
  expect not game.say("search bench").contains("Maud")
  answer = game.say("pick lock")
  expect answer.contains("The nail, on the cell door! I hadn't planned on that.")
  expect game.say("e, take oil, w, {typed(to_kitchen)}, e, oil gate").contains("the rust runs out")
  while not game.is_over() { game.obey() }
  expect game.escape().world.is_open(:gate) and game.escape().world.height == 2
}

test "a setback that can be made good isn't called a ruin" {
  var game = Playtest()
  expect game.say("take cup, drink water").contains("I had plans for that! Never mind.")
}
