import ./narration { describe_confusion }
import ./reachable { every_move, reachable_worlds }
import ./walkthroughs { by_drain, by_gate, by_window, fetch_water, played, to_kitchen }

// ---- Helpers for each file that tests what a line means ----

// The command that the line is understood as, or else what the player is told.
pub fn reading(line: Str, world: World) -> Text {
  command = parse(line, world) catch confusion { return describe_confusion(confusion) }
  "{command}"
}

pub fn walks(direction: Direction) -> Text { "{Command.act(:go(direction))}" }

// What typing the line would empty, break or swing.
pub fn spent_by(line: Str, world: World) -> List<Item> {
  command = parse(line, world) catch _ { return [] }
  :act(move) = command else return []
  next = world.after(move)
  Item.all.filter(item => match item {
    :nail | :poker => world.holds(item) and not next.holds(item)
    :hatchet => move.tool() == :hatchet and next != world
    else => item.vessel() is some(vessel)
      and world.liquid(vessel) is not none
      and next.liquid(vessel) is none
  })
}

pub fn verb_phrases() -> List<Text> {
  Verb.all.flat_map(verb => verb.phrases.map(phrase => "{phrase}")) + ["go back"]
}

// Each verb by itself, with each of the objects, and with one that has a preposition.
pub fn commands_about(objects: [Str]) -> List<Text> {
  phrases = verb_phrases() + ["east", "u", "out"]
  phrases.flat_map(
    phrase => ["{phrase}", "{phrase} water on the soil"]
      + objects.map(object => "{phrase} the {object}")
  )
}

// Each verb with the noun as its object, and some with the noun as the tool or the target.
pub fn commands_naming(noun: Str, world: World) -> List<Text> {
  starts = verb_phrases()
    + ["look at", "go to", "drink from", "water with", "pour water on", "chop the wall with"]
    + Lock.all.filter(lock => lock.is_in(world.room)).map(lock => "open the {lock.title} with")
    + Item.all.filter(item => world.holds(item)).map(item => "use the {item.title} on")
  starts.map(start => "{start} {noun}")
}

// ---- Ways to put each move ----

test "in every situation, the words for each allowed move are understood as that move" {
  set_time_limit(300s)
  moves = every_move()
  for world in reachable_worlds() {
    for move in moves {
      if world.allows(move) { expect parse(command_for(move), world) == :act(move) }
    }
  }
}

test "there are many ways to ask for a watering" {
  world = played([:search(:straw), :plant_bean, :pick_up(:cup)])
  line = each(
    "water",
    "water bean",
    "pour the cup",
    "pour water on the soil",
    "use cup on bean",
    "empty the cup of water over the seed",
    "put water on plant",
  )
  expect parse(line, world) == :act(:water(:cup))
}

test "the beanstalk drinks through its leaves, as its description says" {
  expect parse("water the leaves", played(to_kitchen + fetch_water)) == :act(:water(:cup))
}

test "a key that fits needn't be named" {
  expect parse("open gate", played(by_gate[..by_gate.size - 2])) == :act(:open(:gate, :brass_key))
}

test "taking everything takes only what's in plain view" {
  expect parse("take all", World {}) == :act(:pick_up(:cup))
  expect parse("take all", played([:pick_up(:cup)])) fails :nothing_to_take
  room = each(Room.all)
  expect Item.all.count(item => item.lies_in == room) <= 1
}

test "the right move isn't called pointless because of a preposition" {
  world = played([:search(:bench), :search(:straw), :plant_bean, :pick_up(:cup)])
  expect parse(each("water with the cup", "pour water from the cup", "pour on the bean"), world)
    == :act(:water(:cup))
  expect parse("pick the lock on the door", world) == :act(:open(:cell_door, :nail))
}

// Other ways to put a move, with the prepositions in other places.
fn rewordings(move: Move, world: World) -> List<Text> {
  match move {
    :water(vessel) => {
      liquid = world.liquid(vessel) else panic("an allowed watering has something to pour")
      [vessel.name, liquid.name].flat_map(source => [
        "water with the {source}",
        "water using the {source}",
        "water the plant from the {source}",
        "pour the {source} over the plant",
        "pour on the plant with the {source}",
        "pour from the {source}",
      ])
        + ["pour", "empty", "put"].map(
          verb => "{verb} the {liquid.name} from the {vessel.name} onto the plant"
        )
    }
    :open(:trapdoor, tool) => ["chop through the trapdoor with the {tool.title}"]
    :open(lock, tool) => ["on", "to", "in", "of"].flat_map(link => [
      "open the lock {link} the {lock.title} with the {tool.title}",
      "use the {tool.title} on the lock {link} the {lock.title}",
    ])
    :oil_gate => [
      "oil the lock on the gate",
      "pour oil into the lock on the gate",
      "pour oil from the flask onto the gate",
    ]
    :fill(vessel) => [
      "fill the {vessel.name} with water from the pool",
      "take water from the pool",
      "put the {vessel.name} in the pool",
    ]
    :plant_bean => ["plant the bean in the soil", "put the bean into the soil"]
    :tie_rope => ["tie the rope around the beam", "use the rope on the beam"]
    :chop_roots => ["chop through the roots with the hatchet", "use the hatchet on the roots"]
    else => []
  }
}

test "each move of each way out is understood wherever its prepositions fall" {
  var world = World {}, misread = List<Text>()
  for move in each(by_window, by_gate, by_drain) {
    for line in rewordings(move, world) {
      if (parse(line, world) catch _ { :help }) != :act(move) { misread.push(line) }
    }

    world = played([move], world)
  }

  expect misread == []
}
