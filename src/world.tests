import ./reachable { every_move, reachable_worlds }
import ./walkthroughs { by_drain, by_gate, by_window, fetch_water, played, to_kitchen }

// The world just before a walkthrough first makes a move.
fn just_before(move: Move, walkthrough: [Move]) -> World {
  played(walkthrough[..walkthrough.find(move) else panic("the walkthrough has the move")])
}

test "there are three ways out" {
  expect played(by_window).is_escaped()
  expect played(by_gate).is_escaped()
  expect played(by_drain).is_escaped()
}

fn open_only_in(world: World, other: World) -> List<Route> {
  Route.all.filter(route => world.obstacle(route) is none and other.obstacle(route) is not none)
}

test "each watering opens one route and closes another, until no floor is left" {
  var world = played([
    :search(:bench),
    :open(:cell_door, :nail),
    :search(:straw),
    :plant_bean,
    :pick_up(:cup),
  ])
  changes: [(Route, Route); 3] = [
    (:lower_stalk, :cell_doorway),
    (:middle_stalk, :stairs),
    (:upper_stalk, :arch),
  ]
  for (opened, closed) in changes {
    grown = world.after(:water(:cup))
    expect open_only_in(grown, world) == [opened]
    expect open_only_in(world, grown) == [closed]
    world = World { ..grown, liquids: world.liquids }
  }

  expect world.refusal(:water(:cup)) == :fully_grown
}

test "the first watering seals the cell door even if it's still locked" {
  world = played([:search(:bench), :search(:straw), :plant_bean, :pick_up(:cup)])
  expect world.allows(:open(:cell_door, :nail))
  expect world.after(:water(:cup)).refusal(:open(:cell_door, :nail)) == :blocked(:roots)
}

test "watering needs a planted bean and something to pour" {
  expect played([:pick_up(:cup)]).refusal(:water(:cup)) == :no_plant
  expect played(to_kitchen).refusal(:water(:cup)) == :is_empty(:cup)
  expect played(to_kitchen + fetch_water).allows(:water(:cup))
}

test "the nail and the poker work once, and a key is kept" {
  expect not played(by_drain).holds(:nail) and not played(by_gate).holds(:poker)
  expect played(by_drain).holds(:iron_key)
}

test "of all the tools on all the locks, only these work, and the rest are refused as wrong" {
  var working = List<Text>()
  for lock in Lock.all {
    var world = World { room: lock.room, items: [:held; Item.all.size] }
    if lock == :gate { world = played([:oil_gate], world) }
    for tool in Item.all.filter(item => world.holds(item)) {
      match world.refusal(:open(lock, tool)) {
        none => working.push("{lock.title}: {tool.title}")
        some(refusal) => expect refusal == :wrong_tool(lock, tool)
      }
    }
  }

  expect working == [
    "cell door: nail",
    "cell door: iron key",
    "black door: nail",
    "black door: iron key",
    "oak door: nail",
    "oak door: poker",
    "chest: nail",
    "chest: poker",
    "chest: hatchet",
    "gate: brass key",
    "trapdoor: hatchet",
  ]
}

test "in every situation, nothing that's been used up comes back" {
  set_time_limit(120s)
  moves = every_move()
  for world in reachable_worlds() {
    for move in moves {
      if world.allows(move) and move.prize() is some(item) { expect world.is_untouched(item) }
    }
  }
}

test "the gate needs both oil and its own key" {
  world = just_before(:oil_gate, by_gate)
  expect world.refusal(:open(:gate, :brass_key)) == :rusted
  expect world.after(:oil_gate).refusal(:open(:gate, :cup)) == :wrong_tool(:gate, :cup)
  expect world.after(:oil_gate).refusal(:go(:east)) == :blocked(:locked(:gate))
}

test "a felled stalk can't be climbed or watered" {
  world = just_before(:chop_roots, by_drain).after(:chop_stalk)
  expect world.refusal(:go(:up)) == :blocked(:felled_stalk)
  expect world.refusal(:water(:cup)) == :no_plant
}
