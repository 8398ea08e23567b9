// The rules of the dungeon as a player would state them, proved for every world and every move.
// They're written out apart from the code's own tables, so that a slip in one of those is caught.
import ./dungeon { Height, Item, Lock, Route, Vessel }
import ./world { Move, Obstacle, World }

spec data Growth { opened: Route, sealed: Route, seal: Obstacle }

spec fn growth_from(height: Height) -> Growth {
  match height {
    0 => Growth { opened: :lower_stalk, sealed: :cell_doorway, seal: :roots }
    1 => Growth { opened: :middle_stalk, sealed: :stairs, seal: :rubble }
    else => Growth { opened: :upper_stalk, sealed: :arch, seal: :trunk }
  }
}

pub proof fn watering_opens_one_route_and_seals_another(world: World, vessel: Vessel) {
  require world.allows(:water(vessel))

  grown = world.after(:water(vessel))
  growth = growth_from(world.height)

  claim world.obstacle(growth.opened) is not none and grown.obstacle(growth.opened) is none
  claim grown.obstacle(growth.sealed) == growth.seal

  // The sealed route was open until now, unless it's the cell door and that was still locked.
  claim world.obstacle(growth.sealed) is none | some(:locked(:cell_door))

  claim every route: Route {
    route == growth.opened
      or route == growth.sealed
      or grown.obstacle(route) == world.obstacle(route)
  }
}

// The beanstalk can be watered from any room that it has reached, until no floor is left.
pub proof fn watering_needs_a_plant_and_a_drink(world: World, vessel: Vessel) {
  is_in_reach = match world.room {
    :cell => true
    :kitchen => world.height >= 1
    :chapel => world.height >= 2
    else => false
  }

  claim world.allows(:water(vessel))
    == (world.stalk == :growing
      and world.height < 3
      and is_in_reach
      and world.holds(vessel.item)
      and world.liquid(vessel) is not none)
  claim if world.allows(:water(vessel)) { world.after(:water(vessel)).liquid(vessel) is none }
}

// Unlocking the cell door doesn't get round the roots, and nothing clears the stairs or the arch.
pub proof fn only_chopping_the_roots_clears_a_seal(world: World, route: Route, move: Move) {
  require world.obstacle(route) is some(:roots | :rubble | :trunk)

  claim world.after(move).obstacle(route) == world.obstacle(route)
    or move == :chop_roots and route == :cell_doorway
}

// The player changes rooms only by walking, and can walk just the routes that have no obstacle.
pub proof fn obstacles_stop_the_player(world: World, route: Route, move: Move) {
  claim if route.direction_from(world.room) is some(direction) {
    world.after(:go(direction)).room
      == if world.obstacle(route) is none { route.other_end(world.room) } else { world.room }
  }

  claim move is :go(_) or world.after(move).room == world.room
}

// What opens each lock, going by what the player reads on examining the lock and the tools.
spec fn fits(tool: Item, lock: Lock) -> Bool {
  match lock {
    :cell_door | :black_door => tool is :nail | :iron_key  // A simple lock, and a key for CELLS.
    :oak_door => tool is :nail | :poker  // A simple lock, and a loose frame.
    :chest => tool is :nail | :poker | :hatchet  // A simple lock, a warped lid and thin planks.
    :gate => tool == :brass_key  // A huge lock.
    :trapdoor => tool == :hatchet  // Thin planks, and no edge to lift.
  }
}

spec fn can_get_at(lock: Lock, world: World) -> Bool {
  match lock {
    :cell_door => world.room is :cell | :passage and (world.height == 0 or world.are_roots_cut)
    :black_door => world.room == :passage
    :oak_door => world.room is :chapel | :study
    :chest => world.room == :gatehouse
    :gate => world.room == :gatehouse and world.is_gate_oiled()
    :trapdoor => world.room == :cistern
  }
}

// A lock opens when a tool that fits is used on it, and in no other way. It never closes again.
pub proof fn only_the_right_tool_opens_a_lock(world: World, lock: Lock, move: Move) {
  is_opening = move is :open(target, tool)
    and target == lock
    and world.holds(tool)
    and fits(tool, lock)
    and can_get_at(lock, world)

  claim world.after(move).is_open(lock) == (world.is_open(lock) or is_opening)
}

pub proof fn a_route_stays_shut_until_its_lock_is_open(world: World) {
  claim (world.obstacle(:cell_doorway) is none)
    == (world.is_open(:cell_door) and (world.height == 0 or world.are_roots_cut))
  claim (world.obstacle(:study_doorway) is none) == world.is_open(:oak_door)
  claim (world.obstacle(:gateway) is none) == world.is_open(:gate)
  claim (world.obstacle(:drain) is none) == world.is_open(:trapdoor)
  claim (world.obstacle(:window) is none) == world.is_rope_tied()
}

// The nail and the poker break only if they've opened something, and the rest of the tools are
// kept.
pub proof fn an_item_is_lost_only_by_using_it_up(world: World, item: Item, move: Move) {
  require world.holds(item)

  next = world.after(move)
  is_used_up = match item {
    :nail | :poker =>
      move is :open(lock, tool) and tool == item and not world.is_open(lock) and next.is_open(lock)
    :bean => move == :eat_bean or move == :plant_bean and world.room == :cell
    :oil => move == :oil_gate and world.room == :gatehouse
    :rope => move == :tie_rope and world.room == :belfry
    :cup | :bottle | :iron_key | :brass_key | :hatchet => false
  }

  claim next.holds(item) == not is_used_up
}

// A vessel is emptied only by a move that's made with it, and is filled only at the cistern.
pub proof fn a_liquid_changes_only_when_its_vessel_is_used(
  world: World,
  vessel: Vessel,
  move: Move,
) {
  before = world.liquid(vessel)
  after = world.after(move).liquid(vessel)

  claim after == before
    or after is none
      and (move == :water(vessel) or move == :drink(vessel) or move == :empty(vessel))
    or before is none and after == :water and move == :fill(vessel) and world.room == :cistern
}
