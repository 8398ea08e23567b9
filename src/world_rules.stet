// The rules of the dungeon as a player would state them, proved for every world and every move.
// They're written out apart from the code's own tables, so that a slip in one of those is caught.
import ./dungeon { Height, Route, Vessel }
import ./world { Move, Obstacle, World }

spec data Growth { opened: Route, sealed: Route, seal: Obstacle }

spec fn growth_from(height: Height) -> Growth {
  match height {
    0 => Growth { opened: :lower_stalk, sealed: :cell_doorway, seal: :roots }
    1 => Growth { opened: :middle_stalk, sealed: :stairs, seal: :rubble }
    else => Growth { opened: :upper_stalk, sealed: :arch, seal: :trunk }
  }
}

pub proof fn watering_opens_one_route_and_seals_another(world: World, vessel: Vessel) {
  require world.allows(:water(vessel))

  grown = world.after(:water(vessel))
  growth = growth_from(world.height)

  claim world.obstacle(growth.opened) is not none and grown.obstacle(growth.opened) is none
  claim grown.obstacle(growth.sealed) == growth.seal

  // The sealed route was open until now, unless it's the cell door and that was still locked.
  claim world.obstacle(growth.sealed) is none | some(:locked(:cell_door))

  claim every route: Route {
    route == growth.opened
      or route == growth.sealed
      or grown.obstacle(route) == world.obstacle(route)
  }
}

// The beanstalk can be watered from any room that it has reached, until no floor is left.
pub proof fn watering_needs_a_plant_and_a_drink(world: World, vessel: Vessel) {
  is_in_reach = match world.room {
    :cell => true
    :kitchen => world.height >= 1
    :chapel => world.height >= 2
    else => false
  }

  claim world.allows(:water(vessel))
    == (world.stalk == :growing
      and world.height < 3
      and is_in_reach
      and world.holds(vessel.item)
      and world.liquid(vessel) is not none)
  claim if world.allows(:water(vessel)) { world.after(:water(vessel)).liquid(vessel) is none }
}

// Unlocking the cell door doesn't get round the roots, and nothing clears the stairs or the arch.
pub proof fn only_chopping_the_roots_clears_a_seal(world: World, route: Route, move: Move) {
  require world.obstacle(route) is some(:roots | :rubble | :trunk)

  claim world.after(move).obstacle(route) == world.obstacle(route)
    or move == :chop_roots and route == :cell_doorway
}

// The player changes rooms only by walking, and can walk just the routes that have no obstacle.
pub proof fn obstacles_stop_the_player(world: World, route: Route, move: Move) {
  claim if route.direction_from(world.room) is some(direction) {
    world.after(:go(direction)).room
      == if world.obstacle(route) is none { route.other_end(world.room) } else { world.room }
  }

  claim move is :go(_) or world.after(move).room == world.room
}
