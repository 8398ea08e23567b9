import ./reachable { reachable_worlds }
import ./walkthroughs { played, to_kitchen }

test "a room's exits follow the beanstalk" {
  expect describe_room(World {}, Set())
    .ends_with("- east: the cell door, shut fast\n- up: solid stone")
  grown = played(to_kitchen + [:go(:down)])
  expect describe_room(grown, Set())
    .ends_with("- east: blocked by roots\n- up: open, and unexplored")
  expect describe_room(grown, Set.of([Room.kitchen])).ends_with("- up: the kitchen")
}

test "an item moves from the room's description to the inventory" {
  expect describe_room(World {}, Set()).contains("tin cup")
  expect describe_inventory(World {}) == "You're carrying nothing."
  world = played([:pick_up(:cup)])
  expect not describe_room(world, Set()).contains("tin cup")
  expect describe_inventory(world) == "You're carrying:\n- the tin cup, full of water"
}

// Things count as discovered once they're in view, so the player has to be told about them.
test "a room's description names everything in view, apart from the walls" {
  world = World { room: each(Room.all), stalk: :growing, height: each(0..=3) }
  description = describe_room(world, Set())
  for thing in things_in_view(world) {
    expect thing == :scenery(:wall) or description.contains(thing.title())
  }
}

// The narration's tests show that an item is named when it's taken, and a lock when it's opened.
test "in every situation, the room's description names all in view that isn't carried or opened" {
  set_time_limit(120s)
  for world in reachable_worlds() {
    if world.is_escaped() { continue }
    description = describe_room(world, Set())
    for thing in things_in_view(world) {
      match thing {
        :item(item) if world.holds(item) => {}
        :lock(lock) if world.is_open(lock) => {}
        :scenery(:wall) => {}  // The introduction names it.
        else => expect description.contains(thing.title())
      }
    }
  }
}
