// Describes rooms and objects as they are now.
import ./dungeon { Direction, Item, Lock, Room, Route, Vessel }
import ./things { Thing, things_in_view }
import ./world { Obstacle, World }

// Returns the room's name, a paragraph about it and a line for each exit.
pub fn describe_room(world: World, visited: Set<Room>) -> Text {
  details = things_in_view(world).filter_map(thing => detail(thing, world))
  paragraph = ([setting(world.room)] + details).join(" ")
  exits = Direction.all.filter_map(direction => {
    route = try world.room.route(direction)
    "- {direction.name}: {describe_exit(route, world, visited)}"
  })

  "{world.room.name.upper_ascii()}. {paragraph}\n{exits.join("\n")}"
}

table setting(room: Room) -> Str {
  :cell      => """
    Four paces by three, with a rickety bench and a lumpy heap of straw. One flagstone is missing,
    and the soil shows through. Maud is behind the north wall.
    """
  :passage   => """
    A low vault at the foot of the stairs. The cell door to the west is yours. The black door beside
    it is Maud's.
    """
  :cistern   => """
    Every drip rings like a bell here. A pool of clear water fills half the chamber, and overflows
    through the cracks of a wooden trapdoor.
    """
  :kitchen   => """
    The cook has gone to the fair with everyone else. There's a cold hearth, a tall cupboard, and an
    arch in the east wall.
    """
  :gatehouse => """
    You can hear fiddles beyond the great gate. A guard's coat hangs at the head of the stairs, over
    a chest. An arch leads west.
    """
  :chapel    => """
    Painted saints stare at the hole in their floor. There's a bare altar, and an oak door to the
    east.
    """
  :study     => """
    The warden has a soft life behind his oak door, and a very large desk to live it at.
    """
  :belfry    => """
    Wind, and stars! The bell went for cannon long ago, but its beam still spans the room, beside an
    open window.
    """
  :outside   => "Open country."
}

// What the room's description adds about a thing that's in view.
fn detail(thing: Thing, world: World) -> Str? {
  match thing {
    :item(item) if world.holds(item) => none
    :item(:bean) => "The bean is planted there, dry as dust."
    :item(:cup) => "Your tin cup stands on the floor, with today's water in it."
    :item(:poker) => "A poker lies in the ashes."
    :item(:oil) => "An oil flask stands in a niche."
    :item(:hatchet) => "A hatchet hangs on the wall."
    :item(:rope) => "Your rope runs from the beam out into the dark."
    :scenery(:beanstalk) if world.stalk == :felled => "The beanstalk hangs in limp strings."
    :scenery(:beanstalk) => "The beanstalk rises through the middle of it all."
    :scenery(:roots) => "Roots have grown across the cell door."
    else => none
  }
}

fn describe_exit(route: Route, world: World, visited: Set<Room>) -> Text {
  if world.obstacle(route) is some(obstacle) { return obstacle_label(obstacle) }
  beyond = route.other_end(world.room)
  if beyond == :outside {
    "the way out!"
  } else if visited.has(beyond) {
    "the {beyond.name}"
  } else {
    "open, and unexplored"
  }
}

fn obstacle_label(obstacle: Obstacle) -> Text {
  match obstacle {
    :locked(lock) => "the {lock.title}, shut fast"
    :roots => "blocked by roots"
    :rubble => "blocked by rubble"
    :trunk => "blocked by the beanstalk"
    :unbroken_floor => "solid stone"
    :felled_stalk => "nothing left to climb"
    :sheer_drop => "the window, and a sheer drop"
  }
}

pub fn describe_thing(thing: Thing, world: World) -> Text {
  match thing {
    :item(:bean) if not world.holds(:bean) => "It's tucked into the soil, waiting for a drink."
    :item(:bean) => "Fat, speckled and faintly warm. It twitches in your palm."
    :item(:cup) => "A dented tin cup, {contents(:cup, world)}."
    :item(:bottle) => "A stout green bottle, {contents(:bottle, world)}."
    :item(:nail) => "Thin enough to pick a simple lock, and too rusty to do it twice."
    :item(:poker) => "Cheap, soft metal. It could pry one thing open before it bent."
    :item(:iron_key) => "Its tag says CELLS."
    :item(:brass_key) => "It's as long as your hand, and made for a very large lock."
    :item(:oil) => "There's enough in it to loosen one rusty lock."
    :item(:rope) => "Sixty feet of good hemp."
    :item(:hatchet) => "Sharp enough for green wood or thin planks."
    :hiding_place(_) => "You've searched the {thing.title()}, and there's nothing more to find."
    :lock(lock) if world.is_open(lock) => "You've already opened the {lock.title}."
    :lock(:cell_door) => "A heavy door with a simple lock."
    :lock(:black_door) => "It has the same simple lock as yours. Behind it, Maud is humming."
    :lock(:oak_door) =>
      "The wood is as hard as stone, but the lock is simple and the frame is loose."
    :lock(:chest) => "Thin planks, a warped lid and a simple lock."
    :lock(:gate) if world.is_gate_oiled() => "Its huge lock gleams with oil."
    :lock(:gate) => "It would stop a battering ram. Its huge lock is red with rust."
    :lock(:trapdoor) => "Thin, sodden planks, swollen so tight that there's no edge to lift."
    :scenery(:wall) => """
      You see only old stone, riddled with flues. They carry Maud's voice to every room.
      """
    :scenery(:soil) => "Rich and black. Something might grow in it."
    :scenery(:beanstalk) if world.stalk == :felled => "It's quite dead."
    :scenery(:beanstalk) => """
      It has broken through {world.height.with_noun("floor", "floors")}. Its leaves make a fine
      ladder, and it drinks through any of them.
      """
    :scenery(:roots) => "They're as thick as your arm. It would take a blade to clear them."
    :scenery(:stairs) if world.obstacle(:stairs) is none =>
      "They're badly cracked. One more good shaking would bring them down."
    :scenery(:stairs) => "They're a heap of rubble now."
    :scenery(:pool) => "All the water you could want, if you can carry it."
    :scenery(:hearth) => "The chimney is too narrow for anyone but a cat."
    :scenery(:arch) if world.obstacle(:arch) is none =>
      "The beanstalk passes close by. At full size, it would fill the arch."
    :scenery(:arch) => "It's plugged with the beanstalk and broken stone."
    :scenery(:altar) => "You say a short prayer. \"Amen,\" says Maud."
    :scenery(:beam) => "It held a ton of bronze, so it would hold you."
    :scenery(:window) => "It's fifty feet down to the meadow."
  }
}

fn contents(vessel: Vessel, world: World) -> Text {
  if world.liquid(vessel) is some(liquid) { "full of {liquid.name}" } else { "empty" }
}

pub fn describe_inventory(world: World) -> Text {
  lines = Item.all.filter(item => world.holds(item)).map(item => match item.vessel() {
    some(vessel) => "- the {item.title}, {contents(vessel, world)}"
    none => "- the {item.title}"
  })

  if lines.is_empty() { "You're carrying nothing." } else { "You're carrying:\n{lines.join("\n")}" }
}
