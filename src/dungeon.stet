// The parts of the dungeon that never change. The beanstalk grows up the left-hand column.
//
//   out <- belfry
//            |
//          chapel --- study
//            |
//          kitchen -- gatehouse -> out
//            |          |
//          cell ----- passage --- cistern -> out

pub type Room = cell | passage | cistern | kitchen | gatehouse | chapel | study | belfry | outside
pub type Direction = north | south | east | west | up | down

table opposite(direction: Direction) -> Direction {
  :north => :south
  :south => :north
  :east  => :west
  :west  => :east
  :up    => :down
  :down  => :up
}

// A route can be walked both ways. `direction` leads from its start to its end.
pub table Route | start: Room | direction: Direction | end: Room {
  cell_doorway  | :cell       | :east                | :passage
  tunnel        | :passage    | :east                | :cistern
  stairs        | :passage    | :up                  | :gatehouse
  arch          | :kitchen    | :east                | :gatehouse
  study_doorway | :chapel     | :east                | :study
  lower_stalk   | :cell       | :up                  | :kitchen
  middle_stalk  | :kitchen    | :up                  | :chapel
  upper_stalk   | :chapel     | :up                  | :belfry
  drain         | :cistern    | :down                | :outside
  gateway       | :gatehouse  | :east                | :outside
  window        | :belfry     | :west                | :outside
}

// Returns none if the route doesn't touch the room.
pub fn Route.direction_from(self, room: Room) -> Direction? {
  if room == @start { @direction } else if room == @end { opposite(@direction) } else { none }
}

pub fn Route.other_end(self, room: Room) -> Room {
  if room == @start { @end } else { @start }
}

pub fn Room.route(self, direction: Direction) -> Route? {
  for route in Route.all {
    if route.direction_from(self) == direction { return route }
  }

  none
}

// The number of floors that the beanstalk has broken through.
pub const full_height = 3
pub type Height = Int where 0 <= it <= full_height

// How tall the beanstalk has to be to reach a room, or none if it never does.
pub table height_to_reach(room: Room) -> Height? {
  :cell    => 0
  :kitchen => 1
  :chapel  => 2
  :belfry  => 3
  :passage or :cistern or :gatehouse or :study or :outside => none
}

// What can be carried. An item that doesn't lie in plain view is in a hiding place or the chest.
pub table Item | title: Str = name | lies_in: Room? = none {
  bean
  cup          | "tin cup"         | :cell
  bottle
  nail
  poker        | _                 | :kitchen
  iron_key     | "iron key"
  brass_key    | "brass key"
  oil          | "oil flask"       | :passage
  rope
  hatchet      | _                 | :study
}

pub table Vessel | item: Item {
  cup            | :cup
  bottle         | :bottle
}

pub fn Item.vessel(self) -> Vessel? { Vessel.all.first_where(vessel => vessel.item == self) }

pub table HidingPlace | room: Room | item: Item {
  straw               | :cell      | :bean
  bench               | :cell      | :nail
  cupboard            | :kitchen   | :bottle
  coat                | :gatehouse | :iron_key
  desk                | :study     | :brass_key
}

// The black door is Maud's. No escape needs it, but opening it changes the ending.
pub table Lock | title: Str = name | room: Room | other_side: Room? = none {
  cell_door    | "cell door"       | :cell      | :passage
  black_door   | "black door"      | :passage
  oak_door     | "oak door"        | :chapel    | :study
  chest        | _                 | :gatehouse
  gate         | _                 | :gatehouse
  trapdoor     | _                 | :cistern
}

pub fn Lock.is_in(self, room: Room) -> Bool { @room == room or @other_side == room }

pub table opens(tool: Item, lock: Lock) -> Bool {
  :iron_key  | :cell_door or :black_door => true
  :brass_key | :gate                     => true
  :nail      | :cell_door or :black_door or :oak_door or :chest => true
  :poker     | :oak_door or :chest       => true
  :hatchet   | :chest or :trapdoor       => true
  _          | _                         => false
}

pub fn Item.breaks_when_used(self) -> Bool { self is :nail | :poker }

test "no two routes leave a room in the same direction" {
  room = each(Room.all)
  direction = each(Direction.all)
  expect Route.all.count(route => route.direction_from(room) == direction) <= 1
}
