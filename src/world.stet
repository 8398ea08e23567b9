// The state of the dungeon, and the rules for changing it. The player's moves and the planner's
// both go through `World.refusal` and `World.after`.
import ./dungeon {
  Direction, Height, HidingPlace, Item, Lock, Room, Route, Vessel, full_height, height_to_reach,
  opens,
}

pub type ItemState = untouched | held | used_up
pub type Liquid = water | wine
pub type Stalk = unplanted | growing | felled

pub data World {
  room: Room = :cell,
  items: [ItemState; Item.all.size] = [:untouched; Item.all.size],
  opened: [Bool; Lock.all.size] = [false; Lock.all.size],
  liquids: [Liquid?; Vessel.all.size] = [:water, :wine],
  stalk: Stalk = :unplanted,
  height: Height = 0,
  are_roots_cut: Bool = false,
} where height > 0 or not are_roots_cut  // So the first watering always seals the cell door.

pub type Move =
  | go(Direction)
  | pick_up(Item)
  | search(HidingPlace)
  | open(Lock, tool: Item)
  | water(Vessel)
  | fill(Vessel)
  | drink(Vessel)
  | empty(Vessel)
  | plant_bean
  | eat_bean
  | oil_gate
  | tie_rope
  | chop_roots
  | chop_stalk

// What stands in the way of a route.
pub type Obstacle =
  | locked(Lock)
  | roots
  | rubble
  | trunk
  | unbroken_floor
  | felled_stalk
  | sheer_drop

pub type Refusal =
  | no_route
  | blocked(Obstacle)
  | not_here
  | not_held(Item)
  | already_done
  | wrong_tool(Lock, tool: Item)
  | rusted
  | is_empty(Vessel)
  | is_full(Vessel)
  | no_soil
  | no_water
  | no_plant
  | no_anchor
  | fully_grown

pub fn World.holds(self, item: Item) -> Bool { @items[Int(item)] == :held }
pub fn World.is_untouched(self, item: Item) -> Bool { @items[Int(item)] == :untouched }

pub fn World.is_lying_here(self, item: Item) -> Bool {
  item.lies_in == @room and @is_untouched(item)
}

pub fn World.is_open(self, lock: Lock) -> Bool { @opened[Int(lock)] }
pub fn World.liquid(self, vessel: Vessel) -> Liquid? { @liquids[Int(vessel)] }
pub fn World.is_gate_oiled(self) -> Bool { @items[Int(Item.oil)] == :used_up }
pub fn World.is_rope_tied(self) -> Bool { @items[Int(Item.rope)] == :used_up }
pub fn World.has_roots(self) -> Bool { @height >= 1 and not @are_roots_cut }
pub fn World.are_roots_here(self) -> Bool { @has_roots() and Lock.cell_door.is_in(@room) }
pub fn World.is_escaped(self) -> Bool { @room == :outside }

// Whether the planted bean, or the living stalk that grew from it, is in the player's room.
pub fn World.is_plant_here(self) -> Bool {
  @stalk == :growing and height_to_reach(@room) is some(needed) and needed <= @height
}

pub fn World.obstacle(self, route: Route) -> Obstacle? {
  match route {
    :tunnel => none
    :cell_doorway => if @has_roots() { :roots } else { @lock_obstacle(:cell_door) }
    :stairs => if @height >= 2 { :rubble } else { none }
    :arch => if @height >= 3 { :trunk } else { none }
    :lower_stalk => @climbing_obstacle(1)
    :middle_stalk => @climbing_obstacle(2)
    :upper_stalk => @climbing_obstacle(3)
    :study_doorway => @lock_obstacle(:oak_door)
    :drain => @lock_obstacle(:trapdoor)
    :gateway => @lock_obstacle(:gate)
    :window => if @is_rope_tied() { none } else { :sheer_drop }
  }
}

fn World.lock_obstacle(self, lock: Lock) -> Obstacle? {
  if @is_open(lock) { none } else { :locked(lock) }
}

fn World.climbing_obstacle(self, needed: Height) -> Obstacle? {
  if @height < needed { :unbroken_floor } else if @stalk == :felled { :felled_stalk } else { none }
}

// Returns why the move can't be made, or none if it can.
pub fn World.refusal(self, move: Move) -> Refusal? {
  if move.tool() is some(item) and not @holds(item) { return :not_held(item) }

  match move {
    :go(direction) => {
      route = @room.route(direction) else return :no_route
      :blocked(try @obstacle(route))
    }
    :pick_up(item) if not @is_lying_here(item) => :not_here
    :search(place) if place.room != @room => :not_here
    :search(place) if not @is_untouched(place.item) => :already_done
    :open(lock, tool) => @refusal_to_open(lock, tool)
    :water(_) if not @is_plant_here() => :no_plant
    :water(_) if @height == full_height => :fully_grown
    :water(vessel) | :drink(vessel) | :empty(vessel) if @liquid(vessel) is none => :is_empty(vessel)
    :fill(_) if @room != :cistern => :no_water
    :fill(vessel) if @liquid(vessel) is not none => :is_full(vessel)
    :plant_bean if @room != :cell => :no_soil
    :oil_gate if @room != :gatehouse => :not_here
    :tie_rope if @room != :belfry => :no_anchor
    :chop_roots if not @are_roots_here() => :not_here
    :chop_stalk if not @is_plant_here() => :not_here
    else => none
  }
}

fn World.refusal_to_open(self, lock: Lock, tool: Item) -> Refusal? {
  if not lock.is_in(@room) { return :not_here }
  if lock == :cell_door and @has_roots() { return :blocked(:roots) }
  if @is_open(lock) { return :already_done }
  if not opens(tool, lock) { return :wrong_tool(lock, tool) }
  if lock == :gate and not @is_gate_oiled() { return :rusted }
  none
}

pub fn World.allows(self, move: Move) -> Bool { @refusal(move) is none }

pub fn World.after(self, move: Move) -> World {
  // A move that's refused costs nothing.
  claim if not @allows(move) { result == self }

  // Each watering breaks through one floor, and nothing else does.
  claim result.height == @height + if move is :water(_) and @allows(move) { 1 } else { 0 }

  if not @allows(move) { return self }
  var next = self
  match move {
    :go(direction) => {
      route = @room.route(direction) else panic("an allowed walk has a route")
      next.room = route.other_end(@room)
    }
    :open(lock, _) => next.opened[Int(lock)] = true
    :water(vessel) => {
      next.liquids[Int(vessel)] = none
      next.height += 1
    }
    :fill(vessel) => next.liquids[Int(vessel)] = :water
    :drink(vessel) | :empty(vessel) => next.liquids[Int(vessel)] = none
    :plant_bean => next.stalk = :growing
    :chop_roots => next.are_roots_cut = true
    :chop_stalk => next.stalk = :felled
    :pick_up(_) | :search(_) | :eat_bean | :oil_gate | :tie_rope => {}
  }

  if move.prize() is some(item) { next.items[Int(item)] = :held }
  if move.cost() is some(item) { next.items[Int(item)] = :used_up }
  next
}

// The item that the player has to hold to make the move.
pub fn Move.tool(self) -> Item? {
  match self {
    :go(_) | :pick_up(_) | :search(_) => none
    :open(_, tool) => tool
    :water(vessel) | :fill(vessel) | :drink(vessel) | :empty(vessel) => vessel.item
    :plant_bean | :eat_bean => :bean
    :oil_gate => :oil
    :tie_rope => :rope
    :chop_roots | :chop_stalk => :hatchet
  }
}

// The item that the move gives the player.
pub fn Move.prize(self) -> Item? {
  match self {
    :pick_up(item) => item
    :search(place) => place.item
    :open(:chest, _) => :rope
    else => none
  }
}

// The item that the move uses up.
pub fn Move.cost(self) -> Item? {
  match self {
    :open(_, tool) if tool.breaks_when_used() => tool
    :plant_bean | :eat_bean | :oil_gate | :tie_rope => @tool()
    else => none
  }
}
