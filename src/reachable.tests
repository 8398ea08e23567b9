// Lists every situation that a player can get into, without any help from the planner.
import graph
import ./dungeon { Direction, HidingPlace, Item, Lock, Vessel }
import ./things { things_in_view }
import ./world { Move, World }

// This includes the moves that never work.
pub fn every_move() -> List<Move> {
  Direction.all.map(direction => Move.go(direction))
    + Item.all.map(item => Move.pick_up(item))
    + HidingPlace.all.map(place => Move.search(place))
    + Lock.all.flat_map(lock => Item.all.map(tool => Move.open(lock, tool)))
    + Vessel.all.flat_map(vessel => [
      Move.water(vessel),
      :fill(vessel),
      :drink(vessel),
      :empty(vessel),
    ])
    + [:plant_bean, :eat_bean, :oil_gate, :tie_rope, :chop_roots, :chop_stalk]
}

pub fn reachable_worlds() -> Set<World> {
  moves = every_move()
  graph.reachable([World {}], world => successors(world, moves))
}

// One of the reachable situations for each room, set of things in view and filling of the vessels.
pub fn every_view() -> List<World> {
  worlds = reachable_worlds().keys().filter(world => not world.is_escaped())
  Map.of(worlds, world => ((world.room, things_in_view(world), world.liquids), world)).values()
}

// For each of the worlds, the fewest moves that get the player out, or none if no moves do.
// With `frees_maud`, her door has to be open by then.
pub fn moves_to_escape(worlds: Set<World>, frees_maud: Bool = false) -> List<Int?> {
  moves = every_move()
  edges = worlds.map(world => {
    successors(world, moves).map(next => worlds.position(next) else panic("every world is listed"))
  })

  backward = graph.Graph.of_lists(edges).reversed()
  var distances: List<Int?> = List.filled(worlds.size, none), queue = Deque<(Int, Int)>()
  for at in 0..worlds.size {
    world = worlds.key_at(at)
    if frees_maud and not world.is_open(:black_door) { continue }
    if world.is_escaped() { queue.push_back((at, 0)) }
  }

  while queue.pop_front() is some((at, distance)) {
    if distances[at] is not none { continue }
    distances[at] = distance
    for earlier in backward.successors(at) { queue.push_back((Int(earlier), distance + 1)) }
  }

  distances
}

fn successors(world: World, moves: [Move]) -> List<World> {
  if world.is_escaped() { return [] }
  moves.filter(move => world.allows(move)).map(move => world.after(move))
}
