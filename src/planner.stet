// Finds a way out by a breadth-first search of everything that the player could do. It knows no
// walkthrough, so it copes with whatever the player has done.
import ./dungeon { Direction, HidingPlace, Item, Lock, Vessel, opens }
import ./world { Move, World }

// Which ways out count: all of them, or just those that leave Maud's door open.
pub type Aim = any_way | with_maud

pub fn Aim.is_met(self, world: World) -> Bool {
  world.is_escaped() and (self == :any_way or world.is_open(:black_door))
}

// Every move of the plan is allowed in its turn, and the player ends up outside. The game ends
// there, so a plan can't leave by one way and come back for Maud by another.
pub spec fn leads_out(world: World, plan: [Move], aim: Aim) -> Bool {
  first = plan.first() else return aim.is_met(world)
  not world.is_escaped() and world.allows(first) and leads_out(world.after(first), plan[1..], aim)
}

// Unlike a list in code, this can be of any length.
pub spec data AnyPlan { moves: List<Move> }

pub spec fn has_no_way(world: World, aim: Aim) -> Bool {
  every plan: AnyPlan { not leads_out(world, plan.moves, aim) }
}

pub spec fn is_trapped(world: World) -> Bool {
  claim if result { has_no_way(world, :with_maud) }

  prove every plan: AnyPlan {
    if leads_out(world, plan.moves, :with_maud) { leads_out(world, plan.moves, :any_way) }
  } by {
    a_way_with_maud_is_a_way(world, plan.moves)
  }

  has_no_way(world, :any_way)
}

proof fn a_way_with_maud_is_a_way(world: World, plan: [Move]) {
  claim if leads_out(world, plan, :with_maud) { leads_out(world, plan, :any_way) }

  if plan.first() is some(move) { a_way_with_maud_is_a_way(world.after(move), plan[1..]) }
}

pub spec fn has_no_shorter_way(world: World, length: Int, aim: Aim) -> Bool {
  every plan: AnyPlan {
    if leads_out(world, plan.moves, aim) { plan.moves.size >= length }
  }
}

// Of several plans that are equally short, the search finds the one whose moves come first here.
// Searching and walking are last, so that a plan uses what the player has before it looks for more,
// and finishes with a room before it leaves.
fn possible_moves() -> List<Move> {
  claim every move: Move {
    result.has(move) or move is :open(lock, tool) and not opens(tool, lock)
  }

  var moves = List<Move>()
  moves.extend([:plant_bean, :eat_bean, :oil_gate, :tie_rope, :chop_roots, :chop_stalk])
  for item in Item.all { moves.push(:pick_up(item)) }
  for lock in Lock.all {
    for tool in Item.all {
      if opens(tool, lock) { moves.push(:open(lock, tool)) }
    }
  }

  for vessel in Vessel.all {
    moves.extend([:fill(vessel), :drink(vessel), :empty(vessel), :water(vessel)])
  }

  for place in HidingPlace.all { moves.push(:search(place)) }
  for direction in Direction.all { moves.push(:go(direction)) }
  moves
}

// A world that the search has reached, with the position of the node that it came from and the move
// that it came by. Only the starting world has no origin. `depth` counts the moves from there.
data Node { world: World, origin: (Size, Move)?, depth: Size }

spec fn is_search_tree(nodes: [Node], start: World) -> Bool {
  every at, node in nodes {
    if node.origin is some((parent, move)) {
      parent < at
        and not nodes[parent].world.is_escaped()
        and nodes[parent].world.allows(move)
        and nodes[parent].world.after(move) == node.world
        and nodes[parent].depth + 1 == node.depth
    } else {
      node.world == start and node.depth == 0
    }
  }
}

// The aim isn't met in this world, and every world that's one move away is in the set.
spec fn is_explored(world: World, seen: Set<World>, aim: Aim) -> Bool {
  not aim.is_met(world) and every move: Move {
    if not world.is_escaped() and world.allows(move) { seen.has(world.after(move)) }
  }
}

spec fn is_reached_within(world: World, depth: Int, nodes: [Node]) -> Bool {
  any node in nodes { node.world == world and node.depth <= depth }
}

// No move from the node gets anywhere sooner than the search did.
spec fn has_no_shortcut(node: Node, nodes: [Node], aim: Aim) -> Bool {
  not aim.is_met(node.world) and every move: Move {
    if not node.world.is_escaped() and node.world.allows(move) {
      is_reached_within(node.world.after(move), node.depth + 1, nodes)
    }
  }
}

// The nodes are in order of depth, and none is more than one move deeper than the one at `at`.
spec fn is_breadth_first(nodes: [Node], at: Int) -> Bool {
  every i, early in nodes {
    every j, late in nodes {
      (if i <= j { early.depth <= late.depth }) and (if i >= at { late.depth <= early.depth + 1 })
    }
  }
}

// Returns one of the shortest ways out that meet the aim.
pub fn plan_escape(start: World, aim: Aim = :any_way) -> List<Move>? {
  claim if result is some(plan) { leads_out(start, plan, aim) } else { has_no_way(start, aim) }
  claim if result is some(plan) { has_no_shorter_way(start, plan.size, aim) }

  moves = possible_moves()
  var nodes: List<Node> = [Node { world: start, origin: none, depth: 0 }]
  var seen = Set.of([start])
  var at: Size = 0
  while at < nodes.size {
    invariant is_search_tree(nodes, start) and at <= nodes.size and seen.has(start)
    invariant every known in seen {
      any node in nodes { node.world == known }
    }

    invariant every done in 0..at { is_explored(nodes[done].world, seen, aim) }
    invariant is_breadth_first(nodes, at) and nodes.size > 0
    invariant every done in 0..at { has_no_shortcut(nodes[done], nodes, aim) }

    world = nodes[at].world
    depth = nodes[at].depth
    if aim.is_met(world) {
      prove every plan: AnyPlan {
        if leads_out(start, plan.moves, aim) { plan.moves.size >= depth }
      } by {
        no_plan_is_shorter(nodes, at, 0, plan.moves, aim)
      }

      return path_to(nodes, at, start, aim)
    }

    if world.is_escaped() {
      at += 1
      continue
    }

    for tried, move in moves {
      invariant is_search_tree(nodes, start) and at < nodes.size and seen.has(start)
      invariant nodes[at].world == world and nodes[at].depth == depth
      invariant every known in seen {
        any node in nodes { node.world == known }
      }

      invariant every done in 0..at { is_explored(nodes[done].world, seen, aim) }
      invariant every earlier in moves[..tried] {
        if world.allows(earlier) { seen.has(world.after(earlier)) }
      }

      invariant is_breadth_first(nodes, at)
      invariant every done in 0..at { has_no_shortcut(nodes[done], nodes, aim) }
      invariant every earlier in moves[..tried] {
        if world.allows(earlier) { is_reached_within(world.after(earlier), depth + 1, nodes) }
      }

      if not world.allows(move) { continue }
      next = world.after(move)
      if seen.add(next) {
        nodes.push(Node { world: next, origin: (at, move), depth: depth + 1 })
      }
    }

    at += 1
  }

  prove every plan: AnyPlan { not leads_out(start, plan.moves, aim) } by {
    no_plan_leaves(seen, start, plan.moves, aim)
  }

  none
}

// A move that undoes the given one, as walking back does, if there is one.
pub fn way_back(world: World, move: Move) -> Move? {
  spec next = world.after(move)
  claim if result is some(back) {
    not next.is_escaped() and next.allows(back) and next.after(back) == world
  }

  moved = world.after(move)
  if moved.is_escaped() { return none }
  possible_moves().first_where(back => moved.allows(back) and moved.after(back) == world)
}

fn path_to(nodes: [Node], exit: Size, start: World, aim: Aim) -> List<Move> {
  proved require is_search_tree(nodes, start)
    and exit < nodes.size
    and aim.is_met(nodes[exit].world)
  claim leads_out(start, result, aim) and result.size == nodes[exit].depth

  var plan = List<Move>(), at = exit
  while nodes[at].origin is some((parent, move)) {
    invariant at < nodes.size and leads_out(nodes[at].world, plan, aim)

    plan.insert(0, move)
    at = parent
  }

  plan
}

proof fn no_plan_leaves(seen: Set<World>, world: World, plan: [Move], aim: Aim) {
  require seen.has(world), every known in seen { is_explored(known, seen, aim) }
  claim not leads_out(world, plan, aim)

  if plan.first() is some(move) and not world.is_escaped() and world.allows(move) {
    no_plan_leaves(seen, world.after(move), plan[1..], aim)
  }
}

// Each move goes at most one level deeper, and no node that's shallower than the exit meets the
// aim.
proof fn no_plan_is_shorter(nodes: [Node], exit: Int, at: Int, plan: [Move], aim: Aim) {
  require 0 <= exit < nodes.size and 0 <= at < nodes.size and is_breadth_first(nodes, exit)
  require every done in 0..exit { has_no_shortcut(nodes[done], nodes, aim) }
  claim if leads_out(nodes[at].world, plan, aim) {
    nodes[at].depth + plan.size >= nodes[exit].depth
  }

  decreases plan.size

  if at < exit and plan.first() is some(move) and nodes[at].world.allows(move) {
    world = nodes[at].world.after(move)
    if nodes.find_where(node => node.world == world and node.depth <= nodes[at].depth + 1)
        is some(next) {
      no_plan_is_shorter(nodes, exit, next, plan[1..], aim)
    }
  }
}

pub proof fn no_move_makes_a_way(world: World, move: Move, aim: Aim) {
  require not world.is_escaped()
  claim if has_no_way(world, aim) { has_no_way(world.after(move), aim) }

  if has_no_way(world, aim) and world.allows(move) {
    prove every plan: AnyPlan { not leads_out(world.after(move), plan.moves, aim) } by {
      longer = AnyPlan { moves: [move] + plan.moves }
      prove longer.moves[1..] == plan.moves
    }
  }
}

pub proof fn a_move_saves_at_most_one(world: World, move: Move, length: Int, aim: Aim) {
  require not world.is_escaped()
  claim if has_no_shorter_way(world, length, aim) and world.allows(move) {
    has_no_shorter_way(world.after(move), length - 1, aim)
  }

  if has_no_shorter_way(world, length, aim) and world.allows(move) {
    prove every plan: AnyPlan {
      if leads_out(world.after(move), plan.moves, aim) { plan.moves.size >= length - 1 }
    } by {
      longer = AnyPlan { moves: [move] + plan.moves }
      prove longer.moves[1..] == plan.moves
    }
  }
}
