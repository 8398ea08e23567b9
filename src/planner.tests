import ./reachable { every_move, moves_to_escape, reachable_worlds }
import ./walkthroughs { played }

test "the shortest escape grows the beanstalk to its full height" {
  plan = plan_escape(World {}) else panic("the game can be won")
  expect plan.size == 21
  expect played(plan).is_escaped() and played(plan).height == 3
}

test "there's no way out without the bean" {
  expect plan_escape(played([:search(:straw), :eat_bean])) is none
}

test "a player who drinks the water is sent to pick the lock and fetch more" {
  plan = plan_escape(played([:pick_up(:cup), :drink(:cup)])) else panic("there's still a way out")
  expect plan.has(:open(:cell_door, :nail)) and plan.has(:fill(:cup))
}

test "the planner agrees with a search backward from the exits" {
  set_time_limit(120s)
  worlds = reachable_worlds()
  distances = moves_to_escape(worlds)
  for at in 0..worlds.size by 97 {
    world = worlds.key_at(at)
    plan = plan_escape(world)
    expect plan.map(moves => moves.size) == distances[at]
    if plan is some(moves) { expect played(moves, world).is_escaped() }
  }
}

test "opening Maud's door is never part of a shortest way out, so she never suggests it" {
  set_time_limit(120s)
  worlds = reachable_worlds()
  distances = moves_to_escape(worlds)
  openings = every_move().filter(move => move is :open(:black_door, _))
  for at, distance in distances {
    for move in openings {
      next = worlds.position(worlds.key_at(at).after(move)) else panic("every world is listed")
      if distances[next] is some(remaining) {
        expect distance is some(before) and before <= remaining
      }
    }
  }
}
