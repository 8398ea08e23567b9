import ./reachable { every_move, moves_to_escape, reachable_worlds }
import ./walkthroughs { played }

test "the shortest escape grows the beanstalk to its full height" {
  plan = plan_escape(World {}) else panic("the game can be won")
  expect plan.size == 21
  expect played(plan).is_escaped() and played(plan).height == 3
}

test "there's no way out without the bean" {
  expect plan_escape(played([:search(:straw), :eat_bean])) is none
}

test "a player who drinks the water is sent to pick the lock and fetch more" {
  plan = plan_escape(played([:pick_up(:cup), :drink(:cup)])) else panic("there's still a way out")
  expect plan.has(:open(:cell_door, :nail)) and plan.has(:fill(:cup))
}

test "a plan for Maud doesn't go outside and come back in for her" {
  // From the window, the drain would lead back to her door, though nothing indoors does.
  var world = World { room: :belfry, stalk: :growing, height: 3 }
  world.items[Int(Item.rope)] = :used_up
  world.items[Int(Item.iron_key)] = :held
  world.items[Int(Item.hatchet)] = :used_up
  world.opened[Int(Lock.trapdoor)] = true
  expect plan_escape(world) == [Move.go(:west)]
  expect plan_escape(world, :with_maud) is none
}

test "the planner agrees with a search backward from the exits" {
  set_time_limit(120s)
  aim = each(Aim.all)
  worlds = reachable_worlds()
  distances = moves_to_escape(worlds, frees_maud: aim == :with_maud)
  for at in 0..worlds.size by 97 {
    world = worlds.key_at(at)
    plan = plan_escape(world, aim)
    expect plan.map(moves => moves.size) == distances[at]
    if plan is some(moves) {
      end = played(moves, world)
      expect end.is_escaped() and (aim == :any_way or end.is_open(:black_door))
    }
  }
}

test "opening Maud's door is never part of a shortest way out, so she needs a promise to suggest it" {
  set_time_limit(120s)
  worlds = reachable_worlds()
  distances = moves_to_escape(worlds)
  openings = every_move().filter(move => move is :open(:black_door, _))
  for at, distance in distances {
    for move in openings {
      next = worlds.position(worlds.key_at(at).after(move)) else panic("every world is listed")
      if distances[next] is some(remaining) {
        expect distance is some(before) and before <= remaining
      }
    }
  }
}
