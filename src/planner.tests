import ./reachable { reachable_worlds, winnable }
import ./walkthroughs { played }

test "the shortest escape grows the beanstalk to its full height" {
  plan = plan_escape(World {}) else panic("the game can be won")
  expect plan.size == 21
  expect played(plan).is_escaped() and played(plan).height == 3
}

test "there's no way out without the bean" {
  expect plan_escape(played([:search(:straw), :eat_bean])) is none
}

test "a player who drinks the water is sent to pick the lock and fetch more" {
  plan = plan_escape(played([:pick_up(:cup), :drink(:cup)])) else panic("there's still a way out")
  expect plan.has(:open(:cell_door, :nail)) and plan.has(:fill(:cup))
}

test "the planner agrees with a search backward from the exits" {
  set_time_limit(120s)
  worlds = reachable_worlds()
  can_win = winnable(worlds)
  for at in 0..worlds.size by 97 {
    world = worlds.key_at(at)
    plan = plan_escape(world)
    expect (plan is not none) == can_win[at]
    if plan is some(moves) { expect played(moves, world).is_escaped() }
  }
}
