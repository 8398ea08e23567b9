// Things that the player tried in vain, and what Maud makes of them in the light of her plan.
import ./dungeon { Lock, Route }
import ./parser { command_for }
import ./world { Move, Obstacle, Refusal, World }

// A walk keeps the obstacle that stopped it, since another may be there by the time she speaks.
pub type Attempt = walk(Route, Obstacle) | rattle(Lock) | refused(Move, Refusal)

// Returns none for a slip that says nothing about what the player is stuck on.
pub fn attempt_for(move: Move, refusal: Refusal, world: World) -> Attempt? {
  match (move, refusal) {
    (:go(_), :blocked(:locked(lock))) => :rattle(lock)
    (:go(direction), :blocked(obstacle)) => :walk(try world.room.route(direction), obstacle)
    (_, :no_route | :not_here | :already_done | :is_full(_)) => none
    else => :refused(move, refusal)
  }
}

// Returns none if the attempt no longer matters, as when its lock has since been opened.
pub fn Attempt.remark(self, world: World, plan: [Move]) -> Text? {
  match self {
    :walk(route, obstacle) if world.obstacle(route) != obstacle => none
    :walk(_, obstacle) => remark_on_obstacle(obstacle, plan)
    :rattle(lock) | :refused(:open(lock, _), _) if world.is_open(lock) => none
    :rattle(lock) => remark_on_obstacle(:locked(lock), plan)
    :refused(move, refusal) =>
      "I heard you try to {command_for(move)}. {verdict(move, refusal, plan)}"
  }
}

fn verdict(move: Move, refusal: Refusal, plan: [Move]) -> Text {
  match refusal {
    _ if plan.has(move) => "That was the right idea at the wrong moment."
    :wrong_tool(lock, _) => "That's the wrong tool. {relevance(is_in_plan: opens_lock(plan, lock))}"
    :fully_grown => "It's grown all that it's going to."
    else => "My plan doesn't call for that."
  }
}

fn remark_on_obstacle(obstacle: Obstacle, plan: [Move]) -> Text {
  match obstacle {
    :locked(lock) => "I heard you rattling the {lock.title}. {relevance(opens_lock(plan, lock))}"
    :roots => "I heard you tugging at the roots. {relevance(plan.has(:chop_roots))}"
    :unbroken_floor => "I heard you testing the stonework. It would take more strength than yours."
    :sheer_drop => "I heard you at the window. {relevance(plan.has(:tie_rope))}"
    :rubble => "I heard you digging at the rubble. Those stairs are gone for good."
    :trunk => "I heard you trying to squeeze through the arch. It's shut for good."
    :felled_stalk => "I heard you trying to climb. That beanstalk is gone for good."
  }
}

fn opens_lock(plan: [Move], lock: Lock) -> Bool {
  plan.any(move => move is :open(opened, _) and opened == lock)
}

table relevance(is_in_plan: Bool) -> Str {
  true  => "You're right that it matters."
  false => "My plan doesn't need it."
}
