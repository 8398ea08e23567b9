// An escape in progress: the world, and what Maud knows about getting out of it.
import ./planner {
  a_move_saves_at_most_one, has_no_shorter_way, is_trapped, leads_out, plan_escape,
  no_move_makes_a_way,
}
import ./world { Move, World }

// The move that ruined the escape, the world just before it, and a way out of that world.
pub data Ruin { move: Move, before: World, plan: List<Move> }

pub type Outlook = hopeful(plan: List<Move>) | ruined(Ruin)

pub type Escape { pub readonly world: World, pub readonly outlook: Outlook }
  // Her plan works, and she has one unless no plan would.
  claim if @outlook is :hopeful(plan) {
    leads_out(@world, plan, :any_way)
  } else {
    is_trapped(@world)
  }
  // There was a way out before the move that she blames, and none after it.
  claim if @outlook is :ruined(ruin) {
    leads_out(ruin.before, ruin.plan, :any_way) and is_trapped(ruin.before.after(ruin.move))
  }
  // No way out is shorter than hers, or than the one that she'd go back to.
  claim match @outlook {
    :hopeful(plan) => has_no_shorter_way(@world, plan.size, :any_way)
    :ruined(ruin) => has_no_shorter_way(ruin.before, ruin.plan.size, :any_way)
  }

pub fn Escape.new() -> Escape {
  world = World {}
  plan = plan_escape(world) else panic("the dungeon starts with a way out")
  Escape { world, outlook: :hopeful(plan) }
}

// The move that her plainest hint gives.
pub fn Escape.next_step(self) -> Move? {
  claim (result is none) == (@world.is_escaped() or is_trapped(@world))
  claim if result is some(move) { @outlook is :hopeful(plan) and plan.first() == move }

  if @outlook is :hopeful(plan) and not @world.is_escaped() { plan[0] } else { none }
}

pub fn Escape.play(edit self, move: Move) {
  require not @world.is_escaped()
  claim @world == (old @world).after(move)

  // While the player follows her plan she keeps to it, so it can't lead in a circle.
  claim if old @outlook is :hopeful(plan) and (old self).next_step() == move {
    @outlook is :hopeful(rest) and rest == plan[1..]
  }

  // She blames the move that was just made, and goes on blaming that one.
  claim if old @outlook is :hopeful(_) and @outlook is :ruined(ruin) {
    ruin.move == move and ruin.before == old @world
  }

  claim if old @outlook is :ruined(_) { @outlook == old @outlook }

  world = @world.after(move)
  proof no_move_makes_a_way(@world, move, :any_way)
  proof if @outlook is :hopeful(plan) {
    a_move_saves_at_most_one(@world, move, plan.size, :any_way)
  }

  outlook: Outlook = match @outlook {
    :ruined(_) => @outlook
    :hopeful(plan) if plan.first() == move => :hopeful(copy plan[1..])
    :hopeful(plan) => match plan_escape(world) {
      some(new_plan) => :hopeful(new_plan)
      none => :ruined(Ruin { move, before: @world, plan })
    }
  }

  self = Escape { world, outlook }
}

// Returns to just before the ruinous move, if there was one.
pub fn Escape.rewind(edit self) {
  claim @outlook is :hopeful(_)
  claim if old @outlook is :ruined(ruin) { @world == ruin.before } else { self == old self }

  if @outlook is :ruined(ruin) {
    self = Escape { world: ruin.before, outlook: :hopeful(ruin.plan) }
  }
}

// Does only what she says, for as many moves as her plan has now. The game doesn't call this. It's
// here to state the promise about her plainest hints, for any escape that's in progress.
pub fn Escape.follow_her_steps(edit self) {
  claim if not is_trapped(old @world) { @world.is_escaped() }

  :hopeful(plan) = @outlook else return
  length = plan.size
  for done in 0..length {
    invariant @outlook is :hopeful(rest) and rest.size == length - done

    move = @next_step() else return
    @play(move)
  }
}
