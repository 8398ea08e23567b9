// An escape in progress: the world, the player's promise, and what Maud knows about getting out.
import ./planner {
  Aim, a_move_saves_at_most_one, has_no_shorter_way, has_no_way, is_trapped, leads_out,
  no_move_makes_a_way, plan_escape, way_back,
}
import ./world { Move, World }

// The move that lost the last way to meet an aim, the world just before it, and a plan from there.
// It's a ruin if it trapped the player, and a stranding if it lost only the ways out with Maud.
pub data Mistake { move: Move, before: World, plan: List<Move> }

pub type Outlook = hopeful(plan: List<Move>) | lost(Mistake)

spec fn is_right(outlook: Outlook, world: World, aim: Aim) -> Bool {
  opaque

  match outlook {
    :hopeful(plan) => leads_out(world, plan, aim)
    // No plan would work. One did before the move that she blames, and none did after it.
    :lost(mistake) => has_no_way(world, aim)
      and not mistake.before.is_escaped()
      and leads_out(mistake.before, mistake.plan, aim)
      and has_no_way(mistake.before.after(mistake.move), aim)
  }
}

fn Outlook.after(self, move: Move, world: World, aim: Aim) -> Outlook {
  proved require is_right(self, world, aim) and not world.is_escaped()
  claim is_right(result, world.after(move), aim)
  claim if self is :hopeful(plan)
      and has_no_shorter_way(world, plan.size, aim)
      and result is :hopeful(next) {
    has_no_shorter_way(world.after(move), next.size, aim)
  }

  proof no_move_makes_a_way(world, move, aim)
  proof if self is :hopeful(plan) { a_move_saves_at_most_one(world, move, plan.size, aim) }
  match self {
    :lost(_) => self
    :hopeful(plan) if plan.first() == move => :hopeful(copy plan[1..])
    :hopeful(plan) => match plan_escape(world.after(move), aim) {
      some(new_plan) => :hopeful(new_plan)
      none => :lost(Mistake { move, before: world, plan })
    }
  }
}

// For a world that's known to have a way.
fn hopeful_outlook(world: World, aim: Aim) -> Outlook {
  :hopeful(plan_escape(world, aim) else panic("there's a way from here"))
}

pub type Escape {
  pub readonly world: World,
  // There's an outlook for each aim. This one is for getting out at all.
  pub readonly any_way: Outlook,
  // This one is for getting out with her door open. She keeps it up before any promise, so that she
  // can name the move that stranded her. While the player is trapped, it waits for the rewind.
  pub readonly with_maud: Outlook,
  pub readonly has_promised: Bool = false,
}
  claim is_right(@any_way, @world, :any_way)
  claim is_right(@with_maud, last_with_hope(@world, @any_way), :with_maud)
  // So she knows exactly when the player is trapped, and when her door can no longer be opened.
  claim is_trapped(@world) == (@any_way is :lost(_))
  claim has_no_way(@world, :with_maud) == (@any_way is :lost(_) or @with_maud is :lost(_))
  // No way out is shorter than hers, or than the one that she'd go back to.
  claim match @any_way {
    :hopeful(plan) => has_no_shorter_way(@world, plan.size, :any_way)
    :lost(ruin) => has_no_shorter_way(ruin.before, ruin.plan.size, :any_way)
  }
  claim if @has_promised and @with_maud is :hopeful(plan) {
    has_no_shorter_way(last_with_hope(@world, @any_way), plan.size, :with_maud)
  }

fn last_with_hope(world: World, any_way: Outlook) -> World {
  if any_way is :lost(ruin) { ruin.before } else { world }
}

// The player can still get out, but not with her door open.
pub spec fn is_stranded(world: World) -> Bool {
  not is_trapped(world) and has_no_way(world, :with_maud)
}

pub spec fn leaves_her(world: World) -> Bool {
  world.room == :outside and not world.is_open(:black_door)
}

pub fn Escape.new() -> Escape { escape_from(World {}, has_promised: false) }

fn escape_from(world: World, has_promised: Bool) -> Escape {
  Escape {
    world,
    any_way: hopeful_outlook(world, :any_way),
    with_maud: hopeful_outlook(world, :with_maud),
    has_promised,
  }
}

pub fn Escape.set_promise(edit self, has_promised: Bool) {
  with_maud = if has_promised and @with_maud is :hopeful(_) {
    hopeful_outlook(last_with_hope(@world, @any_way), :with_maud)
  } else {
    @with_maud
  }

  self = Escape { ..self, with_maud, has_promised }
}

// The ways out that her hints are about.
pub spec fn Escape.aim(self) -> Aim {
  if @has_promised and not has_no_way(@world, :with_maud) { :with_maud } else { :any_way }
}

// The plan that her hints and remarks follow.
pub fn Escape.plan(self) -> List<Move>? {
  claim if result is some(plan) {
    leads_out(@world, plan, @aim()) and has_no_shorter_way(@world, plan.size, @aim())
  } else {
    is_trapped(@world)
  }

  :hopeful(plan) = @any_way else return none
  if @has_promised and @with_maud is :hopeful(plan_for_two) { plan_for_two } else { plan }
}

// The move that stranded her, if that matters: the player has promised, and isn't trapped.
pub fn Escape.stranding(self) -> Mistake? {
  claim (result is not none) == (@has_promised and is_stranded(@world))

  :lost(stranding) = @with_maud else return none
  if @has_promised and @any_way is :hopeful(_) { stranding } else { none }
}

// Whether the move would take the player outside without her, when the promise could still be kept.
pub fn Escape.would_break_promise(self, move: Move) -> Bool {
  claim result == (@aim() == :with_maud and leaves_her(@world.after(move)))

  @has_promised
    and @any_way is :hopeful(_)
    and @with_maud is :hopeful(_)
    and not @world.is_open(:black_door)
    and @world.after(move).is_escaped()
}

// The move that her plainest hint gives.
pub fn Escape.next_step(self) -> Move? {
  claim (result is none) == (@world.is_escaped() or is_trapped(@world))
  claim if result is some(move) { @plan() is some(plan) and plan.first() == move }

  // Neither the dungeon nor the promise stands in its way.
  claim if result is some(move) { @world.allows(move) and not @would_break_promise(move) }

  if @plan() is some(plan) and not @world.is_escaped() { plan[0] } else { none }
}

pub fn Escape.play(edit self, move: Move) {
  require not @world.is_escaped()
  claim @world == (old @world).after(move) and @has_promised == old @has_promised

  // While the player follows her plan she keeps to it, so it can't lead in a circle.
  claim if (old self).plan() is some(plan) and plan.first() == move {
    @plan() is some(rest) and rest == plan[1..] and @aim() == (old self).aim()
  }

  // She blames the move that was just made, and goes on blaming that one.
  claim if old @any_way is :hopeful(_) and @any_way is :lost(ruin) {
    ruin.move == move and ruin.before == old @world
  }

  claim if old @any_way is :lost(_) { @any_way == old @any_way }

  // The same goes for the move that strands her.
  claim if old @with_maud is :hopeful(_) and @with_maud is :lost(stranding) {
    stranding.move == move and stranding.before == old @world and is_stranded(@world)
  }

  claim if old @with_maud is :lost(_) { @with_maud == old @with_maud }

  any_way = @any_way.after(move, @world, :any_way)
  prove (any_way is :lost(_)) == is_trapped(@world.after(move))
  with_maud = if any_way is :hopeful(_) { @with_maud_after(move) } else { @with_maud }
  self = Escape { world: @world.after(move), any_way, with_maud, has_promised: @has_promised }
}

// Until the player promises, any plan will do to show that she isn't stranded. So a move that can
// be undone, which most can, doesn't cost a second search.
fn Escape.with_maud_after(self, move: Move) -> Outlook {
  proved require @any_way is :hopeful(_) and not @world.is_escaped()
  claim is_right(result, @world.after(move), :with_maud)

  if not @has_promised
      and @with_maud is :hopeful(plan)
      and plan.first() != move
      and way_back(@world, move) is some(back) {
    return :hopeful([back] + plan)
  }

  @with_maud.after(move, @world, :with_maud)
}

// Returns to just before the ruinous move, or else the stranding one, and gives that move.
pub fn Escape.rewind(edit self) -> ignorable Move? {
  claim @any_way is :hopeful(_) and @has_promised == old @has_promised
  claim if old @any_way is :lost(ruin) {
    result == ruin.move and @world == ruin.before and @with_maud == old @with_maud
  } else if (old self).stranding() is some(stranding) {
    result == stranding.move and @world == stranding.before and @with_maud is :hopeful(_)
  } else {
    result is none and self == old self
  }

  if @any_way is :lost(Mistake { move, before, plan }) {
    self = Escape { ..self, world: before, any_way: :hopeful(plan) }
    return move
  }

  stranding = try @stranding()
  self = escape_from(stranding.before, has_promised: true)
  stranding.move
}

// Does only what she says, for as many moves as her plan has now. The game doesn't call this. It's
// here to state what her plainest hints achieve, for any escape that's in progress.
pub fn Escape.follow_her_steps(edit self) {
  claim if not is_trapped(old @world) { @world.is_escaped() }
  claim if old @has_promised and not has_no_way(old @world, :with_maud) {
    @world.is_escaped() and @world.is_open(:black_door)
  }

  plan = @plan() else return
  length = plan.size
  spec aim = @aim()
  for done in 0..length {
    invariant @plan() is some(rest) and rest.size == length - done and @aim() == aim

    move = @next_step() else return
    @play(move)
  }
}
