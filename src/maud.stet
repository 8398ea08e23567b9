// The prisoner next door: what she remembers of the player, and what she chooses to say.
import ./attempts { Attempt }
import ./hints { clue, instruction, is_safe_to_say, keeps_secrets, next_goal, nudge }
import ./parser { command_for }
import ./planner { plan_escape }
import ./things { Thing }
import ./world { Move, World }

// What she can ask for a yes or a no about.
pub type Offer = hint | rewind

type Sharpness = nudge | clue | instruction

pub type Maud {
  // What her last hint was about, until the player does it or something else comes next.
  pub readonly topic: Move? = none,
  sharpness: Sharpness = :nudge,
  attempts: Set<Attempt> = Set(),
  // The attempts that she hasn't yet remarked on, oldest first.
  unremarked: List<Attempt> = [],
  // The moves that the player has taken back.
  regrets: List<Move> = [],
}

pub fn Maud.new() -> Maud { Maud {} }

// How many hints she has given about her topic. All from the third on are alike, so it stops at 3.
pub spec fn Maud.hints_given(self) -> Int {
  if @topic is none { 0 } else { Int(@sharpness) + 1 }
}

// Only an instruction has a step for the player to type.
pub data Hint { sentences: List<Text>, step: Move? = none }

pub fn Maud.hint(edit self, world: World, plan: [Move], discovered: Set<Thing>) -> Hint {
  spec is_first = old @topic != next_goal(world, plan).move
  require not plan.is_empty()

  // Her first hint about anything names only what the player has discovered.
  claim if is_first {
    result.step is none
      and every sentence in result.sentences { keeps_secrets(sentence, discovered) }
  }

  // The check for spoilers never leaves her with nothing to say.
  claim if is_first {
    result.sentences.has(nudge(next_goal(world, plan).move, discovered))
  }

  // By the third time of asking, she gives the next move of her plan.
  claim @topic == next_goal(world, plan).move and (@sharpness == :nudge) == is_first
  claim if not is_first and old @sharpness != :nudge {
    result.step == plan[0]
  } else {
    result.step is none
  }

  goal = next_goal(world, plan)
  @sharpness = if @topic != goal.move {
    :nudge
  } else if @sharpness == :nudge {
    :clue
  } else {
    :instruction
  }

  @topic = goal.move
  var sentences = List<Text>()
  if @next_remark(world, plan, discovered) is some(remark) { sentences.push(remark) }
  match @sharpness {
    :nudge => {
      sentences.push(nudge(goal.move, discovered))
      if goal.room != world.room { sentences.push("You'll have to stretch your legs.") }
      if @warning(world) is some(warning) { sentences.push(warning) }
      Hint { sentences: sentences.filter(sentence => is_safe_to_say(sentence, discovered)) }
    }
    :clue => Hint { sentences: sentences + [clue(goal)] }
    :instruction => Hint { sentences: sentences + [instruction(plan[0], goal)], step: plan[0] }
  }
}

// She remarks on each attempt once, starting with the latest. A remark that would give something
// away waits until it wouldn't.
fn Maud.next_remark(edit self, world: World, plan: [Move], discovered: Set<Thing>) -> Text? {
  for at in reverse 0..@unremarked.size {
    if @unremarked[at].remark(world, plan) is some(remark) and is_safe_to_say(remark, discovered) {
      @unremarked.remove(at)
      return remark
    }
  }

  none
}

// She warns against a move that was taken back, for as long as it would still be ruinous.
fn Maud.warning(self, world: World) -> Text? {
  move =
    try @regrets.last_where(move => world.allows(move) and plan_escape(world.after(move)) is none)
  "And remember what comes of it if you {command_for(move)} now."
}

// Returns her offer of a hint, if the player has tried this before.
pub fn Maud.hear_attempt(edit self, attempt: Attempt) -> Text? {
  @unremarked.retain(earlier => earlier != attempt)
  @unremarked.push(attempt)
  if @attempts.add(attempt) {
    none
  } else {
    "You've tried that before, dear. Would you like a HINT?"
  }
}

// `goal` is what a hint would be about now, or none if there's no more to do or no way out.
pub fn Maud.hear_move(edit self, move: Move, goal: Move?) {
  // The only walk that's ever a topic is the step outside, and the game ends with that.
  is_done = @topic == move and move is not :go(_)
  if is_done or @topic != goal { @topic = none }
  @unremarked.retain(attempt => not (attempt is :refused(tried, _) and tried == move))
}

// The player has made a promise, or withdrawn one.
pub fn Maud.hear_change_of_heart(edit self) { @topic = none }

pub fn Maud.hear_rewind(edit self, undone: Move) {
  @topic = none
  @regrets.push_unique(undone)

  // Her remarks could be about things that have now never happened.
  @unremarked.clear()
}
