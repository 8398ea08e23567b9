// The prisoner next door: what she remembers of the player, and what she chooses to say.
import ./hints { clue, instruction, is_safe_to_say, keeps_secrets, next_goal, nudge }
import ./things { Thing }
import ./world { Move, World }

type Sharpness = nudge | clue | instruction

pub type Maud {
  // What her last hint was about, until the player does it.
  topic: Move? = none,
  sharpness: Sharpness = :nudge,
}

pub fn Maud.new() -> Maud { Maud {} }

// Only an instruction has a step for the player to type.
pub data Hint { sentences: List<Text>, step: Move? = none }

pub fn Maud.hint(edit self, world: World, plan: [Move], discovered: Set<Thing>) -> Hint {
  spec is_first = old @topic != next_goal(world, plan).move
  require not plan.is_empty()

  // Her first hint about anything names only what the player has discovered.
  claim if is_first {
    result.step is none
      and every sentence in result.sentences { keeps_secrets(sentence, discovered) }
  }

  // By the third time of asking, she gives the next move of her plan.
  claim @topic == next_goal(world, plan).move and (@sharpness == :nudge) == is_first
  claim if not is_first and old @sharpness != :nudge {
    result.step == plan[0]
  } else {
    result.step is none
  }

  goal = next_goal(world, plan)
  @sharpness = if @topic != goal.move {
    :nudge
  } else if @sharpness == :nudge {
    :clue
  } else {
    :instruction
  }

  @topic = goal.move
  match @sharpness {
    :nudge => {
      var sentences: List<Text> = [nudge(goal.move, discovered)]
      if goal.room != world.room { sentences.push("You'll have to stretch your legs.") }

      Hint { sentences: sentences.filter(sentence => is_safe_to_say(sentence, discovered)) }
    }
    :clue => Hint { sentences: [clue(goal)] }
    :instruction => Hint { sentences: [instruction(plan[0], goal)], step: plan[0] }
  }
}

pub fn Maud.hear_move(edit self, move: Move) {
  // The only walk that's ever a topic is the step outside, and the game ends with that.
  if @topic == move and move is not :go(_) { @topic = none }
}

pub fn Maud.hear_rewind(edit self) { @topic = none }
