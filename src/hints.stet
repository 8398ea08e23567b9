// Puts the next part of a plan into words, at each of three levels of sharpness.
import ./dungeon { Room }
import ./parser { command_for }
import ./things { Thing, all_things }
import ./words { has_word, words_of }
import ./world { Move, World }

// Every object that the text names, by any word that the game has for it, has been discovered. A
// word that several things share, such as "door", only needs one of them to be.
pub spec fn keeps_secrets(text: [u8], discovered: Set<Thing>) -> Bool {
  every word: Text {
    every thing in all_things {
      if has_word(text, word) and thing.answers_to(word) {
        any known in discovered { known.answers_to(word) }
      }
    }
  }
}

pub fn is_safe_to_say(text: Str, discovered: Set<Thing>) -> Bool {
  claim result == keeps_secrets(text, discovered)

  words_of(text).all(word => {
    discovered.any(known => known.answers_to(word))
      or not all_things.any(thing => thing.answers_to(word))
  })
}

// Joining two texts with something that isn't a letter makes no new word.
proof fn joining_keeps_secrets(left: [u8], gap: u8, right: [u8], discovered: Set<Thing>) {
  require keeps_secrets(left, discovered), not gap.is_letter(), keeps_secrets(right, discovered)
  claim keeps_secrets(left + [gap] + right, discovered)
}

pub proof fn sentences_keep_secrets(sentences: [Text], discovered: Set<Thing>) {
  require every sentence in sentences { keeps_secrets(sentence, discovered) }
  claim keeps_secrets(sentences.join(" "), discovered)

  if sentences.size > 1 {
    last = sentences.size - 1
    sentences_keep_secrets(sentences[..last], discovered)
    joining_keeps_secrets(sentences[..last].join(" "), ' ', sentences[last], discovered)
  }
}

pub proof fn joined_has(sentences: [Text], sentence: Str) {
  require sentences.has(sentence)
  claim sentences.join(" ").contains(sentence)

  last = sentences.size - 1
  if sentences[last] != sentence { joined_has(sentences[..last], sentence) }
}

// A hint is about the next thing to do apart from walking, or else about the last step outside.
pub spec fn topic_of(plan: [Move]) -> Move? {
  plan.first_where(move => move is not :go(_)) else plan.last()
}

pub data Goal { move: Move, room: Room, later_moves: List<Move> }

pub fn next_goal(world: World, plan: [Move]) -> Goal {
  require not plan.is_empty()
  claim result.move == topic_of(plan)

  at = plan.find_where(move => move is not :go(_)) else (plan.size - 1)
  var arrival = world
  for walk in plan[..at] { arrival = arrival.after(walk) }
  Goal { move: plan[at], room: arrival.room, later_moves: plan[at + 1..] }
}

// Returns the most pointed nudge that gives nothing away.
pub fn nudge(goal: Move, discovered: Set<Thing>) -> Text {
  claim keeps_secrets(result, discovered) and not result.is_empty()

  (pointed, vague) = nudges(goal)
  if is_safe_to_say(pointed, discovered) { pointed } else { vague }
}

// Words that name no object at all.
type Vague = Text where is_safe_to_say(it, Set())

fn nudges(goal: Move) -> (Text, Vague) {
  match goal {
    :search(:straw) => (
      "The man before you used to whisper to something in the straw.",
      "The man before you was a great one for hiding things.",
    )
    :search(:bench) => (
      "How that bench creaks! I wonder what's holding it together.",
      "Nothing in this place is put together very well.",
    )
    :search(:cupboard) => (
      "The cook was never sober, and never far from that cupboard.",
      "The cook was never sober, and I used to wonder how she managed it.",
    )
    :search(:coat) => (
      "That guard left in such a hurry that he forgot his coat.",
      "The guards left in a hurry, and people in a hurry forget things.",
    )
    :search(:desk) => (
      "The warden never let me dust his desk.",
      "The warden keeps what matters most close to where he works.",
    )
    :pick_up(item) => (
      "I wouldn't leave the {item.title} behind, if I were you.",
      "There's something useful lying in a room that you haven't seen.",
    )
    :open(lock, _) => (
      "I keep thinking about the {lock.title}, and what you're carrying.",
      "People shut away what's worth having.",
    )
    :plant_bean => ("A bean is a poor supper, but it has ambitions.", "Small things grow.")
    :water(_) => ("That plant of yours sounds thirsty.", "Living things get thirsty.")
    :fill(vessel) =>
      ("An empty {vessel.name} is no use to a gardener, and I hear dripping.", "I hear dripping.")
    :oil_gate => (
      "That gate used to scream whenever they unlocked it.",
      "Everything rusts here, and you have the cure.",
    )
    :tie_rope => ("A rope is only as good as what it's tied to.", "Think about getting down.")
    :chop_roots => ("What the roots have shut needn't stay shut.", "What has grown can be cut.")
    :go(_) => ("Can you feel that draft? Nothing's in your way now.", "Nothing's in your way now.")
    :drink(_) | :empty(_) | :eat_bean | :chop_stalk =>
      ("You have more than you need.", "Less is more.")
  }
}

// Says what the goal involves, where that is, and what it's for.
pub fn clue(goal: Goal) -> Text {
  room = goal.room.name
  advice: Text = match goal.move {
    :search(place) =>
      "The {place.item.title} that you need is hidden in the {place.name}, in the {room}."
    :pick_up(item) => "You need the {item.title} from the {room}."
    :open(lock, tool) => "The {tool.title} will open the {lock.title}, in the {room}."
    :plant_bean => "The bean would grow in the soil of your cell."
    :water(vessel) => "Give the plant what's in your {vessel.name}, and it will break you a way up."
    :fill(vessel) => "There's water for your {vessel.name} in the cistern, east of the cells."
    :oil_gate => "The lock of the gate is too rusty to turn, and you have oil."
    :tie_rope => "The beam in the belfry would hold your rope, and you on the end of it."
    :chop_roots => "Your hatchet would clear the roots from the cell door."
    :go(direction) => "The way out is open, {direction.name} from the {room}."
    :drink(_) | :empty(_) | :eat_bean | :chop_stalk => "You'll have to {command_for(goal.move)}."
  }

  if purpose(goal) is some(reason) { "{advice} {reason}" } else { advice }
}

// Looks ahead in the plan for the use of whatever the goal gives the player.
fn purpose(goal: Goal) -> Text? {
  prize = try goal.move.prize()
  match try goal.later_moves.first_where(move => move.tool() == prize) {
    :open(lock, _) => "It's for the {lock.title}."
    :plant_bean | :water(_) | :fill(_) => "You have some gardening to do."
    :oil_gate => "It's for the gate."
    :tie_rope => "There's a rope inside, and you'll want it at the top of the tower."
    :chop_roots => "It's for the roots."
    else => none
  }
}

// `step` is the very next move, which may be a walk toward the goal.
pub fn instruction(step: Move, goal: Goal) -> Text {
  if step == goal.move { return "Do just this: {command_for(step)}." }
  "You're making for the {goal.room.name}, so {command_for(step)}."
}
