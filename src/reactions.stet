// What Maud says unasked when the player departs from her plan, but can still get out.
import ./world { Move }

// The plans are hers from before and after the move.
pub fn reaction(move: Move, old_plan: [Move], new_plan: [Move]) -> Text? {
  if old_plan.first() == move { return none }

  is_setback = new_plan.size >= old_plan.size
  exclamation: Text = match move {
    :drink(_) | :empty(_) if new_plan.size > old_plan.size => "I had plans for that! Never mind."
    :water(_) if is_setback => "Oh! I wasn't ready for that."
    :chop_stalk => "I do hope you enjoyed that. As luck would have it, you've done climbing."
    _ if old_plan.has(move) => return none
    :open(:black_door, _) => return none  // She has already thanked the player.
    :open(lock, tool) => "The {tool.title}, on the {lock.title}! I hadn't planned on that."
    :water(vessel) => "The {vessel.name}? Well, it doesn't seem to be fussy."
    :fill(:bottle) => "Water, in the cook's bottle! She'd be horrified."
    :oil_gate => "Thirty years I asked them to do that."
    :chop_roots => "And I'd given that door up for lost!"
    else => return none
  }

  // Each way out leaves in a different direction, so a plan's last move says which it takes.
  change = if new_plan.last() == old_plan.last() {
    "I can work with it."
  } else {
    "Now I have a different way out in mind."
  }

  "{exclamation} {change}"
}
