// What holds of every line that the game answers, stated apart from the code. `Game.respond` claims
// each rule. `before` and `after` are the escape on either side of the line.
import ./escape { Escape, Mistake, is_stranded, leaves_her }
import ./hints { keeps_secrets, nudge, topic_of }
import ./maud { Offer }
import ./parser { Confusion, command_for, parse }
import ./planner { has_no_way, is_trapped }
import ./reminders { reminder }
import ./speech { Loss, maud_says, prompt_for }
import ./things { Thing, things_in_view }
import ./world { Move }

// What a line asks for. `other` covers a look, a line that isn't understood, a step outside that
// the promise rules out, and all the rest.
pub spec type Intent = move(Move) | rewind | hint | promise | withdrawal | quit | other

pub spec fn intent_of(line: Str, escape: Escape, offer: Offer?) -> Intent {
  command = parse(line, escape.world, offer is not none) catch _ { return :other }
  match command {
    :act(move) if escape.aim() == :with_maud and leaves_her(escape.world.after(move)) => :other
    :act(move) => :move(move)
    :free_maud if is_trapped(escape.world) => :hint
    :free_maud if not escape.world.is_open(:black_door) => :promise
    :leave_maud => :withdrawal
    :rewind => :rewind
    :hint => :hint
    :quit => :quit
    :yes => if is_trapped(escape.world) or offer == :rewind { :rewind } else { :hint }
    else => :other
  }
}

// Why the line isn't understood, if it isn't.
pub spec fn confusion_of(line: Str, escape: Escape, offer: Offer?) -> Confusion? {
  _ = parse(line, escape.world, offer is not none) catch confusion { return confusion }
  none
}

// ---- Getting out ----

// Only a move that's allowed or a rewind changes the dungeon, and only those or a change in the
// promise change her plan.
pub spec fn changes_only_if_asked(intent: Intent, before: Escape, after: Escape) -> Bool {
  match intent {
    :move(move) if before.world.allows(move) => after.world == before.world.after(move)
    :rewind if is_trapped(before.world) =>
      before.any_way is :lost(ruin) and after.world == ruin.before and not is_trapped(after.world)
    :rewind if can_undo_stranding(before) => before.with_maud is :lost(stranding)
      and after.world == stranding.before
      and not has_no_way(after.world, :with_maud)
    :promise | :withdrawal => after.world == before.world
      and after.any_way == before.any_way
      and (after.has_promised != before.has_promised or after == before)
    else => after == before
  }
}

// The game ends only if the player gets out or asks to stop.
pub spec fn ends_only_if_asked(intent: Intent, after: Escape, is_over: Bool) -> Bool {
  is_over == (after.world.room == :outside or intent is :quit)
}

// Making the next move of her plan leaves the rest of it.
pub spec fn keeps_to_plan(intent: Intent, before: Escape, after: Escape) -> Bool {
  if before.plan() is some(plan) and intent is :move(move) and plan.first() == move {
    after.plan() is some(rest) and rest == plan[1..] and after.aim() == before.aim()
  }
}

// ---- Being trapped ----

// She blames the move that trapped the player, and goes on blaming it until a rewind.
pub spec fn blames_ruin(intent: Intent, before: Escape, after: Escape) -> Bool {
  if is_trapped(before.world) {
    intent is :rewind or after.any_way == before.any_way
  } else if is_trapped(after.world) {
    after.any_way is :lost(ruin) and intent == :move(ruin.move) and ruin.before == before.world
  } else {
    true
  }
}

// She says so at once, and again at each request for a hint.
pub spec fn announces_ruin(intent: Intent, before: Escape, after: Escape, reply: [Text]) -> Bool {
  if is_trapped(after.world) and (not is_trapped(before.world) or intent is :hint) {
    after.any_way is :lost(ruin) and offers_rewind(reply, :ruin, ruin)
  }
}

// The reply ends by naming the mistake, and saying how to take it back.
pub spec fn offers_rewind(reply: [Text], loss: Loss, mistake: Mistake) -> Bool {
  opaque

  reply is [.., verdict, prompt]
    and verdict.contains(command_for(mistake.move))
    and prompt == loss.prompt
}

// ---- The promise ----

// Nothing else makes or ends a promise, not even a rewind.
pub spec fn promises_only_if_asked(intent: Intent, before: Escape, after: Escape) -> Bool {
  after.has_promised == match intent {
    :promise => true
    :withdrawal => false
    else => before.has_promised
  }
}

// A player who could keep the promise never ends up outside without her.
pub spec fn holds_to_promise(before: Escape, after: Escape) -> Bool {
  if before.has_promised and not has_no_way(before.world, :with_maud) {
    not leaves_her(after.world)
  }
}

// She remembers the move that stranded her, promise or not, until that move is taken back.
pub spec fn blames_stranding(intent: Intent, before: Escape, after: Escape) -> Bool {
  (if is_stranded(after.world) { after.with_maud is :lost(_) })
    and (if before.with_maud is :hopeful(_) and after.with_maud is :lost(stranding) {
      intent == :move(stranding.move)
        and stranding.before == before.world
        and is_stranded(after.world)
    })
    and (if before.with_maud is :lost(_)
        and not (intent is :rewind and can_undo_stranding(before)) {
          after.with_maud == before.with_maud
        })
}

// A player who has promised gets her notice at once, and again at each FREE MAUD. YES accepts it.
pub spec fn announces_stranding(
  intent: Intent,
  before: Escape,
  after: Escape,
  reply: [Text],
  offer: Offer?,
) -> Bool {
  if after.has_promised
      and is_stranded(after.world)
      and (not has_no_way(before.world, :with_maud) or intent is :promise) {
    after.with_maud is :lost(stranding)
      and offers_rewind(reply, :stranding, stranding)
      and offer == :rewind
  }
}

spec fn can_undo_stranding(escape: Escape) -> Bool {
  escape.has_promised and is_stranded(escape.world)
}

// ---- Hints ----

// Her count of hints goes up when she's asked. It starts again after a rewind, when the next step
// is done or changes, and when a promise is made or withdrawn, and at no other time.
pub spec fn counts_hints(
  intent: Intent,
  before: Escape,
  after: Escape,
  hints_before: Int,
  hints_after: Int,
) -> Bool {
  hints_after == match intent {
    :hint if not is_trapped(before.world) => min(hints_before + 1, 3)
    :rewind if is_trapped(before.world) or can_undo_stranding(before) => 0
    :move(move) if before.world.allows(move) and ends_topic(move, before, after) => 0
    :promise if not before.has_promised => 0
    :withdrawal if before.has_promised => 0
    else => hints_before
  }
}

pub spec fn next_topic(escape: Escape) -> Move? {
  if escape.plan() is some(plan) { topic_of(plan) } else { none }
}

pub spec fn ends_topic(move: Move, before: Escape, after: Escape) -> Bool {
  next_topic(after) != next_topic(before) or move == next_topic(before) and move is not :go(_)
}

// Her first hint has her nudge in it, and names only what the player has discovered.
pub spec fn nudges_first(
  intent: Intent,
  before: Escape,
  hints_before: Int,
  discovered: Set<Thing>,
  reply: [Text],
) -> Bool {
  if intent is :hint and next_topic(before) is some(topic) and hints_before == 0 {
    reply is [paragraph] and is_first_hint(paragraph, topic, discovered)
  }
}

// The paragraph is a quotation of Maud, and this is about the words that are quoted.
pub spec fn is_first_hint(paragraph: Str, topic: Move, discovered: Set<Thing>) -> Bool {
  any words: Text {
    paragraph == maud_says(words)
      and words.contains(nudge(topic, discovered))
      and keeps_secrets(words, discovered)
  }
}

// From the third time of asking, the command that's printed is the next move of her plan.
pub spec fn instructs_third(
  intent: Intent,
  before: Escape,
  hints_before: Int,
  reply: [Text],
) -> Bool {
  if intent is :hint and before.plan() is some(plan) {
    if hints_before >= 2 {
      reply is [_, prompt] and prompt == prompt_for(plan[0])
    } else {
      reply.size == 1
    }
  }
}

// ---- Discoveries and reminders ----

// Things are discovered only by being in view, and are never forgotten.
pub spec fn discovers_only_by_sight(
  intent: Intent,
  before: Escape,
  after: Escape,
  known_before: Set<Thing>,
  known_after: Set<Thing>,
) -> Bool {
  has_moved = intent is :move(move) and before.world.allows(move)
  every thing: Thing {
    known_after.has(thing)
      == (known_before.has(thing) or has_moved and things_in_view(after.world).has(thing))
  }
}

// A name that isn't in view gets her reminder if she has one, and is denied otherwise.
pub spec fn reminds_or_denies(
  confusion: Confusion,
  escape: Escape,
  discovered: Set<Thing>,
  reply: [Text],
) -> Bool {
  denial = "You see no such thing here."
  reply is [answer] and match confusion {
    :not_in_view(phrase) => answer == (reminder(phrase, escape.world, discovered) else denial)
    :unnamed_tool => answer == denial
    else => true
  }
}
