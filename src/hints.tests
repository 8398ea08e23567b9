import random
import ./dungeon { Lock }
import ./escape { Escape }
import ./game { Playtest }
import ./giveaways { given_away, giveaways }
import ./grammar { read_sentence }
import ./planner { plan_escape }
import ./reachable { every_move }
import ./speech { prompt_for }
import ./walkthroughs { played, to_kitchen }

// ---- The words of a hint ----

test "every move has a nudge for a player who has discovered nothing" {
  text = nudge(each(every_move()), Set())
  expect not text.is_empty() and is_safe_to_say(text, Set())
}

test "a nudge names an object once it's discovered" {
  expect not nudge(:search(:desk), Set()).contains("desk")
  expect nudge(:search(:desk), Set.of([Thing.hiding_place(:desk)])).contains("desk")
}

test "a thing's name is a spoiler even when everything else has been discovered" {
  secret = each(all_things)
  text = "Try the {secret.title().upper_ascii()}'s other end."
  expect not is_safe_to_say(text, Set.of(all_things.filter(thing => thing != secret)))
  expect is_safe_to_say(text, Set.of(all_things))
}

test "each word that gives a thing away is a name for it and for nothing else" {
  thing = each(all_things)
  for word in giveaways(thing).words() {
    expect (word, all_things.filter(other => other.answers_to(word))) == (word, [thing])
  }
}

test "a synonym is a spoiler too" { expect not is_safe_to_say("Find an axe.", Set()) }

test "a clue says where the goal is, and what this plan wants it for" {
  lock = each(Lock.cell_door, :black_door)
  goal =
    next_goal(played(to_kitchen), [:go(:east), :search(:coat), :go(:down), :open(lock, :iron_key)])
  expect clue(goal)
    == "The iron key that you need is hidden in the coat, in the gatehouse. "
      + "It's for the {lock.title}."
  expect instruction(:go(:east), goal) == "You're making for the gatehouse, so go east."
}

// ---- From a nudge to an instruction ----

test "hints sharpen from a nudge to an instruction, and start again for the next step" {
  var game = Playtest()
  game.say("take cup")
  expect game.say("hint").contains("whisper to something in the straw")
  expect game.say("hint").contains("The bean that you need is hidden in the straw")
  expect game.say("hint").ends_with("(Type: SEARCH THE STRAW)")
  expect game.say("hint").ends_with("(Type: SEARCH THE STRAW)")
  expect game.say("search straw, hint").contains("it has ambitions")
}

test "a hint that she offered counts as the first, and a remark can lead into a clue" {
  var game = Playtest()
  expect game.say("east, east")
    .ends_with("You've tried that before, dear. Would you like a HINT?\"")
  expect game.say("yes")
    == "Maud says, \"I heard you rattling the cell door. My plan doesn't need it. I wouldn't leave "
      + "the tin cup behind, if I were you.\""
  expect game.say("hint")
    == "Maud says, \"You need the tin cup from the cell. You have some gardening to do.\""
  expect game.say("hint")
    == "Maud says, \"Do just this: take the tin cup.\" (Type: TAKE THE TIN CUP)"
  expect game.say("take the cup, hint, search bench, open the door with the cup, hint")
    == "Maud says, \"I heard you try to open the cell door with the tin cup. That's the wrong tool. "
      + "My plan doesn't need it. The bean that you need is hidden in the straw, in the cell. You "
      + "have some gardening to do.\""
  expect game.say("pick the lock").ends_with("Now I have a different way out in mind.\"")
}

test "hints go back to a nudge after a rewind, even if the next step is the same" {
  var game = Playtest()
  game.say("take cup, search straw")
  expect game.say("hint, hint, hint").ends_with("(Type: PLANT THE BEAN)")
  expect game.say("eat bean, {each("yes", "rewind")}, hint").contains("it has ambitions")
}

test "hints go back to a nudge when the next step changes and then changes back" {
  var game = Playtest()
  game.say("search bench, pick lock, search straw, plant bean, take cup")
  expect game.say("hint, hint, hint").ends_with("(Type: WATER THE PLANT WITH THE CUP)")
  expect game.say("drink water, e, e, fill cup, w, w, hint").contains("sounds thirsty")
}

test "she stays plain while the player walks to the goal" {
  var game = Playtest()
  game.say("search straw, plant bean, take cup, drink water, search bench, pick lock")
  game.say("e, take oil, w")
  expect game.say("h, h, h").contains("You're making for the cistern, so go east.")
  expect game.say("e, e, h").ends_with("(Type: FILL THE CUP)")
}

// This asks her in the game itself, and not in a copy, so she remembers. It keeps its own count of
// her hints, and what she has said in them doesn't count as discovered.
test "in any game, hints sharpen in turn and a rewind undoes the move that she blamed" (
  seed: u64,
  turns: u8,
) {
  set_time_limit(300s)
  var game = Playtest(), rng = random.new(seed)
  var shown = Set.of(given_away(game.opening().join(" ")))
  var asked = 0, before_ruin: World? = none
  for _ in 0..turns {
    if game.is_over() { return }
    before = game.escape()
    if rng.below(2) == 0 {
      hint = game.say("hint")
      expect hint.contains("there's no way out") == (before_ruin is not none)
      :hopeful(plan) = before.any_way else continue
      asked += 1
      expect hint.contains(clue(next_goal(before.world, plan))) == (asked == 2)
      expect hint.ends_with("(Type: {command_for(plan[0]).upper_ascii()})") == (asked >= 3)
      if asked == 1 {
        expect (hint, given_away(hint).filter(thing => not shown.has(thing))) == (hint, [])
      }

      continue
    }

    answer = game.wander(edit rng)
    shown.extend(given_away(answer.cut_text("Maud says").0))
    if answer.contains("hums a tune backward") {
      expect game.escape().world == before_ruin.take()
      asked = 0
    } else if answer.contains("there's no way out") {
      expect before_ruin is none
      before_ruin = before.world
    } else if next_task(before) is some(task) {
      is_done = task is not :go(_)
        and before.world.allows(task)
        and game.escape().world == before.world.after(task)
      if is_done or next_task(game.escape()) != task { asked = 0 }
    }

    if game.escape().world != before.world {
      expect (plan_escape(game.escape().world) is none) == (before_ruin is not none)
    }
  }
}

fn next_task(escape: Escape) -> Move? {
  :hopeful(plan) = escape.any_way else return none
  plan.first_where(move => move is not :go(_)) else plan.last()
}

// ---- First hints ----

fn things_named(text: Str) -> List<Thing> {
  spaced = " {words_of(text).join(" ")} "
  all_things.filter(thing => spaced.contains(" {thing.title()} "))
}

// This goes by the printed text, and not by the game's own record of what's been discovered.
test "a first hint names only what the player has already read about" (seed: u64, turns: u8) {
  set_time_limit(120s)
  var game = Playtest(), rng = random.new(seed)
  var known = Set.of(things_named(game.opening().join(" ")))
  for _ in 0..turns {
    if game.is_over() { return }
    var asking = copy game
    expect things_named(asking.say("hint")).filter(thing => not known.has(thing)) == []
    known.extend(things_named(game.wander(edit rng)))
  }
}

// ---- Following her plainest hints ----

// The parser's tests try the second of these in every situation.
test "a command reads the same as it's printed and as the parser words it" {
  move = each(every_move())
  printed = prompt_for(move).trim_prefix("(Type: ").trim_suffix(")")
  expect read_sentence(printed) == read_sentence(command_for(move))
}

test "after any wandering, typing her plainest hints leads out" (seed: u64, turns: u8) {
  set_time_limit(120s)
  var game = Playtest(), rng = random.new(seed)
  for _ in 0..turns {
    if not game.is_over() { game.wander(edit rng) }
  }

  if game.escape().any_way is :lost(_) { game.say("rewind") }
  steps = if game.escape().any_way is :hopeful(plan) {
    plan.size
  } else {
    panic("a rewind restores hope")
  }

  for _ in 0..steps { game.obey() }
  expect game.escape().world.is_escaped()
}
