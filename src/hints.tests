import ./dungeon { Lock }
import ./giveaways { giveaways }
import ./reachable { every_move }
import ./walkthroughs { played, to_kitchen }

test "every move has a nudge for a player who has discovered nothing" {
  text = nudge(each(every_move()), Set())
  expect not text.is_empty() and is_safe_to_say(text, Set())
}

test "a nudge names an object once it's discovered" {
  expect not nudge(:search(:desk), Set()).contains("desk")
  expect nudge(:search(:desk), Set.of([Thing.hiding_place(:desk)])).contains("desk")
}

test "a thing's name is a spoiler even when everything else has been discovered" {
  secret = each(all_things)
  text = "Try the {secret.title().upper_ascii()}'s other end."
  expect not is_safe_to_say(text, Set.of(all_things.filter(thing => thing != secret)))
  expect is_safe_to_say(text, Set.of(all_things))
}

test "each word that gives a thing away is a name for it and for nothing else" {
  thing = each(all_things)
  for word in giveaways(thing).words() {
    expect (word, all_things.filter(other => other.answers_to(word))) == (word, [thing])
  }
}

test "a synonym is a spoiler too" { expect not is_safe_to_say("Find an axe.", Set()) }

test "a clue says where the goal is, and what this plan wants it for" {
  lock = each(Lock.cell_door, :black_door)
  goal =
    next_goal(played(to_kitchen), [:go(:east), :search(:coat), :go(:down), :open(lock, :iron_key)])
  expect clue(goal)
    == "The iron key that you need is hidden in the coat, in the gatehouse. "
      + "It's for the {lock.title}."
  expect instruction(:go(:east), goal) == "You're making for the gatehouse, so go east."
}
