import random
import ./answers { denial, one_at_a_time, youll_find }
import ./game { Playtest, at_the_drain, typed }
import ./giveaways { names_for }
import ./parser { parse }
import ./reachable { every_view }
import ./walkthroughs { to_kitchen }
import ./words { words_of }

// ---- What she says ----

test "she says where a thing is by its usual name, whatever the player calls it" {
  var game = Playtest()
  game.say(typed(to_kitchen) + ", down")
  expect game.say("take the poker") == youll_find("the poker in the kitchen")
  expect game.say("search the tall cupboard") == youll_find("the cupboard in the kitchen")
  expect game.say("look at the fireplace") == youll_find("the hearth in the kitchen")
  expect game.say("up, examine the hay") == youll_find("the straw in the cell")
  expect game.say("take the poker, down, examine the poker").starts_with("Cheap, soft metal.")
}

test "she says where a tool or a target is, until it's used up" {
  var game = Playtest()
  game.say(typed(to_kitchen) + ", east")
  expect game.say("open the chest with the poker") == youll_find("the poker in the kitchen")
  game.say("west, take poker")
  expect game.say("pry open the chest") == youll_find("the chest in the gatehouse")
  expect game.say("go to the gate") == youll_find("the gate in the gatehouse")
  expect game.say("east, open the chest with the poker").starts_with("You pry the chest open.")
  expect game.say("west, take the poker") == denial
  expect game.say("i") == "You're carrying: - the tin cup, empty - the rope"
}

test "she gives one room for a thing that spans several, even one that the player hasn't visited" {
  var game = Playtest()
  game.say(typed(to_kitchen) + ", search cupboard, east")
  expect game.say("water the plant with the bottle") == youll_find("the beanstalk in the cell")
  expect game.say("examine the roots") == youll_find("the roots in the cell")
  expect game.say("open the cell door") == youll_find("the cell door in the cell")
  expect game.say("west, down, examine the arch") == youll_find("the arch in the kitchen")
  expect game.say("examine the stairs") == youll_find("the stairs in the passage")
  expect game.say("i") == "You're carrying: - the tin cup, empty - the bottle, full of wine"
}

test "a name for several things elsewhere gets the usual question, and chopped roots are gone" {
  var game = at_the_drain()
  expect game.say("examine the oak door") == youll_find("the oak door in the chapel")
  expect game.say("search the drawers") == youll_find("the desk in the study")
  expect game.say("west, west, examine the roots") == denial
  expect game.say("up, examine the door")
    == "Do you mean the cell door or the black door or the oak door or the trapdoor? "
      + "Type the whole command again with that name."
  expect game.say("examine {each("the black", "Maud's")} door")
    == youll_find("the black door in the passage")
  expect game.say("examine the roots") == denial
}

test "a reminder isn't a hint or a failed attempt, and only a name in another room gets one" {
  var game = Playtest()
  game.say(typed(to_kitchen) + ", down")
  expect game.say("examine the chimney") == denial and game.say("take the unicorn") == denial
  expect game.say("take the poker and the cupboard") == one_at_a_time
  expect game.say("examine the plant").starts_with("It has broken through 1 floor.")
  expect game.say("pick the poker up") == youll_find("the poker in the kitchen")
  expect game.say("hint")
    == "Maud says, \"How that bench creaks! I wonder what's holding it together.\""
  expect game.say("x poker, x poker") == youll_find("the poker in the kitchen")
  expect game.say("hint")
    == "Maud says, \"The nail that you need is hidden in the bench, in the cell. It's for the chest.\""
}

test "she reminds a player who's trapped or has promised, and goes by the dungeon after a rewind" {
  var game = Playtest()
  game.say("{each("look", "free Maud")}, take cup, search bench, pick the lock, east, west")
  expect game.say("search straw, eat bean").contains("there's no way out")
  expect game.say("take the flask") == youll_find("the oil flask in the passage")
  expect game.say("east, take the flask, west, examine the flask").starts_with("There's enough")
  expect game.say("rewind, examine the flask") == youll_find("the oil flask in the passage")
  expect game.say("i") == "You're carrying: - the bean - the tin cup, full of water"
}

// What the name would be taken for if the player stood in each room in turn. The first four
// are in the order that she prefers for a thing that spans several.
fn first_sighting(name: Str, world: World) -> (Thing, Room)? {
  rooms = [Room.cell, :kitchen, :chapel, :passage, :cistern, :gatehouse, :study, :belfry]
  for room in rooms {
    command = parse("take the {name}", World { ..world, room }) catch confusion {
      if confusion is :immovable(thing) { return (thing, room) }
      continue
    }

    if command is :act(:pick_up(item)) { return (:item(item), room) }
  }

  none
}

test "in any game, a discovered thing is traced to where its name works, at no cost" (
  seed: u64,
  turns: u8,
) {
  set_time_limit(120s)
  verbs = ["examine", "search", "take", "open", "use", "water", "chop", "drink from", "go through"]
  var game = Playtest(), rng = random.new(seed)
  if rng.below(2) == 0 { game.say("free Maud") }
  for _ in 0..turns {
    game.wander(edit rng)
    if game.is_over() { return }
    if rng.below(4) == 0 { game.say("hint") }

    names = names_for(all_things[rng.below(all_things.size)])
    name = names[rng.below(names.size)]
    line = "{verbs[rng.below(verbs.size)]} the {name}"
    is_denied = {
      _ = parse(line, game.escape().world)
      false
    } catch confusion {
      confusion is :not_in_view(_)
    }

    if not is_denied { continue }

    expected: Text = match first_sighting(name, game.escape().world) {
      some((thing, room)) if game.discovered().has(thing) =>
        youll_find("the {thing.title()} in the {room.name}")
      else => denial
    }

    game.expect_refusal(line, expected)
    game.say(line)
  }
}

// ---- What she keeps to herself ----

test "an item that a rewind has hidden again is denied, but its hiding place isn't" {
  var game = Playtest()
  game.say("search bench, pick lock, search straw, eat bean, e, u, search coat, rewind")
  expect game.say("take the iron key") == denial
  expect game.say("search the coat") == youll_find("the coat in the gatehouse")
}

test "she doesn't speak of what's undiscovered, whatever the verb, or offer it as a choice" {
  var game = Playtest()
  expect game.say(each("take poker", "x oak door", "open chest", "use hatchet on door")) == denial
  expect game.say(typed(to_kitchen) + ", examine the door")
    == youll_find("the cell door in the cell")
}

// names.tests shows that a guess is denied. This shows that she doesn't then give it away.
test "in every view, she has nothing to say of the one object that's still undiscovered" {
  set_time_limit(300s)
  for world in every_view() {
    for thing in all_things.filter(thing => not things_in_view(world).has(thing)) {
      // The beanstalk can't be discovered before the bean.
      discovered = Set.of(
        all_things.filter(
          other => other != thing and (thing, other) != (:item(:bean), :scenery(:beanstalk))
        )
      )
      for name in names_for(thing) {
        expect (name, reminder(words_of(name), world, discovered)) == (name, none)
      }
    }
  }
}
