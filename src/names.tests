// What the names in a line are taken for.
import ./answers { denial, only_scenery }
import ./dungeon { Room }
import ./game { Playtest, typed }
import ./giveaways { names_for }
import ./parser { commands_naming, parse, reading }
import ./reachable { every_view }
import ./stages { staged }
import ./things { all_things, things_in_view }
import ./walkthroughs { played, to_kitchen }
import ./world { World }

// ---- Things in view ----

test "the guard's coat and the great gate are there, as the room says" {
  var game = Playtest()
  room = game.say(typed(to_kitchen) + ", e")
  expect room.contains("the great gate") and room.contains("guard's coat")
  expect game.say("search the guard's coat").contains("an iron key")
  expect game.say("open the great gate").contains("The gate won't budge")
}

test "an adjective is no name by itself, and has to suit its thing" {
  expect parse(each("search the rickety", "search the lumpy bench"), World {}) fails :not_in_view(_)
  expect parse("open the chest with the long", staged(:breakables, :gatehouse)) fails :not_in_view(
    _
  )
}

test "a word for two things is ambiguous" {
  passage = played([:search(:bench), :open(:cell_door, :nail), :go(:east)])
  expect parse("open door", passage) fails :ambiguous([:lock(:cell_door), :lock(:black_door)])
}

test "Maud is behind the wall, and the black door is hers" {
  passage = played([:search(:bench), :open(:cell_door, :nail), :go(:east)])
  expect parse(each("unlock Maud's door", "open her door"), passage) == :try_lock(:black_door)
  expect parse("look at Maud", passage) == :examine(:scenery(:wall))
}

test "IT isn't a name" {
  passage = played([:search(:bench), :open(:cell_door, :nail), :go(:east)])
  expect parse("take it", passage) fails :needs_name
}

// ---- Things that are still hidden ----

test "a hidden object gets the same answer as one that doesn't exist" {
  expect parse(
    each("take nail", "take unicorn", "open door with iron key"),
    World {},
  ) fails :not_in_view(_)
  expect parse("chop stalk", played(to_kitchen)) fails :needs_tool
}

test "in every view, a guess at an undiscovered object gets the same answer as a made-up name" {
  set_time_limit(300s)
  for world in every_view() {
    in_view = things_in_view(world)

    // The beanstalk answers to "bean", but it can't be there until the bean has been discovered.
    unseen = all_things.filter(thing => {
      not in_view.has(thing) and not (thing == :item(:bean) and in_view.has(:scenery(:beanstalk)))
    })

    for (verb, ending) in [("examine", ""), ("search", ""), ("take", ""), ("take", " and run")] {
      made_up = reading("{verb} the unicorn{ending}", world)
      for name in unseen.flat_map(thing => names_for(thing)) {
        line = "{verb} the {name}{ending}"
        expect (line, reading(line, world)) == (line, made_up)
      }
    }
  }
}

// ---- Decoration ----

test "decoration is only scenery in its own room, and isn't seen from any other" {
  var game = Playtest()
  expect game.say("examine the flagstone") == only_scenery
  expect game.say("examine the {each("ashes", "bean", "unicorn")}") == denial
  expect game == Playtest()
  expect game.say("take cup, search straw, plant bean, water bean, up").contains("in the ashes")
  expect game.say("examine the ashes") == only_scenery
  expect game.say("take the poker from the ashes") == "You take the poker."
  expect game.say("take ashes") == only_scenery
  expect game.say("examine the flagstone") == denial
}

// Each piece of decoration, with its room and the narrator's words for it.
const decorations: List<(Text, Room, Text)> = [
  ("flagstone", :cell, "one missing flagstone"),
  ("vault", :passage, "a low vault"),
  ("niche", :passage, "a niche"),
  ("chamber", :cistern, "the chamber"),
  ("cracks", :cistern, "the cracks of a wooden trapdoor"),
  ("ashes", :kitchen, "the ashes"),
  ("chimney", :kitchen, "the narrow chimney"),
  ("saints", :chapel, "the painted saints"),
  ("hole", :chapel, "the hole in their floor"),
  ("pardons", :study, "a pile of unread pardons"),
  ("stars", :belfry, "the stars"),
  ("meadow", :belfry, "the meadow"),
]

test "whatever would deny a made-up name calls decoration scenery, but only in its own room" {
  set_time_limit(120s)
  (name, home, in_full) = each(decorations)
  world = staged(:breakables, each(Room.all))
  for line in commands_naming(name, world) + commands_naming(in_full, world) {
    made_up = reading(line.replace(name, "unicorn"), world)
    is_scenery = made_up == denial and world.room == home
    expected: Text = if is_scenery { only_scenery } else { made_up }
    expect (line, reading(line, world)) == (line, expected)
  }
}

test "decoration doesn't answer to an adjective alone, or to one that doesn't suit it" {
  name = each("painted", "painted hole", "unread saints")
  expect reading("examine the {name}", World { room: :chapel }) == denial
}
