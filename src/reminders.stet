// What Maud says when the player names something that's in another room.
import ./dungeon { Room }
import ./narration { describe_confusion }
import ./parser { describes }
import ./speech { maud_says }
import ./things { Thing, all_things, other_room_with, place_of, things_in_view }
import ./world { World }

// The name fits the thing, which the player has discovered and could now see in another room.
spec fn fits_elsewhere(phrase: [Text], thing: Thing, world: World, discovered: Set<Thing>) -> Bool {
  opaque

  discovered.has(thing)
    and not things_in_view(world).has(thing)
    and place_of(thing, world) is not none
    and describes(phrase, thing, world)
}

// The answer to a name that fits nothing in view, or none if it's to be denied.
pub spec fn is_right_reminder(
  answer: Text?,
  phrase: [Text],
  world: World,
  discovered: Set<Thing>,
) -> Bool {
  opaque

  elsewhere = all_things.filter(thing => fits_elsewhere(phrase, thing, world, discovered))
  match elsewhere {
    [] => answer is none
    [thing] => place_of(thing, world) is some(room) and answer == directions(thing, room)
    else => answer == describe_confusion(:ambiguous(elsewhere))
  }
}

// Returns none if she can't help. She only speaks of what the player has discovered, so that
// guessing at a name gives nothing away.
pub fn reminder(phrase: [Text], world: World, discovered: Set<Thing>) -> Text? {
  claim is_right_reminder(result, phrase, world, discovered)

  matches = all_things.filter(thing => may_mean(phrase, thing, world, discovered))
  match matches {
    [] => none
    [thing] => directions(thing, other_room_with(thing, world) else panic("each match has a room"))
    else => describe_confusion(:ambiguous(matches))
  }
}

fn may_mean(phrase: [Text], thing: Thing, world: World, discovered: Set<Thing>) -> Bool {
  claim result == fits_elsewhere(phrase, thing, world, discovered)

  discovered.has(thing)
    and other_room_with(thing, world) is not none
    and describes(phrase, thing, world)
}

fn directions(thing: Thing, room: Room) -> Text {
  maud_says("You'll find the {thing.title()} in the {room.name}, dear.")
}
