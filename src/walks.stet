// Whether a walk asks for a way out. That step ends the game, so a mention isn't enough.
import ./dungeon { Direction, Room }
import ./grammar { Sentence, direction_named, fillers, without }
import ./things { Scenery, Thing }

const qualifiers = "back this that coil long good hemp tied open west belfry"

// Whether the player climbs the rope or the window, or goes down, through, out of, by or using it.
pub fn goes_by_rope(sentence: Sentence) -> Bool {
  words = without("{fillers} {qualifiers}", before_aside(sentence.words))
  for at in 1..words.size {
    is_way = words[at - 1] is "climb" | "down" | "through" | "out" | "by" | "using"
      or words[at - 1] == "up" and sentence.verb == :climb
    if is_way and words[at] is "rope" | "window" { return true }
  }

  false
}

// Whether the walk names the way out, which lies in `direction` from the room, and no other way.
pub fn names_way_out(sentence: Sentence, room: Room, direction: Direction) -> Bool {
  claim if result and room == :belfry {
    not sentence.nouns().has("beanstalk") and not sentence.nouns().has("chapel")
  }

  nouns = sentence.nouns()
  if nouns.any(word => is_elsewhere_inside(word, room)) { return false }
  if room == :belfry and goes_by_rope(sentence) { return true }
  if nouns.filter_map(word => direction_named(word)).any(other => other != direction) {
    return false
  }

  words = before_aside(sentence.words)
  is_leaving_it = words.first() == "leave" and not words.any(word => word is "through" | "using")
  for at, word in words {
    if word == "from" { return false }

    // "Out of the room" and "the west window" don't say to go outside.
    next = words.get(at + 1)
    if word == "outside" or word == "out" and next is not some("of" | "to") { return true }
    if word == direction.name and next != "window" { return true }
    if word == "gate" or Thing.lock(:trapdoor).answers_to(word) { return not is_leaving_it }
  }

  words.has(direction.name.first_bytes(1)) and sentence.initials.has(direction)
}

fn is_elsewhere_inside(word: Str, room: Room) -> Bool {
  claim if word == "beanstalk" or word == "chapel" and room != :chapel { result }

  [Scenery.beanstalk, :stairs, :arch].any(way => Thing.scenery(way).answers_to(word))
    or Room.from_name(word) is some(other) and other != room and other != :outside
}

// Leaves out what isn't being asked for, as in "go down but not by the rope", "go look out of the
// window" and "go back to the moment I went down". The "t" is what's left of "don't".
fn before_aside(words: [Text]) -> [Text] {
  for at, word in words {
    if word is "not" | "t" | "but" | "instead" | "rather" | "look" | "i" { return words[..at] }
    if word == "without" and words.get(at + 1) is not some("maud" | "her") { return words[..at] }
  }

  words
}
