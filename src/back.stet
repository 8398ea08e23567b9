// What the word BACK means. It can ask for a rewind, be part of a walk, name the player's own back,
// or add nothing.
import ./dungeon { Direction, Room }
import ./things { all_things }
import ./vocabulary { direction_named, is_filler, is_preposition, without }

// An amount can lead up to a time or a distance, as in "just one move" and "just one floor".
const amounts = "just now then step point last previous few couple several "
  + "one two three four five six seven eight nine ten"

const times = "before when after earlier time moment moments move moves turn turns minute minutes"
const distances = "floor floors room rooms level levels storey flight little bit"

// "Go back" is how Maud words a rewind, and means that by itself or with only a time.
pub fn is_rewind(words: [Text]) -> Bool {
  words is ["go", "back", ..] and is_time(words[2..]) and not names_place(words[2..])
}

// A word that isn't known to be a time may be a place. With no noun, "go back in" is a walk.
fn is_time(words: [Text]) -> Bool {
  match without(amounts, words).first_where(word => not is_preposition(word)) {
    some(noun) => times.words().has(noun)
    none => not words.any(is_preposition) or words is ["to", .., "now" | "then"]
  }
}

// What follows BEFORE or WHEN describes the time. So does a thing in "the moment I'd eaten the
// bean".
fn names_place(words: [Text]) -> Bool {
  var is_in_clause = false
  for word in words {
    if word is "before" | "when" { return false }
    if word == "i" { is_in_clause = true }
    if Direction.from_name(word) is not none or Room.from_name(word) is not none { return true }
    if not is_in_clause and may_be_place(word) { return true }
  }

  false
}

fn may_be_place(word: Str) -> Bool {
  direction_named(word) is not none
    or word is "out" | "upstairs" | "downstairs"
    or distances.words().has(word)
    or all_things.any(thing => thing.answers_to(word))
}

// In a walk with BACK among its `words`, how far adds nothing. "Go back one floor" has no noun
// left.
pub fn without_how_far(nouns: [Text], words: [Text]) -> List<Text> {
  if words.has("back") { without("{amounts} {times} {distances}", nouns) } else { nouns }
}

// Drops BACK where it adds nothing, as in "go back west" and "with the back of the hatchet", and
// the fillers that tell those from "with my back", where it's the tool.
pub fn without_back_or_fillers(words: [Text]) -> List<Text> {
  claim every word in result { words.has(word) }

  var kept = List<Text>()
  for at, word in words {
    is_tool = kept.last() is some("with" | "using") and words.get(at + 1) != "of"
    if not is_filler(word) and (word != "back" or is_tool) { kept.push(word) }
  }

  kept
}

// Whether the word is sure to be kept as a noun. BACK isn't, and nor is the S of a possessive.
pub fn is_surely_noun(word: Str) -> Bool {
  word is not "back" | "s" and not is_filler(word) and not is_preposition(word)
}
