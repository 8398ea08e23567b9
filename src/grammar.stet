// Splits a typed line into a verb and up to two noun phrases, without looking at the world.
import ./back { is_rewind, is_surely_noun, without_back_or_fillers }
import ./dungeon { Direction }
import ./vocabulary { Verb, direction_named, is_preposition, verb_named, without, without_fillers }
import ./words { has_word, words_of }

// All that the rules know of a line. A rule finds the things that are named in `object` and
// `complement`, and reads `words` only to see how they were put.
pub data Sentence {
  verb: Verb,
  // In "open the oak door with the nail", these are "oak door" and "nail".
  object: List<Text> = [],
  complement: List<Text> = [],
  // The command in order, with the prepositions and articles that those two leave out.
  words: List<Text> = [],
  // The directions whose first letter was typed by itself. A "d" in `words` may only be what's left
  // of "I'd", or of the left arrow key.
  initials: List<Direction> = [],
}

pub fn Sentence.nouns(self) -> List<Text> { @object + @complement }

pub fn Sentence.has_conjunction(self) -> Bool { @words.any(word => word is "and" | "then") }

pub fn Sentence.says_with(self) -> Bool { @words.any(word => word is "with" | "using") }

// Returns none if the line starts with neither a verb nor a direction. `is_answer` says that the
// player has just been asked for a yes or a no.
pub fn read_sentence(line: Str, is_answer: Bool = false) -> Sentence? {
  // No noun is made up.
  claim if result is some(sentence) {
    every word in sentence.object + sentence.complement { has_word(line, word) }
  }

  // LOOK has no complement unless it has an object.
  claim if result is some(sentence) and sentence.verb == :look and sentence.object.is_empty() {
    sentence.complement.is_empty()
  }

  words = plain_command(without("please", words_of(line)))
  (verb, rest) = try split_command(words, is_answer)
  (object, complement) = if verb is :pour | :empty {
    split_pouring(rest, words)
  } else {
    split_phrases(verb, rest)
  }

  Sentence { verb, object, complement, words, initials: initials_in(line) }
}

// Drops "try to" and "I want to", and turns "use the nail to open it" into "open it using the
// nail".
fn plain_command(words: [Text]) -> List<Text> {
  claim every word in result { is_preposition(word) or words.has(word) }

  var rest = words, tools = List<Text>()
  loop {
    invariant every word in rest { words.has(word) }
    invariant every word in tools { is_preposition(word) or words.has(word) }

    match rest {
      ["try", "to", _, ..] => rest = rest[2..]
      ["i", "want", "to", _, ..] => rest = rest[3..]
      ["use", ..] if split_purpose(rest[1..]) is some((tool, command)) => {
        tools.push("using")
        tools.extend(tool)
        rest = command
      }
      else => return rest + tools
    }
  }
}

// Splits "the nail to open it" into a thing and a command. This needs the fillers left in, since
// "the rope to the open window" has no command. Nor has "the key to Maud's door".
fn split_purpose(words: [Text]) -> ([Text], [Text])? {
  claim if result is some((tool, command)) {
    every word in tool + command { words.has(word) }
  }

  for at, word in words {
    if word == "on" { return none }
    (tool, command) = (words[..at], words[at + 1..])
    if word == "to" and command.first() != "maud" and split_verb(command) is not none {
      // With no noun, "pick the lock with" would leave the game free to spend the nail.
      if not tool.any(is_surely_noun) { return none }
      return (tool, command)
    }
  }

  none
}

// Returns the verb, and the words that are left for the noun phrases.
fn split_command(words: [Text], is_answer: Bool) -> (Verb, List<Text>)? {
  claim if result is some((_, rest)) {
    every word in rest { words.has(word) }
  }

  // A whole command is looked for before any rewrite, which would take the BACK out of GO BACK.
  command = without_fillers(words)
  if whole_command(command, is_answer) is some(verb) { return (verb, []) }

  // "I" is short for the inventory only by itself.
  if command is ["i", _, ..] { return none }

  // Each rewrite looks at a word's neighbors, so it follows those that clear the way: BACK is the
  // tool only next to WITH, and OPEN is rejoined only next to WITH and with the verb in front.
  tidied = with_open_rejoined(without_back_or_fillers(without_possessives(words)))
  (verb, rest) = try split_verb(tidied)
  (verb, copy rest)
}

// The commands that aren't a verb followed by noun phrases.
fn whole_command(command: [Text], is_answer: Bool) -> Verb? {
  if is_answer and command is ["n", ..] { return :no }
  if is_rewind(without_possessives(command)) { return :rewind }
  text = command.join(" ")
  Verb.all.first_where(verb => verb.whole_commands.has(text))
}

// An "s" is what's left of a possessive, as in "Maud's door". As the last word, it's south.
fn without_possessives(words: [Text]) -> List<Text> {
  claim every word in result { words.has(word) }

  last = words.last() else return []
  without("s", words[..words.size - 1]) + [last]
}

// Turns "pry the chest open with the poker" into "pry open the chest with the poker".
fn with_open_rejoined(words: [Text]) -> List<Text> {
  claim every word in result { words.has(word) }

  [verb, ..] = words else return words
  at = words.find("open") else return words
  is_split = words.get(at + 1) is some("with" | "using") and verb_named("{verb} open") is not none
  if is_split { [verb, words[at]] + words[1..at] + words[at + 1..] } else { words }
}

// A verb of two words may be split around its object, as in "pick the cup up".
fn split_verb(words: [Text]) -> (Verb, [Text])? {
  claim if result is some((_, rest)) {
    every word in rest { words.has(word) }
  }

  first = try words.first()
  if direction_named(first) is not none or first == "out" { return (:go, words) }
  if words.size >= 2 {
    last = words.size - 1
    if verb_named("{first} {words[1]}") is some(verb) { return (verb, words[2..]) }
    if verb_named("{first} {words[last]}") is some(verb) { return (verb, words[1..last]) }
  }

  (try verb_named(first), words[1..])
}

// Returns the object and the complement, without the prepositions between them.
fn split_phrases(verb: Verb, rest: [Text]) -> (List<Text>, List<Text>) {
  claim every word in result.0 + result.1 { rest.has(word) and not is_preposition(word) }
  claim if verb == :look and result.0.is_empty() { result.1.is_empty() }

  var object = List<Text>(), complement = List<Text>(), is_in_complement = false
  for word in rest {
    invariant if verb == :look and object.is_empty() {
      complement.is_empty() and not is_in_complement
    }

    if is_preposition(word) {
      is_in_complement = leads_to_complement(word, verb, object, complement)
    } else if is_in_complement {
      complement.push(word)
    } else {
      object.push(word)
    }
  }

  (object, complement)
}

// Whether the words after the preposition are the complement, given the phrases up to there.
fn leads_to_complement(preposition: Str, verb: Verb, object: [Text], complement: [Text]) -> Bool {
  names_source = preposition is "from" | "with" | "using"
  match verb {
    :pour | :empty => not names_source
    :water if names_source => true
    _ if not complement.is_empty() => true
    // "The water from the cup" and "the lock on the door" are each one thing.
    :use if preposition == "from" => false
    _ if object.last() == "lock" and preposition is "on" | "to" | "in" => false
    // A preposition right after the verb belongs to the verb, as in "look at".
    else => not object.is_empty()
  }
}

// For POUR and EMPTY, what's poured is the object and where it goes is the complement, in either
// order. A liquid that stands alone after the verb's own preposition is what's poured.
fn split_pouring(rest: [Text], words: [Text]) -> (List<Text>, List<Text>) {
  claim every word in result.0 + result.1 { rest.has(word) and not is_preposition(word) }

  (poured, target) = split_phrases(:pour, rest)
  if poured.is_empty()
      and is_pour_on(words, target)
      and (target.any(word => word is "water" | "oil") or names_wine(words)) {
    return (target, [])
  }

  (poured, target)
}

// In "pour on the water", the preposition belongs to the verb. In "pour some on the wine" and "pour
// in the wine bottle", it says where to pour.
fn is_pour_on(words: [Text], target: [Text]) -> Bool {
  at = words.find_where(is_preposition) else return false
  not words[..at].has("some")
    and (words[at] is "on" | "over" or words[at] == "in" and not target.has("bottle"))
}

// Whether the words say "wine" other than in the name "wine bottle".
pub fn names_wine(words: [Text]) -> Bool {
  for at, word in words {
    if word == "wine" and words.get(at + 1) != "bottle" { return true }
  }

  false
}

const punctuation = ascii_set(".,;:!?\"'()")

fn initials_in(line: Str) -> List<Direction> {
  line.words().filter_map(word => {
    letter = word.trim_chars(punctuation)
    if letter.size == 1 { direction_named(letter.lower_ascii()) } else { none }
  })
}
