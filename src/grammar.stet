// Splits a typed line into a verb and up to two noun phrases, without looking at the world.
import ./back { is_rewind, is_surely_noun, without_back_or_fillers }
import ./dungeon { Direction }
import ./vocabulary { Verb, direction_named, is_preposition, verb_named, without, without_fillers }
import ./words { has_word, words_of }

// All that the rules know of a line. A rule finds the things that are named in `object` and
// `complement`, and reads `words` only to see how they were put.
pub data Sentence {
  verb: Verb,
  // In "open the oak door with the nail", these are "oak door" and "nail".
  object: List<Text> = [],
  complement: List<Text> = [],
  // The command in order, with the prepositions and articles that those two leave out.
  words: List<Text> = [],
  // The directions whose first letter was typed by itself. A "d" in `words` may only be what's left
  // of "I'd", or of the left arrow key.
  initials: List<Direction> = [],
}

pub fn Sentence.nouns(self) -> List<Text> { @object + @complement }

pub fn Sentence.has_conjunction(self) -> Bool { @words.any(word => word is "and" | "then") }

pub fn Sentence.says_with(self) -> Bool { @words.any(word => word is "with" | "using") }

// Whether it says "wine" other than in the name "wine bottle".
pub fn Sentence.names_wine(self) -> Bool {
  for at, word in @words {
    if word == "wine" and @words.get(at + 1) != "bottle" { return true }
  }

  false
}

// Returns none if the line starts with neither a verb nor a direction. `is_answer` says that the
// player has just been asked for a yes or a no.
pub fn read_sentence(line: Str, is_answer: Bool = false) -> Sentence? {
  // No noun is made up.
  claim if result is some(sentence) {
    every word in sentence.object + sentence.complement { has_word(line, word) }
  }

  // LOOK has no complement unless it has an object.
  claim if result is some(sentence) and sentence.verb == :look and sentence.object.is_empty() {
    sentence.complement.is_empty()
  }

  words = plain_command(without("please", words_of(line)))
  command = without_fillers(words)

  // "I" is short for the inventory only by itself.
  if command is ["i", "need" | "want", "hint"] | ["i", "am" | "m", "stuck"] {
    return Sentence { verb: :hint, words }
  }

  if command is ["i", _, ..] { return none }
  whole = command.join(" ")
  if Verb.all.first_where(verb => verb.whole_commands.has(whole)) is some(verb) {
    return Sentence { verb, words }
  }

  if is_answer and command is ["n", ..] { return Sentence { verb: :no, words } }
  if is_rewind(without_possessives(command)) { return Sentence { verb: :rewind, words } }

  tidied = with_open_rejoined(without_back_or_fillers(without_possessives(words)))
  (verb, rest) = try split_verb(tidied)

  var sentence = Sentence { verb, words, initials: initials_in(line) }, is_in_complement = false
  for word in rest {
    invariant if verb == :look and sentence.object.is_empty() {
      sentence.complement.is_empty() and not is_in_complement
    }

    if is_preposition(word) {
      is_in_complement = sentence.has_complement_after(word)
    } else if is_in_complement {
      sentence.complement.push(word)
    } else {
      sentence.object.push(word)
    }
  }

  if verb is :pour | :empty and sentence.object.is_empty() and sentence.pours_complement() {
    return Sentence { ..sentence, object: sentence.complement, complement: [] }
  }

  sentence
}

// In "pour on the water", the preposition belongs to the verb after all. In "pour some on the wine"
// and "pour into the wine bottle", it says where to pour.
fn Sentence.pours_complement(self) -> Bool {
  at = @words.find_where(is_preposition) else return false
  is_part_of_verb =
    @words[at] is "on" | "over" or @words[at] == "in" and not @complement.has("bottle")
  is_part_of_verb
    and not @words[..at].has("some")
    and (@complement.any(word => word is "water" | "oil") or @names_wine())
}

// Drops "try to" and "I want to", and turns "use the nail to open it" into "open it using the
// nail".
fn plain_command(words: [Text]) -> List<Text> {
  claim every word in result { is_preposition(word) or words.has(word) }

  var rest = words, tools = List<Text>()
  loop {
    invariant every word in rest { words.has(word) }
    invariant every word in tools { is_preposition(word) or words.has(word) }

    match rest {
      ["try", "to", _, ..] => rest = rest[2..]
      ["i", "want", "to", _, ..] => rest = rest[3..]
      ["use", ..] if split_purpose(rest[1..]) is some((tool, command)) => {
        tools.push("using")
        tools.extend(tool)
        rest = command
      }
      else => return rest + tools
    }
  }
}

// Splits "the nail to open it" into a thing and a command. This needs the fillers left in, since
// "the rope to the open window" has no command. Nor has "the key to Maud's door".
fn split_purpose(words: [Text]) -> ([Text], [Text])? {
  claim if result is some((tool, command)) {
    every word in tool + command { words.has(word) }
  }

  for at, word in words {
    if word == "on" { return none }
    (tool, command) = (words[..at], words[at + 1..])
    if word == "to" and command.first() != "maud" and split_verb(command) is not none {
      // With no noun, "pick the lock with" would leave the game free to spend the nail.
      if not tool.any(is_surely_noun) { return none }
      return (tool, command)
    }
  }

  none
}

// Whether the words after the preposition are the complement, given the sentence up to there.
fn Sentence.has_complement_after(self, preposition: Str) -> Bool {
  names_source = preposition is "from" | "with" | "using"
  match @verb {
    // What's poured is the object, and where it goes is the complement, in either order.
    :pour | :empty => not names_source
    :water if names_source => true
    _ if not @complement.is_empty() => true
    // "The water from the cup" and "the lock on the door" are each one thing.
    :use if preposition == "from" => false
    _ if @object.last() == "lock" and preposition is "on" | "to" | "in" => false
    // A preposition right after the verb belongs to the verb, as in "look at".
    else => not @object.is_empty()
  }
}

// An "s" is what's left of a possessive, as in "Maud's door". As the last word, it's south.
fn without_possessives(words: [Text]) -> List<Text> {
  claim every word in result { words.has(word) }

  last = words.last() else return []
  without("s", words[..words.size - 1]) + [last]
}

// Turns "pry the chest open with the poker" into "pry open the chest with the poker".
fn with_open_rejoined(words: [Text]) -> List<Text> {
  claim every word in result { words.has(word) }

  [verb, ..] = words else return words
  at = words.find("open") else return words
  is_split = words.get(at + 1) is some("with" | "using") and verb_named("{verb} open") is not none
  if is_split { [verb, words[at]] + words[1..at] + words[at + 1..] } else { words }
}

// A verb of two words may be split around its object, as in "pick the cup up".
fn split_verb(words: [Text]) -> (Verb, [Text])? {
  claim if result is some((_, rest)) {
    every word in rest { words.has(word) }
  }

  first = try words.first()
  if direction_named(first) is not none or first == "out" { return (:go, words) }
  if words.size >= 2 {
    last = words.size - 1
    if verb_named("{first} {words[1]}") is some(verb) { return (verb, words[2..]) }
    if verb_named("{first} {words[last]}") is some(verb) { return (verb, words[1..last]) }
  }

  (try verb_named(first), words[1..])
}

const punctuation = ascii_set(".,;:!?\"'()")

fn initials_in(line: Str) -> List<Direction> {
  line.words().filter_map(word => {
    letter = word.trim_chars(punctuation)
    if letter.size == 1 { direction_named(letter.lower_ascii()) } else { none }
  })
}

test "a line is split into its verb, object and complement" {
  cases: List<(Text, Verb, Text, Text)> = [
    ("Open the oak door with my nail.", :open, "oak door", "nail"),
    ("pick up the cup", :get, "cup", ""),
    ("pick the cup up", :get, "cup", ""),
    ("pick lock", :pick, "lock", ""),
    ("look at the heap of straw", :look, "heap straw", ""),
  ]

  for (line, verb, object, complement) in cases {
    expect read_sentence(line) == Sentence {
      verb,
      object: words_of(object),
      complement: words_of(complement),
      words: words_of(line),
    }
  }

  expect read_sentence(each("dance", "")) is none
}

test "a letter is a direction's initial only if it's typed by itself" {
  expect read_sentence("u") == Sentence { verb: :go, object: ["u"], words: ["u"], initials: [:up] }
  expect read_sentence("Go (W), I'd say") is some(sentence) and sentence.initials == [:west]
}

test "no phrase belongs to two verbs" {
  verb = each(Verb.all)
  for phrase in verb.phrases + verb.whole_commands {
    expect read_sentence(phrase) == Sentence { verb, words: words_of(phrase) }
  }
}

test "GO BACK by itself is a rewind" {
  expect read_sentence("go back") == Sentence { verb: :rewind, words: ["go", "back"] }
}
