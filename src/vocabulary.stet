// The verbs, directions and small words that the game knows. things.stet has the names of things.
import ./dungeon { Direction }

// A phrase starts a command. A whole command has to be all of the line, apart from its fillers.
pub table Verb | phrases: [Str] = [] | whole_commands: [Str] = [] {
  go           | ["go", "walk", "run", "enter", "leave", "exit", "escape"]
  climb        | ["climb"]
  look         | ["look", "l", "examine", "x", "inspect", "read", "look around", "exits"]
  search
    | ["search", "move", "lift", "rummage", "look in", "look inside", "look under", "look behind"]
  get          | ["take", "get", "grab", "pull", "pick up"]
  drop         | ["drop", "throw", "put down"]
  open         | ["open", "unlock"]
  pick         | ["pick"]
  pry          | ["pry", "prise", "force", "lever", "pry open", "prise open", "force open", "lever open"]
  chop
    | [
      "chop", "cut", "hack", "smash", "break", "hit", "chop down", "cut down", "smash open",
      "break open",
    ]
  plant        | ["plant", "sow", "bury"]
  water        | ["water"]
  pour         | ["pour"]
  empty        | ["empty", "spill", "pour out", "pour away"]
  fill         | ["fill", "refill", "fill up"]
  drink        | ["drink", "sip"]
  eat          | ["eat", "swallow"]
  oil          | ["oil", "grease", "lubricate"]
  tie          | ["tie", "fasten", "attach"]
  use          | ["use", "put", "insert", "try"]
  inventory    | ["inventory", "inv", "i"]
  hint         | ["hint", "hints", "h", "ask", "talk", "listen", "knock", "stuck", "maud"]
    | ["i need hint", "i want hint", "i am stuck", "i m stuck"]
  rewind       | ["rewind", "undo"]
  free_maud    | _                   | ["free maud", "rescue maud"]
  leave_maud   | _                   | ["leave maud"]
  yes          | ["yes", "y"]
  no           | ["no"]
  help         | ["help", "commands"]
  quit         | ["quit", "q"]
}

pub fn verb_named(phrase: Str) -> Verb? { Verb.all.first_where(verb => verb.phrases.has(phrase)) }

pub fn direction_named(word: Str) -> Direction? {
  Direction.all.first_where(
    direction => word == direction.name or word == direction.name.first_bytes(1)
  )
}

pub fn is_preposition(word: Str) -> Bool {
  word is "with" | "using" | "on" | "onto" | "in" | "into" | "to" | "from"
    or word is "at" | "over" | "around" | "through" | "for"
}

pub fn is_filler(word: Str) -> Bool {
  word is "the" | "a" | "an" | "my" | "your" | "his" | "its" | "their" | "some" | "of" | "please"
}

pub fn without_fillers(words: [Text]) -> List<Text> { words.filter(word => not is_filler(word)) }

pub fn without(unwanted: Str, words: [Text]) -> List<Text> {
  claim every word in result { words.has(word) }

  words.filter(word => not unwanted.words().has(word))
}
