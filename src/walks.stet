// Whether a walk asks for a way out. That step ends the game, so a mention isn't enough.
import ./grammar { Sentence, fillers, without }

// Whether the player climbs the rope or the window, or goes down, through, out of, by or using it.
pub fn goes_by_rope(sentence: Sentence) -> Bool {
  words =
    without("{fillers} back this that coil long good hemp tied open west belfry", sentence.words)
  asked = before_aside(words)
  for at in 1..asked.size {
    is_way = asked[at - 1] is "climb" | "down" | "through" | "out" | "by" | "using"
      or asked[at - 1] == "up" and sentence.verb == :climb
    if is_way and asked[at] is "rope" | "window" { return true }
  }

  false
}

// Leaves out what isn't being asked for, as in "go down but not by the rope" and "go look out of
// the window". The "t" is what's left of "don't".
fn before_aside(words: [Text]) -> [Text] {
  for at, word in words {
    if word is "not" | "t" | "but" | "instead" | "rather" | "look" { return words[..at] }
    if word == "without" and words.get(at + 1) is not some("maud" | "her") { return words[..at] }
  }

  words
}
