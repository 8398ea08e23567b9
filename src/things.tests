import ./narration { describe_move }
import ./parser { parse }
import ./scenes { describe_room, describe_thing }
import ./walkthroughs { by_drain, by_gate, by_window, played }
import ./words { words_of }

// Finds each place where the text names the thing, from the article on, as in "a tall cupboard".
fn phrases_for(thing: Thing, text: Str) -> List<Text> {
  var phrases = List<Text>()
  for sentence in text.split_in(ascii_set(".!?:")) {
    var phrase = List<Text>()
    for word in words_of(sentence) {
      if word is "a" | "an" | "the" | "your" | "his" | "its" | "their" {
        phrase = [word]
      } else if word is "and" | "is" | "with" | "in" | "to" | "from" | "for" {
        phrase.clear()
      } else if not phrase.is_empty() {
        phrase.push(word)
        if thing.answers_to(word) { phrases.push(phrase.join(" ")) }
      }
    }
  }

  phrases
}

test "whatever the narrator calls a thing that's in view, the player can call it too" {
  set_time_limit(120s)
  var denied = Set<Text>(), tried = Set<Text>()
  for walkthrough in [by_window, by_gate, by_drain] {
    var world = World {}, narration = ""
    for move in walkthrough {
      for thing in things_in_view(world) {
        prose = "{narration} {describe_thing(thing, world)} {describe_room(world, Set())}"
        for phrase in phrases_for(thing, prose) {
          tried.add(phrase)
          _ = parse("examine {phrase}", world) catch confusion {
            if confusion is not :ambiguous(_) { denied.add(phrase) }
          }
        }
      }

      narration = describe_move(move, world) else ""
      world = played([move], world)
    }
  }

  expect tried.has("a guard s coat") and tried.has("a lumpy heap of straw")
  expect denied.keys() == []
}
