import ./narration { describe_move }
import ./parser { parse }
import ./scenes { describe_room, describe_thing }
import ./walkthroughs { by_drain, by_gate, by_window, played }
import ./words { words_of }
import ./world { Stalk }

// Finds each place where the text names the thing, from the article on, as in "a tall cupboard".
fn phrases_for(thing: Thing, text: Str) -> List<Text> {
  var phrases = List<Text>()
  for sentence in text.split_in(ascii_set(".!?:")) {
    var phrase = List<Text>()
    for word in words_of(sentence) {
      if word is "a" | "an" | "the" | "your" | "his" | "its" | "their" {
        phrase = [word]
      } else if word is "and" | "is" | "with" | "in" | "to" | "from" | "for" {
        phrase.clear()
      } else if not phrase.is_empty() {
        phrase.push(word)
        if thing.answers_to(word) { phrases.push(phrase.join(" ")) }
      }
    }
  }

  phrases
}

test "whatever the narrator calls a thing that's in view, the player can call it too" {
  set_time_limit(120s)
  var denied = Set<Text>(), tried = Set<Text>()
  for walkthrough in [by_window, by_gate, by_drain] {
    var world = World {}, narration = ""
    for move in walkthrough {
      for thing in things_in_view(world) {
        prose = "{narration} {describe_thing(thing, world)} {describe_room(world, Set())}"
        for phrase in phrases_for(thing, prose) {
          tried.add(phrase)
          _ = parse("examine {phrase}", world) catch confusion {
            if confusion is not :ambiguous(_) { denied.add(phrase) }
          }
        }
      }

      narration = describe_move(move, world) else ""
      world = played([move], world)
    }
  }

  expect tried.has("a guard s coat") and tried.has("a lumpy heap of straw")
  expect denied.keys() == []
}

test "a thing that spans several rooms is in the cell, or else the kitchen, chapel or passage" {
  (thing, room) = each(
    (Thing.scenery(:beanstalk), Room.cell),
    (Thing.scenery(:roots), Room.cell),
    (Thing.lock(:cell_door), Room.cell),
    (Thing.scenery(:arch), Room.kitchen),
    (Thing.lock(:oak_door), Room.chapel),
    (Thing.scenery(:stairs), Room.passage),
  )
  world = World { room: :cistern, stalk: each(Stalk.growing, :felled), height: each(1..=3) }
  expect other_room_with(thing, world) == room
}

test "what's in view, hidden, not yet grown or used up is in no other room" {
  world = played([:search(:bench), :open(:cell_door, :nail), :pick_up(:cup), :go(:east)])
  thing = each(
    Thing.lock(:cell_door),
    :item(:cup),
    :item(:bean),
    :item(:rope),
    :scenery(:beanstalk),
    :scenery(:roots),
    :item(:nail),
  )
  expect other_room_with(thing, world) is none
}

test "the planted bean and the tied rope are where they were left" {
  planted = played([:search(:straw), :plant_bean, :search(:bench), :open(:cell_door, :nail)])
  expect other_room_with(:item(:bean), planted.after(:go(:east))) == :cell
  tied = played(by_window[..by_window.size - 1])
  expect other_room_with(:item(:rope), tied.after(:go(:down))) == :belfry
  expect other_room_with(:item(:bean), tied) is none
}
