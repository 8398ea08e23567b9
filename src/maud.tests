import ./attempts { attempt_for }
import ./dungeon { Lock, Room }
import ./giveaways { given_away }
import ./reachable { every_move }
import ./things { all_things }

// A player who has discovered everything but the secret hears the most that she could say.
fn all_but(secret: Thing) -> Set<Thing> { Set.of(all_things.filter(thing => thing != secret)) }

fn Maud.first_hint(self, world: World, goal: Move, discovered: Set<Thing>) -> Text {
  var maud = copy self
  maud.hint(world, [goal], discovered).sentences.join(" ")
}

test "no nudge gives away the one thing that's still hidden" {
  set_time_limit(120s)
  for secret in all_things {
    for goal in every_move() {
      hint = Maud().first_hint(World {}, goal, all_but(secret))
      expect (hint, given_away(hint).has(secret)) == (hint, false)
    }
  }
}

test "no nudge gives anything away to a player who has discovered nothing" {
  hint = Maud().first_hint(World {}, each(every_move()), Set())
  expect given_away(hint) == []
}

test "no remark in a first hint gives away the one thing that's still hidden" {
  set_time_limit(120s)
  world = World { stalk: each(:growing, :felled), height: each(0, 3) }
  var attempts = Set.of(Lock.all.map(lock => Attempt.rattle(lock)))
  for room in Room.all {
    here = World { ..world, room }
    for move in every_move() {
      if here.refusal(move) is some(refusal) and attempt_for(move, refusal, here) is some(attempt) {
        attempts.add(attempt)
      }
    }
  }

  for attempt in attempts {
    remark = attempt.remark(world, [:plant_bean]) else continue
    var maud = Maud()
    _ = maud.hear_attempt(attempt)
    expect maud.first_hint(world, :plant_bean, Set.of(all_things)).contains(remark)
    for secret in given_away(remark) {
      hint = maud.first_hint(world, :plant_bean, all_but(secret))
      expect (hint, given_away(hint).has(secret)) == (hint, false)
    }
  }
}

test "a warning that would give something away is left out, and the nudge isn't" {
  var maud = Maud()
  maud.hear_rewind(:eat_bean)
  world = World {}.after(:search(:straw))
  expect maud.first_hint(world, :pick_up(:cup), Set.of(all_things)).contains("eat the bean")
  expect maud.first_hint(world, :pick_up(:cup), all_but(:item(:bean)))
    == "I wouldn't leave the tin cup behind, if I were you."
}
