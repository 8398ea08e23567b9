import ./giveaways { names_for }
import ./reachable { every_view }
import ./things { things_in_view }
import ./words { words_of }

// The parser's tests show that a guess is denied. This shows that she doesn't then give it away.
test "in every view, she has nothing to say of the one object that's still undiscovered" {
  set_time_limit(300s)
  for world in every_view() {
    for thing in all_things.filter(thing => not things_in_view(world).has(thing)) {
      // The beanstalk can't be discovered before the bean.
      discovered = Set.of(
        all_things.filter(
          other => other != thing and (thing, other) != (:item(:bean), :scenery(:beanstalk))
        )
      )
      for name in names_for(thing) {
        expect (name, reminder(words_of(name), world, discovered)) == (name, none)
      }
    }
  }
}
