import ./giveaways { given_away }
import ./parser { command_for }
import ./reachable { every_move, reachable_worlds }
import ./things { Thing, things_in_view }
import ./walkthroughs { played }

test "a move that gives the player an item names it" {
  move = each(every_move())
  if move.prize() is some(item) {
    expect describe_move(move, World {}) is some(text) and text.contains(item.title)
  }
}

test "a move that opens a lock names it" {
  move = each(every_move())
  if move is :open(lock, _) {
    expect describe_move(move, World {}) is some(text) and text.contains(lock.title)
  }
}

// Things count as discovered once they're in view. A walk is followed by the room's description.
test "in every situation, a move's narration names all that it brings into view" {
  set_time_limit(120s)
  moves = every_move().filter(move => move is not :go(_))
  for world in reachable_worlds() {
    before = things_in_view(world)
    for move in moves.filter(move => world.allows(move)) {
      text = describe_move(move, world) else panic("only a walk has no narration")
      for thing in things_in_view(world.after(move)) {
        expect before.has(thing) or text.contains(thing.title())
      }
    }
  }
}

// Her words about a ruinous move quote it, and don't go through the check for spoilers.
test "in every situation, the words for an allowed move name only what's in view" {
  set_time_limit(120s)
  named: Map<Move, List<Thing>> =
    Map.of(every_move(), move => (move, given_away(command_for(move))))
  for world in reachable_worlds() {
    in_view = things_in_view(world)
    for move, things in named {
      if world.allows(move) { expect things.all(thing => in_view.has(thing)) }
    }
  }
}

test "an item can't be taken twice, or once it's in use" {
  holding = played([:search(:straw)])
  expect describe_refusal(:not_here, :pick_up(:bean), holding) == "You already have it."
  expect describe_refusal(:not_here, :pick_up(:bean), holding.after(:plant_bean))
    == "It's more use where it is."
}

test describe_confusion {
  :ambiguous([:item(:iron_key), :item(:brass_key)]) => "Do you mean the iron key or the brass key? Type the whole command again with that name."
}
