import ./reachable { every_move }
import ./walkthroughs { played }

test "a move that gives the player an item names it" {
  move = each(every_move())
  if move.prize() is some(item) {
    expect describe_move(move, World {}) is some(text) and text.contains(item.title)
  }
}

test "an item can't be taken twice, or once it's in use" {
  holding = played([:search(:straw)])
  expect describe_refusal(:not_here, :pick_up(:bean), holding) == "You already have it."
  expect describe_refusal(:not_here, :pick_up(:bean), holding.after(:plant_bean))
    == "It's more use where it is."
}

test describe_confusion {
  :ambiguous([:item(:iron_key), :item(:brass_key)]) => "Do you mean the iron key or the brass key? Type the whole command again with that name."
}
