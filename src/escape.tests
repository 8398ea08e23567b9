import ./walkthroughs { fell_from_chapel, played, to_kitchen, to_last_watering }

fn escape_after(moves: [Move]) -> Escape {
  var escape = Escape()
  for move in moves { escape.play(move) }
  escape
}

test "a setback isn't blamed, and the move that removed the last chance is" {
  // With the nail and the poker both spent, the study stays shut, so only the window is left.
  setbacks = [Move.search(:bench), :open(:cell_door, :nail)]
    + to_kitchen
    + [:pick_up(:poker), :go(:east), :open(:chest, :poker), :go(:west), :search(:cupboard)]
  expect escape_after(setbacks).any_way is :hopeful(_)

  // This cuts off the cistern, while the stalk is still one watering short.
  var escape =
    escape_after(setbacks + [:water(:bottle), :go(:up), :go(:down), :go(:east), :search(:coat)])
  expect escape.any_way is :lost(ruin) and ruin.move == :water(:bottle)
  expect escape.next_step() is none

  escape.rewind()
  expect escape.world == played(setbacks)
  escape.follow_her_steps()
  expect escape.world.is_escaped()
}

test "a second ruin has its own return" {
  var escape = escape_after([:search(:straw), :eat_bean])
  escape.rewind()
  escape.play(:pick_up(:cup))
  escape.play(:eat_bean)
  escape.rewind()
  expect escape.world.holds(:cup) and escape.world.holds(:bean)
}

test "her steps open her door only after a promise" {
  has_promised = each(false, true)
  var escape = Escape()
  escape.set_promise(has_promised)
  escape.follow_her_steps()
  expect escape.world.is_escaped() and escape.world.is_open(:black_door) == has_promised
}

test "a late promise finds the move that stranded her, and can then take it back" {
  var escape = escape_after(to_last_watering + [:water(:bottle), :go(:up), :go(:up), :tie_rope])
  expect escape.stranding() is none and escape.rewind() is none
  escape.set_promise(true)
  expect escape.next_step() == :go(:west)
  expect escape.rewind() == :water(:bottle)
  expect escape.world == played(to_last_watering)
  escape.follow_her_steps()
  expect escape.world.is_escaped() and escape.world.is_open(:black_door)
}

test "a ruin is taken back first, and then the move that stranded her" {
  var escape = escape_after(to_last_watering + [:water(:bottle)] + fell_from_chapel)
  escape.set_promise(true)
  expect escape.stranding() is none
  expect escape.rewind() == :chop_stalk
  expect escape.rewind() == :water(:bottle)
  expect escape.rewind() is none
}

test "a move that loses every way out at once doesn't count as stranding her" {
  var escape = escape_after([:search(:straw), :eat_bean, :pick_up(:cup)])
  escape.set_promise(true)
  expect escape.rewind() == :eat_bean
  expect escape.rewind() is none and escape.with_maud is :hopeful(_)
}

test "a promise gets a shortest plan, however the player has wandered before it" {
  wandering = to_kitchen + [:go(:east), :go(:down), :go(:east), :fill(:cup), :go(:west)]
  var escape = escape_after(wandering + [:go(:east), :empty(:cup), :go(:west), :go(:up)])
  escape.set_promise(true)
  expect escape.plan() == plan_escape(escape.world, :with_maud)
}
