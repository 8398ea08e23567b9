import ./walkthroughs { played, to_kitchen }

fn escape_after(moves: [Move]) -> Escape {
  var escape = Escape()
  for move in moves { escape.play(move) }
  escape
}

test "a setback isn't blamed, and the move that removed the last chance is" {
  // With the nail and the poker both spent, the study stays shut, so only the window is left.
  setbacks = [Move.search(:bench), :open(:cell_door, :nail)]
    + to_kitchen
    + [:pick_up(:poker), :go(:east), :open(:chest, :poker), :go(:west), :search(:cupboard)]
  expect escape_after(setbacks).outlook is :hopeful(_)

  // This cuts off the cistern, while the stalk is still one watering short.
  var escape =
    escape_after(setbacks + [:water(:bottle), :go(:up), :go(:down), :go(:east), :search(:coat)])
  expect escape.outlook is :ruined(ruin) and ruin.move == :water(:bottle)
  expect escape.next_step() is none

  escape.rewind()
  expect escape.world == played(setbacks)
  escape.follow_her_steps()
  expect escape.world.is_escaped()
}

test "a second ruin has its own return" {
  var escape = escape_after([:search(:straw), :eat_bean])
  escape.rewind()
  escape.play(:pick_up(:cup))
  escape.play(:eat_bean)
  escape.rewind()
  expect escape.world.holds(:cup) and escape.world.holds(:bean)
}
