// Ruining the escape, and taking the move back. promise.tests has the moves that strand Maud.
import ./answers { unwound }
import ./game { Playtest }

test "she names a ruinous move at once, and her offer stands while the player carries on" {
  var game = Playtest()
  game.say("search straw")
  before = game.escape().world
  blame = "until you chose to eat the bean, in the cell."
  expect game.say("eat bean").contains(blame)
  expect game.say("no, search bench, pick lock, e, hint").contains(blame)
  expect game.say(each("yes", "rewind")).contains("You were just about to eat the bean.")
  expect game.escape().world == before
}

test "she says how long ago the ruinous move was, counting only moves that were made" {
  var game = Playtest()
  expect game.say("search straw, eat bean").contains("That was just now.")
  expect game.say("take cup, look, east, drink cup, hint").contains("That was 3 moves ago.")
  expect game.say("go back, eat bean").contains("That was just now.")
}

test "GO BACK TWO MOVES takes back the ruinous move, however long ago that was" {
  var game = Playtest()
  expect game.say("search straw, eat bean, take cup, look, east, drink from the cup, hint")
    == "Maud is quiet for a long moment. \"I've been through it every way I can, and there's no way "
      + "out. There was one until you chose to eat the bean, in the cell. That was 3 moves ago. "
      + "Shall we go back to the moment before?\" "
      + "(Type YES or REWIND to go back, or carry on exploring.)"
  expect game.say("go back two moves").starts_with("{unwound}eat the bean. CELL.")
  expect game.say("hint").ends_with("And remember what comes of it if you eat the bean now.\"")
  expect game.say("plant bean, take cup, hint")
    == "Maud says, \"That plant of yours sounds thirsty.\""
}

test "there's nothing to rewind while there's a way out" {
  var game = Playtest()
  expect game.say("take cup, drink water, undo").contains("You can still get out")
  expect game.escape().world.liquid(:cup) is none
}

test "she warns against a move that was taken back, while it could be made again" {
  var game = Playtest()
  expect game.say("search straw, eat bean, yes, hint").contains("if you eat the bean now")
  expect not game.say("plant bean, take cup, hint").contains("eat the bean")
}
