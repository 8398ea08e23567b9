// Worlds that are set up directly, to try a line in any room.
import ./dungeon { Height, Item, Lock, Room }
import ./world { World }

pub table Stage | height: Height | held: [Item] | used_up: Item? = none {
  // The player has nothing that would do in place of the nail, the poker or the wine.
  breakables    | 0              | [:nail, :poker, :bottle]
  every_tool    | 1              | Item.all     | :bean
  // The rope is tied, and every lock is open.
  open_exits    | 3              | []           | :rope
}

pub fn staged(stage: Stage, room: Room) -> World {
  opened = [stage == :open_exits; Lock.all.size]
  var world = World { room, stalk: :growing, height: stage.height, opened }
  for item in stage.held { world.items[Int(item)] = :held }
  if stage.used_up is some(item) { world.items[Int(item)] = :used_up }
  world
}
