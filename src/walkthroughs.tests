// Lists of moves that several modules' tests play.
import ./world { Move, World }

pub const to_kitchen: List<Move> =
  [Move.search(:straw), :plant_bean] + [:pick_up(:cup), :water(:cup), :go(:up)]

// From the kitchen to the cistern and back.
pub const fetch_water: List<Move> =
  [Move.go(:east), :go(:down), :go(:east), :fill(:cup)] + [:go(:west), :go(:up), :go(:west)]

pub const to_wine: List<Move> = to_kitchen + [:search(:cupboard)]

// The player has the rope but hasn't tied it, and the last watering has stranded Maud.
pub const to_belfry: List<Move> = to_wine
  + [:pick_up(:poker), :go(:east), :open(:chest, :poker), :go(:west)]
  + fetch_water
  + [:water(:cup), :water(:bottle), :go(:up), :go(:up)]

pub const by_window: List<Move> = to_kitchen
  + fetch_water
  + [:search(:cupboard), :pick_up(:poker), :go(:east), :open(:chest, :poker), :go(:west)]
  + [:water(:cup), :water(:bottle), :go(:up), :go(:up), :tie_rope, :go(:west)]

pub const by_gate: List<Move> = to_kitchen
  + [:go(:east), :go(:down), :pick_up(:oil), :go(:up), :go(:west)]
  + [:search(:cupboard), :pick_up(:poker), :water(:bottle), :go(:up), :open(:oak_door, :poker)]
  + [:go(:east), :search(:desk), :go(:west), :go(:down), :go(:east)]
  + [:oil_gate, :open(:gate, :brass_key), :go(:east)]

pub const by_drain: List<Move> = [Move.search(:bench)]
  + to_kitchen
  + [:go(:east), :search(:coat), :go(:west), :search(:cupboard), :water(:bottle)]
  + [:go(:up), :open(:oak_door, :nail), :go(:east), :pick_up(:hatchet), :go(:west)]
  + [:go(:down), :go(:down), :chop_roots, :open(:cell_door, :iron_key)]
  + [:go(:east), :go(:east), :open(:trapdoor, :hatchet), :go(:down)]

// This leaves wine in the bottle, and the third watering would then strand Maud.
pub const to_last_watering: List<Move> = to_kitchen
  + [:go(:down), :search(:bench), :go(:up), :search(:cupboard)]
  + [:go(:east), :open(:chest, :nail), :go(:west)]
  + fetch_water
  + [:water(:cup)]

// From just after that watering, this fetches the hatchet and ruins the escape.
pub const fell_from_chapel: List<Move> = [
  Move.pick_up(:poker),
  :go(:up),
  :open(:oak_door, :poker),
  :go(:east),
  :pick_up(:hatchet),
] + [:go(:west), :chop_stalk]

// Makes the moves, each of which has to be allowed.
pub fn played(moves: [Move], start: World = World {}) -> World {
  var world = start
  for move in moves {
    expect (move, world.refusal(move)) == (move, none)
    world = world.after(move)
  }

  world
}
