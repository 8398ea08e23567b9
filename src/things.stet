// The objects that the player can see, and the words for them. The parser and the check for
// spoilers share these words, so a hint can't give an object away by any name that the game
// accepts.
import ./dungeon { HidingPlace, Item, Lock, Room, height_to_reach }
import ./world { World }

pub type Scenery =
  | wall
  | soil
  | beanstalk
  | roots
  | stairs
  | pool
  | hearth
  | arch
  | altar
  | beam
  | window

pub type Thing = item(Item) | hiding_place(HidingPlace) | lock(Lock) | scenery(Scenery)

pub const all_things: List<Thing> = Item.all.map(item => Thing.item(item))
  + HidingPlace.all.map(place => Thing.hiding_place(place))
  + Lock.all.map(lock => Thing.lock(lock))
  + Scenery.all.map(scenery => Thing.scenery(scenery))

pub fn Thing.title(self) -> Str {
  match self {
    :item(item) => item.title
    :hiding_place(place) => place.name
    :lock(lock) => lock.title
    :scenery(scenery) => scenery.name
  }
}

table synonyms(thing: Thing) -> Str {
  :item(:bean)          => "seed plant"
  :item(:cup)           => "mug"
  :item(:bottle)        => "wine"
  :item(:hatchet)       => "axe ax"
  :hiding_place(:straw) => "hay heap bed"
  :hiding_place(:coat)  => "pocket pockets"
  :hiding_place(:desk)  => "drawer drawers papers"
  :lock(:trapdoor)      => "trap door hatch drain"
  :lock(_)              => "lock"
  :scenery(:wall)       => "walls floor ceiling stones flue flues"
  :scenery(:soil)       => "patch earth dirt ground"
  :scenery(:beanstalk)  => "stalk plant vine trunk leaves"
  :scenery(:roots)      => "root"
  :scenery(:stairs)     => "stair steps rubble"
  :scenery(:pool)       => "cistern"
  :scenery(:hearth)     => "fireplace"
  _                     => ""
}

// What the narrator puts beside a thing's name. These aren't names, so Maud is free to use them.
table adjectives(thing: Thing) -> Str {
  :item(:bean)             => "fat speckled"
  :item(:cup)              => "dented"
  :item(:bottle)           => "cook cooks secret stout green full"
  :item(:nail)             => "long rusty"
  :item(:brass_key)        => "great"
  :item(:rope)             => "coil"
  :hiding_place(:straw)    => "lumpy"
  :hiding_place(:bench)    => "rickety"
  :hiding_place(:cupboard) => "tall"
  :hiding_place(:coat)     => "guard guards"
  :hiding_place(:desk)     => "very large"
  :lock(:cell_door)        => "heavy simple"
  :lock(:black_door)       => "same simple"
  :lock(:oak_door)         => "simple"
  :lock(:chest)            => "simple"
  :lock(:gate)             => "great huge rusty"
  :lock(:trapdoor)         => "wooden"
  :scenery(:wall)          => "north east second last"
  :scenery(:stairs)        => "heap"
  :scenery(:pool)          => "clear"
  :scenery(:hearth)        => "cold"
  :scenery(:arch)          => "kitchen"
  :scenery(:altar)         => "bare"
  :scenery(:window)        => "open"
  _                        => ""
}

pub fn Thing.has_adjective(self, word: Str) -> Bool { adjectives(self).words().has(word) }

pub fn Thing.answers_to(self, word: Str) -> Bool {
  // The rule against spending these unasked relies on their having no other names.
  claim if self == :item(:nail) { result == (word == "nail") }
  claim if self == :item(:poker) { result == (word == "poker") }
  claim if self == :item(:bottle) { result == (word is "bottle" | "wine") }

  // The rule on leaving the belfry relies on this.
  claim if self == :scenery(:beanstalk) and word == "beanstalk" { result }

  @title().words().has(word) or synonyms(self).words().has(word)
}

pub fn things_in_view(world: World) -> List<Thing> {
  all_things.filter(thing => is_in_view(thing, world))
}

// Where a thing is to be found if it isn't being carried, stated apart from the rules on what's in
// view. One that spans several rooms counts as in the cell, or else the kitchen, chapel or passage.
pub spec fn place_of(thing: Thing, world: World) -> Room? {
  match thing {
    :item(:bean) if world.stalk == :growing and world.height == 0 => :cell
    :item(:rope) if world.is_rope_tied() => :belfry
    :item(item) => if world.is_untouched(item) { item.lies_in } else { none }
    :scenery(:beanstalk) if world.height == 0 => none
    :scenery(:roots) if world.height == 0 or world.are_roots_cut => none
    :hiding_place(:straw | :bench) | :lock(:cell_door) => :cell
    :scenery(:wall | :soil | :beanstalk | :roots) => :cell
    :hiding_place(:cupboard) | :scenery(:hearth | :arch) => :kitchen
    :lock(:oak_door) | :scenery(:altar) => :chapel
    :lock(:black_door) | :scenery(:stairs) => :passage
    :lock(:trapdoor) | :scenery(:pool) => :cistern
    :hiding_place(:coat) | :lock(:chest | :gate) => :gatehouse
    :hiding_place(:desk) => :study
    :scenery(:beam | :window) => :belfry
  }
}

// Where the player would have to go to see the thing, or none if it's in view, hidden or gone. One
// that spans several rooms is put in the first of them.
pub fn other_room_with(thing: Thing, world: World) -> Room? {
  claim result == if things_in_view(world).has(thing) { none } else { place_of(thing, world) }

  // Nobody is sent to the room that they're in, or to one where they wouldn't see the thing.
  claim if result is some(room) {
    room != world.room and things_in_view(World { ..world, room }).has(thing)
  }

  if is_in_view(thing, world) { return none }
  Room.all.first_where(room => is_in_view(thing, World { ..world, room }))
}

fn is_in_view(thing: Thing, world: World) -> Bool {
  match thing {
    :item(:bean) if world.is_plant_here() and world.height == 0 => true
    :item(:rope) if world.is_rope_tied() => world.room == :belfry
    :item(item) => world.holds(item) or world.is_lying_here(item)
    :hiding_place(place) => place.room == world.room
    :lock(lock) => lock.is_in(world.room)
    :scenery(:wall) => true
    :scenery(:soil) => world.room == :cell
    :scenery(:beanstalk) =>
      height_to_reach(world.room) is some(needed) and world.height >= max(needed, 1)
    :scenery(:roots) => world.are_roots_here()
    :scenery(:stairs) => world.room is :passage | :gatehouse
    :scenery(:pool) => world.room == :cistern
    :scenery(:hearth) => world.room == :kitchen
    :scenery(:arch) => world.room is :kitchen | :gatehouse
    :scenery(:altar) => world.room == :chapel
    :scenery(:beam | :window) => world.room == :belfry
  }
}

// What the narrator mentions just for atmosphere. These aren't Things, since no move involves them
// and there's nothing about them to give away.
table Decoration | room: Room | qualifiers: Str = "" {
  flagstone      | :cell      | "one missing"
  vault          | :passage   | "low"
  niche          | :passage
  chamber        | :cistern
  cracks         | :cistern   | "wooden trapdoor"
  ashes          | :kitchen
  chimney        | :kitchen   | "narrow"
  saints         | :chapel    | "painted"
  hole           | :chapel    | "floor"
  pardons        | :study     | "pile unread"
  stars          | :belfry
  meadow         | :belfry
}

pub fn is_decoration(phrase: [Text], room: Room) -> Bool {
  Decoration.all.any(decoration => {
    decoration.room == room
      and phrase.has(decoration.name)
      and phrase.all(word => word == decoration.name or decoration.qualifiers.words().has(word))
  })
}

test "every title has a word that nothing else answers to" {
  thing = each(all_things)
  expect thing.title().words().any(word => all_things.count(other => other.answers_to(word)) == 1)
}

test "what's hidden is out of view until it's found" {
  expect things_in_view(World {}).map(thing => "{thing.title()}").join(", ")
    == "tin cup, straw, bench, cell door, wall, soil"
  expect things_in_view(World {}.after(:search(:straw))).has(:item(:bean))
}
