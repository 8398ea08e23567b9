// Says which objects a text names, with none of the game's own word matching.
import ./things { Thing, all_things }

// The words that would give each thing away, though every other thing had been discovered.
pub table giveaways(thing: Thing) -> Str {
  :item(:bean)             => "bean seed"
  :item(:cup)              => "cup tin mug"
  :item(:bottle)           => "bottle wine"
  :item(:nail)             => "nail"
  :item(:poker)            => "poker"
  :item(:iron_key)         => "iron"
  :item(:brass_key)        => "brass"
  :item(:oil)              => "oil flask"
  :item(:rope)             => "rope"
  :item(:hatchet)          => "hatchet axe"
  :hiding_place(:straw)    => "straw hay"
  :hiding_place(:bench)    => "bench"
  :hiding_place(:cupboard) => "cupboard"
  :hiding_place(:coat)     => "coat pocket"
  :hiding_place(:desk)     => "desk drawer"
  :lock(:cell_door)        => "cell"
  :lock(:black_door)       => "black"
  :lock(:oak_door)         => "oak"
  :lock(:chest)            => "chest"
  :lock(:gate)             => "gate"
  :lock(:trapdoor)         => "trapdoor hatch drain"
  :scenery(:wall)          => "wall"
  :scenery(:soil)          => "soil earth"
  :scenery(:beanstalk)     => "beanstalk stalk vine"
  :scenery(:roots)         => "root"
  :scenery(:stairs)        => "stair rubble"
  :scenery(:pool)          => "pool cistern"
  :scenery(:hearth)        => "hearth fireplace"
  :scenery(:arch)          => "arch"
  :scenery(:altar)         => "altar"
  :scenery(:beam)          => "beam"
  :scenery(:window)        => "window"
}

// The names that are the thing's alone, except that the beanstalk answers to BEAN too.
pub fn names_for(thing: Thing) -> List<Text> {
  giveaways(thing).words().map(word => "{word}") + ["{thing.title()}"]
}

// Unlike the game, this counts a plural too.
pub fn given_away(text: Str) -> List<Thing> {
  var spaced = ""
  for char in text.lower_ascii().chars {
    spaced.push_char(if char is 'a'..='z' { char } else { ' ' })
  }

  words = Set.of(spaced.words().map(word => word.trim_suffix("s")))
  all_things.filter(thing => giveaways(thing).words().any(word => words.has(word.trim_suffix("s"))))
}

test given_away {
  "Two ROPES, or brass?" => [:item(:brass_key), :item(:rope)]
  "Search properly."     => []
}
