// Which way a walk goes. A step outside ends the game, so the walk has to ask for it, and a mention
// of the way out isn't enough.
part of parser

fn Request.walk(self) -> Direction {
  direction = @heading() else fail Confusion.needs_direction
  leads_outside = @world.allows(:go(direction)) and @world.after(:go(direction)).is_escaped()
  if leads_outside and not @asks_to_leave(direction) { fail Confusion.needs_direction }
  direction
}

// The player may name a direction, the next room, or the thing to climb or go through.
fn Request.heading(self) -> Direction? {
  if @sentence.verb == :climb and @sentence.object.is_empty() { return :up }

  room = @world.room
  way = without_how_far(@sentence.nouns(), @sentence.words)
  named = way.filter_map(word => direction_named(word)).first()
  if room == :belfry and way.any(is_rope_or_window) {
    return heading_from_belfry(@sentence, way, named)
  }

  if named is not none { return named }

  destination: Room? = match way {
    [] => return none
    ["out"] => :outside
    [name] => Room.from_name(name)
    else => none
  }

  if destination is not none {
    route = try Route.all.first_where(
      route => route.direction_from(room) is not none and route.other_end(room) == destination
    )
    return route.direction_from(room)
  }

  match @thing(way.filter(word => word != "out")) {
    :scenery(:beanstalk) => if room == :belfry { :down } else { :up }
    thing => (try route_through(thing)).direction_from(room)
  }
}

table route_through(thing: Thing) -> Route? {
  :lock(:cell_door) => :cell_doorway
  :lock(:oak_door)  => :study_doorway
  :lock(:gate)      => :gateway
  :lock(:trapdoor)  => :drain
  :scenery(:stairs) => :stairs
  :scenery(:arch)   => :arch
  _                 => none
}

// For a walk that mentions the rope or the window. The beanstalk or the chapel outranks them, and
// they outrank a `named` direction only if the player goes by them, as in "go down the rope".
fn heading_from_belfry(sentence: Sentence, way: [Text], named: Direction?) -> Direction? {
  if way.any(word => word == "bean" or room_toward(word) == :chapel) { return named else :down }
  if goes_by_rope(sentence) { return :west }
  if named is none and way[0] is "out" | "outside" { :west } else { named }
}

fn is_rope_or_window(word: Str) -> Bool { word is "rope" | "window" }

const rope_qualifiers = "back this that coil long good hemp tied open west belfry"

// Whether the player climbs the rope or the window, or goes down, through, out of, by or using it.
fn goes_by_rope(sentence: Sentence) -> Bool {
  words = without(rope_qualifiers, without_fillers(before_aside(sentence.words)))
  for at in 1..words.size {
    is_way = words[at - 1] is "climb" | "down" | "through" | "out" | "by" | "using"
      or words[at - 1] == "up" and sentence.verb == :climb
    if is_way and is_rope_or_window(words[at]) { return true }
  }

  false
}

// The room that the word names, or that it leads to from the belfry or the gatehouse.
fn room_toward(word: Str) -> Room? {
  claim if word is "beanstalk" | "chapel" { result == :chapel }

  if Room.from_name(word) is some(room) { return room }
  if Thing.scenery(:beanstalk).answers_to(word) { return :chapel }
  if Thing.scenery(:stairs).answers_to(word) { return :passage }
  if Thing.scenery(:arch).answers_to(word) { return :kitchen }
  none
}

// Whether the walk names the way out, which lies in `direction`, and no other way.
fn Request.asks_to_leave(self, direction: Direction) -> Bool {
  claim if result and @world.room == :belfry {
    not @sentence.nouns().has("beanstalk") and not @sentence.nouns().has("chapel")
  }

  nouns = @sentence.nouns()
  here = @world.room
  if nouns.any(word => room_toward(word) is some(room) and room != here and room != :outside) {
    return false
  }

  if here == :belfry and goes_by_rope(@sentence) { return true }
  nouns.filter_map(word => direction_named(word)).all(named => named == direction)
    and names_way_out(@sentence, direction)
}

// Whether the walk says "outside", the direction, the gate or the trapdoor, and doesn't turn from
// it.
fn names_way_out(sentence: Sentence, direction: Direction) -> Bool {
  words = before_aside(sentence.words)
  is_leaving_it = words.first() == "leave" and not words.any(word => word is "through" | "using")
  for at, word in words {
    if word == "from" { return false }

    // "Out of the room" and "the west window" don't say to go outside.
    next = words.get(at + 1)
    if word == "outside" or word == "out" and next is not some("of" | "to") { return true }
    if word == direction.name and next != "window" { return true }
    if word == "gate" or Thing.lock(:trapdoor).answers_to(word) { return not is_leaving_it }
  }

  words.has(direction.name.first_bytes(1)) and sentence.initials.has(direction)
}

// Leaves out what isn't being asked for, as in "go down but not by the rope", "go look out of the
// window" and "go back to the moment I went down". The "t" is what's left of "don't".
fn before_aside(words: [Text]) -> [Text] {
  for at, word in words {
    if word is "not" | "t" | "but" | "instead" | "rather" | "look" | "i" { return words[..at] }
    if word == "without" and words.get(at + 1) is not some("maud" | "her") { return words[..at] }
  }

  words
}
