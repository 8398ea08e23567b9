// Works out what a typed line means in the player's situation. Nouns only match things that are in
// view, so guessing at a name gives nothing away.
part spending, walks

import ./back { without_how_far }
import ./dungeon { Direction, Item, Lock, Room, Route, Vessel, opens }
import ./grammar { Sentence, names_wine, read_sentence }
import ./things { Thing, is_decoration, things_in_view }
import ./vocabulary { Verb, direction_named, is_preposition, without, without_fillers }
import ./world { Liquid, Move, World }

pub type Command =
  | act(Move)
  | try_lock(Lock)   // The player tries to open it with no tool.
  | drink_from_pool  // This isn't a move, since it changes nothing.
  | examine(Thing)
  | look
  | inventory
  | hint
  | rewind
  | free_maud
  | leave_maud
  | yes
  | no
  | help
  | quit

pub type Confusion =
  | unknown_verb
  | needs_object(Verb)
  | needs_target(Item)
  | needs_tool
  | unnamed_tool
  | needs_direction
  | needs_name
  | not_in_view(phrase: List<Text>)
  | only_scenery
  | several_commands
  | ambiguous(List<Thing>)
  | immovable(Thing)
  | nothing_to_take
  | no_dropping
  | no_vessel
  | no_wine
  | wrong_liquid
  | pointless

// What to type to make the move.
pub fn command_for(move: Move) -> Text {
  match move {
    :go(direction) => "go {direction.name}"
    :pick_up(item) => "take the {item.title}"
    :search(place) => "search the {place.name}"
    :open(lock, tool) => "open the {lock.title} with the {tool.title}"
    :water(vessel) => "water the plant with the {vessel.name}"
    :fill(vessel) => "fill the {vessel.name}"
    :drink(vessel) => "drink from the {vessel.name}"
    :empty(vessel) => "empty the {vessel.name}"
    :plant_bean => "plant the bean"
    :eat_bean => "eat the bean"
    :oil_gate => "oil the gate"
    :tie_rope => "tie the rope to the beam"
    :chop_roots => "chop the roots"
    :chop_stalk => "chop down the beanstalk"
  }
}

// If the move would spend the nail, the poker or the wine, the sentence asks for that.
pub spec fn spends_only_if_asked(move: Move, sentence: Sentence, world: World) -> Bool {
  match move {
    :open(_, :nail) => sentence.verb == :pick or mentions(sentence, "nail")
    :open(_, :poker) => sentence.verb == :pry or mentions(sentence, "poker")
    :water(:bottle) | :drink(:bottle) | :empty(:bottle) if world.liquid(:bottle) == :wine =>
      mentions(sentence, "bottle") or mentions(sentence, "wine")
    else => true
  }
}

// PUT never breaks the poker or swings the hatchet. It breaks the nail only in a LOCK, and empties
// a vessel that it names only for SOME of it or a liquid FROM it.
spec fn put_costs_nothing(move: Move, sentence: Sentence) -> Bool {
  match move {
    :open(_, :poker | :hatchet) | :chop_roots | :chop_stalk | :drink(_) | :empty(_) => false
    :open(_, :nail) => sentence.complement.has("lock")
    :water(_) if sentence.object.has("cup") or sentence.object.has("bottle") =>
      sentence.words.has("some") or sentence.words.has("from")
    else => true
  }
}

pub spec fn mentions(sentence: Sentence, word: Str) -> Bool {
  sentence.object.has(word) or sentence.complement.has(word)
}

pub fn parse(line: Str, world: World, is_answer: Bool = false) -> Command {
  claim if succeeds and result is :act(move) {
    read_sentence(line, is_answer) is some(sentence) and spends_only_if_asked(move, sentence, world)
  }

  // Whatever else it says, a line that asks for water never costs the player the wine.
  claim if succeeds and result is :act(move) and world.liquid(:bottle) == :wine {
    read_sentence(line, is_answer) is some(sentence)
      and (world.after(move).liquid(:bottle) == :wine or not mentions(sentence, "water"))
  }

  // If the line says what to do it with, the nail or the poker has to be named, whatever the verb.
  claim if succeeds and result is :act(:open(lock, tool)) and world.allows(:open(lock, tool)) {
    read_sentence(line, is_answer) is some(sentence)
      and (tool != :nail or mentions(sentence, "nail") or not sentence.says_with())
      and (tool != :poker or mentions(sentence, "poker") or not sentence.says_with())
  }

  claim if succeeds and result is :act(move) and world.allows(move) {
    read_sentence(line, is_answer) is some(sentence)
      and (not is_put(sentence) or put_costs_nothing(move, sentence))
  }

  // A walk with AND or THEN in it is never made.
  claim if read_sentence(line, is_answer) is some(sentence)
      and sentence.verb is :go | :climb
      and sentence.has_conjunction() {
    fails :several_commands
  }

  // Only a walk leads out of the window, and never one that names the beanstalk or the chapel.
  claim if succeeds
      and result is :act(move)
      and world.room == :belfry
      and world.after(move).is_escaped() {
    read_sentence(line, is_answer) is some(sentence)
      and sentence.verb is :go | :climb
      and not mentions(sentence, "beanstalk")
      and not mentions(sentence, "chapel")
  }

  // Asking for a hint or a rewind is understood in every situation, and nothing else is taken for
  // it. The same goes for making or withdrawing the promise.
  claim if read_sentence(line, is_answer) is some(sentence) {
    (succeeds and result == :hint) == (sentence.verb == :hint)
      and (succeeds and result == :rewind) == (sentence.verb == :rewind)
      and (succeeds and result == :yes) == (sentence.verb == :yes)
      and (succeeds and result == :free_maud) == (sentence.verb == :free_maud)
      and (succeeds and result == :leave_maud) == (sentence.verb == :leave_maud)
  } else {
    fails
  }

  // LOOK by itself is never taken for a move.
  claim if read_sentence(line, is_answer) is some(sentence)
      and sentence.verb == :look
      and sentence.object.is_empty() {
    succeeds and result == :look
  }

  sentence = read_sentence(line, is_answer) else fail Confusion.unknown_verb
  Request { sentence, world }.command()
}

// A sentence, and the situation that it was typed in.
type Request { sentence: Sentence, world: World }

fn Request.command(self) -> Command {
  claim if succeeds and result is :act(move) { spends_only_if_asked(move, @sentence, @world) }

  if @sentence.verb is :go | :climb and @sentence.has_conjunction() {
    fail Confusion.several_commands
  }

  if @asks_for_lost_wine() { fail Confusion.no_wine }
  match @sentence.verb {
    :go | :climb => :act(:go(@walk()))
    :look | :search => @inspection()
    :get => @taking()
    :drop => fail Confusion.no_dropping
    :open => @opening(none)
    :pick => if @object() is :lock(_) { @opening(:nail) } else { @taking() }
    :pry => @opening(:poker)
    :chop => if @object() is :lock(_) { @opening(:hatchet) } else { @using(:hatchet) }
    :oil => @using(:oil)
    :plant => @only_for(:bean, :plant_bean)
    :eat => @only_for(:bean, :eat_bean)
    :tie => @only_for(:rope, :tie_rope)
    :water => @watering(plant: @sentence.object, source: @sentence.complement)
    :pour | :empty => @pouring()
    :fill => :act(:fill(@vessel(@sentence.object, holding: none)))
    :drink => @drinking()
    :use if is_put(@sentence) => @putting()
    :use => @general_use()
    :inventory => :inventory
    :hint => :hint
    :rewind => :rewind
    :free_maud => :free_maud
    :leave_maud => :leave_maud
    :yes => :yes
    :no => :no
    :help => :help
    :quit => :quit
  }
}

// Whether the sentence calls the bottle just "wine", after the wine has gone.
fn Request.asks_for_lost_wine(self) -> Bool {
  Sentence { verb, object, complement, .. } = @sentence

  // These ignore their nouns, as in "go back to before I drank the wine".
  if verb is :inventory | :hint | :rewind | :free_maud | :leave_maud | :yes | :no | :help | :quit {
    return false
  }

  @world.holds(:bottle)
    and @world.liquid(:bottle) != :wine
    and not @sentence.nouns().has("bottle")
    and (@is_wine(object) or @is_wine(complement))
}

fn Request.is_wine(self, phrase: [Text]) -> Bool {
  phrase.has("wine") and describes(without_water(phrase), :item(:bottle), @world)
}

fn Request.object(self) -> Thing {
  if @sentence.object.is_empty() { fail Confusion.needs_object(@sentence.verb) }
  @thing(@sentence.object)
}

fn Request.thing(self, phrase: [Text]) -> Thing {
  claim if succeeds and result is :item(item) {
    any word in phrase {
      word == "water" and item is :cup | :bottle or result.answers_to(word)
    }
  }

  if phrase is ["it"] { fail Confusion.needs_name }
  if phrase is ["maud" | "her"] { return :scenery(:wall) }
  matches = things_in_view(@world).filter(thing => describes(phrase, thing, @world))
  match matches {
    [] => fail @why_unmatched(phrase)
    [thing] => thing
    else => fail Confusion.ambiguous(matches)
  }
}

// Why a phrase matches nothing. This mustn't depend on whether it names something out of view.
fn Request.why_unmatched(self, phrase: [Text]) -> Confusion {
  if is_decoration(phrase, @world.room) { return :only_scenery }
  if @sentence.has_conjunction() { return :several_commands }
  :not_in_view(phrase)
}

// Adjectives may go with a name, but can't stand in for one.
pub fn describes(phrase: [Text], thing: Thing, world: World) -> Bool {
  phrase.all(word => names(word, thing, world) or thing.has_adjective(word))
    and phrase.any(word => names(word, thing, world))
}

fn names(word: Str, thing: Thing, world: World) -> Bool {
  match (word, thing) {
    ("bean", :scenery(:beanstalk)) | ("water", :scenery(:pool)) => true
    ("maud" | "mauds" | "her", :lock(:black_door)) => true
    ("water", :item(item)) => item.vessel() is some(vessel) and world.liquid(vessel) == :water
    else => thing.answers_to(word)
  }
}

// In "the cup of water" and "water from the pool", the other words say which thing is meant.
fn without_water(phrase: [Text]) -> List<Text> { phrase.filter(word => word != "water") }

// If the phrase names no vessel, this picks one of the player's that suits the job. The wine is
// only spent if it's named.
fn Request.vessel(self, phrase: [Text], holding: Liquid?) -> Vessel {
  name = without_water(phrase)
  if not name.is_empty() {
    :item(item) = @thing(name) else fail Confusion.no_vessel
    return item.vessel() else fail Confusion.pointless
  }

  suitable =
    Vessel.all.first_where(vessel => @world.holds(vessel.item) and @world.liquid(vessel) == holding)

  // Otherwise the rules get to say what's wrong with the cup, which every player has seen.
  suitable else :cup
}

fn Request.named_tool(self) -> Item? {
  if @sentence.complement.is_empty() { return none }
  :item(item) = @thing(@sentence.complement) else fail Confusion.pointless
  item
}

fn Request.only_for(self, item: Item, move: Move) -> Command {
  if @object() != :item(item) { fail Confusion.pointless }
  :act(move)
}

// A close look at a hiding place searches it, so that nobody has to guess the verb.
fn Request.inspection(self) -> Command {
  if @sentence.object.all(word => word == "room" or word == @world.room.name) { return :look }
  match @object() {
    :hiding_place(place) if @world.allows(:search(place)) => :act(:search(place))
    thing => :examine(thing)
  }
}

fn Request.taking(self) -> Command {
  // No room has more than one item in plain view.
  if @sentence.object is ["all" | "everything"] {
    item =
      Item.all.first_where(item => @world.is_lying_here(item)) else fail Confusion.nothing_to_take
    return :act(:pick_up(item))
  }

  if @sentence.object is ["water"] and @world.room == :cistern {
    return :act(:fill(@vessel([], holding: none)))
  }

  match @object() {
    :item(item) => :act(:pick_up(item))
    thing => fail Confusion.immovable(thing)
  }
}

// A key that fits is used without being named. A tool that would break has to be named, or implied
// by the verb, as the nail is by "pick".
fn Request.opening(self, implied: Item?) -> Command {
  :lock(lock) = @object() else return @inspection()
  if @named_tool() is some(tool) { return @pairing(tool, :lock(lock)) }
  if implied is some(tool) and @world.holds(tool) { return @opening_with(lock, tool) }
  match [Item.iron_key, :brass_key].first_where(key => @world.holds(key) and opens(key, lock)) {
    some(key) => :act(:open(lock, key))
    none => :try_lock(lock)
  }
}

fn Request.using(self, implied: Item) -> Command {
  target = @object()
  if @named_tool() is some(tool) { return @pairing(tool, target) }

  // Saying which tool is missing could name one that the player hasn't discovered.
  if not @world.holds(implied) { fail Confusion.needs_tool }
  @pairing(implied, target)
}

fn Request.watering(self, plant: [Text], source: [Text]) -> Command {
  if not plant.is_empty() and not is_waterable(@thing(plant)) { fail Confusion.pointless }
  @spending_liquid(:water(@vessel(source, holding: :water)))
}

fn is_waterable(thing: Thing) -> Bool {
  thing is :item(:bean) | :scenery(:beanstalk | :soil | :roots)
}

fn Request.pouring(self) -> Command {
  Sentence { verb, object, complement, .. } = @sentence
  if object.any(word => Thing.item(:oil).answers_to(word)) { return @general_use() }
  if not complement.is_empty() or verb == :pour and @world.is_plant_here() {
    return @watering(plant: complement, source: object)
  }

  if object.is_empty() { fail Confusion.needs_object(verb) }
  @spending_liquid(:empty(@vessel(object, holding: :water)))
}

fn Request.drinking(self) -> Command {
  source = without_water(@sentence.nouns())
  if not source.is_empty() and @thing(source) == :scenery(:pool) { return :drink_from_pool }
  @spending_liquid(:drink(@vessel(source, holding: :water)))
}

fn Request.general_use(self) -> Command {
  :item(item) = @object() else return @opening(none)
  if not @sentence.complement.is_empty() { return @pairing(item, @thing(@sentence.complement)) }
  match item {
    :bean => :act(:plant_bean)
    :rope => :act(:tie_rope)
    else => fail Confusion.needs_target(item)
  }
}

// What it means to use the item on the target.
fn Request.pairing(self, item: Item, target: Thing) -> Command {
  if item.vessel() is some(vessel) {
    if is_waterable(target) and @sentence.verb == :use { return @spending_liquid(:water(vessel)) }
    if target == :scenery(:pool) { return :act(:fill(vessel)) }
  }

  match (item, target) {
    (:oil, :lock(:gate)) => :act(:oil_gate)
    (_, :lock(lock)) => @opening_with(lock, item)
    (:bean, :scenery(:soil)) => :act(:plant_bean)
    (:rope, :scenery(:beam | :window)) => :act(:tie_rope)
    (:hatchet, :scenery(:roots)) => :act(:chop_roots)
    (:hatchet, :scenery(:beanstalk)) => :act(:chop_stalk)
    else => fail Confusion.pointless
  }
}
