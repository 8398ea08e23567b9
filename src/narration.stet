// The narrator's words for the start of the game, and for what came of a command.
import ./dungeon { Height, HidingPlace, Item, Lock, Room }
import ./parser { Confusion }
import ./world { Move, Obstacle, Refusal, World }

pub const introduction = """
  You were jailed for laughing at the duke's hat. Tonight the whole garrison is at the harvest fair,
  and somebody is tapping on your wall.
  """

pub const help = """
  Type a short command, such as TAKE CUP. You can:
  - GO NORTH, SOUTH, EAST, WEST, UP or DOWN (or just N, S, E, W, U, D)
  - LOOK around, or list your INVENTORY (L, I)
  - EXAMINE, SEARCH or TAKE something
  - OPEN something WITH something, or USE something ON something
  - PLANT, WATER, FILL, EMPTY, EAT, DRINK, TIE or CHOP something
  - ask Maud for a HINT (H), and ask again for a plainer one
  - REWIND, if Maud says that a move has ruined your escape
  - FREE MAUD, to promise that you'll open her door, or LEAVE MAUD
  - QUIT
  """

// Describes a move that was allowed. A walk gives none, since the new room is described instead.
pub fn describe_move(move: Move, before: World) -> Text? {
  match move {
    :go(_) => none
    :pick_up(item) => "You take the {item.title}."
    :search(place) => discovery(place)
    :open(:chest, tool) => "{opening(:chest, tool)} Inside is a coil of rope, which you take."
    :open(:black_door, tool) => """
      {opening(:black_door, tool)} A thin hand pulls it to again. "Oh, my dear," says Maud, when she
      can speak. "You first. I hear the flues best from in here."
      """
    :open(lock, tool) => opening(lock, tool)
    :water(vessel) => "You empty the {vessel.name} over the plant. {growth(before.height)}"
    :fill(vessel) => "You fill the {vessel.name} from the pool."
    :drink(vessel) => "You drink the {vessel.name} dry, and feel briefly better about things."
    :empty(vessel) => "You empty the {vessel.name} onto the stones."
    :plant_bean => "You press the bean into the soil. It wriggles down by itself, and waits."
    :eat_bean => "You eat the bean. It kicks once on the way down."
    :oil_gate => "You work all of the oil into the gate's lock, and the rust runs out."
    :tie_rope => "You tie the rope to the beam, and throw the other end out of the window."
    :chop_roots => "You hack the roots away from the cell door."
    :chop_stalk => "You chop through the beanstalk. It groans, and withers from top to bottom."
  }
}

table discovery(place: HidingPlace) -> Str {
  :straw    => "Deep in the straw you find a fat, speckled bean. You keep it."
  :bench    => "One leg of the bench is held on by a long nail. You work it loose, and keep it."
  :cupboard => "At the back of the cupboard is the cook's secret bottle of wine. You take it."
  :coat     => "You go through the coat's pockets, and come away with an iron key."
  :desk     => "Under a pile of unread pardons you find a great brass key. You take it."
}

fn opening(lock: Lock, tool: Item) -> Text {
  match tool {
    :nail => "You pick the lock of the {lock.title}. It opens, but the nail snaps."
    :poker => "You pry the {lock.title} open. The poker bends double, and you throw it away."
    :hatchet => "You chop the {lock.title} open."
    else => "The {tool.title} turns, and the {lock.title} opens."
  }
}

fn growth(height_before: Height) -> Str {
  match height_before {
    0 => """
      A beanstalk shoots past your nose and smashes through the floor of the room above! You could
      climb it. Behind you, roots boil out of the soil and seal the cell door.
      """
    1 => """
      The beanstalk heaves, and bursts through a second floor! The whole tower shakes, and somewhere
      to the east the stairs come down in a long roar.
      """
    2 => """
      The beanstalk rams through the last floor, and night air pours in! Its trunk swells until it
      plugs the kitchen arch.
      """
    else => panic("a full-grown beanstalk can't be watered")
  }
}

pub fn describe_refusal(refusal: Refusal, move: Move, world: World) -> Text {
  match refusal {
    :no_route => "You can't go that way."
    :blocked(obstacle) => describe_obstacle(obstacle)
    :not_here if move is :pick_up(item) and world.holds(item) => "You already have it."
    :not_here if move is :pick_up(_) => "It's more use where it is."
    :not_here => "That isn't here."
    :not_held(item) => "You aren't holding the {item.title}."
    :already_done => "You've already done that."
    :wrong_tool(lock, tool) => "The {tool.title} won't open the {lock.title}."
    :rusted => "The key fits, but the lock is too rusty to turn."
    :is_empty(vessel) => "The {vessel.name} is empty."
    :is_full(vessel) => "The {vessel.name} is already full."
    :no_soil => "Nothing would grow here."
    :no_water => "There's nothing to fill it from here."
    :no_plant => "Nothing is growing here."
    :no_anchor => "There's nothing here that's worth tying it to."
    :fully_grown => "There are no floors left for it to break."
  }
}

pub fn describe_obstacle(obstacle: Obstacle) -> Text {
  match obstacle {
    :locked(lock) => "The {lock.title} won't budge. You'll have to open it with something."
    :roots => "Roots hold the cell door shut."
    :rubble => "The stairs are buried in rubble."
    :trunk => "The beanstalk has plugged the arch."
    :unbroken_floor => "There's a foot of solid stone in the way."
    :felled_stalk => "The dead beanstalk won't bear your weight, and it's too far to jump."
    :sheer_drop => "It's fifty feet down. You'd need something to climb."
  }
}

pub fn describe_confusion(confusion: Confusion) -> Text {
  match confusion {
    :unknown_verb => "That's not a command I know. Type HELP for a list, or HINT to ask Maud."
    :needs_object(verb) => "Type the whole command, and say what you want to {verb.name}."
    :needs_target(item) => "Say what to use it on: USE THE {item.title.upper_ascii()} ON ..."
    :needs_tool => "You have nothing to do that with."
    :needs_direction => "Say which way: NORTH, SOUTH, EAST, WEST, UP or DOWN."
    :needs_name => "Use the thing's name in place of IT."
    :not_in_view(_) | :unnamed_tool => "You see no such thing here."
    :only_scenery => "That's only scenery. You won't need it."
    :several_commands => "One thing at a time, please."
    :ambiguous(things) => {
      choices = things.map(thing => "the {thing.title()}").join(" or ")
      "Do you mean {choices}? Type the whole command again with that name."
    }
    :immovable(:hiding_place(place)) => "You don't need the {place.name}, but you can SEARCH it."
    :immovable(thing) => "You can't carry the {thing.title()}."
    :nothing_to_take => "There's nothing lying about to take."
    :no_dropping => "You might need it, and your pockets are deep."
    :no_vessel => "You'd need to use something that you can carry water in."
    :no_wine => "The wine is all gone."
    :wrong_liquid => "That's not what's in the bottle."
    :pointless => "That wouldn't do any good."
  }
}

// `before` is the world just before the player's last step.
pub fn describe_ending(before: World) -> List<Text> {
  [
    departure(before.room),
    epilogue(is_maud_free: before.is_open(:black_door)),
    "*** You have escaped. ***",
  ]
}

fn departure(room: Room) -> Str {
  match room {
    :belfry => """
      You go down the rope hand under hand, with bean leaves nodding from every window, and drop
      into wet grass.
      """
    :gatehouse => """
      You stroll out of the great gate as if you owned it, and lose yourself in the dancing.
      """
    :cistern => """
      The drain swallows you, hurls you through the dark, and spits you into the millpond among some
      very surprised ducks.
      """
    else => panic("only three rooms lead outside")
  }
}

table epilogue(is_maud_free: Bool) -> Str {
  true  => """
    The guards are so busy with the beanstalk that nobody tries the black door. A week later, at an
    inn across the border, somebody taps on your wall.
    """
  false => """
    "Don't stop!" calls a small voice from a chimney. You're a mile away before you wonder whether
    you could have opened her door, too.
    """
}
