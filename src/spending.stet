// What a line has to say before it breaks a tool or empties a vessel. A move that the dungeon will
// refuse costs nothing, so these rules let it through to be refused.
part of parser

// USE THE NAIL ON THE DOOR says what the tool is in either order. Other verbs have to spell it out.
fn Request.opening_with(self, lock: Lock, tool: Item) -> Command {
  move = Move.open(lock, tool)
  if tool.breaks_when_used() and @sentence.verb != :use and @world.allows(move) {
    check_tool_is_meant(@sentence)
  }

  :act(move)
}

// For a move that empties a vessel. What's in the bottle isn't spent by the other liquid's name.
fn Request.spending_liquid(self, move: Move) -> Command {
  match spent_from_bottle(move, @world) {
    some(:wine) if @sentence.nouns().has("water") => fail Confusion.wrong_liquid
    some(:water) if names_wine(@sentence.words) => fail Confusion.wrong_liquid
    some(:wine) if @sentence.verb == :water => check_tool_is_meant(@sentence)
    else => {}
  }

  :act(move)
}

fn spent_from_bottle(move: Move, world: World) -> Liquid? {
  if world.after(move).liquid(:bottle) is none { world.liquid(:bottle) } else { none }
}

// For a verb whose complement is its tool, such as OPEN or WATER.
fn check_tool_is_meant(sentence: Sentence) {
  if sentence.complement.is_empty() {
    // "Pick the lock with" means something other than the nail, even if that can't be read.
    if sentence.says_with() { fail Confusion.unnamed_tool }
  } else {
    // "Open the chest for the nail" doesn't say to use it, and nor does "water the bean in the
    // bottle".
    is_source = sentence.verb == :water and sentence.words.has("from")
    if not sentence.says_with() and not is_source { fail Confusion.pointless }
  }
}

fn is_put(sentence: Sentence) -> Bool { sentence.verb == :use and sentence.words.has("put") }

// PUT means USE, but it can also mean setting a thing down. So it doesn't empty, break or swing
// anything, unless it's a liquid that's put, or the nail in a lock.
fn Request.putting(self) -> Command {
  command = @general_use()
  :act(move) = command else return command
  only_sets_down = match move {
    :water(_) => not puts_liquid(@sentence)
    :open(_, :nail) => not puts_in_lock(@sentence)
    :open(_, :poker | :hatchet) | :chop_roots | :chop_stalk => true
    else => false
  }

  if only_sets_down and @world.allows(move) { fail Confusion.no_dropping }
  command
}

// Whether what's put is surely a liquid. "The wine" is also a name for the bottle, and so is
// anything that's put "on the ground".
fn puts_liquid(sentence: Sentence) -> Bool {
  match sentence.words {
    ["put", "some", ..]
      | ["put", "the", "water" | "wine", "from", ..]
      | ["put", "water" | "wine", "from", ..] => true
    _ if sentence.complement.has("ground") => false
    ["put", "wine", ..] => sentence.object is ["wine"]
    else => sentence.object is ["water"]
  }
}

fn puts_in_lock(sentence: Sentence) -> Bool {
  sentence.complement.has("lock")
    and sentence.words.first_where(is_preposition) is some("in" | "into")
}
