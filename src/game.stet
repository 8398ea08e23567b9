// One sitting of the game, which answers each line with some paragraphs. It uses no ports.
import ./attempts { Attempt, attempt_for }
import ./dungeon { Lock, Room }
import ./escape { Escape, Mistake, is_stranded, leaves_her }
import ./hints { joined_has, keeps_secrets, next_goal, nudge, sentences_keep_secrets, topic_of }
import ./maud { Maud }
import ./narration {
  describe_confusion, describe_ending, describe_move, describe_obstacle, describe_refusal, help,
  introduction,
}
import ./parser { Confusion, command_for, parse }
import ./planner { has_no_way, is_trapped }
import ./reactions { reaction }
import ./reminders { reminder }
import ./scenes { describe_inventory, describe_room, describe_thing }
import ./speech { Loss, describe_hint, maud_says, prompt_for }
import ./things { Thing, things_in_view }
import ./world { Move }

pub type Offer = hint | rewind

pub type Game {
  escape: Escape,
  maud: Maud = Maud(),
  // The player remembers these two after a rewind.
  visited: Set<Room> = Set(),
  discovered: Set<Thing> = Set(),
  moves_since_ruin: Int = 0,
  // What her last reply offered, if it asked for a yes or a no. N isn't north then.
  offer: Offer? = none,
  has_quit: Bool = false,
}
  // Any hints that she's counting are about the step that's next now.
  claim @maud.topic is none or @maud.topic == next_topic(@escape)

pub spec fn next_topic(escape: Escape) -> Move? {
  if escape.plan() is some(plan) { topic_of(plan) } else { none }
}

pub fn Game.new() -> Game {
  claim result.maud.hints_given() == 0
  claim every thing: Thing {
    result.discovered.has(thing) == things_in_view(result.escape.world).has(thing)
  }

  var game = Game { escape: Escape() }
  game.take_in_surroundings()
  game
}

pub fn Game.opening(self) -> List<Text> {
  [
    "THE VOICE NEXT DOOR",
    introduction,
    speech.greeting,
    "(Type HELP for a list of commands.)",
    @look(),
  ]
}

pub fn Game.is_over(self) -> Bool { @has_quit or @escape.world.is_escaped() }

// What a line asks for. `other` covers a look, a line that isn't understood, a step outside that
// the promise rules out, and all the rest.
pub spec type Intent = move(Move) | rewind | hint | promise | withdrawal | quit | other

pub spec fn intent_of(line: Str, escape: Escape, offer: Offer?) -> Intent {
  command = parse(line, escape.world, offer is not none) catch _ { return :other }
  match command {
    :act(move) if escape.aim() == :with_maud and leaves_her(escape.world.after(move)) => :other
    :act(move) => :move(move)
    :free_maud if is_trapped(escape.world) => :hint
    :free_maud if not escape.world.is_open(:black_door) => :promise
    :leave_maud => :withdrawal
    :rewind => :rewind
    :hint => :hint
    :quit => :quit
    :yes => if is_trapped(escape.world) or offer == :rewind { :rewind } else { :hint }
    else => :other
  }
}

// Why the line isn't understood, if it isn't.
pub spec fn confusion_of(line: Str, escape: Escape, offer: Offer?) -> Confusion? {
  _ = parse(line, escape.world, offer is not none) catch confusion { return confusion }
  none
}

pub spec fn ends_topic(move: Move, before: Escape, after: Escape) -> Bool {
  next_topic(after) != next_topic(before) or move == next_topic(before) and move is not :go(_)
}

// The paragraph is a quotation of Maud, and this is about the words that are quoted.
pub spec fn is_first_hint(paragraph: Str, topic: Move, discovered: Set<Thing>) -> Bool {
  any words: Text {
    paragraph == maud_says(words)
      and words.contains(nudge(topic, discovered))
      and keeps_secrets(words, discovered)
  }
}

pub fn Game.respond(edit self, line: Str) -> List<Text> {
  spec before = old @escape
  spec intent = intent_of(line, before, old @offer)
  spec can_undo_stranding = before.has_promised and is_stranded(before.world)
  require not @is_over()

  // Only a move that's allowed or a rewind changes the dungeon, and only those or a change in the
  // promise change her plan.
  claim match intent {
    :move(move) if before.world.allows(move) => @escape.world == before.world.after(move)
    :rewind if is_trapped(before.world) => before.any_way is :lost(ruin)
      and @escape.world == ruin.before
      and not is_trapped(@escape.world)
    :rewind if can_undo_stranding => before.with_maud is :lost(stranding)
      and @escape.world == stranding.before
      and not has_no_way(@escape.world, :with_maud)
    :promise | :withdrawal => @escape.world == before.world
      and @escape.any_way == before.any_way
      and (@escape.has_promised != before.has_promised or @escape == before)
    else => @escape == before
  }

  // Nothing else makes or ends a promise, not even a rewind.
  claim @escape.has_promised == match intent {
    :promise => true
    :withdrawal => false
    else => before.has_promised
  }

  // A player who could keep the promise never ends up outside without her.
  claim if before.has_promised and not has_no_way(before.world, :with_maud) {
    not leaves_her(@escape.world)
  }

  // The game ends only if the player gets out or asks to stop.
  claim @is_over() == (@escape.world.room == :outside or intent is :quit)

  // Making the next move of her plan leaves the rest of it.
  claim if before.plan() is some(plan) and intent is :move(move) and plan.first() == move {
    @escape.plan() is some(rest) and rest == plan[1..] and @escape.aim() == before.aim()
  }

  // She blames the move that trapped the player, and goes on blaming it until a rewind.
  claim if not is_trapped(before.world) and is_trapped(@escape.world) {
    @escape.any_way is :lost(ruin) and intent == :move(ruin.move) and ruin.before == before.world
  }

  claim if is_trapped(before.world) and intent is not :rewind { @escape.any_way == before.any_way }

  // She says so at once, and again at each request for a hint.
  claim if is_trapped(@escape.world) and (not is_trapped(before.world) or intent is :hint) {
    @escape.any_way is :lost(ruin) and offers_rewind(result, :ruin, ruin)
  }

  // She remembers the move that stranded her, promise or not, until that move is taken back.
  claim if is_stranded(@escape.world) { @escape.with_maud is :lost(_) }
  claim if before.with_maud is :hopeful(_) and @escape.with_maud is :lost(stranding) {
    intent == :move(stranding.move)
      and stranding.before == before.world
      and is_stranded(@escape.world)
  }

  claim if before.with_maud is :lost(_) and not (intent is :rewind and can_undo_stranding) {
    @escape.with_maud == before.with_maud
  }

  // A player who has promised gets her notice at once, and again at each FREE MAUD. YES accepts it.
  claim if @escape.has_promised
      and is_stranded(@escape.world)
      and (not has_no_way(before.world, :with_maud) or intent is :promise) {
    @escape.with_maud is :lost(stranding)
      and offers_rewind(result, :stranding, stranding)
      and @offer == :rewind
  }

  // Her count of hints goes up when she's asked. It starts again after a rewind, when the next
  // step is done or changes, and when a promise is made or withdrawn, and at no other time.
  spec hints_before = old @maud.hints_given()
  claim @maud.hints_given() == match intent {
    :hint if not is_trapped(before.world) => min(hints_before + 1, 3)
    :rewind if is_trapped(before.world) or can_undo_stranding => 0
    :move(move) if before.world.allows(move) and ends_topic(move, before, @escape) => 0
    :promise if not before.has_promised => 0
    :withdrawal if before.has_promised => 0
    else => hints_before
  }

  // Her first hint has her nudge in it, and names only what the player has discovered.
  claim if intent is :hint and next_topic(before) is some(topic) and hints_before == 0 {
    result is [paragraph] and is_first_hint(paragraph, topic, old @discovered)
  }

  // Things are discovered only by being in view, and are never forgotten.
  claim every thing: Thing {
    @discovered.has(thing)
      == ((old @discovered).has(thing)
        or intent is :move(move)
          and before.world.allows(move)
          and things_in_view(@escape.world).has(thing))
  }

  // From the third time of asking, the command that's printed is the next move of her plan.
  claim if intent is :hint and before.plan() is some(plan) {
    if hints_before >= 2 {
      result is [_, prompt] and prompt == prompt_for(plan[0])
    } else {
      result.size == 1
    }
  }

  // Like any other answer, one to a line that isn't understood ends her last question, but nothing
  // else changes. A name that isn't in view gets her reminder if she has one.
  claim if confusion_of(line, before, old @offer) is some(confusion) {
    identical(self, Game { ..old self, offer: none }) and result is [answer] and match confusion {
      :not_in_view(phrase) =>
        answer == (reminder(phrase, @escape.world, @discovered) else "You see no such thing here.")
      :unnamed_tool => answer == "You see no such thing here."
      else => true
    }
  }

  offer = @offer.take()
  command = parse(line, @escape.world, is_answer: offer is not none) catch confusion {
    return [@explain(confusion)]
  }

  match command {
    :act(move) if @escape.would_break_promise(move) => [
      "You promised Maud. (Type LEAVE MAUD to go without her.)",
    ]
    :act(move) => @act(move)
    :try_lock(lock) => @try_lock(lock)
    :drink_from_pool => ["You drink from your hands. It's very cold."]
    :examine(thing) => [describe_thing(thing, @escape.world)]
    :look => [@look()]
    :inventory => [describe_inventory(@escape.world)]
    :rewind => @rewind()
    :yes if @escape.any_way is :lost(_) or offer == :rewind => @rewind()
    :hint | :yes => @hint()  // A hint is the only other thing that she offers.
    :no if @escape.any_way is :lost(_) => [speech.accepts_no_after_ruin]
    :no => [speech.accepts_no]
    :free_maud => @promise()
    :leave_maud => {
      @set_promise(false)
      [speech.accepts_withdrawal]
    }
    :help => [help]
    :quit => {
      @has_quit = true
      [speech.farewell]
    }
  }
}

fn Game.explain(self, confusion: Confusion) -> Text {
  if confusion is :not_in_view(phrase)
      and reminder(phrase, @escape.world, @discovered) is some(words) {
    return words
  }

  describe_confusion(confusion)
}

fn Game.look(self) -> Text { describe_room(@escape.world, @visited) }

// The move that a hint would be about.
fn goal_of(escape: Escape) -> Move? {
  claim result == next_topic(escape)

  plan = try escape.plan()
  if plan.is_empty() { none } else { next_goal(escape.world, plan).move }
}

fn Game.take_in_surroundings(edit self) {
  @visited.add(@escape.world.room)
  @discovered.extend(things_in_view(@escape.world))
}

fn Game.act(edit self, move: Move) -> List<Text> {
  spec is_made = (old @escape.world).allows(move)
  proved require not @escape.would_break_promise(move)
  claim @escape.world == (old @escape.world).after(move)
  claim @maud.hints_given()
    == if is_made and ends_topic(move, old @escape, @escape) { 0 } else { old @maud.hints_given() }
  claim if (old @escape).stranding() is none and @escape.stranding() is some(stranding) {
    offers_rewind(result, :stranding, stranding) and @offer == :rewind
  }

  before = @escape
  if before.world.refusal(move) is some(refusal) {
    message = describe_refusal(refusal, move, before.world)
    attempt = attempt_for(move, refusal, before.world) else return [message]
    return @rebuff(message, attempt)
  }

  @escape.play(move)
  @maud.hear_move(move, goal_of(@escape))
  @take_in_surroundings()
  if @escape.world.is_escaped() { return describe_ending(before.world) }

  var reply: List<Text> = [describe_move(move, before.world) else @look()]
  match (before.any_way, @escape.any_way) {
    (:hopeful(_), :lost(ruin)) => reply.extend(@offer_rewind(:ruin, ruin))
    (:hopeful(_), :hopeful(_)) => {
      if before.stranding() is none and @escape.stranding() is some(stranding) {
        reply.extend(@offer_rewind(:stranding, stranding))
      } else if remark_on(move, before, @escape) is some(words) {
        reply.push(maud_says(words))
      }
    }
    (:lost(_), _) => @moves_since_ruin += 1
  }

  reply
}

fn remark_on(move: Move, before: Escape, after: Escape) -> Text? {
  reaction(move, try before.plan(), try after.plan())
}

fn Game.promise(edit self) -> List<Text> {
  claim if not @escape.world.is_open(:black_door) and @escape.stranding() is some(stranding) {
    offers_rewind(result, :stranding, stranding) and @offer == :rewind
  }

  if @escape.any_way is :lost(_) { return @hint() }
  if @escape.world.is_open(:black_door) { return [speech.needs_no_promise] }

  @set_promise(true)
  if @escape.stranding() is some(stranding) { return @offer_rewind(:stranding, stranding) }
  [speech.accepts_promise]
}

fn Game.set_promise(edit self, has_promised: Bool) {
  claim @maud.hints_given()
    == if has_promised == old @escape.has_promised { old @maud.hints_given() } else { 0 }

  if @escape.has_promised == has_promised { return }
  @maud.hear_change_of_heart()
  @escape.set_promise(has_promised)
}

fn Game.try_lock(edit self, lock: Lock) -> List<Text> {
  world = @escape.world
  if lock == :cell_door and world.has_roots() {
    return @rebuff(describe_obstacle(:roots), :walk(:cell_doorway, :roots))
  }

  if world.is_open(lock) { return [describe_thing(:lock(lock), world)] }
  @rebuff(describe_obstacle(:locked(lock)), :rattle(lock))
}

fn Game.rebuff(edit self, message: Str, attempt: Attempt) -> List<Text> {
  // After a ruin, "yes" means a rewind, so she mustn't offer anything else.
  if @escape.any_way is :lost(_) { return [message] }
  offer = @maud.hear_attempt(attempt) else return [message]
  @offer = :hint
  [message, maud_says(offer)]
}

fn Game.hint(edit self) -> List<Text> {
  spec hints_before = old @maud.hints_given()
  claim @maud.hints_given()
    == if is_trapped(@escape.world) { hints_before } else { min(hints_before + 1, 3) }
  claim if next_topic(@escape) is some(topic) and hints_before == 0 {
    result is [paragraph] and is_first_hint(paragraph, topic, @discovered)
  }

  match @escape.any_way {
    :hopeful(_) => {
      plan = @escape.plan() else panic("she has a plan unless the escape is ruined")
      hint = @maud.hint(@escape.world, plan, @discovered)
      proof if hints_before == 0 {
        sentences_keep_secrets(hint.sentences, @discovered)
        prove every sentence in hint.sentences { hint.sentences.join(" ").contains(sentence) } by {
          joined_has(hint.sentences, sentence)
        }
      }

      describe_hint(hint)
    }
    :lost(ruin) => @offer_rewind(:ruin, ruin)
  }
}

// The reply ends by naming the mistake, and saying how to take it back.
pub spec fn offers_rewind(reply: [Text], loss: Loss, mistake: Mistake) -> Bool {
  opaque

  reply is [.., verdict, prompt]
    and verdict.contains(command_for(mistake.move))
    and prompt == loss.prompt
}

fn Game.offer_rewind(edit self, loss: Loss, mistake: Mistake) -> List<Text> {
  // She never tells a player who can still get out that there's no way out. Nor does she say that
  // she's stranded while her door could still be opened, or to a player who's trapped.
  proved require match loss {
    :ruin => is_trapped(@escape.world)
    :stranding => @escape.has_promised and is_stranded(@escape.world)
  }

  claim offers_rewind(result, loss, mistake)

  @offer = :rewind
  [speech.verdict(loss, mistake, @moves_since_ruin), loss.prompt]
}

fn Game.rewind(edit self) -> List<Text> {
  undone = @escape.rewind() else return [speech.nothing_to_take_back]
  @moves_since_ruin = 0
  @maud.hear_rewind(undone)
  [speech.describe_rewind(undone), @look()]
}
