// One sitting of the game, which answers each line with some paragraphs. It uses no ports.
import ./attempts { Attempt, attempt_for }
import ./dungeon { Lock, Room }
import ./escape { Escape, Mistake, is_stranded, leaves_her }
import ./game_rules as rules { ends_topic, is_first_hint, next_topic, offers_rewind }
import ./hints { joined_has, keeps_secrets, next_goal, nudge, sentences_keep_secrets, topic_of }
import ./maud { Maud, Offer }
import ./narration {
  describe_confusion, describe_ending, describe_move, describe_obstacle, describe_refusal, help,
  introduction,
}
import ./parser { Confusion, command_for, parse }
import ./planner { has_no_way, is_trapped }
import ./reactions { reaction }
import ./reminders { reminder }
import ./scenes { describe_inventory, describe_room, describe_thing }
import ./speech { Loss, describe_hint, maud_says, prompt_for }
import ./things { Thing, things_in_view }
import ./world { Move }

pub type Game {
  escape: Escape,
  maud: Maud = Maud(),
  // The player remembers these two after a rewind.
  visited: Set<Room> = Set(),
  discovered: Set<Thing> = Set(),
  moves_since_ruin: Int = 0,
  // What her last reply offered, if it asked for a yes or a no. N isn't north then.
  offer: Offer? = none,
  has_quit: Bool = false,
}
  // Any hints that she's counting are about the step that's next now.
  claim @maud.topic is none or @maud.topic == next_topic(@escape)

pub fn Game.new() -> Game {
  claim result.maud.hints_given() == 0
  claim every thing: Thing {
    result.discovered.has(thing) == things_in_view(result.escape.world).has(thing)
  }

  var game = Game { escape: Escape() }
  game.take_in_surroundings()
  game
}

pub fn Game.opening(self) -> List<Text> {
  [
    "THE VOICE NEXT DOOR",
    introduction,
    speech.greeting,
    "(Type HELP for a list of commands.)",
    @look(),
  ]
}

pub fn Game.is_over(self) -> Bool { @has_quit or @escape.world.is_escaped() }

// Each claim names a rule that game_rules.stet spells out.
pub fn Game.respond(edit self, line: Str) -> List<Text> {
  spec before = old @escape
  spec intent = rules.intent_of(line, before, old @offer)
  spec hints_before = old @maud.hints_given()
  require not @is_over()

  claim rules.changes_only_if_asked(intent, before, @escape)
  claim rules.ends_only_if_asked(intent, @escape, @is_over())
  claim rules.keeps_to_plan(intent, before, @escape)
  claim rules.blames_ruin(intent, before, @escape)
  claim rules.announces_ruin(intent, before, @escape, result)
  claim rules.promises_only_if_asked(intent, before, @escape)
  claim rules.holds_to_promise(before, @escape)
  claim rules.blames_stranding(intent, before, @escape)
  claim rules.announces_stranding(intent, before, @escape, result, @offer)
  claim rules.counts_hints(intent, before, @escape, hints_before, @maud.hints_given())
  claim rules.nudges_first(intent, before, hints_before, old @discovered, result)
  claim rules.instructs_third(intent, before, hints_before, result)
  claim rules.discovers_only_by_sight(intent, before, @escape, old @discovered, @discovered)

  // A line that isn't understood ends her last question, like any other, but changes nothing else.
  claim if rules.confusion_of(line, before, old @offer) is some(confusion) {
    identical(self, Game { ..old self, offer: none })
      and rules.reminds_or_denies(confusion, @escape, @discovered, result)
  }

  offer = @offer.take()
  command = parse(line, @escape.world, is_answer: offer is not none) catch confusion {
    return [@explain(confusion)]
  }

  match command {
    :act(move) if @escape.would_break_promise(move) => [
      "You promised Maud. (Type LEAVE MAUD to go without her.)",
    ]
    :act(move) => @act(move)
    :try_lock(lock) => @try_lock(lock)
    :drink_from_pool => ["You drink from your hands. It's very cold."]
    :examine(thing) => [describe_thing(thing, @escape.world)]
    :look => [@look()]
    :inventory => [describe_inventory(@escape.world)]
    :rewind => @rewind()
    :yes if @escape.any_way is :lost(_) or offer == :rewind => @rewind()
    :hint | :yes => @hint()  // A hint is the only other thing that she offers.
    :no if @escape.any_way is :lost(_) => [speech.accepts_no_after_ruin]
    :no => [speech.accepts_no]
    :free_maud => @promise()
    :leave_maud => {
      @set_promise(false)
      [speech.accepts_withdrawal]
    }
    :help => [help]
    :quit => {
      @has_quit = true
      [speech.farewell]
    }
  }
}

fn Game.explain(self, confusion: Confusion) -> Text {
  if confusion is :not_in_view(phrase)
      and reminder(phrase, @escape.world, @discovered) is some(words) {
    return words
  }

  describe_confusion(confusion)
}

fn Game.look(self) -> Text { describe_room(@escape.world, @visited) }

// The move that a hint would be about.
fn goal_of(escape: Escape) -> Move? {
  claim result == next_topic(escape)

  plan = try escape.plan()
  if plan.is_empty() { none } else { next_goal(escape.world, plan).move }
}

fn Game.take_in_surroundings(edit self) {
  @visited.add(@escape.world.room)
  @discovered.extend(things_in_view(@escape.world))
}

fn Game.act(edit self, move: Move) -> List<Text> {
  spec is_made = (old @escape.world).allows(move)
  proved require not @escape.would_break_promise(move)
  claim @escape.world == (old @escape.world).after(move)
  claim @maud.hints_given()
    == if is_made and ends_topic(move, old @escape, @escape) { 0 } else { old @maud.hints_given() }
  claim if old @escape.any_way is :hopeful(_) and @escape.any_way is :lost(ruin) {
    offers_rewind(result, :ruin, ruin)
  }

  claim if (old @escape).stranding() is none and @escape.stranding() is some(stranding) {
    offers_rewind(result, :stranding, stranding) and @offer == :rewind
  }

  before = @escape
  if before.world.refusal(move) is some(refusal) {
    message = describe_refusal(refusal, move, before.world)
    attempt = attempt_for(move, refusal, before.world) else return [message]
    return @rebuff(message, attempt)
  }

  @escape.play(move)
  @maud.hear_move(move, goal_of(@escape))
  @take_in_surroundings()
  if @escape.world.is_escaped() { return describe_ending(before.world) }

  var reply: List<Text> = [describe_move(move, before.world) else @look()]
  match (before.any_way, @escape.any_way) {
    (:hopeful(_), :lost(ruin)) => reply.extend(@offer_rewind(:ruin, ruin))
    (:hopeful(_), :hopeful(_)) => {
      if before.stranding() is none and @escape.stranding() is some(stranding) {
        reply.extend(@offer_rewind(:stranding, stranding))
      } else if remark_on(move, before, @escape) is some(words) {
        reply.push(maud_says(words))
      }
    }
    (:lost(_), _) => @moves_since_ruin += 1
  }

  reply
}

fn remark_on(move: Move, before: Escape, after: Escape) -> Text? {
  reaction(move, try before.plan(), try after.plan())
}

fn Game.promise(edit self) -> List<Text> {
  claim if not @escape.world.is_open(:black_door) and @escape.stranding() is some(stranding) {
    offers_rewind(result, :stranding, stranding) and @offer == :rewind
  }

  if @escape.any_way is :lost(_) { return @hint() }
  if @escape.world.is_open(:black_door) { return [speech.needs_no_promise] }

  @set_promise(true)
  if @escape.stranding() is some(stranding) { return @offer_rewind(:stranding, stranding) }
  [speech.accepts_promise]
}

fn Game.set_promise(edit self, has_promised: Bool) {
  claim @maud.hints_given()
    == if has_promised == old @escape.has_promised { old @maud.hints_given() } else { 0 }

  if @escape.has_promised == has_promised { return }
  @maud.hear_change_of_heart()
  @escape.set_promise(has_promised)
}

fn Game.try_lock(edit self, lock: Lock) -> List<Text> {
  world = @escape.world
  if lock == :cell_door and world.has_roots() {
    return @rebuff(describe_obstacle(:roots), :walk(:cell_doorway, :roots))
  }

  if world.is_open(lock) { return [describe_thing(:lock(lock), world)] }
  @rebuff(describe_obstacle(:locked(lock)), :rattle(lock))
}

fn Game.rebuff(edit self, message: Str, attempt: Attempt) -> List<Text> {
  // After a ruin, "yes" means a rewind, so she mustn't offer anything else.
  if @escape.any_way is :lost(_) { return [message] }
  offer = @maud.hear_attempt(attempt) else return [message]
  @offer = :hint
  [message, maud_says(offer)]
}

fn Game.hint(edit self) -> List<Text> {
  spec hints_before = old @maud.hints_given()
  claim @maud.hints_given()
    == if is_trapped(@escape.world) { hints_before } else { min(hints_before + 1, 3) }
  claim if @escape.any_way is :lost(ruin) { offers_rewind(result, :ruin, ruin) }
  claim if next_topic(@escape) is some(topic) and hints_before == 0 {
    result is [paragraph] and is_first_hint(paragraph, topic, @discovered)
  }

  match @escape.any_way {
    :hopeful(_) => {
      plan = @escape.plan() else panic("she has a plan unless the escape is ruined")
      hint = @maud.hint(@escape.world, plan, @discovered)
      proof if hints_before == 0 {
        sentences_keep_secrets(hint.sentences, @discovered)
        prove every sentence in hint.sentences { hint.sentences.join(" ").contains(sentence) } by {
          joined_has(hint.sentences, sentence)
        }
      }

      describe_hint(hint)
    }
    :lost(ruin) => @offer_rewind(:ruin, ruin)
  }
}

fn Game.offer_rewind(edit self, loss: Loss, mistake: Mistake) -> List<Text> {
  // She never tells a player who can still get out that there's no way out. Nor does she say that
  // she's stranded while her door could still be opened, or to a player who's trapped.
  proved require match loss {
    :ruin => is_trapped(@escape.world)
    :stranding => @escape.has_promised and is_stranded(@escape.world)
  }

  claim offers_rewind(result, loss, mistake)

  @offer = :rewind
  [speech.verdict(loss, mistake, @moves_since_ruin), loss.prompt]
}

fn Game.rewind(edit self) -> List<Text> {
  undone = @escape.rewind() else return [speech.nothing_to_take_back]
  @moves_since_ruin = 0
  @maud.hear_rewind(undone)
  [speech.describe_rewind(undone), @look()]
}
