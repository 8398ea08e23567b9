// Maud's set speeches, and how her other words are shown.
import ./escape { Mistake }
import ./maud { Hint }
import ./parser { command_for }
import ./world { Move }

pub fn maud_says(words: Str) -> Text { "Maud says, \"{words}\"" }

pub const greeting = """
  "I'm Maud," says a voice next door. "I kept house in this tower for thirty years, until I laughed
  at the same hat. I know where everything is, and the flues bring me every sound. Ask me for a HINT
  when you're stuck, and ask again if you want it plainer. If you ever spoil your chances, I'll tell
  you."
  """

pub const accepts_promise = maud_says("Nobody has ever offered before. I'll plan for two.")
pub const needs_no_promise = maud_says("You've seen to that already, bless you.")
pub const accepts_withdrawal = maud_says("Quite right, dear. One of us should get out.")
pub const accepts_no = "\"As you like,\" says Maud."

pub const accepts_no_after_ruin =
  "\"Look around, then,\" says Maud. \"You can REWIND whenever you like.\""

pub const nothing_to_take_back =
  "\"There's nothing to take back,\" says Maud. \"You can still get out from here.\""

pub const farewell = "\"Another night, then,\" says Maud."

pub fn describe_hint(hint: Hint) -> List<Text> {
  speech = maud_says(hint.sentences.join(" "))
  step = hint.step else return [speech]
  [speech, prompt_for(step)]
}

pub fn prompt_for(step: Move) -> Text { "(Type: {command_for(step).upper_ascii()})" }

// What a mistake cost, and the prompt that follows her verdict on it.
pub table Loss | prompt: Str {
  ruin         | "(Type YES or REWIND to go back, or carry on exploring.)"
  stranding    | "(Type YES or REWIND to go back, or carry on without her.)"
}

// Names the mistake, and offers to take it back. For a stranding, this is her notice.
pub fn verdict(loss: Loss, mistake: Mistake, moves_since_ruin: Int) -> Text {
  claim result.contains(command_for(mistake.move))

  blame = "until you chose to {command_for(mistake.move)}, in the {mistake.before.room.name}."
  question = "Shall we go back to the moment before?"
  match loss {
    :ruin => """
      Maud is quiet for a long moment. "I've been through it every way I can, and there's no way
      out. There was one {blame} That was {how_long_ago(moves_since_ruin)}. {question}"
      """
    :stranding => """
      Maud sighs. "You can still get out, but not with my door open. You could {blame} {question}"
      """
  }
}

fn how_long_ago(moves_since: Int) -> Text {
  if moves_since == 0 { "just now" } else { "{moves_since + 1} moves ago" }
}

pub fn describe_rewind(undone: Move) -> Text {
  "Maud hums a tune backward, and the night unwinds. You were just about to {command_for(undone)}."
}
