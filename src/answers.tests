// Answers that several files of tests expect, written out apart from the game's own words.
pub const denial = "You see no such thing here."
pub const which_way = "Say which way: NORTH, SOUTH, EAST, WEST, UP or DOWN."
pub const one_at_a_time = "One thing at a time, please."
pub const deep_pockets = "You might need it, and your pockets are deep."
pub const no_good = "That wouldn't do any good."
pub const wrong_liquid = "That's not what's in the bottle."
pub const only_scenery = "That's only scenery. You won't need it."
pub const unwound = "Maud hums a tune backward, and the night unwinds. You were just about to "

pub fn youll_find(what_and_where: Str) -> Text {
  "Maud says, \"You'll find {what_and_where}, dear.\""
}
