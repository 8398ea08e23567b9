# Notes

## Rules that must always hold
1. If there's still a way out, doing what her plainest hints say gets me out. If I've promised to free her and it can still be done, it gets me out with her door open.
2. She tells me that I'm trapped when I really am, and never while I can get out alone, promise or not. She gives her notice only when she's really stranded.
3. The move that she blames is the one that trapped me or stranded her, and her offer puts me back just before it, however long I've played on.
4. Her first hint about each step never names an object that I haven't discovered.
5. Each watering breaks through exactly one floor, which opens one route and closes another. Nothing else makes the beanstalk grow.
6. A move that's refused costs me nothing.
7. Guessing gives nothing away: EXAMINE, SEARCH or TAKE gets the same answer for an object that I haven't discovered as for a made-up name. Decoration is no secret.
8. However I word a command, the nail, the poker and the wine are spent only when I ask for that.
9. When her reminder names a room, the object is really there now, even after a rewind. A reminder costs me nothing: the dungeon, her plan and her next hint are as they were.
10. A walk takes me outside only when it names the way out, and a line that asks for a walk never rewinds the game.

## Other rules that a player would notice

### The dungeon
- **Watering.** The beanstalk can be watered from any room that it reaches, with water or wine. The waterings seal the cell door with roots (even if it's still locked), bring down the stairs and plug the kitchen arch, in that order. Only the roots can be cleared. A fourth watering is refused.
- **Carrying.** Nothing can be dropped, and there's no limit on what's carried or on the number of moves.
- **Discovering.** Examining a hiding place searches it, and what's found is taken at once. An object is discovered once it has been in view, and stays discovered after a rewind. Hearing of it in a clue doesn't count.
- **The end.** The game exits with code 0 on an escape, QUIT or the end of the input. The prompt is shown only on a terminal.

### Maud
- **Hints** are about the next thing to do apart from walking, and she keeps to her plan while the player follows it. They go back to a nudge when that thing is done or changes (even if it changes back before she's asked), after a rewind, and when a promise is made or withdrawn, but not when that command is merely repeated.
- **Remarks.** Each hint remarks on one failed attempt, if any is waiting, and she offers a hint when a failure is repeated. Walking into a locked door and trying to open it bare-handed are the same attempt. She drops a remark about a lock once it's open, about any other obstacle once that has gone or changed, and about a refused move once that same move is made. A rewind drops them all. Otherwise she makes it, even if what stopped the attempt has gone.
- **Warnings.** With a nudge, she warns against one move that was taken back, if it would still trap the player. She doesn't warn against one that would only strand her again.
- **Rewinds.** She names a ruinous move at once, and again at each request for a hint. REWIND works after a ruin, or else while the player has promised and she's stranded. If both have happened, the ruin is announced and taken back first, and a second REWIND takes back the stranding move.
- **YES and N.** YES rewinds at any time after a ruin, or straight after her notice, and otherwise asks for a hint. N means NO when the last answer asked "Shall we go back to the moment before?" or "Would you like a HINT?". At any other time it's north, and NORTH and GO N always are.
- **The promise** is made by just the words FREE MAUD or RESCUE MAUD, in any room, and isn't a move. If her door is already open, she only thanks the player. Only LEAVE MAUD ends it, and not a rewind.
  - While it can be kept, her hints and remarks follow the plan for two, and a step outside with her door shut gets "You promised Maud.", which isn't a failed attempt. No escape needs her door open, so she never suggests it otherwise.
  - Her notice names a stranding move at once, in place of any remark, and again at each FREE MAUD. While she's stranded, her hints follow a shortest way out, the player may leave, and NO gets "As you like".
- **Reminders.** A name that would be denied, but fits a discovered object that can be seen in another room, gets "You'll find the poker in the kitchen, dear.", or "Do you mean" if it fits several. That holds even if the player is trapped, and isn't a hint or a failed attempt.
  - For an object that spans several rooms, she gives the first that fits of the cell, the kitchen, the chapel and the passage.
  - The planted bean, the tied rope, the felled beanstalk and the fallen stairs can still be seen. What's undiscovered, used up, gone or hidden again by a rewind is denied, whatever the verb.

### Reading a line
- **Lead-ins.** PLEASE and the articles don't count, and nor does TRY TO or I WANT TO in front of a command. USE (but not PUT or TRY), a thing, TO and a command is that command USING that thing, which is the same as WITH except in a walk by the rope.
- **I** means INVENTORY by itself. I NEED A HINT, I WANT A HINT, I AM STUCK and I'M STUCK mean HINT. Apart from I WANT TO, any other line that starts with I, I'D or the like isn't a known command.
- **OPEN** can be split from its verb before WITH or USING, as in PRY THE CHEST OPEN WITH THE POKER.
- **Names.** An object answers to its name, some synonyms and a fixed list of the narrator's adjectives, as in THE GUARD'S COAT, but not to an adjective alone. Any other noun gets "You see no such thing here." If a line has two names that aren't in view, the first that the game looks up decides the answer.
- **AND or THEN** gets "One thing at a time, please." in any walk, and in any line that would otherwise be denied for a name.
- **Decoration** gets "That's only scenery. You won't need it." in its own room, with or without its adjectives, and is denied anywhere else. It's the cell's flagstone, the passage's vault and niche, the cistern's chamber and cracks, the kitchen's ashes and chimney, the chapel's saints and hole, the study's pardons, and the belfry's stars and meadow.

### Spending things
- **Tools.** The nail and the poker each open one thing and break, while keys and the hatchet are kept. A key that fits needn't be named. The wine has to be, and so do the nail and the poker, unless the verb is PICK or PRY (or FORCE, PRISE or LEVER) and the line doesn't say WITH or USING.
  - So PICK THE LOCK WITH MY BACK is denied like WITH MY SHOULDER, and so is WITH and nothing.
  - OPEN THE CHEST FOR THE NAIL and WATER THE BEAN IN THE BOTTLE don't name it as the tool, and get "That wouldn't do any good."
- **Vessels.** Where a line leaves the vessel out, or calls it just WATER, the game picks a carried one that holds water, or an empty one to fill, and tries the cup first. It picks one for TAKE WATER and FILL WATER even if the line goes on to name the other. It doesn't pick one for EMPTY by itself, or if some other noun stands where the vessel would, as in WATER THE BEAN IN THE SOIL.
- **The bottle.** WINE BOTTLE is just its name, but BOTTLE OF WINE and WATER BOTTLE each name a liquid. A line that would spend what's in it but names the other liquid gets "That's not what's in the bottle." Once the wine has gone, a line that calls it just WINE gets "The wine is all gone.", unless it's a command such as HINT or GO BACK, whose nouns don't matter.
- **DRINK FROM THE POOL** gets "You drink from your hands. It's very cold." and changes nothing, whatever is carried. DRINK WATER, even there, is from a vessel.
- **POUR** into a vessel, by any name, gets "That wouldn't do any good." POUR ON, OVER or IN THE WINE (or WATER) pours that liquid, but not with SOME before the preposition, or with IN and the word BOTTLE.
- **PUT** means USE, but where that would empty the cup or the bottle, break the nail or the poker, or swing the hatchet, it gets "You might need it, and your pockets are deep." The exceptions are the nail IN a LOCK, and a liquid. SOME WATER, SOME WINE, and either FROM a vessel are liquids. So are plain WATER, THE WATER and plain WINE, except on the GROUND. THE WINE is the bottle.

### Walks
- **Going outside.** A step that would lead outside gets "Say which way" if the line names another way or room too (GO DOWN TO THE PASSAGE, in the cistern), turns from the way out (RUN FROM THE GATE, LEAVE THE GATE), or has only a stray letter for it (the D in I'D, or the left arrow key).
- **The rope or the window** is the way only if the player climbs it, or goes down, through, out of, by or using it, and names neither the beanstalk nor the chapel. Otherwise they go the way that's named, or get "Say which way". So USE THE ROPE TO GO DOWN leads outside, and GO DOWN WITH THE ROPE and GO DOWN WITHOUT USING THE ROPE lead to the chapel.
- **GO BACK** means REWIND by itself or with only a time, as in GO BACK TWO MOVES or GO BACK TO THE MOMENT BEFORE. A direction or a place makes it a walk, unless that follows BEFORE or WHEN. So does a noun that isn't a known time, as in GO BACK ONE LANDING. In a walk with BACK, how far adds nothing: GO BACK ONE STEP DOWN goes down, and GO BACK ONE FLOOR gets "Say which way".
