# Notes

## Open questions about the spec
- Should GO TO THE GATE or GO TO THE TRAPDOOR take the player through it, once it's open? Each still does, and ends the game. They name the way out, as rule 13 asks, and the stricter rule on wording was given only for the rope and the window.

## Rules that must always hold
1. If there's still a way out, doing what her plainest hints say gets me out.
2. She tells me that I'm trapped when I really am, and never while I can get out alone, promise or not.
3. The move that she blames is the one that ruined my escape, and her offer puts me back just before it, however long I've played on.
4. Her first hint about each step never names an object that I haven't discovered.
5. Each watering breaks through exactly one floor, which opens one route and closes another. Nothing else makes the beanstalk grow.
6. A move that's refused costs me nothing.
7. Guessing gives nothing away: EXAMINE, SEARCH or TAKE gets the same answer for an object that I haven't discovered as for a made-up name. Decoration is no secret.
8. However I word a command, the nail, the poker and the wine are spent only when I ask for that.
9. If I've promised to free her and it can still be done, doing what her plainest hints say gets me out with her door open.
10. She gives the notice only when she's really stranded. It names the move that did it, and her offer puts me back just before that move, however long I've played on.
11. When her reminder names a room, the object is really there now, even after a rewind.
12. Her reminder costs me nothing: the dungeon, her plan and her next hint are as they were.
13. A walk takes me outside only when it names the way out.
14. A line that asks for a walk never rewinds the game.

## Other rules that a player would notice
- The waterings seal the cell door with roots, bring down the stairs and plug the kitchen arch, in that order. Only the roots can be cleared. A fourth watering is refused, since no floor is left.
- The roots count as closing the cell door, even if it's still locked.
- The beanstalk can be watered from any room that it reaches, with water or wine.
- The nail and the poker each open one thing and break. Keys and the hatchet are kept.
- The game picks a key that fits, or a vessel of water, if none is named. It spends the wine only if that's named, and the nail or the poker only if it's named or the verb is "pick" or "pry". FORCE means PRY, and so asks for the poker.
- PICK or PRY with WITH or USING spends only a tool that's named, so WITH MY BACK is denied like WITH MY SHOULDER, and so is WITH and nothing. OPEN THE CHEST FOR THE NAIL and WATER THE BEAN IN THE BOTTLE don't name it as the tool, and get "That wouldn't do any good."
- Once the wine has gone, a line that calls the bottle just WINE gets "The wine is all gone." and changes nothing, unless it's a command such as HINT or GO BACK, whose nouns don't matter. WINE BOTTLE still names it.
- A line that would spend what's in the bottle but names the other liquid gets "That's not what's in the bottle." and changes nothing. WINE BOTTLE is just its name, but BOTTLE OF WINE and WATER BOTTLE each name a liquid.
- DRINK FROM THE POOL gets "You drink from your hands. It's very cold." and changes nothing, whatever is carried. DRINK WATER, even there, is from a vessel.
- Nothing can be dropped, and there's no limit on what's carried or on the number of moves.
- An object answers to the narrator's words for it, such as THE GUARD'S COAT, but not to an adjective alone.
- Pouring into a vessel, by any name, gets "That wouldn't do any good." POUR ON, OVER or IN THE WINE (or WATER) pours that liquid, but not with SOME before the preposition, or with IN and the word BOTTLE.
- PUT means USE, but where that would empty the cup or the bottle, break the nail or the poker, or swing the hatchet, it gets "You might need it, and your pockets are deep." The exceptions are the nail IN a LOCK, and a liquid.
- After PUT, SOME WATER, SOME WINE, and either FROM a vessel are liquids. So are plain WATER, THE WATER and plain WINE, except on the GROUND. THE WINE is the bottle.
- USE, a thing, TO and a command is that command USING that thing, which is the same as WITH except in a walk by the rope. This is only so for the word USE, and not for PUT or TRY. TRY TO or I WANT TO in front of a command adds nothing.
- A verb that ends in OPEN can be split around its object before WITH or USING, as in PRY THE CHEST OPEN WITH THE POKER.
- I NEED A HINT, I WANT A HINT, I AM STUCK and I'M STUCK mean HINT. I means INVENTORY only by itself, and apart from I WANT TO, any other line that starts with I, I'D or the like isn't a known command. PLEASE and the articles don't count, here as elsewhere.
- Decoration gets "That's only scenery. You won't need it." in its own room, with or without the narrator's adjectives, and is denied anywhere else. It's the cell's flagstone, the passage's vault and niche, the cistern's chamber and cracks, the kitchen's ashes and chimney, the chapel's saints and hole, the study's pardons, and the belfry's stars and meadow.
- A name that would be denied, but fits a discovered object that can be seen in another room, gets her reminder: "You'll find the poker in the kitchen, dear." If it fits several, it gets "Do you mean". She does this even if the player is trapped or has promised, and it isn't a hint or a failed attempt.
- She never places an undiscovered object, whatever the verb, and an item that a rewind has hidden again is denied.
- For an object that spans several rooms, she gives the first that fits of the cell, the kitchen, the chapel and the passage. She doesn't ask whether it can still be reached.
- The planted bean, the tied rope, the felled beanstalk and the fallen stairs can still be seen, so she says where they are. What's used up or gone is denied.
- If a line has two names that aren't in view, the first that the game looks up decides the answer.
- Beyond that, the game doesn't say which words it knows. A noun that it doesn't know gets "You see no such thing here." If the line has AND or THEN in it, it gets "One thing at a time, please." instead.
- Examining a hiding place searches it, and what's found is taken at once.
- An object is discovered once it has been in view, and stays discovered after a rewind. Hearing of it in a clue doesn't count.
- Hints are about the next thing to do apart from walking. They go back to a nudge when that changes (even if it changes back before she's asked) or is done, after a rewind, and when a promise is made or withdrawn, but not when the command is merely repeated.
- She suggests one of the shortest ways out, and keeps to it while the player follows it. While a promise can be kept, her hints and remarks follow one of the shortest that open her door.
- She remarks on one failed attempt in each hint, unless what stopped it has gone, and offers a hint if a failure is repeated. Walking into a locked door and trying to open it bare-handed are the same attempt.
- With a nudge, she warns against one move that was taken back, if it would still be ruinous. She doesn't warn against one that would only strand her again.
- She names a ruinous move at once, unasked, and again at each request for a hint.
- REWIND works after a ruin, or else while the player has promised and she's stranded. YES accepts it at any time after a ruin, or straight after her notice, and otherwise asks for a hint.
- N means NO when the game's last answer asked "Shall we go back to the moment before?" or "Would you like a HINT?". At any other time it's north, and NORTH and GO N always are.
- Any walk with AND or THEN in it gets "One thing at a time, please."
- The rope or the window is the way only if the player climbs it, or goes down, through, out of, by or using it, and names neither the beanstalk nor the chapel. Otherwise they go the way that's named, or get "Say which way". So USE THE ROPE TO GO DOWN leads outside, and GO DOWN WITH THE ROPE and GO DOWN WITHOUT USING THE ROPE lead to the chapel.
- A step that would lead outside gets "Say which way" if the line names another way or room too (GO DOWN TO THE PASSAGE, in the cistern), turns from the way out (RUN FROM THE GATE, LEAVE THE GATE), or has only a stray letter for it (the D in I'D, or the left arrow key).
- GO BACK means REWIND by itself or with only a time, as in GO BACK TWO MOVES or GO BACK TO THE MOMENT BEFORE. A direction or a place makes it a walk, unless that follows BEFORE or WHEN. So does a noun that isn't a known time, as in GO BACK ONE LANDING.
- In a walk with BACK, how far adds nothing: GO BACK ONE STEP DOWN goes down, and GO BACK ONE FLOOR gets "Say which way".
- Opening Maud's door changes the ending. No escape needs it, so she suggests it only after a promise.
- FREE MAUD or RESCUE MAUD works in any room, and isn't a move. If the player is trapped, it's answered as HINT, and if her door is open, she thanks them. Otherwise it's a promise, which only LEAVE MAUD ends, and not a rewind.
- Only those three commands make or withdraw the promise. FREE HER and FREE MAUD WITH THE KEY aren't understood, and LEAVE WITH MAUD is a walk that needs a direction.
- While a promise can be kept and her door is shut, a step that would lead outside gets "You promised Maud." She doesn't count that as a failed attempt.
- A move strands her if it leaves a way out, but no longer one with her door open. Her notice names that move at once, in place of any remark, if the player has promised, and at each FREE MAUD after it.
- While she's stranded, her hints follow a shortest way out, the player may leave, and NO gets "As you like". A later ruin is announced and rewound first, and a second REWIND takes back the stranding move.
- Nothing is saved. The game ends with exit code 0 on an escape, QUIT or the end of the input. The prompt is shown only on a terminal.
