# The Voice Next Door

A short text adventure for people who've never played one. You're in a cell with a cup of water, and somewhere there's a bean. Each time you water it, it breaks through another floor of the tower, which opens one route and closes another. There are three ways out, and several ways to lose them all.

Maud, the prisoner next door, has no script. She plans from wherever you've got to, and each time you ask she gets plainer: a nudge, then a clue, then the exact command. She remarks on what you've tried. If a move ruins your escape, she names it and offers to take you back. If you name something that you've seen but that's in another room, she reminds you where it is.

The better ending needs her door open. Type `free Maud` to promise that, and she plans for two, stops you from leaving without her, and tells you if a move loses the chance. `leave Maud` withdraws the promise.

## Playing

    stet build
    tmp/main

Type one command on each line. `help` lists them.

    > take cup
    You take the tin cup.

    > open door
    The cell door won't budge. You'll have to open it with something.

    > hint
    Maud says, "I heard you rattling the cell door. My plan doesn't need it. The
    man before you used to whisper to something in the straw."

    > search straw
    Deep in the straw you find a fat, speckled bean. You keep it.

    > eat bean
    You eat the bean. It kicks once on the way down.

    Maud is quiet for a long moment. "I've been through it every way I can, and
    there's no way out. There was one until you chose to eat the bean, in the
    cell. That was just now. Shall we go back to the moment before?"

    (Type YES or REWIND to go back, or carry on exploring.)

Where a line could be read either way, the game prefers the reading that costs you nothing. `put the wine on the ground` doesn't pour it, `go to the window` doesn't climb out, and `go back one floor` doesn't rewind. To do those things, say so: `pour the wine`, `climb down the rope`, `rewind`.

## Known limits
Some lines do more than you meant, or something else:
- GO TO THE GATE and GO TO THE TRAPDOOR take you through once they're open, which ends the game. GO TO THE WINDOW doesn't.
- CUT SOME LEAVES fells the whole beanstalk, and FORCE THE CHEST uses up the poker.
- USE THE BOTTLE TO GET WATER fills the cup if that's empty too, so say FILL THE BOTTLE. At the pool, FILL THE CUP WITH WINE fills it with water.
- Any line that starts with QUIT ends the game, and nothing is saved.

Some lines aren't understood:
- Extra words can get "You see no such thing here." for something that's in plain view, even if the game used them itself. THE EMPTY CUP, THE DEAD BEANSTALK, THE OPEN DOOR, MAUD'S CELL, SEARCH UNDER THE BENCH, LOOK OUT OF THE WINDOW and CHOP THE TRAPDOOR OPEN all do. Try the shortest name.
- WATER THE BEAN IN THE SOIL asks for something to carry water in, even if your cup is full. Say WATER THE BEAN.

Maud and the narrator have their lapses:
- FREE MAUD makes no promise while you're trapped, and she doesn't tell you so. Say it again after you rewind.
- When she's stranded, YES takes you back only straight after she offers. REWIND still works later.
- Her reminder can name a room that you can no longer reach.
- She may remark on an attempt that no longer matters, or get it wrong. If you tie the rope to the gate, she hears you try the beam, and if you plant the bean twice, she says that it wasn't her plan.
- A few descriptions are out of date. The arch has a beanstalk beside it before one has grown, and a cell door that you've unlocked is just "already opened" after the roots seal it. A felled beanstalk "isn't here" to be chopped again, and is still in leaf in the ending.
- Guessing with a verb other than EXAMINE, SEARCH or TAKE, as in POUR FLASK ON STRAW, can show that an object exists before you've found it.

## What's proved
These hold whenever the game answers. That it always does, without crashing or searching forever, is only tested. Two things that the rules rely on aren't proved either:
- Which command and which objects your words are taken to mean. Some lines are still misread, as the known limits say.
- The wording of the reply. Where a rule says that Maud names a move, an object or a room, it's proved that she picks the right one, and only tested that her words for it are right.

**Getting out**
- Maud has a plan exactly when there's still a way out. It's one of the shortest, unless you've promised to free her (see below).
- If you keep making the next move of her plan, you get out, in no more moves than the plan has.
- From the third time that you ask about a step, she prints the command for the next move of her plan. That typing it makes the move is only tested.
- The dungeon changes only when you make a move or rewind. Her plan changes only then, or when you make or withdraw a promise. LOOK, a hint, a refused move and a line that isn't understood change neither. (Examining a hiding place searches it, which is a move.)
- A line ends the game only if it gets you out or is understood as QUIT.

**Being trapped**
- When a move traps you, her reply names it and offers a rewind, and so does each hint until you rewind. She never says that there's no way out while there is one, promise or not.
- There was a way out just before that move, and none after it. However long you play on, REWIND or YES restores the dungeon as it was just before.

**The promise**
- FREE MAUD makes a promise unless you're trapped or her door is open, and LEAVE MAUD ends it. Nothing else makes or ends one, not even a rewind.
- If you've promised and some way out leaves her door open, her plan is one of the shortest such ways, and following it gets you out with her door open. No line takes you outside with it shut. Once there's no such way, you can leave alone.
- She's *stranded* when you can still get out, but not with her door open. If you've promised, she tells you as soon as that happens, and again at each FREE MAUD. She never says so when she isn't stranded.
- That notice names the move that did it, even if you promised later: there was a way out with her door open just before that move, and none after it.
- While your promise stands, REWIND restores the dungeon as it was just before that move, however long you've played on. So does YES, straight after the notice. If you've since been trapped, the first rewind takes back the move that trapped you, and a second the one that stranded her.

**First hints**
- A hint is a first one if you haven't asked since the game began, since you last rewound, since you made or withdrew a promise, or since the next step was done or changed. Walking toward that step doesn't count as doing it.
- While there's a way out, a first hint always has a nudge in it, and no command to type after it. If you're trapped, she names the ruinous move instead.
- While there's a way out, a first hint names no object unless you've discovered one of that name. This is checked as you play (see below).
- You discover what's in view at the start and after each move, and nothing else, and it stays discovered.

**Reminders**
- Before the game answers "You see no such thing here", it tries the name on the objects that you've discovered and could now see in another room. If one fits, she says where it is. If several do, you're asked which you mean.
- The room that she names isn't the one that you're in, and you'd see the object if you stood there now, even after a rewind. You may no longer be able to get there. For an object that spans several rooms, it's the first of the cell, the kitchen, the chapel and the passage.
- Her reminder changes nothing: not the dungeon, her plan, what she remembers or what you've discovered. Like any other answer, it ends a question that she has just asked, so YES and N no longer answer that.

**The dungeon**
- Each watering makes the beanstalk one floor taller, and no other move changes its height.
- Each watering opens one route, seals another, and leaves the rest alone. The first seals the cell door whether or not you've unlocked it. Nothing clears a seal, apart from chopping the roots.
- A lock opens when you use a tool that fits it, and in no other way. The gate has to be oiled first, and any roots cleared from the cell door. You can't walk through a shut lock or any other obstacle.
- The nail and the poker break only by opening something. No move takes away a key, the hatchet, the cup or the bottle.
- The nail, the poker and the wine should be spent only when you ask for that. Only part of this is proved: the nail needs the word "nail" or the verb PICK, the poker needs "poker" or the verb PRY (which FORCE, LEVER and PRISE also mean), and the wine needs "wine" or "bottle". If the line says WITH or USING, the verb isn't enough, and the nail or the poker has to be named. That other lines which name one, such as POUR INTO THE WINE BOTTLE, don't spend it is only tested.
- PUT never breaks the poker or swings the hatchet. It breaks the nail only if it's put somewhere with "lock" in the name. To PUT the "cup" or the "bottle" empties it only if the line says SOME or FROM. Their other names, such as THE WINE, are only tested.
- A line that has "water" as a noun, such as DRINK WATER FROM THE BOTTLE, never spends the wine.

**Walks**
- A line that's read as a walk never rewinds the game, and gets "One thing at a time, please." if it has AND or THEN in it. Telling a walk from a rewind after GO BACK is only tested.
- Only a walk takes you out of the belfry window, and never one that says "beanstalk" or "chapel". The rest of the rule that a walk has to name the way out is only tested.

## What's checked as you play
- Each sentence of a first hint is checked against what you've discovered, and isn't said if it names anything else. It's proved that no sentence skips this check, and that the check finds every word.
- A nudge that fails the check is replaced by a vague one. If that named an object, the game would stop. A test tries every vague nudge.
- The roots are never cut before they've grown, which the proof about the first watering relies on.

## What's only tested
These are tried in every situation that you can reach:
- The words that she tells you to type are understood as the move that she meant.
- Whatever counts as being in view has been named in the text.
- The words for a ruinous move, which don't go through the check above, name only things that were in view.
- No shortest way out opens Maud's door, so she suggests it only after a promise.
- Nothing that's been used up comes back.
- EXAMINE, SEARCH or TAKE gets the same answer for an object that you haven't discovered as for a made-up name. She has no reminder for it either, even if you've discovered the rest. Situations that look alike are tried once.

These are tried on examples and random games:
- The names that the game has for each object. Every nudge and remark is compared with a separate list of names, which counts plurals too.
- The map, and where each item is found.
- What a line is understood as. The tests type back the commands in HELP and the narrator's words for each object, and reword the walks, waterings and uses of tools. They try every verb after USE ... TO, TRY TO and I, before AND or THEN, on each piece of decoration and on wine that has gone.
- That a walk leads outside only if it asks for the way out, with each walking verb and many wordings, and that GO BACK rewinds with a time and not with a direction or a place.
- That PUT does what USE does, unless that would cost something, and that pouring into a vessel doesn't empty it.
- That an object in another room answers to the same names as when it's in view.
- That N means NO just after one of her questions, and north otherwise.
- That YES asks for a hint while she's stranded, except straight after her notice. Random games compare the promise, the notice and the rewinds with a plain model.
- That asking for wine doesn't spend the water in the bottle, and that a verb can be split from its OPEN.
- Her remarks on what you've tried. An obstacle that she says she heard you at has to have stopped you.
- The wording, her clues, and her remarks on unexpected solutions.
- Reading lines, and wrapping and printing the reply.

## The code
| In src/ | Its job |
|-|-|
| dungeon, world | The map, and the rules for each move |
| world_rules | Those rules stated a second time, as claims |
| planner, escape | The search for a way out, the promise, and the record of a ruinous or stranding move |
| words, things, grammar, walks, parser | From a typed line to a command |
| scenes, narration | The narrator's words |
| maud, hints, attempts, reactions, reminders | What Maud remembers and says |
| game, main | One sitting, and the terminal |
