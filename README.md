# The Voice Next Door

A short text adventure for people who've never played one. You're in a cell with a cup of water, and somewhere there's a bean. Each time you water it, it breaks through another floor of the tower, which opens one route and closes another. There are three ways out, and several ways to lose them all.

Maud, the prisoner next door, has no script. She plans one of the shortest ways out from wherever you've got to, and each time you ask she gets plainer: a nudge, then a clue, then the exact command. She remarks on what you've tried. If a move ruins your escape, so that you're *trapped*, she names it and offers to take you back. If you name something that you've seen but that's in another room, she reminds you where it is.

The better ending needs her door open. Type `free Maud` to promise that, and she plans for two, stops you from leaving without her, and tells you if a move *strands* her, which means that you can still get out, but not with her door open. `leave Maud` withdraws the promise.

## Playing
Build the game and start it from this folder:

    stet build
    tmp/main

It introduces Maud and your cell, and then you type one command on each line. `help` lists them. A game can begin like this:

    > take cup
    You take the tin cup.

    > open door
    The cell door won't budge. You'll have to open it with something.

    > hint
    Maud says, "I heard you rattling the cell door. My plan doesn't need it. The
    man before you used to whisper to something in the straw."

    > search straw
    Deep in the straw you find a fat, speckled bean. You keep it.

    > eat bean
    You eat the bean. It kicks once on the way down.

    Maud is quiet for a long moment. "I've been through it every way I can, and
    there's no way out. There was one until you chose to eat the bean, in the
    cell. That was just now. Shall we go back to the moment before?"

    (Type YES or REWIND to go back, or carry on exploring.)

Where a line could be read either way, the game prefers the reading that costs you nothing. `put the wine on the ground` doesn't pour it, `go to the window` doesn't climb out, and `go back one floor` doesn't rewind. To do those things, say so: `pour the wine`, `climb down the rope`, `rewind`.

## Known limits
Some lines do more than you meant, or something else:
- GO TO THE GATE and GO TO THE TRAPDOOR take you through once they're open, which ends the game. GO TO THE WINDOW doesn't.
- CUT SOME LEAVES fells the whole beanstalk, and FORCE THE CHEST uses up the poker.
- USE THE BOTTLE TO GET WATER fills the cup if that's empty, so say FILL THE BOTTLE. At the pool, FILL THE CUP WITH WINE fills it with water.
- Any line that starts with QUIT ends the game, and nothing is saved.

Some lines aren't understood:
- Extra words can get "You see no such thing here." for something that's in plain view, even if the game used them itself. THE EMPTY CUP, THE DEAD BEANSTALK, THE OPEN DOOR, MAUD'S CELL, SEARCH UNDER THE BENCH, LOOK OUT OF THE WINDOW and CHOP THE TRAPDOOR OPEN all do. Try the shortest name.
- WATER THE BEAN IN THE SOIL asks for something to carry water in, even if your cup is full. Say WATER THE BEAN.

Maud and the narrator have their lapses:
- FREE MAUD makes no promise while you're trapped, and she doesn't tell you so. Say it again after you rewind.
- When she's stranded, YES takes you back only straight after she offers. REWIND still works later.
- Her reminder can name a room that you can no longer reach.
- She may remark on an attempt that no longer matters, or get it wrong. If you tie the rope to the gate, she hears you try the beam, and if you plant the bean twice, she says that it wasn't her plan.
- A few descriptions are out of date. The arch has a beanstalk beside it before one has grown, and a cell door that you've unlocked is just "already opened" after the roots seal it. A felled beanstalk "isn't here" to be chopped again, and is still in leaf in the ending.
- Guessing with a verb other than EXAMINE, SEARCH or TAKE, as in POUR FLASK ON STRAW, can show that an object exists before you've found it.

## What's proved
`stet prove` proves these rules for every line that the game answers. All but the last start from the command that your words are taken for, and where Maud names a move or a room, what's proved is that she picks the right one.

- **Her plan gets you out.** She has one exactly when there's still a way out, and making its moves in turn leads outside. From the third time that you ask about a step, she gives its next move. It's one of the shortest ways out, or of those that open her door while you have a promise that can be kept.
- **She knows when you're trapped.** She says so at once, and never while there's a way out. She names the move that lost the last one, and REWIND restores the dungeon as it was just before, however long you've played on.
- **She holds you to your promise.** While it can be kept, nothing takes you outside with her door shut. If a move strands her after you've promised, she says so and names it, and she never says so falsely. While the promise stands, you can rewind to just before that move.
- **A first hint spoils nothing.** While there's a way out, her first hint about a step has a nudge in it, and uses an object's name only if you've discovered something of that name. This is checked as you play, and the proof is that no sentence gets past the check.
- **Her reminders are true.** You'd see the object if you stood in the room that she names, and being reminded costs you nothing.
- **The dungeon follows its rules.** It changes only when you make a move or rewind, so a refused move costs nothing. Each watering breaks through one floor, opens one route and seals another, and a lock opens only to a tool that fits.
- **Nothing precious is spent unnamed.** The wine is spent only by a line that says "wine" or "bottle". The nail and the poker have to be named too, unless the verb is PICK for the nail, or PRY or a word like it for the poker.

## What's only tested
`stet test --scripts` tries the rest.

- **What your words are taken to mean** is tested on many wordings of each command. That includes whether a line that names something really asks to spend it, whether a walk asks for the way out, and whether GO BACK is a walk or a rewind. A few narrower rules about PUT, WITH and walks are proved, in src/parser.stet.
- **Some things are tried in every situation that you can reach.** The command that she tells you to type makes the move that she meant, whatever counts as discovered has been named in the text, and EXAMINE, SEARCH or TAKE treats an undiscovered object like a made-up one.
- **The wording and the content** are tested on examples and random games. That covers the map, the names of objects, the narration, and her clues and remarks.
- **That the game always answers,** without crashing or searching forever, is tested on those games and on very long lines.

## The code
| In src/ | Its job |
|-|-|
| dungeon, world | The map, and the rules for each move |
| planner, escape | The search for a way out, the promise, and the record of a ruinous or stranding move |
| words, vocabulary, back, grammar | From a typed line to a sentence |
| things, parser, spending, walks | From a sentence to a command |
| scenes, narration | The narrator's words |
| maud, hints, attempts, reactions, reminders, speech | What Maud remembers and says |
| game, main | One sitting, and the terminal |
| world_rules, game_rules | The rules of the dungeon and of a sitting, stated a second time for the proofs |

Each .tests file covers one subject, or holds helpers that the others share. NOTES.md has the rules in more detail.
