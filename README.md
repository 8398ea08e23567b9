# The Voice Next Door

A short text adventure for people who've never played one. You're in a cell with a cup of water, and somewhere there's a bean. Each time you water it, it breaks through another floor of the tower, which opens one route and closes another. There are three ways out, and several ways to lose them all.

Maud, the prisoner next door, has no script. She plans from wherever you've got to, and each time you ask she gets plainer: a nudge, then a clue, then the exact command. She remarks on what you've tried. If a move ruins your escape, she names it and offers to take you back.

## Playing

    stet build
    tmp/main

Type one command on each line. `help` lists them.

    > take cup
    You take the tin cup.

    > open door
    The cell door won't budge. You'll have to open it with something.

    > hint
    Maud says, "I heard you rattling the cell door. My plan doesn't need it. The
    man before you used to whisper to something in the straw."

    > search straw
    Deep in the straw you find a fat, speckled bean. You keep it.

    > eat bean
    You eat the bean. It kicks once on the way down.

    Maud is quiet for a long moment. "I've been through it every way I can, and
    there's no way out. There was one until you chose to eat the bean, in the
    cell. That was just now. Shall we go back to the moment before?"

    (Type YES or REWIND to go back, or carry on exploring.)

## What's proved
These hold whenever the game answers. That it always does, without crashing or searching forever, is only tested.
- Maud has a plan exactly when some sequence of moves would get you out.
- If you keep making the next move of her plan, you get out, in no more moves than the plan has. Her third hint in a row gives that move.
- There was a way out just before the move that she blames, and none after it. She goes on blaming that move while you play on, and a rewind restores the dungeon as it was just before.
- Each watering makes the beanstalk one floor taller, and no other move changes its height.
- A move that's refused leaves the dungeon and your belongings as they were.

## What's checked as you play
Each sentence of a first hint is checked against the record of what you've discovered, and isn't said if it names anything else. It's proved that no sentence skips this check. Her words about a ruinous move don't go through it, and are only tested.

## What's only tested
- The words that she tells you to type are understood as the move that she meant. This is tried for every allowed move in every situation that you can reach.
- The record of what you've discovered matches what you've been shown. Random games compare her first hints with the text that was printed before them.
- Which route each watering opens and closes, and the rules of the locks and tools.
- Her remarks on what you've tried and on unexpected solutions, the rest of the parser and the wording, and the reading and printing of lines.

## The code
| In src/ | Its job |
|-|-|
| dungeon, world | The map, and the rules for each move |
| planner, escape | The search for a way out, and the record of a ruinous move |
| things, grammar, parser | From a typed line to a command |
| scenes, narration | The narrator's words |
| maud, hints, attempts, reactions | What Maud remembers and says |
| game, main | One sitting, and the terminal |
