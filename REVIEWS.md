# Reviews

## 2027-01-08, at 677cb32
I read the code and the claims, and played the built program:
- 300 random games, with ruins, rewinds and promises. The 256 that hadn't already got out were finished by promising and typing her plainest hints, and all of them freed Maud. Each reminder in them named the right room, and never the player's own.
- By hand: other wordings for spending things, reminders in the middle of her questions, and descriptions before the beanstalk has grown and after it's felled.
- Lines of a million repeats (under 3 s), NUL, non-ASCII text, CRLF, a last line with no end, a folder as input, and the game piped into itself.

I found nothing wrong with the spec's three promises or with the reminders, and no panic. The bugs are in what a line is taken to mean, and in the wording.

Below, commas separate lines, and START is `take cup, search straw, plant bean, water bean, up, search cupboard`. That leaves the player in the kitchen with an empty cup and the wine.

### Bugs, worst first
1. **Pouring into the wine bottle pours the wine out.**
   - Input: START, `pour some into the wine bottle`. Or START, `east, pour into the wine bottle`.
   - Right: nothing changes, as with `pour some into the bottle`, which gets "That wouldn't do any good." NOTES.md's rule 8 says that the wine is spent only when that's asked for, and WINE BOTTLE is just the bottle's name.
   - Got: "You empty the bottle over the plant", and the stairs come down for good. REWIND says that there's nothing to take back. The second input gets "You empty the bottle onto the stones."
2. **Putting something down spends it.**
   - Input: START, `down, put the bottle on the ground`. Or START, `take poker, east, put the poker on the chest`. Or `search bench`, START, `east, put the nail on the chest`.
   - Right: nothing changes, as with PUT THE BOTTLE DOWN. These lines name the thing, but don't ask to pour it or to open anything with it (rule 8).
   - Got: "You empty the bottle over the plant", and the stairs come down for good, with no rewind. The others get "The poker bends double" and "the nail snaps".
3. **The cup is filled when the line names the bottle.**
   - Input: START, `drink wine, east, down, east, use the bottle to get water`. The last line can also be `take water with the bottle` or `fill water into the bottle`.
   - Right: the bottle is filled. NOTES.md lets the game pick a vessel only if none is named.
   - Got: "You fill the cup from the pool." The bottle stays empty.
4. **The arch is described with a beanstalk that doesn't exist.**
   - Input: `search bench, pick lock, east, up, examine arch`.
   - Right: a description with no beanstalk there, since the bean hasn't even been found.
   - Got: "The beanstalk passes close by. At full size, it would fill the arch." EXAMINE BEANSTALK then gets "You see no such thing here."
5. **Maud reports an attempt that wasn't made.**
   - Input: START, `take poker, east, pry chest, tie the rope to the gate, down, east, fill cup, west, up, west, water with cup, water with bottle, up, up, hint`.
   - Right: no remark, or one about what was really tried. The player hadn't seen or named the beam.
   - Got: "I heard you try to tie the rope to the beam. That was the right idea at the wrong moment."
6. **She remarks on an attempt after what stopped it has gone.**
   - Input: `search straw, plant bean, water bean, take cup, hint`. Trying the brass key on the rusty gate, oiling the gate and asking for a hint does the same.
   - Right: no remark, since NOTES.md says "unless what stopped it has gone". The remark does no harm, so the owner may prefer to change that line.
   - Got: "I heard you try to water the plant with the cup. That was the right idea at the wrong moment."

### For the owner to decide
These may be deliberate, but each could hurt a player.
- FORCE counts as PRY, so FORCE THE CHEST destroys the poker, though the line says neither "poker" nor "pry". Is that asking for it?
- Once the rope is tied, GO TO THE WINDOW, GO AWAY FROM THE WINDOW and LEAVE THE ROPE all climb out and end the game. Any line that starts with QUIT ends it too, such as QUIT HUMMING. Nothing is saved.
- After her notice that she's stranded, any other line ends her question, even a reminder or an OK that isn't understood. YES then gives a hint toward leaving without her. REWIND still works.
- A reminder can name a room that's lost for now or for good. START, `east, down, up, west, water with wine, east, take oil` sends the player to the passage, behind the rubble and the roots.
- OPEN MAUD'S CELL and OPEN MAUD'S CELL DOOR get "You see no such thing here." from a player who stands at her door with the key. OPEN HER DOOR works.
- Outside rule 7's three verbs, a guess can give an object away. As a first line, POUR FLASK ON STRAW is denied, while POUR XYZZY ON STRAW "wouldn't do any good".

## 2027-01-08, at 3f693fb
The code hasn't changed since the review above, so its bugs stand and aren't repeated. I read the code again, and played the built program where that review hadn't:
- 200 random games, 198 of them finished on her hints, half with a promise. Each clue named the move, the room and the purpose that then came true, and "stretch your legs" was said exactly when a walk came first.
- By hand: wordings of walks and of GO BACK, two commands on a line, the narrator's own phrases, doing a thing twice, and the ending after the beanstalk is felled.
- A real terminal (a blank line, the arrow keys, Ctrl-D), an operand, and a full disk as output.

I found no panic, and nothing wrong with her plans, clues or reminders. Again the bugs are in what a line is taken to mean, and in the wording.

START is as above. TOP is START, `take poker, east, pry chest, down, east, fill cup, west, up, west, water with cup, water with wine, up, up`, which leaves the player in the belfry with the rope.

### Bugs, worst first
1. **A walk that starts GO BACK ONE is taken for a rewind.**
   - Input: TOP, `free Maud, no, tie rope, go back one floor`. The last line can also be `go back one room` or `go back one step down`.
   - Right: a walk to the chapel, or "Say which way". NOTES.md says that GO BACK with a direction or a place is a walk, and the player has just declined the rewind.
   - Got: "the night unwinds". Every move since the third watering is lost, and can't be had back. A trapped player who's exploring gets the same.
2. **In the belfry, mentioning the rope overrides the way that's named.**
   - Input: TOP, `tie rope, go down the beanstalk and leave the rope`. Or TOP, `climb down the beanstalk with the rope, hint`.
   - Right: the player goes down to the chapel, since the line names both that direction and that route.
   - Got: "You go down the rope", and the game ends without Maud. The second input gets "It's fifty feet down", and then "I heard you at the window." So does GO DOWN TO GET THE ROPE, from a player who came up without it. The review above lists LEAVE THE ROPE, which names no other way.
3. **Of two walks on a line, the second is made and the first is skipped.**
   - Input: START, `go through the arch and then down`.
   - Right: the gatehouse, as GO EAST AND THEN UP makes its first walk, or else "One thing at a time, please."
   - Got: the cell, which is on neither walk. In the cistern with the trapdoor open, GO TO THE PASSAGE AND THEN DOWN ends the game.
4. **The nail or the poker is spent by a line that says to use something else.**
   - Input: START, `take poker, east, pry the chest with my back`. Or `search bench, pick the lock with my back`.
   - Right: nothing changes, as with PRY THE CHEST WITH MY SHOULDER (rule 8).
   - Got: "The poker bends double", with no rewind, and "the nail snaps".
5. **GO BACK with most times is denied.**
   - Input: `search straw, eat bean, search bench, go back two moves`. The last line can also be `go back a few moves` or `go back to the point before I ate the bean`.
   - Right: a rewind. NOTES.md says that GO BACK with a time means REWIND, and GO BACK ONE MOVE and GO BACK 2 MOVES both work.
   - Got: "You see no such thing here."
6. **A player with a full cup is told that they need something to carry water in.**
   - Input: `take cup, search straw, plant bean, water the bean in the soil`.
   - Right: the bean is watered. NOTES.md says that the game picks a vessel of water if none is named.
   - Got: "You'd need to use something that you can carry water in." Adding WITH THE CUP gets "You see no such thing here."
7. **Things in view are denied when they're called by the narrator's words.**
   - Input: START, `east, down, east, fill the empty cup`. Or START, `take poker, water with wine, up, pry the oak door to the east`. Or `examine the dead beanstalk`, after felling it.
   - Right: the command is carried out. NOTES.md says that an object answers to the narrator's words, which are "the tin cup, empty" (Maud says "An empty cup"), "an oak door to the east" and "The dead beanstalk".
   - Got: "You see no such thing here."
8. **The felled beanstalk is called absent, and then alive.**
   - Input: `search bench`, TOP, `down, pick door, east, take hatchet, west, up, chop beanstalk, chop beanstalk, tie rope, west`.
   - Right: the second chop says that it's done already, and the ending fits a beanstalk that "withers from top to bottom".
   - Got: "That isn't here.", though LOOK shows it. The ending has "bean leaves nodding from every window".

### For the owner to decide
- FREE MAUD while trapped makes no promise, and nothing says so. After `search straw, eat bean, free Maud, yes`, her hints lead out and leave her behind with no warning. NOTES.md has it this way.
- The left arrow key counts as the word D. On a terminal, typing GO EATS, pressing it twice to mend the slip and pressing Enter goes down. Over the open trapdoor, that ends the game.
- CHOP THE TRAPDOOR OPEN gets "You see no such thing here.", though the game's own answer to CHOP THE TRAPDOOR is "You chop the trapdoor open." So do FILL THE CUP UP WITH WATER, SEARCH UNDER THE BENCH, LOOK OUT OF THE WINDOW and GO THROUGH THE OPEN DOOR. A newcomer may conclude that the thing isn't there.
- CUT SOME LEAVES fells the whole beanstalk, and so does PUT THE HATCHET ON THE BEANSTALK. FILL THE CUP WITH WINE, in the cistern, fills it from the pool.
- After PLANT BEAN twice, she says "I heard you try to plant the bean. My plan doesn't call for that.", though the planting was her plan. TIE ROPE twice does the same.
- Once roots have sealed a cell door that was unlocked, EXAMINE says only "You've already opened the cell door." A player with the iron key who then tries to open it gets no remark in the next hint, though the roots are still there.
