# Reviews

## 2027-01-08, at 677cb32
I read the code and the claims, and played the built program:
- 300 random games, with ruins, rewinds and promises. The 256 that hadn't already got out were finished by promising and typing her plainest hints, and all of them freed Maud. Each reminder in them named the right room, and never the player's own.
- By hand: other wordings for spending things, reminders in the middle of her questions, and descriptions before the beanstalk has grown and after it's felled.
- Lines of a million repeats (under 3 s), NUL, non-ASCII text, CRLF, a last line with no end, a folder as input, and the game piped into itself.

I found nothing wrong with the spec's three promises or with the reminders, and no panic. The bugs are in what a line is taken to mean, and in the wording.

Below, commas separate lines, and START is `take cup, search straw, plant bean, water bean, up, search cupboard`. That leaves the player in the kitchen with an empty cup and the wine.

### Bugs, worst first
1. **Pouring into the wine bottle pours the wine out.**
   - Input: START, `pour some into the wine bottle`. Or START, `east, pour into the wine bottle`.
   - Right: nothing changes, as with `pour some into the bottle`, which gets "That wouldn't do any good." NOTES.md's rule 8 says that the wine is spent only when that's asked for, and WINE BOTTLE is just the bottle's name.
   - Got: "You empty the bottle over the plant", and the stairs come down for good. REWIND says that there's nothing to take back. The second input gets "You empty the bottle onto the stones."
2. **Putting something down spends it.**
   - Input: START, `down, put the bottle on the ground`. Or START, `take poker, east, put the poker on the chest`. Or `search bench`, START, `east, put the nail on the chest`.
   - Right: nothing changes, as with PUT THE BOTTLE DOWN. These lines name the thing, but don't ask to pour it or to open anything with it (rule 8).
   - Got: "You empty the bottle over the plant", and the stairs come down for good, with no rewind. The others get "The poker bends double" and "the nail snaps".
3. **The cup is filled when the line names the bottle.**
   - Input: START, `drink wine, east, down, east, use the bottle to get water`. The last line can also be `take water with the bottle` or `fill water into the bottle`.
   - Right: the bottle is filled. NOTES.md lets the game pick a vessel only if none is named.
   - Got: "You fill the cup from the pool." The bottle stays empty.
4. **The arch is described with a beanstalk that doesn't exist.**
   - Input: `search bench, pick lock, east, up, examine arch`.
   - Right: a description with no beanstalk there, since the bean hasn't even been found.
   - Got: "The beanstalk passes close by. At full size, it would fill the arch." EXAMINE BEANSTALK then gets "You see no such thing here."
5. **Maud reports an attempt that wasn't made.**
   - Input: START, `take poker, east, pry chest, tie the rope to the gate, down, east, fill cup, west, up, west, water with cup, water with bottle, up, up, hint`.
   - Right: no remark, or one about what was really tried. The player hadn't seen or named the beam.
   - Got: "I heard you try to tie the rope to the beam. That was the right idea at the wrong moment."
6. **She remarks on an attempt after what stopped it has gone.**
   - Input: `search straw, plant bean, water bean, take cup, hint`. Trying the brass key on the rusty gate, oiling the gate and asking for a hint does the same.
   - Right: no remark, since NOTES.md says "unless what stopped it has gone". The remark does no harm, so the owner may prefer to change that line.
   - Got: "I heard you try to water the plant with the cup. That was the right idea at the wrong moment."

### For the owner to decide
These may be deliberate, but each could hurt a player.
- FORCE counts as PRY, so FORCE THE CHEST destroys the poker, though the line says neither "poker" nor "pry". Is that asking for it?
- Once the rope is tied, GO TO THE WINDOW, GO AWAY FROM THE WINDOW and LEAVE THE ROPE all climb out and end the game. Any line that starts with QUIT ends it too, such as QUIT HUMMING. Nothing is saved.
- After her notice that she's stranded, any other line ends her question, even a reminder or an OK that isn't understood. YES then gives a hint toward leaving without her. REWIND still works.
- A reminder can name a room that's lost for now or for good. START, `east, down, up, west, water with wine, east, take oil` sends the player to the passage, behind the rubble and the roots.
- OPEN MAUD'S CELL and OPEN MAUD'S CELL DOOR get "You see no such thing here." from a player who stands at her door with the key. OPEN HER DOOR works.
- Outside rule 7's three verbs, a guess can give an object away. As a first line, POUR FLASK ON STRAW is denied, while POUR XYZZY ON STRAW "wouldn't do any good".
