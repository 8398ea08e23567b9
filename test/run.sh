#!/bin/sh
# Plays the built program, $PROGRAM, through a pipe, mostly with very long lines and games.
set -e

# Prints some words a number of times, all on one line.
many() { yes "$2" | head -n "$1" | tr '\n' ' '; }

# A short game, with a rewind.
printf '%s\n' 'search straw' 'eat bean' yes 'plant bean' 'take cup' 'water bean' up | "$PROGRAM" > out
grep -q 'Maud hums a tune backward' out
grep -q '^KITCHEN' out

# Bytes that aren't text, and a very long name.
{ printf '\377\376\000\ntake '; many 200000 cup; printf '\ni\n'; } | "$PROGRAM" > out
grep -q 'the tin cup, full of water' out

# A command behind very many lead-ins.
{ many 50000 'I want to try to use the cup to'; printf 'take cup\n'; } | "$PROGRAM" > out
grep -q 'You take the tin cup' out

# Very long lines that ask for the wrong liquid, and split OPEN from its verb.
{
  printf '%s\n' 'search bench' 'pick lock' e u w 'take poker' 'search cupboard' e
  printf 'drink '; many 50000 'water from the wine bottle'; printf '\n'
  printf 'pry '; many 50000 'the chest'; printf 'open with the poker\n'
} | "$PROGRAM" > out
grep -q "That's not what's in the bottle" out
grep -q 'You pry the chest open' out

# A very long name for something in another room.
{
  printf '%s\n' 'search bench' 'pick lock' e u w e
  printf 'open the chest with '; many 500000 'the poker'; printf '\n'
} | "$PROGRAM" > out
grep -q "You'll find the poker in the kitchen, dear" out

# A very long PUT, POUR, walk and GO BACK, which cost nothing, and a very long walk that leads out.
{
  printf '%s\n' 'take cup' 'search straw' 'plant bean' 'water bean' u 'search cupboard' 'take poker'
  printf '%s\n' e 'pry chest' d e 'fill cup' w u w 'water with cup'
  printf 'put '; many 100000 'the wine'; printf 'on the plant\n'
  printf 'pour into '; many 100000 'the wine bottle'; printf '\n'
  printf '%s\n' 'water with bottle' u u 'free Maud' no 'tie rope'
  printf 'go '; many 100000 'to the window'; printf '\n'
  printf 'go back '; many 100000 'one move'; printf 'one floor\n'
  printf 'climb '; many 100000 'down the rope'; printf '\n'
} | "$PROGRAM" > out
grep -q 'your pockets are deep' out
grep -q "That wouldn't do any good" out
[ "$(grep -c 'Say which way' out)" = 2 ]
grep -q 'You go down the rope' out

# A promise that comes long after the move that stranded her still leads back to just before it.
{
  printf '%s\n' 'take cup' 'search straw' 'plant bean' 'water bean' u 'search cupboard' 'take poker'
  printf '%s\n' e 'pry chest' d e 'fill cup' w u w 'water with cup' 'water with bottle'
  yes 'up
down' | head -n 2000
  printf '%s\n' 'free Maud' yes
} | "$PROGRAM" | tr '\n' ' ' > out
grep -q 'You could until you chose to water the plant with the bottle, in the kitchen' out
grep -q 'You were just about to water the plant with the bottle' out
