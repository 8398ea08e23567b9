#!/bin/sh
# Plays the built program, $PROGRAM, through a pipe.
set -e

printf '%s\n' 'search straw' 'eat bean' yes 'plant bean' 'take cup' 'water bean' up | "$PROGRAM" > out
grep -q 'Maud hums a tune backward' out
grep -q '^KITCHEN' out

# Neither bytes that aren't text nor a very long line stops the game.
{ printf '\377\376\000\ntake '; yes cup | head -n 200000 | tr '\n' ' '; printf '\ni\n'; } | "$PROGRAM" > out
grep -q 'the tin cup, full of water' out

# Nor does a command behind very many lead-ins.
{ yes 'I want to try to use the cup to' | head -n 50000 | tr '\n' ' '; printf 'take cup\n'; } | "$PROGRAM" > out
grep -q 'You take the tin cup' out

# Nor does a very long line that asks for the wrong liquid, or splits OPEN from its verb.
{
  printf '%s\n' 'search bench' 'pick lock' e u w 'take poker' 'search cupboard' e
  printf 'drink '; yes 'water from the wine bottle' | head -n 50000 | tr '\n' ' '
  printf '\npry '; yes 'the chest' | head -n 50000 | tr '\n' ' '; printf 'open with the poker\n'
} | "$PROGRAM" > out
grep -q "That's not what's in the bottle" out
grep -q 'You pry the chest open' out

# Nor does a very long name for something in another room.
{
  printf '%s\n' 'search bench' 'pick lock' e u w e
  printf 'open the chest with '; yes 'the poker' | head -n 500000 | tr '\n' ' '; printf '\n'
} | "$PROGRAM" > out
grep -q "You'll find the poker in the kitchen, dear" out

# A promise that comes long after the move that stranded her still leads back to just before it.
{
  printf '%s\n' 'take cup' 'search straw' 'plant bean' 'water bean' u 'search cupboard' 'take poker'
  printf '%s\n' e 'pry chest' d e 'fill cup' w u w 'water with cup' 'water with bottle'
  yes 'up
down' | head -n 2000
  printf '%s\n' 'free Maud' yes
} | "$PROGRAM" | tr '\n' ' ' > out
grep -q 'You could until you chose to water the plant with the bottle, in the kitchen' out
grep -q 'You were just about to water the plant with the bottle' out

# Nor does a very long walk, GO BACK, PUT or POUR, and none of these costs anything.
many() { yes "$1" | head -n 100000 | tr '\n' ' '; }
{
  printf '%s\n' 'take cup' 'search straw' 'plant bean' 'water bean' u 'search cupboard' 'take poker'
  printf '%s\n' e 'pry chest' d e 'fill cup' w u w 'water with cup'
  printf 'put '; many 'the wine'; printf 'on the plant\n'
  printf 'pour into '; many 'the wine bottle'; printf '\n'
  printf '%s\n' 'water with bottle' u u 'free Maud' no 'tie rope'
  printf 'go '; many 'to the window'; printf '\n'
  printf 'go back '; many 'one move'; printf 'one floor\n'
  printf 'climb '; many 'down the rope'; printf '\n'
} | "$PROGRAM" > out
grep -q 'your pockets are deep' out
grep -q "That wouldn't do any good" out
[ "$(grep -c 'Say which way' out)" = 2 ]
grep -q 'You go down the rope' out
