#!/bin/sh
# Plays the built program, $PROGRAM, through a pipe.
set -e

printf '%s\n' 'search straw' 'eat bean' yes 'plant bean' 'take cup' 'water bean' up | "$PROGRAM" > out
grep -q 'Maud hums a tune backward' out
grep -q '^KITCHEN' out

# Neither bytes that aren't text nor a very long line stops the game.
{ printf '\377\376\000\ntake '; yes cup | head -n 200000 | tr '\n' ' '; printf '\ni\n'; } | "$PROGRAM" > out
grep -q 'the tin cup, full of water' out

# Nor does a command behind very many lead-ins.
{ yes 'I want to try to use the cup to' | head -n 50000 | tr '\n' ' '; printf 'take cup\n'; } | "$PROGRAM" > out
grep -q 'You take the tin cup' out
