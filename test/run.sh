#!/bin/sh
# Plays the built program, $PROGRAM, through a pipe.
set -e

printf '%s\n' 'search straw' 'eat bean' yes 'plant bean' 'take cup' 'water bean' up | "$PROGRAM" > out
grep -q 'Maud hums a tune backward' out
grep -q '^KITCHEN' out

# Neither bytes that aren't text nor a very long line stops the game.
{ printf '\377\376\000\ntake '; yes cup | head -n 200000 | tr '\n' ' '; printf '\ni\n'; } | "$PROGRAM" > out
grep -q 'the tin cup, full of water' out
