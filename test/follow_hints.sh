#!/bin/sh
# Talks to the built program, $PROGRAM, a line at a time. It makes some mistakes, and then types only
# what Maud says until it's out.
set -e

mkfifo commands answers
timeout 60 "$PROGRAM" < commands > answers &
game=$!
exec 3> commands 4< answers

# The game may have ended by the time of the last request for a hint.
trap '' PIPE

printf '%s\n' 'take cup' 'drink water' 'search straw' 'eat bean' yes hint hint hint >&3
step=
instructions=0
while read -r line <&4; do
  case $line in
    '(Type: '*)
      step=${line#'(Type: '}
      instructions=$((instructions + 1))
      # The inventory marks the end of her answers to this round of requests.
      if [ "$instructions" = 1 ]; then echo inventory >&3; fi
      ;;
    "You're carrying"*)
      instructions=0
      printf '%s\n' "${step%')'}" >&3
      printf '%s\n' hint hint hint >&3 2> /dev/null || true
      ;;
    '*** You have escaped. ***')
      wait "$game"
      exit 0
      ;;
  esac
done

echo "the game ended without an escape"
exit 1
