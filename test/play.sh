#!/bin/sh
# Plays the whole course through the built program, $PROGRAM, by following its hints. Each line is
# only sent once its question has arrived, so this also shows that output isn't held back.
set -e

mkfifo typed printed
timeout 300 "$PROGRAM" < typed > printed &
game=$!
exec 3> typed 4< printed

advice=
wins=0
while IFS= read -r line <&4; do
  case $line in
    '"I would signal '*)
      advice=${line#'"I would signal '}
      advice=${advice%%.*} ;;
    *'no way out'* | 'The fuel runs out'*) echo "lost lesson $((wins + 1)): $line"; exit 1 ;;
    'You have left'*) wins=$((wins + 1)) ;;
    *'Your signal?'*) echo "${advice:-hint}" >&3; advice= ;;
    'What now?'*) if [ "$wins" -lt 9 ]; then echo next; else echo quit; fi >&3 ;;
  esac
done

wait "$game"
[ "$wins" -eq 9 ] || { echo "won $wins lessons of 9"; exit 1; }
