#!/bin/sh
# Goes over the longest drive that there is, through the built program, $PROGRAM. The last lesson is
# driven until the fuel runs out, and then shown from its last chance, when the search is deepest.
set -e

{ yes ahead | head -n 36; printf 'sheet\nback\nshow\n'; } | timeout 300 "$PROGRAM" 9 > printed

expect() { grep -qxF "$1" printed || { echo "missing: $1"; exit 1; }; }
expect '"That light is the fuel. It is not a reward."'
expect '12. ahead. Lost the lesson. The signal was exit.'
expect 'Par is 22 turns.'
expect '"That way leaves on lap 3. The car is where you left it."'

# Par, and the 14 turns that were lost before turn 12, come to all of the fuel.
[ "$(grep -xE 'Turn [0-9]+\.' printed)" = "$(seq 12 36 | sed 's/.*/Turn &./')" ] \
  || { echo "turns 12 to 36 weren't shown"; exit 1; }
