# Take the Next Exit

A terminal board game in which you must announce every move, and the opposing traffic keeps you
circling by strictly legal means. There are nine lessons, from a village circle to five linked
roundabouts.

    stet build -o tmp/next-exit
    tmp/next-exit        # starts at lesson 1
    tmp/next-exit 4      # or at any other

You are `@`, and you want the starred exit before the fuel runs out. Each turn you signal `ahead`,
`fast`, `lane`, `exit`, `wait` or `stall`. The traffic moves, knowing that, and then you do as you
signalled if it's still legal. In lesson 1, `a a` and then `exit` gets you this:

    You signal exit.
    The Micra stops at the crossing for some ducks.
    Your 'exit' is refused: the Micra is in the way (rule 4).
    You go ahead.
    "Never mind. It was a very clear signal."

                 Church
               | =     v |
            .--'         '--.
           /     # --> o     \
         -'       .---.       '-
         >   o  /~~~~~~~\  #   M
    Farm        |~~~~~~~|        *HOME*
         =   #  \~~~~~~~/  @   <
         -.       '---'       .-
           \     o <-- #     /
            '--.         .--'
               | ^     = |
                  Pond

`rules` prints the ten rules that everyone obeys, and `why` gives the verdict on every move that
anyone might have made last turn. `help` lists the rest, such as `hint`, `undo` and `give up`.

## What's proved
These hold for any road and any position, in calls that don't panic.
- No two vehicles are ever in the same space.
- One function judges every move, yours and the traffic's. A vehicle moves only if that allows it,
  and its move shifts nobody else.
- A move that it allows never drives into or through a vehicle, and never joins a roundabout past
  one that has priority. Which spaces a move uses, and which space has priority, is only tested.
- It always leaves a vehicle some legal move.
- A learner does what it signalled unless a rule prevents it, and then goes ahead, or else waits.
  Which rules prevent what is only tested, apart from the two above.

## What's only tested
- Every lesson can be won before the fuel runs out. The test is exhaustive: it plays the hints
  against every legal reply. Another shows that simply driving to the exit loses each lesson.
- The traffic leaves room, takes its exits and minds the hearse. Each rule has examples, and a
  separate referee watches random games for most of them.
- The traffic plays perfectly. The search is compared with plain minimax, four turns deep.
- You really could have left on the lap that the instructor names. Random drives are replayed with
  the instructor's correction.
- The explanations, the board and the commands.

That a lesson's vehicles start in different spaces is checked as it begins.
