TAKE THE NEXT EXIT

You are @. Leave by the *STARRED* exit before the fuel runs out. Each turn you
signal, the traffic moves, and then you do as you signalled, if you still can.
Type 'help' for the signals, and 'rules' for the rules.

Lesson 2 of 9: Clutch Control

"Three neighbours have errands at the Dump. Each may stop on the crossing for
one turn, and no longer. The battery is good for one restart. When you intend
to stall, tell me first."

            School
          | =     v |
       .--'         '--.
      /     M --> R     \
    -'       .---.       '-
    F   o  /~~~~~~~\  #   =
Pub        |~~~~~~~|        *DUMP*
    =   #  \~~~~~~~/  @   <
    -.       '---'       .-
      \     o <-- #     /
       '--.         .--'
          | ^     = |
             Green

  @  you            for Dump, 1 stall left
  F  Fiesta         Pub to Dump
  M  Micra          Pub to Dump
  R  Rover          School to Dump

o outer lane   . inner lane   # space by an exit   = crossing   > entrance

Turn 1, lap 1, fuel 20. Your signal? (ahead, fast, stall)

You signal fast.
The Fiesta joins the roundabout.
The Micra waits: the Rover is in the way (rule 4).
The Rover goes ahead.
You go two spaces, in second gear.

            School
          | =     v |
       .--'         '--.
      /     M --> o     \
    -'       .---.       '-
    >   F  /~~~~~~~\  R   =
Pub        |~~~~~~~|        *DUMP*
    =   #  \~~~~~~~/  o   <
    -.       '---'       .-
      \     @ <-- #     /
       '--.         .--'
          | ^     = |
             Green

  @  you            for Dump, 1 stall left
  F  Fiesta         Pub to Dump
  M  Micra          Pub to Dump
  R  Rover          School to Dump

Turn 2, lap 1, fuel 19. Your signal? (ahead, fast, stall)

You signal stall.
The Fiesta waits: the Micra is in the way (rule 4).
The Micra goes ahead.
The Rover takes its exit.
You stall, as announced.
"That is the most controlled thing you have done."

            School
          | =     v |
       .--'         '--.
      /     # --> M     \
    -'       .---.       '-
    >   F  /~~~~~~~\  #   R
Pub        |~~~~~~~|        *DUMP*
    =   #  \~~~~~~~/  o   <
    -.       '---'       .-
      \     @ <-- #     /
       '--.         .--'
          | ^     = |
             Green

  @  you            for Dump, 0 stalls left
  F  Fiesta         Pub to Dump
  M  Micra          Pub to Dump
  R  Rover          School to Dump, may wait

Turn 3, lap 1, fuel 18. Your signal? (ahead, fast)
 1. fast.
 2. stall. Lost the lesson. The signal was ahead.
Par is 8 turns.

Turn 3, lap 1, fuel 18. Your signal? (ahead, fast)

You put on the hazard lights, on lap 1.
The instructor consults the clipboard.
"You could have left on lap 1. On turn 2 you signalled stall. The signal was
ahead. Nothing after that made any difference."

What now? (next, retry, sheet, back, show, undo, why, lessons, quit)
"We'll say that didn't happen."

            School
          | =     v |
       .--'         '--.
      /     M --> o     \
    -'       .---.       '-
    >   F  /~~~~~~~\  R   =
Pub        |~~~~~~~|        *DUMP*
    =   #  \~~~~~~~/  o   <
    -.       '---'       .-
      \     @ <-- #     /
       '--.         .--'
          | ^     = |
             Green

  @  you            for Dump, 1 stall left
  F  Fiesta         Pub to Dump
  M  Micra          Pub to Dump
  R  Rover          School to Dump

Turn 2, lap 1, fuel 19. Your signal? (ahead, fast, stall)
"I would signal ahead. We could be out in 7 turns."

Turn 2, lap 1, fuel 19. Your signal? (ahead, fast, stall)
