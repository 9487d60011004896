TAKE THE NEXT EXIT

You are @. Leave by the *STARRED* exit before the fuel runs out. Each turn you
signal, the traffic moves, and then you do as you signalled, if you still can.
Type 'help' for the signals, and 'rules' for the rules.

Lesson 2 of 9: Clutch Control

"Three neighbours have errands at the Dump. Each may stop on the crossing for
one turn, and no longer. The battery is good for one restart. When you intend
to stall, tell me first."

            School
          | =     v |
       .--'         '--.
      /     M --> R     \
    -'       .---.       '-
    F   o  /~~~~~~~\  #   =
Pub        |~~~~~~~|        *DUMP*
    =   #  \~~~~~~~/  @   <
    -.       '---'       .-
      \     o <-- #     /
       '--.         .--'
          | ^     = |
             Green

  @  you            for Dump, 1 stall left
  F  Fiesta         Pub to Dump
  M  Micra          Pub to Dump
  R  Rover          School to Dump

o outer lane   . inner lane   # space by an exit   = crossing   > entrance

Turn 1, lap 1, fuel 20. Your signal? (ahead, fast, stall)

You signal fast.
The Fiesta joins the roundabout.
The Micra waits: the Rover is in the way (rule 4).
The Rover goes ahead.
You go two spaces, in second gear.

            School
          | =     v |
       .--'         '--.
      /     M --> o     \
    -'       .---.       '-
    >   F  /~~~~~~~\  R   =
Pub        |~~~~~~~|        *DUMP*
    =   #  \~~~~~~~/  o   <
    -.       '---'       .-
      \     @ <-- #     /
       '--.         .--'
          | ^     = |
             Green

  @  you            for Dump, 1 stall left
  F  Fiesta         Pub to Dump
  M  Micra          Pub to Dump
  R  Rover          School to Dump

Turn 2, lap 1, fuel 19. Your signal? (ahead, fast, stall)
"I would signal ahead. We could be out in 7 turns."

Turn 2, lap 1, fuel 19. Your signal? (ahead, fast, stall)

Turn 2.
You signal ahead.
The Fiesta waits: the Micra is in the way (rule 4).
The Micra goes ahead.
The Rover takes its exit.
You go ahead.

            School
          | =     v |
       .--'         '--.
      /     # --> M     \
    -'       .---.       '-
    >   F  /~~~~~~~\  #   R
Pub        |~~~~~~~|        *DUMP*
    =   @  \~~~~~~~/  o   <
    -.       '---'       .-
      \     o <-- #     /
       '--.         .--'
          | ^     = |
             Green

  @  you            for Dump, 1 stall left
  F  Fiesta         Pub to Dump
  M  Micra          Pub to Dump
  R  Rover          School to Dump, may wait

Turn 3.
You signal ahead.
The Fiesta goes ahead.
The Micra goes ahead.
The Rover drives off, having forgotten something.
You go ahead.

            School
          | =     v |
       .--'         '--.
      /     F --> o     \
    -'       .---.       '-
    >   @  /~~~~~~~\  M   =
Pub        |~~~~~~~|        *DUMP*
    =   #  \~~~~~~~/  o   <
    -.       '---'       .-
      \     o <-- #     /
       '--.         .--'
          | ^     = |
             Green

  @  you            for Dump, 1 stall left
  F  Fiesta         Pub to Dump
  M  Micra          Pub to Dump
  R  Rover          School to Dump, away

Turn 4.
You signal ahead.
The Fiesta goes ahead.
The Micra takes its exit.
The Rover is back at the School entrance.
You go ahead.

            School
          | =     R |
       .--'         '--.
      /     @ --> F     \
    -'       .---.       '-
    >   o  /~~~~~~~\  #   M
Pub        |~~~~~~~|        *DUMP*
    =   #  \~~~~~~~/  o   <
    -.       '---'       .-
      \     o <-- #     /
       '--.         .--'
          | ^     = |
             Green

  @  you            for Dump, 1 stall left
  F  Fiesta         Pub to Dump
  M  Micra          Pub to Dump, may wait
  R  Rover          School to Dump

Turn 5.
You signal ahead.
The Fiesta goes ahead.
The Micra drives off, having forgotten something.
The Rover waits: it must give way to you (rule 5).
You go ahead.
The Rover's 'ahead' would have held you up, but it must give way to you (rule
5).

            School
          | =     R |
       .--'         '--.
      /     # --> @     \
    -'       .---.       '-
    >   o  /~~~~~~~\  F   =
Pub        |~~~~~~~|        *DUMP*
    =   #  \~~~~~~~/  o   <
    -.       '---'       .-
      \     o <-- #     /
       '--.         .--'
          | ^     = |
             Green

  @  you            for Dump, 1 stall left
  F  Fiesta         Pub to Dump
  M  Micra          Pub to Dump, away
  R  Rover          School to Dump

Turn 6.
You signal stall.
The Fiesta takes its exit.
The Micra is back at the Pub entrance.
The Rover waits: you are in the way (rule 4).
You stall, as announced.

            School
          | =     R |
       .--'         '--.
      /     # --> @     \
    -'       .---.       '-
    M   o  /~~~~~~~\  #   F
Pub        |~~~~~~~|        *DUMP*
    =   #  \~~~~~~~/  o   <
    -.       '---'       .-
      \     o <-- #     /
       '--.         .--'
          | ^     = |
             Green

  @  you            for Dump, 0 stalls left
  F  Fiesta         Pub to Dump, may wait
  M  Micra          Pub to Dump
  R  Rover          School to Dump

Turn 7.
You signal ahead.
The Fiesta drives off, having forgotten something.
The Micra joins the roundabout.
The Rover waits: you are in the way (rule 4).
You go ahead.

            School
          | =     R |
       .--'         '--.
      /     # --> o     \
    -'       .---.       '-
    >   M  /~~~~~~~\  @   =
Pub        |~~~~~~~|        *DUMP*
    =   #  \~~~~~~~/  o   <
    -.       '---'       .-
      \     o <-- #     /
       '--.         .--'
          | ^     = |
             Green

  @  you            for Dump, 0 stalls left
  F  Fiesta         Pub to Dump, away
  M  Micra          Pub to Dump
  R  Rover          School to Dump

Turn 8.
You signal exit.
The Fiesta is back at the Pub entrance.
The Micra goes ahead.
The Rover waits: it must give way to the Micra (rule 5).
You take the exit.

            School
          | =     R |
       .--'         '--.
      /     M --> o     \
    -'       .---.       '-
    F   o  /~~~~~~~\  #   @
Pub        |~~~~~~~|        *DUMP*
    =   #  \~~~~~~~/  o   <
    -.       '---'       .-
      \     o <-- #     /
       '--.         .--'
          | ^     = |
             Green

  @  you            for Dump, 0 stalls left
  F  Fiesta         Pub to Dump
  M  Micra          Pub to Dump
  R  Rover          School to Dump

"That way leaves on lap 1. The car is where you left it."

            School
          | =     v |
       .--'         '--.
      /     M --> o     \
    -'       .---.       '-
    >   F  /~~~~~~~\  R   =
Pub        |~~~~~~~|        *DUMP*
    =   #  \~~~~~~~/  o   <
    -.       '---'       .-
      \     @ <-- #     /
       '--.         .--'
          | ^     = |
             Green

  @  you            for Dump, 1 stall left
  F  Fiesta         Pub to Dump
  M  Micra          Pub to Dump
  R  Rover          School to Dump

Turn 2, lap 1, fuel 19. Your signal? (ahead, fast, stall)
"I would signal ahead. We could be out in 7 turns."

Turn 2, lap 1, fuel 19. Your signal? (ahead, fast, stall)
