TAKE THE NEXT EXIT

You are @. Leave by the *STARRED* exit before the fuel runs out. Each turn you
signal, the traffic moves, and then you do as you signalled, if you still can.
Type 'help' for the signals, and 'rules' for the rules.

Lesson 2 of 9: Clutch Control

"Three neighbours have errands at the Dump. Each may stop on the crossing for
one turn, and no longer. The battery is good for one restart. When you intend
to stall, tell me first."

            School
          | =     v |
       .--'         '--.
      /     M --> R     \
    -'       .---.       '-
    F   o  /~~~~~~~\  #   =
Pub        |~~~~~~~|        *DUMP*
    =   #  \~~~~~~~/  @   <
    -.       '---'       .-
      \     o <-- #     /
       '--.         .--'
          | ^     = |
             Green

  @  you            for Dump, 1 stall left
  F  Fiesta         Pub to Dump
  M  Micra          Pub to Dump
  R  Rover          School to Dump

o outer lane   . inner lane   # space by an exit   = crossing   > entrance

Turn 1, lap 1, fuel 20. Your signal? (ahead, fast, stall)

You signal ahead.
The Fiesta joins the roundabout.
The Micra waits: the Rover is in the way (rule 4).
The Rover goes ahead.
You go ahead.

            School
          | =     v |
       .--'         '--.
      /     M --> o     \
    -'       .---.       '-
    >   F  /~~~~~~~\  R   =
Pub        |~~~~~~~|        *DUMP*
    =   #  \~~~~~~~/  o   <
    -.       '---'       .-
      \     o <-- @     /
       '--.         .--'
          | ^     = |
             Green

  @  you            for Dump, 1 stall left
  F  Fiesta         Pub to Dump
  M  Micra          Pub to Dump
  R  Rover          School to Dump

Turn 2, lap 1, fuel 19. Your signal? (ahead, fast)

You signal ahead.
The Fiesta waits: the Micra is in the way (rule 4).
The Micra goes ahead.
The Rover takes its exit.
You go ahead.

            School
          | =     v |
       .--'         '--.
      /     # --> M     \
    -'       .---.       '-
    >   F  /~~~~~~~\  #   R
Pub        |~~~~~~~|        *DUMP*
    =   #  \~~~~~~~/  o   <
    -.       '---'       .-
      \     @ <-- #     /
       '--.         .--'
          | ^     = |
             Green

  @  you            for Dump, 1 stall left
  F  Fiesta         Pub to Dump
  M  Micra          Pub to Dump
  R  Rover          School to Dump, may wait

Turn 3, lap 1, fuel 18. Your signal? (ahead, fast, stall)

You signal ahead.
The Fiesta goes ahead.
The Micra goes ahead.
The Rover drives off, having forgotten something.
You go ahead.

            School
          | =     v |
       .--'         '--.
      /     F --> o     \
    -'       .---.       '-
    >   o  /~~~~~~~\  M   =
Pub        |~~~~~~~|        *DUMP*
    =   @  \~~~~~~~/  o   <
    -.       '---'       .-
      \     o <-- #     /
       '--.         .--'
          | ^     = |
             Green

  @  you            for Dump, 1 stall left
  F  Fiesta         Pub to Dump
  M  Micra          Pub to Dump
  R  Rover          School to Dump, away

Turn 4, lap 1, fuel 17. Your signal? (ahead, fast)

You signal ahead.
The Fiesta goes ahead.
The Micra takes its exit.
The Rover is back at the School entrance.
You go ahead.

            School
          | =     R |
       .--'         '--.
      /     # --> F     \
    -'       .---.       '-
    >   @  /~~~~~~~\  #   M
Pub        |~~~~~~~|        *DUMP*
    =   #  \~~~~~~~/  o   <
    -.       '---'       .-
      \     o <-- #     /
       '--.         .--'
          | ^     = |
             Green

  @  you            for Dump, 1 stall left
  F  Fiesta         Pub to Dump
  M  Micra          Pub to Dump, may wait
  R  Rover          School to Dump

Turn 5, lap 1, fuel 16. Your signal? (ahead, fast, stall)

You signal ahead.
The Fiesta goes ahead.
The Micra drives off, having forgotten something.
The Rover joins the roundabout.
You go ahead.

            School
          | =     v |
       .--'         '--.
      /     @ --> R     \
    -'       .---.       '-
    >   o  /~~~~~~~\  F   =
Pub        |~~~~~~~|        *DUMP*
    =   #  \~~~~~~~/  o   <
    -.       '---'       .-
      \     o <-- #     /
       '--.         .--'
          | ^     = |
             Green

  @  you            for Dump, 1 stall left
  F  Fiesta         Pub to Dump
  M  Micra          Pub to Dump, away
  R  Rover          School to Dump

Turn 6, lap 1, fuel 15. Your signal? (ahead, fast)

You signal ahead.
The Fiesta takes its exit.
The Micra is back at the Pub entrance.
The Rover goes ahead.
You go ahead.

            School
          | =     v |
       .--'         '--.
      /     # --> @     \
    -'       .---.       '-
    M   o  /~~~~~~~\  R   F
Pub        |~~~~~~~|        *DUMP*
    =   #  \~~~~~~~/  o   <
    -.       '---'       .-
      \     o <-- #     /
       '--.         .--'
          | ^     = |
             Green

  @  you            for Dump, 1 stall left
  F  Fiesta         Pub to Dump, may wait
  M  Micra          Pub to Dump
  R  Rover          School to Dump

Turn 7, lap 1, fuel 14. Your signal? (ahead, fast, stall)

You signal ahead.
The Fiesta drives off, having forgotten something.
The Micra joins the roundabout.
The Rover takes its exit.
You go ahead.

            School
          | =     v |
       .--'         '--.
      /     # --> o     \
    -'       .---.       '-
    >   M  /~~~~~~~\  @   R
Pub        |~~~~~~~|        *DUMP*
    =   #  \~~~~~~~/  o   <
    -.       '---'       .-
      \     o <-- #     /
       '--.         .--'
          | ^     = |
             Green

  @  you            for Dump, 1 stall left
  F  Fiesta         Pub to Dump, away
  M  Micra          Pub to Dump
  R  Rover          School to Dump, may wait

Turn 8, lap 1, fuel 13. Your signal? (ahead, fast, exit)

You signal ahead.
The Fiesta is back at the Pub entrance.
The Micra goes ahead.
The Rover drives off, having forgotten something.
You go ahead.
"In France they go round the other way. I am told it is no help."

            School
          | =     v |
       .--'         '--.
      /     M --> o     \
    -'       .---.       '-
    F   o  /~~~~~~~\  #   =
Pub        |~~~~~~~|        *DUMP*
    =   #  \~~~~~~~/  @   <
    -.       '---'       .-
      \     o <-- #     /
       '--.         .--'
          | ^     = |
             Green

  @  you            for Dump, 1 stall left
  F  Fiesta         Pub to Dump
  M  Micra          Pub to Dump
  R  Rover          School to Dump, away

Turn 9, lap 2, fuel 12. Your signal? (ahead, fast, stall)

You signal ahead.
The Fiesta waits at the line, in no hurry.
The Micra goes ahead.
The Rover is back at the School entrance.
You go ahead.

            School
          | =     R |
       .--'         '--.
      /     # --> M     \
    -'       .---.       '-
    F   o  /~~~~~~~\  #   =
Pub        |~~~~~~~|        *DUMP*
    =   #  \~~~~~~~/  o   <
    -.       '---'       .-
      \     o <-- @     /
       '--.         .--'
          | ^     = |
             Green

  @  you            for Dump, 1 stall left
  F  Fiesta         Pub to Dump
  M  Micra          Pub to Dump
  R  Rover          School to Dump

Turn 10, lap 2, fuel 11. Your signal? (ahead, fast)

You signal ahead.
The Fiesta joins the roundabout.
The Micra goes ahead.
The Rover joins the roundabout.
You go ahead.

            School
          | =     v |
       .--'         '--.
      /     # --> R     \
    -'       .---.       '-
    >   F  /~~~~~~~\  M   =
Pub        |~~~~~~~|        *DUMP*
    =   #  \~~~~~~~/  o   <
    -.       '---'       .-
      \     @ <-- #     /
       '--.         .--'
          | ^     = |
             Green

  @  you            for Dump, 1 stall left
  F  Fiesta         Pub to Dump
  M  Micra          Pub to Dump
  R  Rover          School to Dump

Turn 11, lap 2, fuel 10. Your signal? (ahead, fast, stall)

You signal ahead.
The Fiesta goes ahead.
The Micra takes its exit.
The Rover goes ahead.
You go ahead.

            School
          | =     v |
       .--'         '--.
      /     F --> o     \
    -'       .---.       '-
    >   o  /~~~~~~~\  R   M
Pub        |~~~~~~~|        *DUMP*
    =   @  \~~~~~~~/  o   <
    -.       '---'       .-
      \     o <-- #     /
       '--.         .--'
          | ^     = |
             Green

  @  you            for Dump, 1 stall left
  F  Fiesta         Pub to Dump
  M  Micra          Pub to Dump, may wait
  R  Rover          School to Dump

Turn 12, lap 2, fuel 9. Your signal? (ahead, fast)

You signal fast.
The Fiesta goes ahead.
The Micra drives off, having forgotten something.
The Rover takes its exit.
You go two spaces, in second gear.

            School
          | =     v |
       .--'         '--.
      /     @ --> F     \
    -'       .---.       '-
    >   o  /~~~~~~~\  #   R
Pub        |~~~~~~~|        *DUMP*
    =   #  \~~~~~~~/  o   <
    -.       '---'       .-
      \     o <-- #     /
       '--.         .--'
          | ^     = |
             Green

  @  you            for Dump, 1 stall left
  F  Fiesta         Pub to Dump
  M  Micra          Pub to Dump, away
  R  Rover          School to Dump, may wait

Turn 13, lap 2, fuel 8. Your signal? (ahead, fast)

You signal ahead.
The Fiesta goes ahead.
The Micra is back at the Pub entrance.
The Rover drives off, having forgotten something.
You go ahead.

            School
          | =     v |
       .--'         '--.
      /     # --> @     \
    -'       .---.       '-
    M   o  /~~~~~~~\  F   =
Pub        |~~~~~~~|        *DUMP*
    =   #  \~~~~~~~/  o   <
    -.       '---'       .-
      \     o <-- #     /
       '--.         .--'
          | ^     = |
             Green

  @  you            for Dump, 1 stall left
  F  Fiesta         Pub to Dump
  M  Micra          Pub to Dump
  R  Rover          School to Dump, away

Turn 14, lap 2, fuel 7. Your signal? (ahead, fast, stall)

You signal ahead.
The Fiesta takes its exit.
The Micra joins the roundabout.
The Rover is back at the School entrance.
You go ahead.

            School
          | =     R |
       .--'         '--.
      /     # --> o     \
    -'       .---.       '-
    >   M  /~~~~~~~\  @   F
Pub        |~~~~~~~|        *DUMP*
    =   #  \~~~~~~~/  o   <
    -.       '---'       .-
      \     o <-- #     /
       '--.         .--'
          | ^     = |
             Green

  @  you            for Dump, 1 stall left
  F  Fiesta         Pub to Dump, may wait
  M  Micra          Pub to Dump
  R  Rover          School to Dump

Turn 15, lap 2, fuel 6. Your signal? (ahead, fast, exit)

You signal ahead.
The Fiesta drives off, having forgotten something.
The Micra goes ahead.
The Rover waits: it must give way to the Micra (rule 5).
You go ahead.
"Nobody here has done anything wrong. I want you to remember that."

            School
          | =     R |
       .--'         '--.
      /     M --> o     \
    -'       .---.       '-
    >   o  /~~~~~~~\  #   =
Pub        |~~~~~~~|        *DUMP*
    =   #  \~~~~~~~/  @   <
    -.       '---'       .-
      \     o <-- #     /
       '--.         .--'
          | ^     = |
             Green

  @  you            for Dump, 1 stall left
  F  Fiesta         Pub to Dump, away
  M  Micra          Pub to Dump
  R  Rover          School to Dump

Turn 16, lap 3, fuel 5. Your signal? (ahead, fast, stall)

You signal stall.
The Fiesta is back at the Pub entrance.
The Micra goes ahead.
The Rover waits: the Micra is in the way (rule 4).
You stall, as announced.
"That light is the fuel. It is not a reward."

            School
          | =     R |
       .--'         '--.
      /     # --> M     \
    -'       .---.       '-
    F   o  /~~~~~~~\  #   =
Pub        |~~~~~~~|        *DUMP*
    =   #  \~~~~~~~/  @   <
    -.       '---'       .-
      \     o <-- #     /
       '--.         .--'
          | ^     = |
             Green

  @  you            for Dump, 0 stalls left
  F  Fiesta         Pub to Dump
  M  Micra          Pub to Dump
  R  Rover          School to Dump

Turn 17, lap 3, fuel 4. Your signal? (ahead, fast)

You signal ahead.
The Fiesta joins the roundabout.
The Micra goes ahead.
The Rover joins the roundabout.
You go ahead.

            School
          | =     v |
       .--'         '--.
      /     # --> R     \
    -'       .---.       '-
    >   F  /~~~~~~~\  M   =
Pub        |~~~~~~~|        *DUMP*
    =   #  \~~~~~~~/  o   <
    -.       '---'       .-
      \     o <-- @     /
       '--.         .--'
          | ^     = |
             Green

  @  you            for Dump, 0 stalls left
  F  Fiesta         Pub to Dump
  M  Micra          Pub to Dump
  R  Rover          School to Dump

Turn 18, lap 3, fuel 3. Your signal? (ahead, fast)
