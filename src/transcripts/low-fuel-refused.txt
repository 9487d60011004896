TAKE THE NEXT EXIT

You are @. Leave by the *STARRED* exit before the fuel runs out. Each turn you
signal, the traffic moves, and then you do as you signalled, if you still can.
Type 'help' for the signals, and 'rules' for the rules.

Lesson 4 of 9: The Number 41

"A bus may not draw level with a learner. If you stop, it stops, and nobody can
get out of the entrance that it has stopped at. There are forty people on it.
Do not look at them."

                 Library
               | =     P |
            .--'         '--.
           /     # --> C     \
         -'       .   @       '-
         >   o  .       .  #   =
Gasworks          (~~~)          *DEPOT*
         =   #  .       .  o   <
         -.       .   .       .-
           \     o <-- #     /
            '--.         .--'
               | B     = |
                 Market

  @  you            for Depot, 1 stall left
  B  bus            Market to Depot
  C  Cortina        Library to Depot
  P  Princess       Library to Depot

o outer lane   . inner lane   # space by an exit   = crossing   > entrance

Turn 1, lap 1, fuel 18. Your signal? (ahead, fast, lane, stall)

You signal stall.
The bus waits at the line, in no hurry.
The Cortina goes ahead.
The Princess joins the roundabout.
You stall, as announced.
"Handbrake. Neutral. Dignity."

                 Library
               | =     v |
            .--'         '--.
           /     # --> P     \
         -'       .   @       '-
         >   o  .       .  C   =
Gasworks          (~~~)          *DEPOT*
         =   #  .       .  o   <
         -.       .   .       .-
           \     o <-- #     /
            '--.         .--'
               | B     = |
                 Market

  @  you            for Depot, 0 stalls left
  B  bus            Market to Depot
  C  Cortina        Library to Depot
  P  Princess       Library to Depot

Turn 2, lap 1, fuel 17. Your signal? (ahead, fast, lane)

You signal fast.
The bus waits at the line, in no hurry.
The Cortina takes its exit.
The Princess goes ahead.
You go two spaces, in second gear.

                 Library
               | =     v |
            .--'         '--.
           /     # --> o     \
         -'       .   .       '-
         >   o  .       .  P   C
Gasworks          (~~~)          *DEPOT*
         =   #  .       @  o   <
         -.       .   .       .-
           \     o <-- #     /
            '--.         .--'
               | B     = |
                 Market

  @  you            for Depot, 0 stalls left
  B  bus            Market to Depot
  C  Cortina        Library to Depot, may wait
  P  Princess       Library to Depot

Turn 3, lap 1, fuel 16. Your signal? (ahead, fast, lane)

You signal lane.
The bus waits at the line, in no hurry.
The Cortina drives off, having forgotten something.
The Princess takes its exit.
You move out a lane.

                 Library
               | =     v |
            .--'         '--.
           /     # --> o     \
         -'       .   .       '-
         >   o  .       .  #   P
Gasworks          (~~~)          *DEPOT*
         =   #  .       .  o   <
         -.       .   .       .-
           \     o <-- @     /
            '--.         .--'
               | B     = |
                 Market

  @  you            for Depot, 0 stalls left
  B  bus            Market to Depot
  C  Cortina        Library to Depot, away
  P  Princess       Library to Depot, may wait

Turn 4, lap 1, fuel 15. Your signal? (ahead, fast, lane)

You signal ahead.
The bus waits: it must give way to you (rule 5).
The Cortina is back at the Library entrance.
The Princess drives off, having forgotten something.
You go ahead.

                 Library
               | =     C |
            .--'         '--.
           /     # --> o     \
         -'       .   .       '-
         >   o  .       .  #   =
Gasworks          (~~~)          *DEPOT*
         =   #  .       .  o   <
         -.       .   .       .-
           \     @ <-- #     /
            '--.         .--'
               | B     = |
                 Market

  @  you            for Depot, 0 stalls left
  B  bus            Market to Depot
  C  Cortina        Library to Depot
  P  Princess       Library to Depot, away

Turn 5, lap 1, fuel 14. Your signal? (ahead, fast, lane)

You signal lane.
The bus waits: you are in the way (rule 4).
The Cortina waits at the line, in no hurry.
You move in a lane.

                 Library
               | =     C |
            .--'         '--.
           /     # --> o     \
         -'       .   .       '-
         >   o  .       .  #   =
Gasworks          (~~~)          *DEPOT*
         =   #  @       .  o   <
         -.       .   .       .-
           \     o <-- #     /
            '--.         .--'
               | B     = |
                 Market

  @  you            for Depot, 0 stalls left
  B  bus            Market to Depot
  C  Cortina        Library to Depot
  P  Princess       Library to Depot, away

Turn 6, lap 1, fuel 13. Your signal? (ahead, fast, lane)

You signal lane.
The bus waits at the line, in no hurry.
The Cortina joins the roundabout.
The Princess is back at the Library entrance.
You move out a lane.

                 Library
               | =     P |
            .--'         '--.
           /     # --> C     \
         -'       .   .       '-
         >   @  .       .  #   =
Gasworks          (~~~)          *DEPOT*
         =   #  .       .  o   <
         -.       .   .       .-
           \     o <-- #     /
            '--.         .--'
               | B     = |
                 Market

  @  you            for Depot, 0 stalls left
  B  bus            Market to Depot
  C  Cortina        Library to Depot
  P  Princess       Library to Depot

Turn 7, lap 1, fuel 12. Your signal? (ahead, fast, lane)

You signal fast.
The bus waits at the line, in no hurry.
The Cortina goes ahead.
The Princess waits: it must leave you room (rule 6).
You go two spaces, in second gear.
"We have now been here long enough to register with a doctor."

                 Library
               | =     P |
            .--'         '--.
           /     # --> @     \
         -'       .   .       '-
         >   o  .       .  C   =
Gasworks          (~~~)          *DEPOT*
         =   #  .       .  o   <
         -.       .   .       .-
           \     o <-- #     /
            '--.         .--'
               | B     = |
                 Market

  @  you            for Depot, 0 stalls left
  B  bus            Market to Depot
  C  Cortina        Library to Depot
  P  Princess       Library to Depot

Turn 8, lap 2, fuel 11. Your signal? (ahead, fast, lane)

You signal lane.
The bus waits at the line, in no hurry.
The Cortina takes its exit.
The Princess waits: you are in the way (rule 4).
You move in a lane.

                 Library
               | =     P |
            .--'         '--.
           /     # --> o     \
         -'       .   .       '-
         >   o  .       @  #   C
Gasworks          (~~~)          *DEPOT*
         =   #  .       .  o   <
         -.       .   .       .-
           \     o <-- #     /
            '--.         .--'
               | B     = |
                 Market

  @  you            for Depot, 0 stalls left
  B  bus            Market to Depot
  C  Cortina        Library to Depot, may wait
  P  Princess       Library to Depot

Turn 9, lap 2, fuel 10. Your signal? (ahead, fast, lane)

You signal fast.
The bus joins the roundabout.
The Cortina drives off, having forgotten something.
The Princess joins the roundabout.
You go two spaces, in second gear.

                 Library
               | =     v |
            .--'         '--.
           /     # --> P     \
         -'       .   .       '-
         >   o  .       .  #   =
Gasworks          (~~~)          *DEPOT*
         =   #  .       .  o   <
         -.       .   @       .-
           \     B <-- #     /
            '--.         .--'
               | b     = |
                 Market

  @  you            for Depot, 0 stalls left
  B  bus            Market to Depot
  C  Cortina        Library to Depot, away
  P  Princess       Library to Depot

Turn 10, lap 2, fuel 9. Your signal? (ahead, fast, lane)

You signal fast.
The bus goes ahead.
The Cortina is back at the Library entrance.
The Princess goes ahead.
You go two spaces, in second gear.

                 Library
               | =     C |
            .--'         '--.
           /     # --> o     \
         -'       .   .       '-
         >   o  .       .  P   =
Gasworks          (~~~)          *DEPOT*
         =   B  @       .  o   <
         -.       .   .       .-
           \     b <-- #     /
            '--.         .--'
               | ^     = |
                 Market

  @  you            for Depot, 0 stalls left
  B  bus            Market to Depot
  C  Cortina        Library to Depot
  P  Princess       Library to Depot

Turn 11, lap 2, fuel 8. Your signal? (ahead, fast, lane)

You signal ahead.
The bus goes ahead.
The Cortina joins the roundabout.
The Princess takes its exit.
You go ahead.

                 Library
               | =     v |
            .--'         '--.
           /     # --> C     \
         -'       .   .       '-
         >   B  @       .  #   P
Gasworks          (~~~)          *DEPOT*
         =   b  .       .  o   <
         -.       .   .       .-
           \     o <-- #     /
            '--.         .--'
               | ^     = |
                 Market

  @  you            for Depot, 0 stalls left
  B  bus            Market to Depot
  C  Cortina        Library to Depot
  P  Princess       Library to Depot, may wait

Turn 12, lap 2, fuel 7. Your signal? (ahead, fast, lane)

You signal fast.
The bus goes ahead.
The Cortina goes ahead.
The Princess drives off, having forgotten something.
You go two spaces, in second gear.
"I was going to be a marine biologist."

                 Library
               | =     v |
            .--'         '--.
           /     B --> o     \
         -'       .   @       '-
         >   b  .       .  C   =
Gasworks          (~~~)          *DEPOT*
         =   #  .       .  o   <
         -.       .   .       .-
           \     o <-- #     /
            '--.         .--'
               | ^     = |
                 Market

  @  you            for Depot, 0 stalls left
  B  bus            Market to Depot
  C  Cortina        Library to Depot
  P  Princess       Library to Depot, away

Turn 13, lap 3, fuel 6. Your signal? (ahead, fast, lane)

You signal lane.
The bus waits: it must leave you room (rule 6).
The Cortina takes its exit.
The Princess is back at the Library entrance.
You move out a lane.

                 Library
               | =     P |
            .--'         '--.
           /     B --> o     \
         -'       .   .       '-
         >   b  .       .  @   C
Gasworks          (~~~)          *DEPOT*
         =   #  .       .  o   <
         -.       .   .       .-
           \     o <-- #     /
            '--.         .--'
               | ^     = |
                 Market

  @  you            for Depot, 0 stalls left
  B  bus            Market to Depot
  C  Cortina        Library to Depot, may wait
  P  Princess       Library to Depot

Turn 14, lap 3, fuel 5. Your signal? (ahead, fast, lane, exit)

You signal exit.
The bus goes ahead.
The Cortina stops at the crossing for a nun.
The Princess waits: the bus is in the way (rule 4).
Your 'exit' is refused: the Cortina is in the way (rule 4).
You go ahead.
"That light is the fuel. It is not a reward."

                 Library
               | =     P |
            .--'         '--.
           /     b --> B     \
         -'       .   .       '-
         >   o  .       .  #   C
Gasworks          (~~~)          *DEPOT*
         =   #  .       .  @   <
         -.       .   .       .-
           \     o <-- #     /
            '--.         .--'
               | ^     = |
                 Market

  @  you            for Depot, 0 stalls left
  B  bus            Market to Depot
  C  Cortina        Library to Depot
  P  Princess       Library to Depot

Turn 15, lap 3, fuel 4. Your signal? (ahead, fast, lane)
"We'll say that didn't happen."

                 Library
               | =     P |
            .--'         '--.
           /     B --> o     \
         -'       .   .       '-
         >   b  .       .  @   C
Gasworks          (~~~)          *DEPOT*
         =   #  .       .  o   <
         -.       .   .       .-
           \     o <-- #     /
            '--.         .--'
               | ^     = |
                 Market

  @  you            for Depot, 0 stalls left
  B  bus            Market to Depot
  C  Cortina        Library to Depot, may wait
  P  Princess       Library to Depot

Turn 14, lap 3, fuel 5. Your signal? (ahead, fast, lane, exit)

You signal exit.
The bus goes ahead.
The Cortina stops at the crossing for a nun.
The Princess waits: the bus is in the way (rule 4).
Your 'exit' is refused: the Cortina is in the way (rule 4).
You go ahead.
"That light is the fuel. It is not a reward."

                 Library
               | =     P |
            .--'         '--.
           /     b --> B     \
         -'       .   .       '-
         >   o  .       .  #   C
Gasworks          (~~~)          *DEPOT*
         =   #  .       .  @   <
         -.       .   .       .-
           \     o <-- #     /
            '--.         .--'
               | ^     = |
                 Market

  @  you            for Depot, 0 stalls left
  B  bus            Market to Depot
  C  Cortina        Library to Depot
  P  Princess       Library to Depot

Turn 15, lap 3, fuel 4. Your signal? (ahead, fast, lane)

You signal ahead.
The bus goes ahead.
The Cortina drives off, having forgotten something.
The Princess waits: the bus is in the way (rule 4).
You go ahead.

                 Library
               | =     P |
            .--'         '--.
           /     # --> b     \
         -'       .   .       '-
         >   o  .       .  B   =
Gasworks          (~~~)          *DEPOT*
         =   #  .       .  o   <
         -.       .   .       .-
           \     o <-- @     /
            '--.         .--'
               | ^     = |
                 Market

  @  you            for Depot, 0 stalls left
  B  bus            Market to Depot
  C  Cortina        Library to Depot, away
  P  Princess       Library to Depot

Turn 16, lap 3, fuel 3. Your signal? (ahead, fast, lane)
