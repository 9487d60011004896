TAKE THE NEXT EXIT

You are @. Leave by the *STARRED* exit before the fuel runs out. Each turn you
signal, the traffic moves, and then you do as you signalled, if you still can.
Type 'help' for the signals, and 'rules' for the rules.

Lesson 4 of 9: The Number 41

"A bus may not draw level with a learner. If you stop, it stops, and nobody can
get out of the entrance that it has stopped at. There are forty people on it.
Do not look at them."

                 Library
               | =     P |
            .--'         '--.
           /     # --> C     \
         -'       .   @       '-
         >   o  .       .  #   =
Gasworks          (~~~)          *DEPOT*
         =   #  .       .  o   <
         -.       .   .       .-
           \     o <-- #     /
            '--.         .--'
               | B     = |
                 Market

  @  you            for Depot, 1 stall left
  B  bus            Market to Depot
  C  Cortina        Library to Depot
  P  Princess       Library to Depot

o outer lane   . inner lane   # space by an exit   = crossing   > entrance

Turn 1, lap 1, fuel 18. Your signal? (ahead, fast, lane, stall)

You signal fast.
The bus waits at the line, in no hurry.
The Cortina goes ahead.
The Princess waits at the line, in no hurry.
You go two spaces, in second gear.

You signal fast.
The bus joins the roundabout.
The Cortina takes its exit.
The Princess waits at the line, in no hurry.
You go two spaces, in second gear.

You signal fast.
The bus goes ahead.
The Cortina drives off, having forgotten something.
The Princess waits at the line, in no hurry.
You go two spaces, in second gear.

You signal ahead.
The bus waits: it must leave you room (rule 6).
The Princess joins the roundabout.
You go ahead.

You signal ahead.
The bus goes ahead.
The Cortina is back at the Library entrance.
The Princess goes ahead.
You go ahead.
"We have now been here long enough to register with a doctor."

                 Library
               | =     C |
            .--'         '--.
           /     # --> o     \
         -'       .   @       '-
         >   B  .       .  P   =
Gasworks          (~~~)          *DEPOT*
         =   b  .       .  o   <
         -.       .   .       .-
           \     o <-- #     /
            '--.         .--'
               | ^     = |
                 Market

  @  you            for Depot, 1 stall left
  B  bus            Market to Depot
  C  Cortina        Library to Depot
  P  Princess       Library to Depot

Turn 6, lap 2, fuel 13. Your signal? (ahead, fast, lane, stall)

Turn 6.
You signal stall.
The bus goes ahead.
The Cortina waits: it must give way to the bus (rule 5).
The Princess takes its exit.
You stall, as announced.
The Cortina's 'ahead' would have held you up, but it must give way to the bus
(rule 5).

                 Library
               | =     C |
            .--'         '--.
           /     B --> o     \
         -'       .   @       '-
         >   b  .       .  #   P
Gasworks          (~~~)          *DEPOT*
         =   #  .       .  o   <
         -.       .   .       .-
           \     o <-- #     /
            '--.         .--'
               | ^     = |
                 Market

  @  you            for Depot, 0 stalls left
  B  bus            Market to Depot
  C  Cortina        Library to Depot
  P  Princess       Library to Depot, may wait

Turn 7.
You signal lane.
The bus waits: it must leave you room (rule 6).
The Cortina waits: it must give way to the bus (rule 5).
The Princess drives off, having forgotten something.
You move out a lane.

                 Library
               | =     C |
            .--'         '--.
           /     B --> o     \
         -'       .   .       '-
         >   b  .       .  @   =
Gasworks          (~~~)          *DEPOT*
         =   #  .       .  o   <
         -.       .   .       .-
           \     o <-- #     /
            '--.         .--'
               | ^     = |
                 Market

  @  you            for Depot, 0 stalls left
  B  bus            Market to Depot
  C  Cortina        Library to Depot
  P  Princess       Library to Depot, away

Turn 8.
You signal exit.
The bus goes ahead.
The Cortina waits: the bus is in the way (rule 4).
You take the exit.

                 Library
               | =     C |
            .--'         '--.
           /     b --> B     \
         -'       .   .       '-
         >   o  .       .  #   @
Gasworks          (~~~)          *DEPOT*
         =   #  .       .  o   <
         -.       .   .       .-
           \     o <-- #     /
            '--.         .--'
               | ^     = |
                 Market

  @  you            for Depot, 0 stalls left
  B  bus            Market to Depot
  C  Cortina        Library to Depot
  P  Princess       Library to Depot, away

"That way leaves on lap 2. The car is where you left it."

                 Library
               | =     C |
            .--'         '--.
           /     # --> o     \
         -'       .   @       '-
         >   B  .       .  P   =
Gasworks          (~~~)          *DEPOT*
         =   b  .       .  o   <
         -.       .   .       .-
           \     o <-- #     /
            '--.         .--'
               | ^     = |
                 Market

  @  you            for Depot, 1 stall left
  B  bus            Market to Depot
  C  Cortina        Library to Depot
  P  Princess       Library to Depot

Turn 6, lap 2, fuel 13. Your signal? (ahead, fast, lane, stall)
"I would signal stall. We could be out in 3 turns."

Turn 6, lap 2, fuel 13. Your signal? (ahead, fast, lane, stall)
 1. fast.
 2. fast.
 3. fast.
 4. ahead.
 5. ahead.
Par is 8 turns.

Turn 6, lap 2, fuel 13. Your signal? (ahead, fast, lane, stall)
