TAKE THE NEXT EXIT

You are @. Leave by the *STARRED* exit before the fuel runs out. Each turn you
signal, the traffic moves, and then you do as you signalled, if you still can.
Type 'help' for the signals, and 'rules' for the rules.

Lesson 4 of 9: The Number 41

"A bus may not draw level with a learner. If you stop, it stops, and nobody can
get out of the entrance that it has stopped at. There are forty people on it.
Do not look at them."

                 Library
               | =     P |
            .--'         '--.
           /     # --> C     \
         -'       .   @       '-
         >   o  .       .  #   =
Gasworks          (~~~)          *DEPOT*
         =   #  .       .  o   <
         -.       .   .       .-
           \     o <-- #     /
            '--.         .--'
               | B     = |
                 Market

  @  you            for Depot, 1 stall left
  B  bus            Market to Depot
  C  Cortina        Library to Depot
  P  Princess       Library to Depot

o outer lane   . inner lane   # space by an exit   = crossing   > entrance

Turn 1, lap 1, fuel 18. Your signal? (ahead, fast, lane, stall)

You signal fast.
The bus waits at the line, in no hurry.
The Cortina goes ahead.
The Princess waits at the line, in no hurry.
You go two spaces, in second gear.

You signal ahead.
The bus joins the roundabout.
The Cortina takes its exit.
The Princess waits at the line, in no hurry.
You go ahead.

You signal ahead.
The bus goes ahead.
The Cortina drives off, having forgotten something.
The Princess waits at the line, in no hurry.
You go ahead.

You signal fast.
The bus goes ahead.
The Princess joins the roundabout.
You go two spaces, in second gear.

You signal fast.
The bus goes ahead.
The Cortina is back at the Library entrance.
The Princess goes ahead.
You go two spaces, in second gear.
"We have now been here long enough to register with a doctor."

                 Library
               | =     C |
            .--'         '--.
           /     B --> o     \
         -'       .   @       '-
         >   b  .       .  P   =
Gasworks          (~~~)          *DEPOT*
         =   #  .       .  o   <
         -.       .   .       .-
           \     o <-- #     /
            '--.         .--'
               | ^     = |
                 Market

  @  you            for Depot, 1 stall left
  B  bus            Market to Depot
  C  Cortina        Library to Depot
  P  Princess       Library to Depot

Turn 6, lap 2, fuel 13. Your signal? (ahead, fast, lane, stall)

You signal stall.
The bus waits: it must leave you room (rule 6).
The Cortina waits: it must give way to the bus (rule 5).
The Princess takes its exit.
You stall, as announced.
"Handbrake. Neutral. Dignity."

                 Library
               | =     C |
            .--'         '--.
           /     B --> o     \
         -'       .   @       '-
         >   b  .       .  #   P
Gasworks          (~~~)          *DEPOT*
         =   #  .       .  o   <
         -.       .   .       .-
           \     o <-- #     /
            '--.         .--'
               | ^     = |
                 Market

  @  you            for Depot, 0 stalls left
  B  bus            Market to Depot
  C  Cortina        Library to Depot
  P  Princess       Library to Depot, may wait

Turn 7, lap 2, fuel 12. Your signal? (ahead, fast, lane)
For the bus:
  ahead  no, it must leave you room (rule 6)
  fast   no, only cars and learners can do that (rule 2)
  lane   no, only cars and learners can do that (rule 2)
  exit   no, this is not its exit (rule 8)
  wait   legal, and done
  stall  no, only learners stall (rule 10)
For the Cortina:
  ahead  no, it must give way to the bus (rule 5)
  fast   no, that can only be done on a roundabout (rule 1)
  lane   no, that can only be done on a roundabout (rule 1)
  exit   no, that can only be done on a roundabout (rule 1)
  wait   legal, and done
  stall  no, that can only be done on a roundabout (rule 1)
For the Princess:
  ahead  no, it must head for its exit (rule 8)
  fast   no, it must head for its exit (rule 8)
  lane   no, it must head for its exit (rule 8)
  exit   legal, and done
  wait   no, it may not choose to wait here (rule 9)
  stall  no, only learners stall (rule 10)
For you:
  ahead  no, you signalled something else (rule 3)
  fast   no, you signalled something else (rule 3)
  lane   no, you signalled something else (rule 3)
  exit   no, exits leave only from a # space (rule 1)
  wait   no, you may not choose to wait here (rule 9)
  stall  legal, and done

Turn 7, lap 2, fuel 12. Your signal? (ahead, fast, lane)

You signal lane.
The bus waits: it must leave you room (rule 6).
The Cortina waits: it must give way to the bus (rule 5).
The Princess drives off, having forgotten something.
You move out a lane.

You signal exit.
The bus goes ahead.
The Cortina waits: the bus is in the way (rule 4).
You take the exit.
The rest of your signals are set aside.

                 Library
               | =     C |
            .--'         '--.
           /     b --> B     \
         -'       .   .       '-
         >   o  .       .  #   @
Gasworks          (~~~)          *DEPOT*
         =   #  .       .  o   <
         -.       .   .       .-
           \     o <-- #     /
            '--.         .--'
               | ^     = |
                 Market

  @  you            for Depot, 0 stalls left
  B  bus            Market to Depot
  C  Cortina        Library to Depot
  P  Princess       Library to Depot, away

You have left, on lap 2. Nobody could legally prevent it.
The instructor consults the clipboard.
"You could have left on lap 2. You did."

What now? (next, retry, sheet, back, show, undo, why, lessons, quit)
This lesson is over.

What now? (next, retry, sheet, back, show, undo, why, lessons, quit)
"We'll say that didn't happen."

                 Library
               | =     C |
            .--'         '--.
           /     B --> o     \
         -'       .   .       '-
         >   b  .       .  @   =
Gasworks          (~~~)          *DEPOT*
         =   #  .       .  o   <
         -.       .   .       .-
           \     o <-- #     /
            '--.         .--'
               | ^     = |
                 Market

  @  you            for Depot, 0 stalls left
  B  bus            Market to Depot
  C  Cortina        Library to Depot
  P  Princess       Library to Depot, away

Turn 8, lap 2, fuel 11. Your signal? (ahead, fast, lane, exit)

You signal exit.
The bus goes ahead.
The Cortina waits: the bus is in the way (rule 4).
You take the exit.

                 Library
               | =     C |
            .--'         '--.
           /     b --> B     \
         -'       .   .       '-
         >   o  .       .  #   @
Gasworks          (~~~)          *DEPOT*
         =   #  .       .  o   <
         -.       .   .       .-
           \     o <-- #     /
            '--.         .--'
               | ^     = |
                 Market

  @  you            for Depot, 0 stalls left
  B  bus            Market to Depot
  C  Cortina        Library to Depot
  P  Princess       Library to Depot, away

You have left, on lap 2. Nobody could legally prevent it.
The instructor consults the clipboard.
"You could have left on lap 2. You did."

What now? (next, retry, sheet, back, show, undo, why, lessons, quit)

Lesson 5 of 9: Harvest

"Two roundabouts. The road between them is an exit at one end and an entrance
at the other, with the drawbacks of both. A tractor rests after every move. So
would you."

                                   Top Field
            | =     v |           | =     v |
         .--'         '--.     .--'         '--.
        /     # --> o     \   /     # --> o     \
      -'       .---.       '-'       .   .       '-
      R   o  /~~~~~~~\  #   =   o  .       .  T   =
Manor        |~~~~~~~|               (~~~)          *SILO*
      =   #  \~~~~~~~/  o   =   #  .       .  o   M
      -.       '---'       .-.       .   .       .-
        \     o <-- @     /   \     o <-- #     /
         '--.         .--'     '--.         .--'
            | ^     = |           | ^     = |
                                   Low Field

  @  you            for Silo, 1 stall left
  R  Range Rover    Manor to Silo
  T  tractor        Top Field to Silo
  M  muck spreader  Silo to Low Field

o outer lane   . inner lane   # space by an exit   = crossing   > entrance

Turn 1, lap 1, fuel 28. Your signal? (ahead, fast)
