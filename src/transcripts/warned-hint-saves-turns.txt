TAKE THE NEXT EXIT

You are @. Leave by the *STARRED* exit before the fuel runs out. Each turn you
signal, the traffic moves, and then you do as you signalled, if you still can.
Type 'help' for the signals, and 'rules' for the rules.

Lesson 6 of 9: A Private Service

"Nobody passes a hearse, in either lane, and it may pause wherever it likes.
Its passenger is in no hurry. He was one of mine."

                   Chapel
                 | =     H |
              .--'         '--.
             /     # --> D     \
           -'       .   .       '-
           T   o  .       .  #   =
Allotments          (~~~)          *CEMETERY*
           =   #  .       .  o   <
           -.       .   .       .-
             \     o <-- @     /
              '--.         .--'
                 | ^     = |
                   Florist

  @  you            for Cemetery, 1 stall left
  T  tractor        Allotments to Cemetery
  H  hearse         Chapel to Cemetery
  D  Daimler        Chapel to Cemetery

o outer lane   . inner lane   # space by an exit   = crossing   > entrance

Turn 1, lap 1, fuel 24. Your signal? (ahead, fast, lane)

You signal ahead.
The tractor waits at the line, in no hurry.
The hearse waits: the Daimler is in the way (rule 4).
The Daimler goes ahead.
You go ahead.

You signal ahead.
The tractor waits at the line, in no hurry.
The hearse waits at the line, in no hurry.
The Daimler takes its exit.
You go ahead.

You signal fast.
The tractor waits: it must give way to you (rule 5).
The hearse joins the roundabout.
The Daimler drives off, having forgotten something.
You go two spaces, in second gear.

                   Chapel
                 | =     v |
              .--'         '--.
             /     @ --> H     \
           -'       .   .       '-
           T   o  .       .  #   =
Allotments          (~~~)          *CEMETERY*
           =   #  .       .  o   <
           -.       .   .       .-
             \     o <-- #     /
              '--.         .--'
                 | ^     = |
                   Florist

  @  you            for Cemetery, 1 stall left
  T  tractor        Allotments to Cemetery
  H  hearse         Chapel to Cemetery, may wait
  D  Daimler        Chapel to Cemetery, away

Turn 4, lap 1, fuel 21. Your signal? (ahead, fast, lane)
"I would signal fast. Expect it to be refused. We could be out in 12 turns."

Turn 4, lap 1, fuel 21. Your signal? (ahead, fast, lane)

You signal lane.
The tractor waits at the line, in no hurry.
The hearse goes ahead.
The Daimler is back at the Chapel entrance.
You move in a lane.

                   Chapel
                 | =     D |
              .--'         '--.
             /     # --> o     \
           -'       .   @       '-
           T   o  .       .  H   =
Allotments          (~~~)          *CEMETERY*
           =   #  .       .  o   <
           -.       .   .       .-
             \     o <-- #     /
              '--.         .--'
                 | ^     = |
                   Florist

  @  you            for Cemetery, 1 stall left
  T  tractor        Allotments to Cemetery
  H  hearse         Chapel to Cemetery, may wait
  D  Daimler        Chapel to Cemetery

Turn 5, lap 1, fuel 20. Your signal? (ahead, fast, lane, stall)
 1. ahead.
 2. ahead. Cost 2 turns. The signal was fast.
 3. fast.
 4. lane. Cost 6 turns. The signal was fast.
Par is 13 turns.

Turn 5, lap 1, fuel 20. Your signal? (ahead, fast, lane, stall)
"We'll say that didn't happen."

                   Chapel
                 | =     v |
              .--'         '--.
             /     @ --> H     \
           -'       .   .       '-
           T   o  .       .  #   =
Allotments          (~~~)          *CEMETERY*
           =   #  .       .  o   <
           -.       .   .       .-
             \     o <-- #     /
              '--.         .--'
                 | ^     = |
                   Florist

  @  you            for Cemetery, 1 stall left
  T  tractor        Allotments to Cemetery
  H  hearse         Chapel to Cemetery, may wait
  D  Daimler        Chapel to Cemetery, away

Turn 4, lap 1, fuel 21. Your signal? (ahead, fast, lane)
"I would signal fast. Expect it to be refused. We could be out in 12 turns."

Turn 4, lap 1, fuel 21. Your signal? (ahead, fast, lane)
