TAKE THE NEXT EXIT

You are @. Leave by the *STARRED* exit before the fuel runs out. Each turn you
signal, the traffic moves, and then you do as you signalled, if you still can.
Type 'help' for the signals, and 'rules' for the rules.

Lesson 6 of 9: A Private Service

"Nobody passes a hearse, in either lane, and it may pause wherever it likes.
Its passenger is in no hurry. He was one of mine."

                   Chapel
                 | =     H |
              .--'         '--.
             /     # --> D     \
           -'       .   .       '-
           T   o  .       .  #   =
Allotments          (~~~)          *CEMETERY*
           =   #  .       .  o   <
           -.       .   .       .-
             \     o <-- @     /
              '--.         .--'
                 | ^     = |
                   Florist

  @  you            for Cemetery, 1 stall left
  T  tractor        Allotments to Cemetery
  H  hearse         Chapel to Cemetery
  D  Daimler        Chapel to Cemetery

o outer lane   . inner lane   # space by an exit   = crossing   > entrance

Turn 1, lap 1, fuel 24. Your signal? (ahead, fast, lane)

You signal fast.
The tractor waits at the line, in no hurry.
The hearse waits: the Daimler is in the way (rule 4).
The Daimler goes ahead.
You go two spaces, in second gear.

You signal fast.
The tractor waits: it must give way to you (rule 5).
The hearse joins the roundabout.
The Daimler takes its exit.
You go two spaces, in second gear.

                   Chapel
                 | =     v |
              .--'         '--.
             /     @ --> H     \
           -'       .   .       '-
           T   o  .       .  #   D
Allotments          (~~~)          *CEMETERY*
           =   #  .       .  o   <
           -.       .   .       .-
             \     o <-- #     /
              '--.         .--'
                 | ^     = |
                   Florist

  @  you            for Cemetery, 1 stall left
  T  tractor        Allotments to Cemetery
  H  hearse         Chapel to Cemetery, may wait
  D  Daimler        Chapel to Cemetery, may wait

Turn 3, lap 1, fuel 22. Your signal? (ahead, fast, lane)
"I would signal fast. Expect it to be refused. We could be out in 12 turns."

Turn 3, lap 1, fuel 22. Your signal? (ahead, fast, lane)

You signal fast.
The tractor waits at the line, in no hurry.
The hearse pauses, out of respect.
The Daimler drives off, having forgotten something.
Your 'fast' is refused: the hearse is in the way (rule 4).
Nor can you go ahead: the hearse is in the way (rule 4).
You wait.

                   Chapel
                 | =     v |
              .--'         '--.
             /     @ --> H     \
           -'       .   .       '-
           T   o  .       .  #   =
Allotments          (~~~)          *CEMETERY*
           =   #  .       .  o   <
           -.       .   .       .-
             \     o <-- #     /
              '--.         .--'
                 | ^     = |
                   Florist

  @  you            for Cemetery, 1 stall left
  T  tractor        Allotments to Cemetery
  H  hearse         Chapel to Cemetery
  D  Daimler        Chapel to Cemetery, away

Turn 4, lap 1, fuel 21. Your signal? (ahead, fast, lane)
 1. fast.
 2. fast. Cost 1 turn. The signal was ahead.
 3. fast, refused.
Par is 13 turns.

Turn 4, lap 1, fuel 21. Your signal? (ahead, fast, lane)
