TAKE THE NEXT EXIT

You are @. Leave by the *STARRED* exit before the fuel runs out. Each turn you
signal, the traffic moves, and then you do as you signalled, if you still can.
Type 'help' for the signals, and 'rules' for the rules.

Lesson 6 of 9: A Private Service

"Nobody passes a hearse, in either lane, and it may pause wherever it likes.
Its passenger is in no hurry. He was one of mine."

                   Chapel
                 | =     H |
              .--'         '--.
             /     # --> D     \
           -'       .   .       '-
           T   o  .       .  #   =
Allotments          (~~~)          *CEMETERY*
           =   #  .       .  o   <
           -.       .   .       .-
             \     o <-- @     /
              '--.         .--'
                 | ^     = |
                   Florist

  @  you            for Cemetery, 1 stall left
  T  tractor        Allotments to Cemetery
  H  hearse         Chapel to Cemetery
  D  Daimler        Chapel to Cemetery

o outer lane   . inner lane   # space by an exit   = crossing   > entrance

Turn 1, lap 1, fuel 24. Your signal? (ahead, fast, lane)

You signal ahead.
The tractor waits at the line, in no hurry.
The hearse waits: the Daimler is in the way (rule 4).
The Daimler goes ahead.
You go ahead.

You signal ahead.
The tractor waits at the line, in no hurry.
The hearse waits at the line, in no hurry.
The Daimler takes its exit.
You go ahead.

You signal lane.
The tractor waits: it must give way to you (rule 5).
The hearse waits at the line, in no hurry.
The Daimler drives off, having forgotten something.
You move in a lane.

You signal stall.
The tractor waits at the line, in no hurry.
The hearse joins the roundabout.
The Daimler is back at the Chapel entrance.
You stall, as announced.
"I shall put that down as tactics."

You signal fast.
The tractor waits at the line, in no hurry.
The hearse goes ahead.
The Daimler joins the roundabout.
You go two spaces, in second gear.

                   Chapel
                 | =     v |
              .--'         '--.
             /     # --> D     \
           -'       .   @       '-
           T   o  .       .  H   =
Allotments          (~~~)          *CEMETERY*
           =   #  .       .  o   <
           -.       .   .       .-
             \     o <-- #     /
              '--.         .--'
                 | ^     = |
                   Florist

  @  you            for Cemetery, 0 stalls left
  T  tractor        Allotments to Cemetery
  H  hearse         Chapel to Cemetery, may wait
  D  Daimler        Chapel to Cemetery

Turn 6, lap 1, fuel 19. Your signal? (ahead, fast, lane)
"I would signal fast. Expect it to be refused. We could be out in 18 turns."

Turn 6, lap 1, fuel 19. Your signal? (ahead, fast, lane)

You signal ahead.
The tractor waits at the line, in no hurry.
The hearse takes its exit.
The Daimler goes ahead.
You go ahead.

                   Chapel
                 | =     v |
              .--'         '--.
             /     # --> o     \
           -'       .   .       '-
           T   o  .       @  D   H
Allotments          (~~~)          *CEMETERY*
           =   #  .       .  o   <
           -.       .   .       .-
             \     o <-- #     /
              '--.         .--'
                 | ^     = |
                   Florist

  @  you            for Cemetery, 0 stalls left
  T  tractor        Allotments to Cemetery
  H  hearse         Chapel to Cemetery, may wait
  D  Daimler        Chapel to Cemetery

Turn 7, lap 1, fuel 18. Your signal? (ahead, fast, lane)
"There is no way out from here, on this fuel." Try 'undo' or 'give up'.

Turn 7, lap 1, fuel 18. Your signal? (ahead, fast, lane)
 1. ahead.
 2. ahead. Cost 2 turns. The signal was fast.
 3. lane. Cost 1 turn. The signal was fast.
 4. stall. Cost 7 turns. The signal was ahead.
 5. fast.
 6. ahead. Lost the lesson. The signal was fast.
Par is 13 turns.

Turn 7, lap 1, fuel 18. Your signal? (ahead, fast, lane)

You put on the hazard lights, on lap 1.
The instructor consults the clipboard.
"You could have left on lap 2. On turn 2 you signalled ahead. The signal was
fast. Your last chance was to leave on lap 3. On turn 6 you signalled ahead.
The signal was fast."

What now? (next, retry, sheet, back, show, undo, why, lessons, quit)
