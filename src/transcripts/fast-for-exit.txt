TAKE THE NEXT EXIT

You are @. Leave by the *STARRED* exit before the fuel runs out. Each turn you
signal, the traffic moves, and then you do as you signalled, if you still can.
Type 'help' for the signals, and 'rules' for the rules.

Lesson 3 of 9: The Inside Lane

"There are two lanes, and you have chosen the one with no exits. It has one
merit. A car that commits itself has to go all the way to its exit, and is then
some time getting back."

             Station
           | =     v |
        .--'         '--.
       /     # --> J     \
     -'       @   .       '-
     S   o  .       .  #   =
Mill          (~~~)          *BYPASS*
     =   #  .       .  o   <
     -.       .   .       .-
       \     o <-- #     /
        '--.         .--'
           | ^     = |
              Baths

  @  you            for Bypass
  S  Saab           Mill to Bypass
  J  Jaguar         Station to Bypass

o outer lane   . inner lane   # space by an exit   = crossing   > entrance

Turn 1, lap 1, fuel 26. Your signal? (ahead, fast, lane)

You signal ahead.
The Saab waits at the line, in no hurry.
The Jaguar goes ahead.
You go ahead.

You signal lane.
The Saab waits at the line, in no hurry.
The Jaguar takes its exit.
You move out a lane.

             Station
           | =     v |
        .--'         '--.
       /     # --> o     \
     -'       .   .       '-
     S   o  .       .  @   J
Mill          (~~~)          *BYPASS*
     =   #  .       .  o   <
     -.       .   .       .-
       \     o <-- #     /
        '--.         .--'
           | ^     = |
              Baths

  @  you            for Bypass
  S  Saab           Mill to Bypass
  J  Jaguar         Station to Bypass, may wait

Turn 3, lap 1, fuel 24. Your signal? (ahead, fast, lane, exit)
"I would signal fast. We could be out in 12 turns."

Turn 3, lap 1, fuel 24. Your signal? (ahead, fast, lane, exit)

Turn 3.
You signal fast.
The Saab waits at the line, in no hurry.
The Jaguar drives off, having forgotten something.
You go two spaces, in second gear.

             Station
           | =     v |
        .--'         '--.
       /     # --> o     \
     -'       .   .       '-
     S   o  .       .  #   =
Mill          (~~~)          *BYPASS*
     =   #  .       .  o   <
     -.       .   .       .-
       \     o <-- @     /
        '--.         .--'
           | ^     = |
              Baths

  @  you            for Bypass
  S  Saab           Mill to Bypass
  J  Jaguar         Station to Bypass, away

"That way leaves on lap 3. The car is where you left it."

             Station
           | =     v |
        .--'         '--.
       /     # --> o     \
     -'       .   .       '-
     S   o  .       .  @   J
Mill          (~~~)          *BYPASS*
     =   #  .       .  o   <
     -.       .   .       .-
       \     o <-- #     /
        '--.         .--'
           | ^     = |
              Baths

  @  you            for Bypass
  S  Saab           Mill to Bypass
  J  Jaguar         Station to Bypass, may wait

Turn 3, lap 1, fuel 24. Your signal? (ahead, fast, lane, exit)

You put on the hazard lights, on lap 1.
The instructor consults the clipboard.
"You could have left on lap 3. On turn 1 you signalled ahead. The signal was
fast."

What now? (next, retry, sheet, back, show, undo, why, lessons, quit)
