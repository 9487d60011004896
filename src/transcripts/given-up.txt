TAKE THE NEXT EXIT

You are @. Leave by the *STARRED* exit before the fuel runs out. Each turn you
signal, the traffic moves, and then you do as you signalled, if you still can.
Type 'help' for the signals, and 'rules' for the rules.

Lesson 1 of 9: The Village Circle

"Take the second exit when it's safe," says the instructor. That was eleven
laps ago. Each time, the Micra has pulled out of the Farm just ahead of you,
taken your exit and stopped on the crossing. But it takes a while to get back,
and it has to give way if you're there first.

             Church
           | =     v |
        .--'         '--.
       /     @ --> M     \
     -'       .---.       '-
     >   o  /~~~~~~~\  #   =
Farm        |~~~~~~~|        *HOME*
     =   #  \~~~~~~~/  o   <
     -.       '---'       .-
       \     o <-- #     /
        '--.         .--'
           | ^     = |
              Pond

  @  you            for Home
  M  Micra          Farm to Home

o outer lane   . inner lane   # space by an exit   = crossing   > entrance

Turn 1, lap 12, fuel 24. Your signal? (ahead, fast)

You signal ahead.
The Micra goes ahead.
You go ahead.

You signal ahead.
The Micra takes its exit.
You go ahead.

You signal ahead.
The Micra drives off, having forgotten something.
You go ahead.

             Church
           | =     v |
        .--'         '--.
       /     # --> o     \
     -'       .---.       '-
     >   o  /~~~~~~~\  #   =
Farm        |~~~~~~~|        *HOME*
     =   #  \~~~~~~~/  @   <
     -.       '---'       .-
       \     o <-- #     /
        '--.         .--'
           | ^     = |
              Pond

  @  you            for Home
  M  Micra          Farm to Home, away

Turn 4, lap 12, fuel 21. Your signal? (ahead, fast)

You put on the hazard lights, on lap 12.
The instructor consults the clipboard.
"You could have left on lap 13. On turn 3 you signalled ahead. The signal was
fast."

What now? (next, retry, sheet, back, show, undo, why, lessons, quit)
This lesson is over.

What now? (next, retry, sheet, back, show, undo, why, lessons, quit)
"We'll say that didn't happen."

             Church
           | =     v |
        .--'         '--.
       /     # --> o     \
     -'       .---.       '-
     >   o  /~~~~~~~\  #   =
Farm        |~~~~~~~|        *HOME*
     =   #  \~~~~~~~/  @   <
     -.       '---'       .-
       \     o <-- #     /
        '--.         .--'
           | ^     = |
              Pond

  @  you            for Home
  M  Micra          Farm to Home, away

Turn 4, lap 12, fuel 21. Your signal? (ahead, fast)
"I would signal fast. We could be out in 5 turns."

Turn 4, lap 12, fuel 21. Your signal? (ahead, fast)

You put on the hazard lights, on lap 12.
The instructor consults the clipboard.
"You could have left on lap 13. On turn 3 you signalled ahead. The signal was
fast."

What now? (next, retry, sheet, back, show, undo, why, lessons, quit)

Lesson 1 of 9: The Village Circle

"Take the second exit when it's safe," says the instructor. That was eleven
laps ago. Each time, the Micra has pulled out of the Farm just ahead of you,
taken your exit and stopped on the crossing. But it takes a while to get back,
and it has to give way if you're there first.

             Church
           | =     v |
        .--'         '--.
       /     @ --> M     \
     -'       .---.       '-
     >   o  /~~~~~~~\  #   =
Farm        |~~~~~~~|        *HOME*
     =   #  \~~~~~~~/  o   <
     -.       '---'       .-
       \     o <-- #     /
        '--.         .--'
           | ^     = |
              Pond

  @  you            for Home
  M  Micra          Farm to Home

o outer lane   . inner lane   # space by an exit   = crossing   > entrance

Turn 1, lap 12, fuel 24. Your signal? (ahead, fast)

You put on the hazard lights, on lap 12.
The instructor consults the clipboard.
"You could have left on lap 13. You had so far done nothing wrong."

What now? (next, retry, sheet, back, show, undo, why, lessons, quit)
