TAKE THE NEXT EXIT

You are @. Leave by the *STARRED* exit before the fuel runs out. Each turn you
signal, the traffic moves, and then you do as you signalled, if you still can.
Type 'help' for the signals, and 'rules' for the rules.

Lesson 1 of 9: The Village Circle

"Take the second exit when it's safe," says the instructor. That was eleven
laps ago. Each time, the Micra has pulled out of the Farm just ahead of you,
taken your exit and stopped on the crossing. But it takes a while to get back,
and it has to give way if you're there first.

             Church
           | =     v |
        .--'         '--.
       /     @ --> M     \
     -'       .---.       '-
     >   o  /~~~~~~~\  #   =
Farm        |~~~~~~~|        *HOME*
     =   #  \~~~~~~~/  o   <
     -.       '---'       .-
       \     o <-- #     /
        '--.         .--'
           | ^     = |
              Pond

  @  you            for Home
  M  Micra          Farm to Home

o outer lane   . inner lane   # space by an exit   = crossing   > entrance

Turn 1, lap 12, fuel 24. Your signal? (ahead, fast)
Nobody has moved yet.

Turn 1, lap 12, fuel 24. Your signal? (ahead, fast)
"I have nothing marked."

Turn 1, lap 12, fuel 24. Your signal? (ahead, fast)
There's no such turn to go back to.

Turn 1, lap 12, fuel 24. Your signal? (ahead, fast)
"That is not a recognised signal." Type 'help' for those that are.

Turn 1, lap 12, fuel 24. Your signal? (ahead, fast)
"That is not a recognised signal." Type 'help' for those that are.

Turn 1, lap 12, fuel 24. Your signal? (ahead, fast)
"That is not a recognised signal." Type 'help' for those that are.

Turn 1, lap 12, fuel 24. Your signal? (ahead, fast)

You signal ahead.
The Micra goes ahead.
You go ahead.

             Church
           | =     v |
        .--'         '--.
       /     # --> @     \
     -'       .---.       '-
     >   o  /~~~~~~~\  M   =
Farm        |~~~~~~~|        *HOME*
     =   #  \~~~~~~~/  o   <
     -.       '---'       .-
       \     o <-- #     /
        '--.         .--'
           | ^     = |
              Pond

  @  you            for Home
  M  Micra          Farm to Home

Turn 2, lap 12, fuel 23. Your signal? (ahead, fast)
"I have nothing marked."

Turn 2, lap 12, fuel 23. Your signal? (ahead, fast)

You put on the hazard lights, on lap 12.
The instructor consults the clipboard.
"You could have left on lap 13. You had so far done nothing wrong."

What now? (next, retry, sheet, back, show, undo, why, lessons, quit)
There's no such turn to go back to.

What now? (next, retry, sheet, back, show, undo, why, lessons, quit)
This lesson is over.

What now? (next, retry, sheet, back, show, undo, why, lessons, quit)

Turn 1.
You signal ahead.
The Micra goes ahead.
You go ahead.

             Church
           | =     v |
        .--'         '--.
       /     # --> @     \
     -'       .---.       '-
     >   o  /~~~~~~~\  M   =
Farm        |~~~~~~~|        *HOME*
     =   #  \~~~~~~~/  o   <
     -.       '---'       .-
       \     o <-- #     /
        '--.         .--'
           | ^     = |
              Pond

  @  you            for Home
  M  Micra          Farm to Home

"That way leaves on lap 13. The car is where you left it."

             Church
           | =     v |
        .--'         '--.
       /     # --> @     \
     -'       .---.       '-
     >   o  /~~~~~~~\  M   =
Farm        |~~~~~~~|        *HOME*
     =   #  \~~~~~~~/  o   <
     -.       '---'       .-
       \     o <-- #     /
        '--.         .--'
           | ^     = |
              Pond

  @  you            for Home
  M  Micra          Farm to Home

What now? (next, retry, sheet, back, show, undo, why, lessons, quit)
"We'll say that didn't happen."

             Church
           | =     v |
        .--'         '--.
       /     @ --> M     \
     -'       .---.       '-
     >   o  /~~~~~~~\  #   =
Farm        |~~~~~~~|        *HOME*
     =   #  \~~~~~~~/  o   <
     -.       '---'       .-
       \     o <-- #     /
        '--.         .--'
           | ^     = |
              Pond

  @  you            for Home
  M  Micra          Farm to Home

Turn 1, lap 12, fuel 24. Your signal? (ahead, fast)
