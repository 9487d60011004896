TAKE THE NEXT EXIT

You are @. Leave by the *STARRED* exit before the fuel runs out. Each turn you
signal, the traffic moves, and then you do as you signalled, if you still can.
Type 'help' for the signals, and 'rules' for the rules.

Lesson 1 of 9: The Village Circle

"Take the second exit when it's safe," says the instructor. That was eleven
laps ago. Each time, the Micra has pulled out of the Farm just ahead of you,
taken your exit and stopped on the crossing. But it takes a while to get back,
and it has to give way if you're there first.

             Church
           | =     v |
        .--'         '--.
       /     @ --> M     \
     -'       .---.       '-
     >   o  /~~~~~~~\  #   =
Farm        |~~~~~~~|        *HOME*
     =   #  \~~~~~~~/  o   <
     -.       '---'       .-
       \     o <-- #     /
        '--.         .--'
           | ^     = |
              Pond

  @  you            for Home
  M  Micra          Farm to Home

o outer lane   . inner lane   # space by an exit   = crossing   > entrance

Turn 1, lap 12, fuel 24. Your signal? (ahead, fast)
There's nothing to take back.

Turn 1, lap 12, fuel 24. Your signal? (ahead, fast)
Nobody has moved yet.

Turn 1, lap 12, fuel 24. Your signal? (ahead, fast)

You can't signal lane: this roundabout has only one lane (rule 1).
The rest of your signals are set aside.

Turn 1, lap 12, fuel 24. Your signal? (ahead, fast)

You signal ahead.
The Micra goes ahead.
You go ahead.

You signal ahead.
The Micra takes its exit.
You go ahead.

You signal exit.
The Micra stops at the crossing for some ducks.
Your 'exit' is refused: the Micra is in the way (rule 4).
You go ahead.
"Never mind. It was a very clear signal."
The rest of your signals are set aside.

             Church
           | =     v |
        .--'         '--.
       /     # --> o     \
     -'       .---.       '-
     >   o  /~~~~~~~\  #   M
Farm        |~~~~~~~|        *HOME*
     =   #  \~~~~~~~/  @   <
     -.       '---'       .-
       \     o <-- #     /
        '--.         .--'
           | ^     = |
              Pond

  @  you            for Home
  M  Micra          Farm to Home

Turn 4, lap 12, fuel 21. Your signal? (ahead, fast)
"That is not a recognised signal." Type 'help' for those that are.

Turn 4, lap 12, fuel 21. Your signal? (ahead, fast)

             Church
           | =     v |
        .--'         '--.
       /     # --> o     \
     -'       .---.       '-
     >   o  /~~~~~~~\  #   M
Farm        |~~~~~~~|        *HOME*
     =   #  \~~~~~~~/  @   <
     -.       '---'       .-
       \     o <-- #     /
        '--.         .--'
           | ^     = |
              Pond

  @  you            for Home
  M  Micra          Farm to Home

Turn 4, lap 12, fuel 21. Your signal? (ahead, fast)

You can't signal exit: exits leave only from a # space (rule 1).

Turn 4, lap 12, fuel 21. Your signal? (ahead, fast)

You can't signal stall: the battery has no restart left in it (rule 10).

Turn 4, lap 12, fuel 21. Your signal? (ahead, fast)

You can't signal wait: you may not choose to wait here (rule 9).

Turn 4, lap 12, fuel 21. Your signal? (ahead, fast)
"We'll say that didn't happen."

             Church
           | =     v |
        .--'         '--.
       /     # --> o     \
     -'       .---.       '-
     >   o  /~~~~~~~\  @   M
Farm        |~~~~~~~|        *HOME*
     =   #  \~~~~~~~/  o   <
     -.       '---'       .-
       \     o <-- #     /
        '--.         .--'
           | ^     = |
              Pond

  @  you            for Home
  M  Micra          Farm to Home, may wait

Turn 3, lap 12, fuel 22. Your signal? (ahead, fast, exit)

Lesson 1 of 9: The Village Circle

"Take the second exit when it's safe," says the instructor. That was eleven
laps ago. Each time, the Micra has pulled out of the Farm just ahead of you,
taken your exit and stopped on the crossing. But it takes a while to get back,
and it has to give way if you're there first.

             Church
           | =     v |
        .--'         '--.
       /     @ --> M     \
     -'       .---.       '-
     >   o  /~~~~~~~\  #   =
Farm        |~~~~~~~|        *HOME*
     =   #  \~~~~~~~/  o   <
     -.       '---'       .-
       \     o <-- #     /
        '--.         .--'
           | ^     = |
              Pond

  @  you            for Home
  M  Micra          Farm to Home

o outer lane   . inner lane   # space by an exit   = crossing   > entrance

Turn 1, lap 12, fuel 24. Your signal? (ahead, fast)
