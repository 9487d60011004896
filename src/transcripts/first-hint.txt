TAKE THE NEXT EXIT

You are @. Leave by the *STARRED* exit before the fuel runs out. Each turn you
signal, the traffic moves, and then you do as you signalled, if you still can.
Type 'help' for the signals, and 'rules' for the rules.

Lesson 1 of 9: The Village Circle

"Take the second exit when it's safe," says the instructor. That was eleven
laps ago. Each time, the Micra has pulled out of the Farm just ahead of you,
taken your exit and stopped on the crossing. But it takes a while to get back,
and it has to give way if you're there first.

             Church
           | =     v |
        .--'         '--.
       /     @ --> M     \
     -'       .---.       '-
     >   o  /~~~~~~~\  #   =
Farm        |~~~~~~~|        *HOME*
     =   #  \~~~~~~~/  o   <
     -.       '---'       .-
       \     o <-- #     /
        '--.         .--'
           | ^     = |
              Pond

  @  you            for Home
  M  Micra          Farm to Home

o outer lane   . inner lane   # space by an exit   = crossing   > entrance

Turn 1, lap 12, fuel 24. Your signal? (ahead, fast)
"I would signal ahead. We could be out in 7 turns."

Turn 1, lap 12, fuel 24. Your signal? (ahead, fast)

You signal ahead.
The Micra goes ahead.
You go ahead.

             Church
           | =     v |
        .--'         '--.
       /     # --> @     \
     -'       .---.       '-
     >   o  /~~~~~~~\  M   =
Farm        |~~~~~~~|        *HOME*
     =   #  \~~~~~~~/  o   <
     -.       '---'       .-
       \     o <-- #     /
        '--.         .--'
           | ^     = |
              Pond

  @  you            for Home
  M  Micra          Farm to Home

Turn 2, lap 12, fuel 23. Your signal? (ahead, fast)
"I would signal fast. We could be out in 6 turns."

Turn 2, lap 12, fuel 23. Your signal? (ahead, fast)

Turn 2.
You signal fast.
The Micra takes its exit.
You go two spaces, in second gear.
The Micra's 'fast' would have held you up, but it must head for its exit (rule
8).

             Church
           | =     v |
        .--'         '--.
       /     # --> o     \
     -'       .---.       '-
     >   o  /~~~~~~~\  #   M
Farm        |~~~~~~~|        *HOME*
     =   #  \~~~~~~~/  @   <
     -.       '---'       .-
       \     o <-- #     /
        '--.         .--'
           | ^     = |
              Pond

  @  you            for Home
  M  Micra          Farm to Home, may wait

"That way leaves on lap 13. The car is where you left it."

             Church
           | =     v |
        .--'         '--.
       /     # --> @     \
     -'       .---.       '-
     >   o  /~~~~~~~\  M   =
Farm        |~~~~~~~|        *HOME*
     =   #  \~~~~~~~/  o   <
     -.       '---'       .-
       \     o <-- #     /
        '--.         .--'
           | ^     = |
              Pond

  @  you            for Home
  M  Micra          Farm to Home

Turn 2, lap 12, fuel 23. Your signal? (ahead, fast)
