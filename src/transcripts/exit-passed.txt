TAKE THE NEXT EXIT

You are @. Leave by the *STARRED* exit before the fuel runs out. Each turn you
signal, the traffic moves, and then you do as you signalled, if you still can.
Type 'help' for the signals, and 'rules' for the rules.

Lesson 1 of 9: The Village Circle

"Take the second exit when it's safe," says the instructor. That was eleven
laps ago. Each time, the Micra has pulled out of the Farm just ahead of you,
taken your exit and stopped on the crossing. But it takes a while to get back,
and it has to give way if you're there first.

             Church
           | =     v |
        .--'         '--.
       /     @ --> M     \
     -'       .---.       '-
     >   o  /~~~~~~~\  #   =
Farm        |~~~~~~~|        *HOME*
     =   #  \~~~~~~~/  o   <
     -.       '---'       .-
       \     o <-- #     /
        '--.         .--'
           | ^     = |
              Pond

  @  you            for Home
  M  Micra          Farm to Home

o outer lane   . inner lane   # space by an exit   = crossing   > entrance

Turn 1, lap 12, fuel 24. Your signal? (ahead, fast)

You signal ahead.
The Micra goes ahead.
You go ahead.

             Church
           | =     v |
        .--'         '--.
       /     # --> @     \
     -'       .---.       '-
     >   o  /~~~~~~~\  M   =
Farm        |~~~~~~~|        *HOME*
     =   #  \~~~~~~~/  o   <
     -.       '---'       .-
       \     o <-- #     /
        '--.         .--'
           | ^     = |
              Pond

  @  you            for Home
  M  Micra          Farm to Home

Turn 2, lap 12, fuel 23. Your signal? (ahead, fast)

You signal ahead.
The Micra takes its exit.
You go ahead.

             Church
           | =     v |
        .--'         '--.
       /     # --> o     \
     -'       .---.       '-
     >   o  /~~~~~~~\  @   M
Farm        |~~~~~~~|        *HOME*
     =   #  \~~~~~~~/  o   <
     -.       '---'       .-
       \     o <-- #     /
        '--.         .--'
           | ^     = |
              Pond

  @  you            for Home
  M  Micra          Farm to Home, may wait

Turn 3, lap 12, fuel 22. Your signal? (ahead, fast, exit)

You signal ahead.
The Micra drives off, having forgotten something.
You go ahead.

             Church
           | =     v |
        .--'         '--.
       /     # --> o     \
     -'       .---.       '-
     >   o  /~~~~~~~\  #   =
Farm        |~~~~~~~|        *HOME*
     =   #  \~~~~~~~/  @   <
     -.       '---'       .-
       \     o <-- #     /
        '--.         .--'
           | ^     = |
              Pond

  @  you            for Home
  M  Micra          Farm to Home, away

Turn 4, lap 12, fuel 21. Your signal? (ahead, fast)

You signal ahead.
The Micra is back at the Farm entrance.
You go ahead.

             Church
           | =     v |
        .--'         '--.
       /     # --> o     \
     -'       .---.       '-
     M   o  /~~~~~~~\  #   =
Farm        |~~~~~~~|        *HOME*
     =   #  \~~~~~~~/  o   <
     -.       '---'       .-
       \     o <-- @     /
        '--.         .--'
           | ^     = |
              Pond

  @  you            for Home
  M  Micra          Farm to Home

Turn 5, lap 12, fuel 20. Your signal? (ahead, fast)

You signal ahead.
The Micra joins the roundabout.
You go ahead.

             Church
           | =     v |
        .--'         '--.
       /     # --> o     \
     -'       .---.       '-
     >   M  /~~~~~~~\  #   =
Farm        |~~~~~~~|        *HOME*
     =   #  \~~~~~~~/  o   <
     -.       '---'       .-
       \     @ <-- #     /
        '--.         .--'
           | ^     = |
              Pond

  @  you            for Home
  M  Micra          Farm to Home

Turn 6, lap 12, fuel 19. Your signal? (ahead, fast)

You signal ahead.
The Micra goes ahead.
You go ahead.

             Church
           | =     v |
        .--'         '--.
       /     M --> o     \
     -'       .---.       '-
     >   o  /~~~~~~~\  #   =
Farm        |~~~~~~~|        *HOME*
     =   @  \~~~~~~~/  o   <
     -.       '---'       .-
       \     o <-- #     /
        '--.         .--'
           | ^     = |
              Pond

  @  you            for Home
  M  Micra          Farm to Home

Turn 7, lap 12, fuel 18. Your signal? (ahead, fast)

You signal ahead.
The Micra goes ahead.
You go ahead.

             Church
           | =     v |
        .--'         '--.
       /     # --> M     \
     -'       .---.       '-
     >   @  /~~~~~~~\  #   =
Farm        |~~~~~~~|        *HOME*
     =   #  \~~~~~~~/  o   <
     -.       '---'       .-
       \     o <-- #     /
        '--.         .--'
           | ^     = |
              Pond

  @  you            for Home
  M  Micra          Farm to Home

Turn 8, lap 12, fuel 17. Your signal? (ahead, fast)

You signal ahead.
The Micra goes ahead.
You go ahead.
"That was our exit, a while back. It will come round again."

             Church
           | =     v |
        .--'         '--.
       /     @ --> o     \
     -'       .---.       '-
     >   o  /~~~~~~~\  M   =
Farm        |~~~~~~~|        *HOME*
     =   #  \~~~~~~~/  o   <
     -.       '---'       .-
       \     o <-- #     /
        '--.         .--'
           | ^     = |
              Pond

  @  you            for Home
  M  Micra          Farm to Home

Turn 9, lap 13, fuel 16. Your signal? (ahead, fast)
