TAKE THE NEXT EXIT

You are @. Leave by the *STARRED* exit before the fuel runs out. Each turn you
signal, the traffic moves, and then you do as you signalled, if you still can.
Type 'help' for the signals, and 'rules' for the rules.

Lesson 1 of 9: The Village Circle

"Take the second exit when it's safe," says the instructor. That was eleven
laps ago. Each time, the Micra has pulled out of the Farm just ahead of you,
taken your exit and stopped on the crossing. But it takes a while to get back,
and it has to give way if you're there first.

             Church
           | =     v |
        .--'         '--.
       /     @ --> M     \
     -'       .---.       '-
     >   o  /~~~~~~~\  #   =
Farm        |~~~~~~~|        *HOME*
     =   #  \~~~~~~~/  o   <
     -.       '---'       .-
       \     o <-- #     /
        '--.         .--'
           | ^     = |
              Pond

  @  you            for Home
  M  Micra          Farm to Home

o outer lane   . inner lane   # space by an exit   = crossing   > entrance

Turn 1, lap 12, fuel 24. Your signal? (ahead, fast)

You signal ahead.
The Micra goes ahead.
You go ahead.

You signal ahead.
The Micra takes its exit.
You go ahead.

You signal exit.
The Micra stops at the crossing for some ducks.
Your 'exit' is refused: the Micra is in the way (rule 4).
You go ahead.
"Never mind. It was a very clear signal."

             Church
           | =     v |
        .--'         '--.
       /     # --> o     \
     -'       .---.       '-
     >   o  /~~~~~~~\  #   M
Farm        |~~~~~~~|        *HOME*
     =   #  \~~~~~~~/  @   <
     -.       '---'       .-
       \     o <-- #     /
        '--.         .--'
           | ^     = |
              Pond

  @  you            for Home
  M  Micra          Farm to Home

Turn 4, lap 12, fuel 21. Your signal? (ahead, fast)
 1. ahead.
 2. ahead.
 3. exit, refused. Cost 1 turn. The signal was fast.
Par is 7 turns.

Turn 4, lap 12, fuel 21. Your signal? (ahead, fast)

Turn 4.
You signal fast.
The Micra drives off, having forgotten something.
You go two spaces, in second gear.

             Church
           | =     v |
        .--'         '--.
       /     # --> o     \
     -'       .---.       '-
     >   o  /~~~~~~~\  #   =
Farm        |~~~~~~~|        *HOME*
     =   #  \~~~~~~~/  o   <
     -.       '---'       .-
       \     @ <-- #     /
        '--.         .--'
           | ^     = |
              Pond

  @  you            for Home
  M  Micra          Farm to Home, away

"That way leaves on lap 13. The car is where you left it."

             Church
           | =     v |
        .--'         '--.
       /     # --> o     \
     -'       .---.       '-
     >   o  /~~~~~~~\  #   M
Farm        |~~~~~~~|        *HOME*
     =   #  \~~~~~~~/  @   <
     -.       '---'       .-
       \     o <-- #     /
        '--.         .--'
           | ^     = |
              Pond

  @  you            for Home
  M  Micra          Farm to Home

Turn 4, lap 12, fuel 21. Your signal? (ahead, fast)
"We'll say that didn't happen."

             Church
           | =     v |
        .--'         '--.
       /     # --> o     \
     -'       .---.       '-
     >   o  /~~~~~~~\  @   M
Farm        |~~~~~~~|        *HOME*
     =   #  \~~~~~~~/  o   <
     -.       '---'       .-
       \     o <-- #     /
        '--.         .--'
           | ^     = |
              Pond

  @  you            for Home
  M  Micra          Farm to Home, may wait

Turn 3, lap 12, fuel 22. Your signal? (ahead, fast, exit)
 1. ahead.
 2. ahead.
Par is 7 turns.

Turn 3, lap 12, fuel 22. Your signal? (ahead, fast, exit)
"I would signal fast. We could be out in 5 turns."

Turn 3, lap 12, fuel 22. Your signal? (ahead, fast, exit)
