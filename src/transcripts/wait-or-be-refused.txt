TAKE THE NEXT EXIT

You are @. Leave by the *STARRED* exit before the fuel runs out. Each turn you
signal, the traffic moves, and then you do as you signalled, if you still can.
Type 'help' for the signals, and 'rules' for the rules.

Lesson 7 of 9: The Relief Road

"These three were built to ease the traffic. You too may wait on a crossing for
a turn. It is sometimes quicker."

             Estate                                     Hospital
           | =     v |           | =     v |           | =     v |
        .--'         '--.     .--'         '--.     .--'         '--.
       /     # --> @     \   /     b --> B     \   /     # --> o     \
     -'       .---.       '-'       .   .       '-'       .---.       '-
     >   o  /~~~~~~~\  #   =   o  .       .  #   =   o  /~~~~~~~\  #   =
Town        |~~~~~~~|               (~~~)               |~~~~~~~|        *SEA*
     =   #  \~~~~~~~/  o   =   #  .       .  o   =   #  \~~~~~~~/  o   <
     -.       '---'       .-.       .   .       .-.       '---'       .-
       \     o <-- #     /   \     o <-- #     /   \     H <-- #     /
        '--.         .--'     '--.         .--'     '--.         .--'
           | ^     = |           | ^     = |           | A     = |
                                                         Carpets

  @  you            for Sea, 1 stall left
  H  hearse         Sea to Sea
  A  Austin         Carpets to Sea
  B  bus            Estate to Hospital

o outer lane   . inner lane   # space by an exit   = crossing   > entrance

Turn 1, lap 1, fuel 28. Your signal? (ahead, fast, stall)

You signal ahead.
The hearse goes ahead.
The Austin waits at the line, in no hurry.
The bus goes ahead.
You go ahead.

You signal exit.
The hearse pauses, out of respect.
The Austin waits at the line, in no hurry.
The bus takes the road to the next roundabout.
You take the exit.

You signal wait.
The hearse goes ahead.
The Austin waits at the line, in no hurry.
The bus waits: the hearse is in the way (rule 4).
You wait.

You signal ahead.
The hearse pauses, out of respect.
The Austin waits at the line, in no hurry.
The bus waits: the hearse is in the way (rule 4).
You join the roundabout.

You signal fast.
The hearse goes ahead.
The Austin joins the roundabout.
The bus joins the roundabout.
You go two spaces, in second gear.

You signal ahead.
The hearse pauses, out of respect.
The Austin goes ahead.
The bus waits: the hearse is in the way (rule 4).
You go ahead.

You signal exit.
The hearse goes ahead.
The Austin waits: the bus is in the way (rule 4).
The bus goes ahead.
You take the exit.

             Estate                                     Hospital
           | =     v |           | =     v |           | =     v |
        .--'         '--.     .--'         '--.     .--'         '--.
       /     # --> o     \   /     # --> o     \   /     B --> H     \
     -'       .---.       '-'       .   .       '-'       .---.       '-
     >   o  /~~~~~~~\  #   =   o  .       .  #   @   b  /~~~~~~~\  #   =
Town        |~~~~~~~|               (~~~)               |~~~~~~~|        *SEA*
     =   #  \~~~~~~~/  o   =   #  .       .  o   =   A  \~~~~~~~/  o   <
     -.       '---'       .-.       .   .       .-.       '---'       .-
       \     o <-- #     /   \     o <-- #     /   \     o <-- #     /
        '--.         .--'     '--.         .--'     '--.         .--'
           | ^     = |           | ^     = |           | ^     = |
                                                         Carpets

  @  you            for Sea, 1 stall left
  H  hearse         Sea to Sea, may wait
  A  Austin         Carpets to Sea
  B  bus            Estate to Hospital

Turn 8, lap 1, fuel 21. Your signal? (ahead, wait)
"I would signal wait. We could be out in 9 turns."

Turn 8, lap 1, fuel 21. Your signal? (ahead, wait)

You signal ahead.
The hearse goes ahead.
The Austin waits: the bus is in the way (rule 4).
The bus takes its exit.
Your 'ahead' is refused: you must give way to the Austin (rule 5).
You wait.

             Estate                                     Hospital
           | =     v |           | =     v |           | B     v |
        .--'         '--.     .--'         '--.     .--'         '--.
       /     # --> o     \   /     # --> o     \   /     b --> o     \
     -'       .---.       '-'       .   .       '-'       .---.       '-
     >   o  /~~~~~~~\  #   =   o  .       .  #   @   o  /~~~~~~~\  H   =
Town        |~~~~~~~|               (~~~)               |~~~~~~~|        *SEA*
     =   #  \~~~~~~~/  o   =   #  .       .  o   =   A  \~~~~~~~/  o   <
     -.       '---'       .-.       .   .       .-.       '---'       .-
       \     o <-- #     /   \     o <-- #     /   \     o <-- #     /
        '--.         .--'     '--.         .--'     '--.         .--'
           | ^     = |           | ^     = |           | ^     = |
                                                         Carpets

  @  you            for Sea, 1 stall left
  H  hearse         Sea to Sea, may wait
  A  Austin         Carpets to Sea
  B  bus            Estate to Hospital, may wait

Turn 9, lap 1, fuel 20. Your signal? (ahead)
"I would signal ahead. Expect it to be refused. We could be out in 8 turns."

Turn 9, lap 1, fuel 20. Your signal? (ahead)

Turn 9.
You signal ahead.
The hearse takes its exit.
The Austin goes ahead.
The bus stops at the crossing for some ducks.
Your 'ahead' is refused: the Austin is in the way (rule 4).
You wait.

             Estate                                     Hospital
           | =     v |           | =     v |           | B     v |
        .--'         '--.     .--'         '--.     .--'         '--.
       /     # --> o     \   /     # --> o     \   /     b --> o     \
     -'       .---.       '-'       .   .       '-'       .---.       '-
     >   o  /~~~~~~~\  #   =   o  .       .  #   @   A  /~~~~~~~\  #   H
Town        |~~~~~~~|               (~~~)               |~~~~~~~|        *SEA*
     =   #  \~~~~~~~/  o   =   #  .       .  o   =   #  \~~~~~~~/  o   <
     -.       '---'       .-.       .   .       .-.       '---'       .-
       \     o <-- #     /   \     o <-- #     /   \     o <-- #     /
        '--.         .--'     '--.         .--'     '--.         .--'
           | ^     = |           | ^     = |           | ^     = |
                                                         Carpets

  @  you            for Sea, 1 stall left
  H  hearse         Sea to Sea, may wait
  A  Austin         Carpets to Sea
  B  bus            Estate to Hospital

Turn 10.
You signal ahead.
The hearse drives off, having forgotten something.
The Austin waits: the bus is in the way (rule 4).
The bus drives off, having forgotten something.
Your 'ahead' is refused: the Austin is in the way (rule 4).
You wait.

             Estate                                     Hospital
           | =     v |           | =     v |           | b     v |
        .--'         '--.     .--'         '--.     .--'         '--.
       /     # --> o     \   /     # --> o     \   /     # --> o     \
     -'       .---.       '-'       .   .       '-'       .---.       '-
     >   o  /~~~~~~~\  #   =   o  .       .  #   @   A  /~~~~~~~\  #   =
Town        |~~~~~~~|               (~~~)               |~~~~~~~|        *SEA*
     =   #  \~~~~~~~/  o   =   #  .       .  o   =   #  \~~~~~~~/  o   <
     -.       '---'       .-.       .   .       .-.       '---'       .-
       \     o <-- #     /   \     o <-- #     /   \     o <-- #     /
        '--.         .--'     '--.         .--'     '--.         .--'
           | ^     = |           | ^     = |           | ^     = |
                                                         Carpets

  @  you            for Sea, 1 stall left
  H  hearse         Sea to Sea, away
  A  Austin         Carpets to Sea
  B  bus            Estate to Hospital, away

"That way leaves on lap 1. The car is where you left it."

             Estate                                     Hospital
           | =     v |           | =     v |           | B     v |
        .--'         '--.     .--'         '--.     .--'         '--.
       /     # --> o     \   /     # --> o     \   /     b --> o     \
     -'       .---.       '-'       .   .       '-'       .---.       '-
     >   o  /~~~~~~~\  #   =   o  .       .  #   @   o  /~~~~~~~\  H   =
Town        |~~~~~~~|               (~~~)               |~~~~~~~|        *SEA*
     =   #  \~~~~~~~/  o   =   #  .       .  o   =   A  \~~~~~~~/  o   <
     -.       '---'       .-.       .   .       .-.       '---'       .-
       \     o <-- #     /   \     o <-- #     /   \     o <-- #     /
        '--.         .--'     '--.         .--'     '--.         .--'
           | ^     = |           | ^     = |           | ^     = |
                                                         Carpets

  @  you            for Sea, 1 stall left
  H  hearse         Sea to Sea, may wait
  A  Austin         Carpets to Sea
  B  bus            Estate to Hospital, may wait

Turn 9, lap 1, fuel 20. Your signal? (ahead)
