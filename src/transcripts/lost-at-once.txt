TAKE THE NEXT EXIT

You are @. Leave by the *STARRED* exit before the fuel runs out. Each turn you
signal, the traffic moves, and then you do as you signalled, if you still can.
Type 'help' for the signals, and 'rules' for the rules.

Lesson 7 of 9: The Relief Road

"These three were built to ease the traffic. You too may wait on a crossing for
a turn. It is sometimes quicker."

             Estate                                     Hospital
           | =     v |           | =     v |           | =     v |
        .--'         '--.     .--'         '--.     .--'         '--.
       /     # --> @     \   /     b --> B     \   /     # --> o     \
     -'       .---.       '-'       .   .       '-'       .---.       '-
     >   o  /~~~~~~~\  #   =   o  .       .  #   =   o  /~~~~~~~\  #   =
Town        |~~~~~~~|               (~~~)               |~~~~~~~|        *SEA*
     =   #  \~~~~~~~/  o   =   #  .       .  o   =   #  \~~~~~~~/  o   <
     -.       '---'       .-.       .   .       .-.       '---'       .-
       \     o <-- #     /   \     o <-- #     /   \     H <-- #     /
        '--.         .--'     '--.         .--'     '--.         .--'
           | ^     = |           | ^     = |           | A     = |
                                                         Carpets

  @  you            for Sea, 1 stall left
  H  hearse         Sea to Sea
  A  Austin         Carpets to Sea
  B  bus            Estate to Hospital

o outer lane   . inner lane   # space by an exit   = crossing   > entrance

Turn 1, lap 1, fuel 28. Your signal? (ahead, fast, stall)

You signal fast.
The hearse goes ahead.
The Austin joins the roundabout.
The bus goes ahead.
You go two spaces, in second gear.

             Estate                                     Hospital
           | =     v |           | =     v |           | =     v |
        .--'         '--.     .--'         '--.     .--'         '--.
       /     # --> o     \   /     # --> b     \   /     # --> o     \
     -'       .---.       '-'       .   .       '-'       .---.       '-
     >   o  /~~~~~~~\  #   =   o  .       .  B   =   o  /~~~~~~~\  #   =
Town        |~~~~~~~|               (~~~)               |~~~~~~~|        *SEA*
     =   #  \~~~~~~~/  @   =   #  .       .  o   =   H  \~~~~~~~/  o   <
     -.       '---'       .-.       .   .       .-.       '---'       .-
       \     o <-- #     /   \     o <-- #     /   \     A <-- #     /
        '--.         .--'     '--.         .--'     '--.         .--'
           | ^     = |           | ^     = |           | ^     = |
                                                         Carpets

  @  you            for Sea, 1 stall left
  H  hearse         Sea to Sea, may wait
  A  Austin         Carpets to Sea
  B  bus            Estate to Hospital

Turn 2, lap 1, fuel 27. Your signal? (ahead, fast, stall)

You signal ahead.
The hearse goes ahead.
The Austin goes ahead.
The bus takes the road to the next roundabout.
You go ahead.

             Estate                                     Hospital
           | =     v |           | =     v |           | =     v |
        .--'         '--.     .--'         '--.     .--'         '--.
       /     # --> o     \   /     # --> o     \   /     # --> o     \
     -'       .---.       '-'       .   .       '-'       .---.       '-
     >   o  /~~~~~~~\  #   =   o  .       .  b   B   H  /~~~~~~~\  #   =
Town        |~~~~~~~|               (~~~)               |~~~~~~~|        *SEA*
     =   #  \~~~~~~~/  o   =   #  .       .  o   =   A  \~~~~~~~/  o   <
     -.       '---'       .-.       .   .       .-.       '---'       .-
       \     o <-- @     /   \     o <-- #     /   \     o <-- #     /
        '--.         .--'     '--.         .--'     '--.         .--'
           | ^     = |           | ^     = |           | ^     = |
                                                         Carpets

  @  you            for Sea, 1 stall left
  H  hearse         Sea to Sea, may wait
  A  Austin         Carpets to Sea
  B  bus            Estate to Hospital, may wait

Turn 3, lap 1, fuel 26. Your signal? (ahead, fast)
 1. fast. Lost the lesson. The signal was ahead.
 2. ahead.
Par is 16 turns.

Turn 3, lap 1, fuel 26. Your signal? (ahead, fast)

Turn 1.
You signal ahead.
The hearse goes ahead.
The Austin waits at the line, in no hurry.
The bus goes ahead.
You go ahead.

             Estate                                     Hospital
           | =     v |           | =     v |           | =     v |
        .--'         '--.     .--'         '--.     .--'         '--.
       /     # --> o     \   /     # --> b     \   /     # --> o     \
     -'       .---.       '-'       .   .       '-'       .---.       '-
     >   o  /~~~~~~~\  @   =   o  .       .  B   =   o  /~~~~~~~\  #   =
Town        |~~~~~~~|               (~~~)               |~~~~~~~|        *SEA*
     =   #  \~~~~~~~/  o   =   #  .       .  o   =   H  \~~~~~~~/  o   <
     -.       '---'       .-.       .   .       .-.       '---'       .-
       \     o <-- #     /   \     o <-- #     /   \     o <-- #     /
        '--.         .--'     '--.         .--'     '--.         .--'
           | ^     = |           | ^     = |           | A     = |
                                                         Carpets

  @  you            for Sea, 1 stall left
  H  hearse         Sea to Sea, may wait
  A  Austin         Carpets to Sea
  B  bus            Estate to Hospital

Turn 2.
You signal exit.
The hearse pauses, out of respect.
The Austin waits at the line, in no hurry.
The bus takes the road to the next roundabout.
You take the exit.

             Estate                                     Hospital
           | =     v |           | =     v |           | =     v |
        .--'         '--.     .--'         '--.     .--'         '--.
       /     # --> o     \   /     # --> o     \   /     # --> o     \
     -'       .---.       '-'       .   .       '-'       .---.       '-
     >   o  /~~~~~~~\  #   @   o  .       .  b   B   o  /~~~~~~~\  #   =
Town        |~~~~~~~|               (~~~)               |~~~~~~~|        *SEA*
     =   #  \~~~~~~~/  o   =   #  .       .  o   =   H  \~~~~~~~/  o   <
     -.       '---'       .-.       .   .       .-.       '---'       .-
       \     o <-- #     /   \     o <-- #     /   \     o <-- #     /
        '--.         .--'     '--.         .--'     '--.         .--'
           | ^     = |           | ^     = |           | A     = |
                                                         Carpets

  @  you            for Sea, 1 stall left
  H  hearse         Sea to Sea
  A  Austin         Carpets to Sea
  B  bus            Estate to Hospital, may wait

"That way leaves on lap 1. The car is where you left it."

             Estate                                     Hospital
           | =     v |           | =     v |           | =     v |
        .--'         '--.     .--'         '--.     .--'         '--.
       /     # --> o     \   /     # --> o     \   /     # --> o     \
     -'       .---.       '-'       .   .       '-'       .---.       '-
     >   o  /~~~~~~~\  #   =   o  .       .  b   B   H  /~~~~~~~\  #   =
Town        |~~~~~~~|               (~~~)               |~~~~~~~|        *SEA*
     =   #  \~~~~~~~/  o   =   #  .       .  o   =   A  \~~~~~~~/  o   <
     -.       '---'       .-.       .   .       .-.       '---'       .-
       \     o <-- @     /   \     o <-- #     /   \     o <-- #     /
        '--.         .--'     '--.         .--'     '--.         .--'
           | ^     = |           | ^     = |           | ^     = |
                                                         Carpets

  @  you            for Sea, 1 stall left
  H  hearse         Sea to Sea, may wait
  A  Austin         Carpets to Sea
  B  bus            Estate to Hospital, may wait

Turn 3, lap 1, fuel 26. Your signal? (ahead, fast)

You put on the hazard lights, on lap 1.
The instructor consults the clipboard.
"You could have left on lap 1. On turn 1 you signalled fast. The signal was
ahead. Nothing after that made any difference."

What now? (next, retry, sheet, back, show, undo, why, lessons, quit)
"We'll say that didn't happen."

             Estate                                     Hospital
           | =     v |           | =     v |           | =     v |
        .--'         '--.     .--'         '--.     .--'         '--.
       /     # --> @     \   /     b --> B     \   /     # --> o     \
     -'       .---.       '-'       .   .       '-'       .---.       '-
     >   o  /~~~~~~~\  #   =   o  .       .  #   =   o  /~~~~~~~\  #   =
Town        |~~~~~~~|               (~~~)               |~~~~~~~|        *SEA*
     =   #  \~~~~~~~/  o   =   #  .       .  o   =   #  \~~~~~~~/  o   <
     -.       '---'       .-.       .   .       .-.       '---'       .-
       \     o <-- #     /   \     o <-- #     /   \     H <-- #     /
        '--.         .--'     '--.         .--'     '--.         .--'
           | ^     = |           | ^     = |           | A     = |
                                                         Carpets

  @  you            for Sea, 1 stall left
  H  hearse         Sea to Sea
  A  Austin         Carpets to Sea
  B  bus            Estate to Hospital

Turn 1, lap 1, fuel 28. Your signal? (ahead, fast, stall)
"I would signal ahead. We could be out in 16 turns."

Turn 1, lap 1, fuel 28. Your signal? (ahead, fast, stall)
