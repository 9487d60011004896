TAKE THE NEXT EXIT

You are @. Leave by the *STARRED* exit before the fuel runs out. Each turn you
signal, the traffic moves, and then you do as you signalled, if you still can.
Type 'help' for the signals, and 'rules' for the rules.

Lesson 7 of 9: The Relief Road

"These three were built to ease the traffic. You too may wait on a crossing for
a turn. It is sometimes quicker."

             Estate                                     Hospital
           | =     v |           | =     v |           | =     v |
        .--'         '--.     .--'         '--.     .--'         '--.
       /     # --> @     \   /     b --> B     \   /     # --> o     \
     -'       .---.       '-'       .   .       '-'       .---.       '-
     >   o  /~~~~~~~\  #   =   o  .       .  #   =   o  /~~~~~~~\  #   =
Town        |~~~~~~~|               (~~~)               |~~~~~~~|        *SEA*
     =   #  \~~~~~~~/  o   =   #  .       .  o   =   #  \~~~~~~~/  o   <
     -.       '---'       .-.       .   .       .-.       '---'       .-
       \     o <-- #     /   \     o <-- #     /   \     H <-- #     /
        '--.         .--'     '--.         .--'     '--.         .--'
           | ^     = |           | ^     = |           | A     = |
                                                         Carpets

  @  you            for Sea, 1 stall left
  H  hearse         Sea to Sea
  A  Austin         Carpets to Sea
  B  bus            Estate to Hospital

o outer lane   . inner lane   # space by an exit   = crossing   > entrance

Turn 1, lap 1, fuel 28. Your signal? (ahead, fast, stall)

Turn 1.
You signal ahead.
The hearse goes ahead.
The Austin waits at the line, in no hurry.
The bus goes ahead.
You go ahead.

             Estate                                     Hospital
           | =     v |           | =     v |           | =     v |
        .--'         '--.     .--'         '--.     .--'         '--.
       /     # --> o     \   /     # --> b     \   /     # --> o     \
     -'       .---.       '-'       .   .       '-'       .---.       '-
     >   o  /~~~~~~~\  @   =   o  .       .  B   =   o  /~~~~~~~\  #   =
Town        |~~~~~~~|               (~~~)               |~~~~~~~|        *SEA*
     =   #  \~~~~~~~/  o   =   #  .       .  o   =   H  \~~~~~~~/  o   <
     -.       '---'       .-.       .   .       .-.       '---'       .-
       \     o <-- #     /   \     o <-- #     /   \     o <-- #     /
        '--.         .--'     '--.         .--'     '--.         .--'
           | ^     = |           | ^     = |           | A     = |
                                                         Carpets

  @  you            for Sea, 1 stall left
  H  hearse         Sea to Sea, may wait
  A  Austin         Carpets to Sea
  B  bus            Estate to Hospital

Turn 2.
You signal exit.
The hearse pauses, out of respect.
The Austin waits at the line, in no hurry.
The bus takes the road to the next roundabout.
You take the exit.

             Estate                                     Hospital
           | =     v |           | =     v |           | =     v |
        .--'         '--.     .--'         '--.     .--'         '--.
       /     # --> o     \   /     # --> o     \   /     # --> o     \
     -'       .---.       '-'       .   .       '-'       .---.       '-
     >   o  /~~~~~~~\  #   @   o  .       .  b   B   o  /~~~~~~~\  #   =
Town        |~~~~~~~|               (~~~)               |~~~~~~~|        *SEA*
     =   #  \~~~~~~~/  o   =   #  .       .  o   =   H  \~~~~~~~/  o   <
     -.       '---'       .-.       .   .       .-.       '---'       .-
       \     o <-- #     /   \     o <-- #     /   \     o <-- #     /
        '--.         .--'     '--.         .--'     '--.         .--'
           | ^     = |           | ^     = |           | A     = |
                                                         Carpets

  @  you            for Sea, 1 stall left
  H  hearse         Sea to Sea
  A  Austin         Carpets to Sea
  B  bus            Estate to Hospital, may wait

Turn 3.
You signal wait.
The hearse goes ahead.
The Austin waits at the line, in no hurry.
The bus waits: the hearse is in the way (rule 4).
You wait.

             Estate                                     Hospital
           | =     v |           | =     v |           | =     v |
        .--'         '--.     .--'         '--.     .--'         '--.
       /     # --> o     \   /     # --> o     \   /     # --> o     \
     -'       .---.       '-'       .   .       '-'       .---.       '-
     >   o  /~~~~~~~\  #   @   o  .       .  b   B   H  /~~~~~~~\  #   =
Town        |~~~~~~~|               (~~~)               |~~~~~~~|        *SEA*
     =   #  \~~~~~~~/  o   =   #  .       .  o   =   #  \~~~~~~~/  o   <
     -.       '---'       .-.       .   .       .-.       '---'       .-
       \     o <-- #     /   \     o <-- #     /   \     o <-- #     /
        '--.         .--'     '--.         .--'     '--.         .--'
           | ^     = |           | ^     = |           | A     = |
                                                         Carpets

  @  you            for Sea, 1 stall left
  H  hearse         Sea to Sea, may wait
  A  Austin         Carpets to Sea
  B  bus            Estate to Hospital

Turn 4.
You signal ahead.
The hearse pauses, out of respect.
The Austin waits at the line, in no hurry.
The bus waits: the hearse is in the way (rule 4).
You join the roundabout.

             Estate                                     Hospital
           | =     v |           | =     v |           | =     v |
        .--'         '--.     .--'         '--.     .--'         '--.
       /     # --> o     \   /     # --> o     \   /     # --> o     \
     -'       .---.       '-'       .   .       '-'       .---.       '-
     >   o  /~~~~~~~\  #   =   @  .       .  b   B   H  /~~~~~~~\  #   =
Town        |~~~~~~~|               (~~~)               |~~~~~~~|        *SEA*
     =   #  \~~~~~~~/  o   =   #  .       .  o   =   #  \~~~~~~~/  o   <
     -.       '---'       .-.       .   .       .-.       '---'       .-
       \     o <-- #     /   \     o <-- #     /   \     o <-- #     /
        '--.         .--'     '--.         .--'     '--.         .--'
           | ^     = |           | ^     = |           | A     = |
                                                         Carpets

  @  you            for Sea, 1 stall left
  H  hearse         Sea to Sea
  A  Austin         Carpets to Sea
  B  bus            Estate to Hospital

Turn 5.
You signal fast.
The hearse goes ahead.
The Austin joins the roundabout.
The bus joins the roundabout.
You go two spaces, in second gear.

             Estate                                     Hospital
           | =     v |           | =     v |           | =     v |
        .--'         '--.     .--'         '--.     .--'         '--.
       /     # --> o     \   /     # --> @     \   /     H --> o     \
     -'       .---.       '-'       .   .       '-'       .---.       '-
     >   o  /~~~~~~~\  #   =   o  .       .  #   b   B  /~~~~~~~\  #   =
Town        |~~~~~~~|               (~~~)               |~~~~~~~|        *SEA*
     =   #  \~~~~~~~/  o   =   #  .       .  o   =   #  \~~~~~~~/  o   <
     -.       '---'       .-.       .   .       .-.       '---'       .-
       \     o <-- #     /   \     o <-- #     /   \     A <-- #     /
        '--.         .--'     '--.         .--'     '--.         .--'
           | ^     = |           | ^     = |           | ^     = |
                                                         Carpets

  @  you            for Sea, 1 stall left
  H  hearse         Sea to Sea, may wait
  A  Austin         Carpets to Sea
  B  bus            Estate to Hospital

Turn 6.
You signal ahead.
The hearse pauses, out of respect.
The Austin goes ahead.
The bus waits: the hearse is in the way (rule 4).
You go ahead.

             Estate                                     Hospital
           | =     v |           | =     v |           | =     v |
        .--'         '--.     .--'         '--.     .--'         '--.
       /     # --> o     \   /     # --> o     \   /     H --> o     \
     -'       .---.       '-'       .   .       '-'       .---.       '-
     >   o  /~~~~~~~\  #   =   o  .       .  @   b   B  /~~~~~~~\  #   =
Town        |~~~~~~~|               (~~~)               |~~~~~~~|        *SEA*
     =   #  \~~~~~~~/  o   =   #  .       .  o   =   A  \~~~~~~~/  o   <
     -.       '---'       .-.       .   .       .-.       '---'       .-
       \     o <-- #     /   \     o <-- #     /   \     o <-- #     /
        '--.         .--'     '--.         .--'     '--.         .--'
           | ^     = |           | ^     = |           | ^     = |
                                                         Carpets

  @  you            for Sea, 1 stall left
  H  hearse         Sea to Sea
  A  Austin         Carpets to Sea
  B  bus            Estate to Hospital

Turn 7.
You signal exit.
The hearse goes ahead.
The Austin waits: the bus is in the way (rule 4).
The bus goes ahead.
You take the exit.

             Estate                                     Hospital
           | =     v |           | =     v |           | =     v |
        .--'         '--.     .--'         '--.     .--'         '--.
       /     # --> o     \   /     # --> o     \   /     B --> H     \
     -'       .---.       '-'       .   .       '-'       .---.       '-
     >   o  /~~~~~~~\  #   =   o  .       .  #   @   b  /~~~~~~~\  #   =
Town        |~~~~~~~|               (~~~)               |~~~~~~~|        *SEA*
     =   #  \~~~~~~~/  o   =   #  .       .  o   =   A  \~~~~~~~/  o   <
     -.       '---'       .-.       .   .       .-.       '---'       .-
       \     o <-- #     /   \     o <-- #     /   \     o <-- #     /
        '--.         .--'     '--.         .--'     '--.         .--'
           | ^     = |           | ^     = |           | ^     = |
                                                         Carpets

  @  you            for Sea, 1 stall left
  H  hearse         Sea to Sea, may wait
  A  Austin         Carpets to Sea
  B  bus            Estate to Hospital

Turn 8.
You signal wait.
The hearse goes ahead.
The Austin waits: the bus is in the way (rule 4).
The bus takes its exit.
You wait.

             Estate                                     Hospital
           | =     v |           | =     v |           | B     v |
        .--'         '--.     .--'         '--.     .--'         '--.
       /     # --> o     \   /     # --> o     \   /     b --> o     \
     -'       .---.       '-'       .   .       '-'       .---.       '-
     >   o  /~~~~~~~\  #   =   o  .       .  #   @   o  /~~~~~~~\  H   =
Town        |~~~~~~~|               (~~~)               |~~~~~~~|        *SEA*
     =   #  \~~~~~~~/  o   =   #  .       .  o   =   A  \~~~~~~~/  o   <
     -.       '---'       .-.       .   .       .-.       '---'       .-
       \     o <-- #     /   \     o <-- #     /   \     o <-- #     /
        '--.         .--'     '--.         .--'     '--.         .--'
           | ^     = |           | ^     = |           | ^     = |
                                                         Carpets

  @  you            for Sea, 1 stall left
  H  hearse         Sea to Sea, may wait
  A  Austin         Carpets to Sea
  B  bus            Estate to Hospital, may wait

Turn 9.
You signal ahead.
The hearse takes its exit.
The Austin goes ahead.
The bus stops at the crossing for some ducks.
Your 'ahead' is refused: the Austin is in the way (rule 4).
You wait.

             Estate                                     Hospital
           | =     v |           | =     v |           | B     v |
        .--'         '--.     .--'         '--.     .--'         '--.
       /     # --> o     \   /     # --> o     \   /     b --> o     \
     -'       .---.       '-'       .   .       '-'       .---.       '-
     >   o  /~~~~~~~\  #   =   o  .       .  #   @   A  /~~~~~~~\  #   H
Town        |~~~~~~~|               (~~~)               |~~~~~~~|        *SEA*
     =   #  \~~~~~~~/  o   =   #  .       .  o   =   #  \~~~~~~~/  o   <
     -.       '---'       .-.       .   .       .-.       '---'       .-
       \     o <-- #     /   \     o <-- #     /   \     o <-- #     /
        '--.         .--'     '--.         .--'     '--.         .--'
           | ^     = |           | ^     = |           | ^     = |
                                                         Carpets

  @  you            for Sea, 1 stall left
  H  hearse         Sea to Sea, may wait
  A  Austin         Carpets to Sea
  B  bus            Estate to Hospital

Turn 10.
You signal ahead.
The hearse drives off, having forgotten something.
The Austin waits: the bus is in the way (rule 4).
The bus drives off, having forgotten something.
Your 'ahead' is refused: the Austin is in the way (rule 4).
You wait.

             Estate                                     Hospital
           | =     v |           | =     v |           | b     v |
        .--'         '--.     .--'         '--.     .--'         '--.
       /     # --> o     \   /     # --> o     \   /     # --> o     \
     -'       .---.       '-'       .   .       '-'       .---.       '-
     >   o  /~~~~~~~\  #   =   o  .       .  #   @   A  /~~~~~~~\  #   =
Town        |~~~~~~~|               (~~~)               |~~~~~~~|        *SEA*
     =   #  \~~~~~~~/  o   =   #  .       .  o   =   #  \~~~~~~~/  o   <
     -.       '---'       .-.       .   .       .-.       '---'       .-
       \     o <-- #     /   \     o <-- #     /   \     o <-- #     /
        '--.         .--'     '--.         .--'     '--.         .--'
           | ^     = |           | ^     = |           | ^     = |
                                                         Carpets

  @  you            for Sea, 1 stall left
  H  hearse         Sea to Sea, away
  A  Austin         Carpets to Sea
  B  bus            Estate to Hospital, away

Turn 11.
You signal ahead.
The hearse is back at the Sea entrance.
The Austin goes ahead.
The bus is back at the Estate entrance.
You join the roundabout.

             Estate                                     Hospital
           | =     B |           | =     v |           | =     v |
        .--'         '--.     .--'         '--.     .--'         '--.
       /     # --> o     \   /     # --> o     \   /     A --> o     \
     -'       .---.       '-'       .   .       '-'       .---.       '-
     >   o  /~~~~~~~\  #   =   o  .       .  #   =   @  /~~~~~~~\  #   =
Town        |~~~~~~~|               (~~~)               |~~~~~~~|        *SEA*
     =   #  \~~~~~~~/  o   =   #  .       .  o   =   #  \~~~~~~~/  o   H
     -.       '---'       .-.       .   .       .-.       '---'       .-
       \     o <-- #     /   \     o <-- #     /   \     o <-- #     /
        '--.         .--'     '--.         .--'     '--.         .--'
           | ^     = |           | ^     = |           | ^     = |
                                                         Carpets

  @  you            for Sea, 1 stall left
  H  hearse         Sea to Sea, may wait
  A  Austin         Carpets to Sea
  B  bus            Estate to Hospital

Turn 12.
You signal ahead.
The hearse joins the roundabout.
The Austin goes ahead.
The bus joins the roundabout.
You go ahead.

             Estate                                     Hospital
           | =     b |           | =     v |           | =     v |
        .--'         '--.     .--'         '--.     .--'         '--.
       /     # --> B     \   /     # --> o     \   /     @ --> A     \
     -'       .---.       '-'       .   .       '-'       .---.       '-
     >   o  /~~~~~~~\  #   =   o  .       .  #   =   o  /~~~~~~~\  #   =
Town        |~~~~~~~|               (~~~)               |~~~~~~~|        *SEA*
     =   #  \~~~~~~~/  o   =   #  .       .  o   =   #  \~~~~~~~/  H   <
     -.       '---'       .-.       .   .       .-.       '---'       .-
       \     o <-- #     /   \     o <-- #     /   \     o <-- #     /
        '--.         .--'     '--.         .--'     '--.         .--'
           | ^     = |           | ^     = |           | ^     = |
                                                         Carpets

  @  you            for Sea, 1 stall left
  H  hearse         Sea to Sea, may wait
  A  Austin         Carpets to Sea
  B  bus            Estate to Hospital

Turn 13.
You signal ahead.
The hearse goes ahead.
The Austin goes ahead.
The bus goes ahead.
You go ahead.

             Estate                                     Hospital
           | =     v |           | =     v |           | =     v |
        .--'         '--.     .--'         '--.     .--'         '--.
       /     # --> b     \   /     # --> o     \   /     # --> @     \
     -'       .---.       '-'       .   .       '-'       .---.       '-
     >   o  /~~~~~~~\  B   =   o  .       .  #   =   o  /~~~~~~~\  A   =
Town        |~~~~~~~|               (~~~)               |~~~~~~~|        *SEA*
     =   #  \~~~~~~~/  o   =   #  .       .  o   =   #  \~~~~~~~/  o   <
     -.       '---'       .-.       .   .       .-.       '---'       .-
       \     o <-- #     /   \     o <-- #     /   \     o <-- H     /
        '--.         .--'     '--.         .--'     '--.         .--'
           | ^     = |           | ^     = |           | ^     = |
                                                         Carpets

  @  you            for Sea, 1 stall left
  H  hearse         Sea to Sea, may wait
  A  Austin         Carpets to Sea
  B  bus            Estate to Hospital

Turn 14.
You signal stall.
The hearse goes ahead.
The Austin takes its exit.
The bus takes the road to the next roundabout.
You stall, as announced.

             Estate                                     Hospital
           | =     v |           | =     v |           | =     v |
        .--'         '--.     .--'         '--.     .--'         '--.
       /     # --> o     \   /     # --> o     \   /     # --> @     \
     -'       .---.       '-'       .   .       '-'       .---.       '-
     >   o  /~~~~~~~\  b   B   o  .       .  #   =   o  /~~~~~~~\  #   A
Town        |~~~~~~~|               (~~~)               |~~~~~~~|        *SEA*
     =   #  \~~~~~~~/  o   =   #  .       .  o   =   #  \~~~~~~~/  o   <
     -.       '---'       .-.       .   .       .-.       '---'       .-
       \     o <-- #     /   \     o <-- #     /   \     H <-- #     /
        '--.         .--'     '--.         .--'     '--.         .--'
           | ^     = |           | ^     = |           | ^     = |
                                                         Carpets

  @  you            for Sea, 0 stalls left
  H  hearse         Sea to Sea, may wait
  A  Austin         Carpets to Sea, may wait
  B  bus            Estate to Hospital, may wait

Turn 15.
You signal ahead.
The hearse goes ahead.
The Austin drives off, having forgotten something.
The bus joins the roundabout.
You go ahead.

             Estate                                     Hospital
           | =     v |           | =     v |           | =     v |
        .--'         '--.     .--'         '--.     .--'         '--.
       /     # --> o     \   /     # --> o     \   /     # --> o     \
     -'       .---.       '-'       .   .       '-'       .---.       '-
     >   o  /~~~~~~~\  #   b   B  .       .  #   =   o  /~~~~~~~\  @   =
Town        |~~~~~~~|               (~~~)               |~~~~~~~|        *SEA*
     =   #  \~~~~~~~/  o   =   #  .       .  o   =   H  \~~~~~~~/  o   <
     -.       '---'       .-.       .   .       .-.       '---'       .-
       \     o <-- #     /   \     o <-- #     /   \     o <-- #     /
        '--.         .--'     '--.         .--'     '--.         .--'
           | ^     = |           | ^     = |           | ^     = |
                                                         Carpets

  @  you            for Sea, 0 stalls left
  H  hearse         Sea to Sea, may wait
  A  Austin         Carpets to Sea, away
  B  bus            Estate to Hospital

Turn 16.
You signal exit.
The hearse goes ahead.
The Austin is back at the Carpets entrance.
The bus goes ahead.
You take the exit.

             Estate                                     Hospital
           | =     v |           | =     v |           | =     v |
        .--'         '--.     .--'         '--.     .--'         '--.
       /     # --> o     \   /     B --> o     \   /     # --> o     \
     -'       .---.       '-'       .   .       '-'       .---.       '-
     >   o  /~~~~~~~\  #   =   b  .       .  #   =   H  /~~~~~~~\  #   @
Town        |~~~~~~~|               (~~~)               |~~~~~~~|        *SEA*
     =   #  \~~~~~~~/  o   =   #  .       .  o   =   #  \~~~~~~~/  o   <
     -.       '---'       .-.       .   .       .-.       '---'       .-
       \     o <-- #     /   \     o <-- #     /   \     o <-- #     /
        '--.         .--'     '--.         .--'     '--.         .--'
           | ^     = |           | ^     = |           | A     = |
                                                         Carpets

  @  you            for Sea, 0 stalls left
  H  hearse         Sea to Sea, may wait
  A  Austin         Carpets to Sea
  B  bus            Estate to Hospital

"That way leaves on lap 1. The car is where you left it."

             Estate                                     Hospital
           | =     v |           | =     v |           | =     v |
        .--'         '--.     .--'         '--.     .--'         '--.
       /     # --> @     \   /     b --> B     \   /     # --> o     \
     -'       .---.       '-'       .   .       '-'       .---.       '-
     >   o  /~~~~~~~\  #   =   o  .       .  #   =   o  /~~~~~~~\  #   =
Town        |~~~~~~~|               (~~~)               |~~~~~~~|        *SEA*
     =   #  \~~~~~~~/  o   =   #  .       .  o   =   #  \~~~~~~~/  o   <
     -.       '---'       .-.       .   .       .-.       '---'       .-
       \     o <-- #     /   \     o <-- #     /   \     H <-- #     /
        '--.         .--'     '--.         .--'     '--.         .--'
           | ^     = |           | ^     = |           | A     = |
                                                         Carpets

  @  you            for Sea, 1 stall left
  H  hearse         Sea to Sea
  A  Austin         Carpets to Sea
  B  bus            Estate to Hospital

Turn 1, lap 1, fuel 28. Your signal? (ahead, fast, stall)
