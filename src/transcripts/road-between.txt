TAKE THE NEXT EXIT

You are @. Leave by the *STARRED* exit before the fuel runs out. Each turn you
signal, the traffic moves, and then you do as you signalled, if you still can.
Type 'help' for the signals, and 'rules' for the rules.

Lesson 5 of 9: Harvest

"Two roundabouts. The road between them is an exit at one end and an entrance
at the other, with the drawbacks of both. A tractor rests after every move. So
would you."

                                   Top Field
            | =     v |           | =     v |
         .--'         '--.     .--'         '--.
        /     # --> o     \   /     # --> o     \
      -'       .---.       '-'       .   .       '-
      R   o  /~~~~~~~\  #   =   o  .       .  T   =
Manor        |~~~~~~~|               (~~~)          *SILO*
      =   #  \~~~~~~~/  o   =   #  .       .  o   M
      -.       '---'       .-.       .   .       .-
        \     o <-- @     /   \     o <-- #     /
         '--.         .--'     '--.         .--'
            | ^     = |           | ^     = |
                                   Low Field

  @  you            for Silo, 1 stall left
  R  Range Rover    Manor to Silo
  T  tractor        Top Field to Silo
  M  muck spreader  Silo to Low Field

o outer lane   . inner lane   # space by an exit   = crossing   > entrance

Turn 1, lap 1, fuel 28. Your signal? (ahead, fast)

You signal ahead.
The Range Rover joins the roundabout.
The tractor takes its exit.
The muck spreader joins the roundabout.
You go ahead.

You signal ahead.
The Range Rover goes ahead.
The tractor rests.
The muck spreader rests.
You go ahead.

You signal ahead.
The Range Rover goes ahead.
The tractor drives off, having forgotten something.
The muck spreader goes ahead.
You go ahead.

You signal ahead.
The Range Rover goes ahead.
The tractor is back at the Top Field entrance.
The muck spreader rests.
You go ahead.

You signal ahead.
The Range Rover takes the road to the next roundabout.
The tractor rests.
The muck spreader takes its exit.
You go ahead.

                                   Top Field
            | =     v |           | =     T |
         .--'         '--.     .--'         '--.
        /     # --> @     \   /     # --> o     \
      -'       .---.       '-'       .   .       '-
      >   o  /~~~~~~~\  #   R   o  .       .  #   =
Manor        |~~~~~~~|               (~~~)          *SILO*
      =   #  \~~~~~~~/  o   =   #  .       .  o   <
      -.       '---'       .-.       .   .       .-
        \     o <-- #     /   \     o <-- #     /
         '--.         .--'     '--.         .--'
            | ^     = |           | ^     M |
                                   Low Field

  @  you            for Silo, 1 stall left
  R  Range Rover    Manor to Silo, may wait
  T  tractor        Top Field to Silo
  M  muck spreader  Silo to Low Field, must rest

Turn 6, lap 1, fuel 23. Your signal? (ahead, fast, stall)
"We'll say that didn't happen."

                                   Top Field
            | =     v |           | =     T |
         .--'         '--.     .--'         '--.
        /     @ --> o     \   /     # --> o     \
      -'       .---.       '-'       .   .       '-
      >   o  /~~~~~~~\  R   =   o  .       .  #   =
Manor        |~~~~~~~|               (~~~)          *SILO*
      =   #  \~~~~~~~/  o   =   #  .       .  o   <
      -.       '---'       .-.       .   .       .-
        \     o <-- #     /   \     o <-- M     /
         '--.         .--'     '--.         .--'
            | ^     = |           | ^     = |
                                   Low Field

  @  you            for Silo, 1 stall left
  R  Range Rover    Manor to Silo
  T  tractor        Top Field to Silo, must rest
  M  muck spreader  Silo to Low Field

Turn 5, lap 1, fuel 24. Your signal? (ahead, fast)

Turn 5.
You signal ahead.
The Range Rover takes the road to the next roundabout.
The tractor rests.
The muck spreader takes its exit.
You go ahead.
The muck spreader's 'ahead' would have held you up, but it must head for its
exit (rule 8).

                                   Top Field
            | =     v |           | =     T |
         .--'         '--.     .--'         '--.
        /     # --> @     \   /     # --> o     \
      -'       .---.       '-'       .   .       '-
      >   o  /~~~~~~~\  #   R   o  .       .  #   =
Manor        |~~~~~~~|               (~~~)          *SILO*
      =   #  \~~~~~~~/  o   =   #  .       .  o   <
      -.       '---'       .-.       .   .       .-
        \     o <-- #     /   \     o <-- #     /
         '--.         .--'     '--.         .--'
            | ^     = |           | ^     M |
                                   Low Field

  @  you            for Silo, 1 stall left
  R  Range Rover    Manor to Silo, may wait
  T  tractor        Top Field to Silo
  M  muck spreader  Silo to Low Field, must rest

Turn 6.
You signal ahead.
The Range Rover stops at the crossing for a school party.
The tractor joins the roundabout.
The muck spreader rests.
You go ahead.

                                   Top Field
            | =     v |           | =     v |
         .--'         '--.     .--'         '--.
        /     # --> o     \   /     # --> T     \
      -'       .---.       '-'       .   .       '-
      >   o  /~~~~~~~\  @   R   o  .       .  #   =
Manor        |~~~~~~~|               (~~~)          *SILO*
      =   #  \~~~~~~~/  o   =   #  .       .  o   <
      -.       '---'       .-.       .   .       .-
        \     o <-- #     /   \     o <-- #     /
         '--.         .--'     '--.         .--'
            | ^     = |           | ^     M |
                                   Low Field

  @  you            for Silo, 1 stall left
  R  Range Rover    Manor to Silo
  T  tractor        Top Field to Silo, must rest
  M  muck spreader  Silo to Low Field

"That way leaves on lap 2. The car is where you left it."

                                   Top Field
            | =     v |           | =     T |
         .--'         '--.     .--'         '--.
        /     @ --> o     \   /     # --> o     \
      -'       .---.       '-'       .   .       '-
      >   o  /~~~~~~~\  R   =   o  .       .  #   =
Manor        |~~~~~~~|               (~~~)          *SILO*
      =   #  \~~~~~~~/  o   =   #  .       .  o   <
      -.       '---'       .-.       .   .       .-
        \     o <-- #     /   \     o <-- M     /
         '--.         .--'     '--.         .--'
            | ^     = |           | ^     = |
                                   Low Field

  @  you            for Silo, 1 stall left
  R  Range Rover    Manor to Silo
  T  tractor        Top Field to Silo, must rest
  M  muck spreader  Silo to Low Field

Turn 5, lap 1, fuel 24. Your signal? (ahead, fast)
