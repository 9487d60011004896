TAKE THE NEXT EXIT

You are @. Leave by the *STARRED* exit before the fuel runs out. Each turn you
signal, the traffic moves, and then you do as you signalled, if you still can.
Type 'help' for the signals, and 'rules' for the rules.

Lesson 5 of 9: Harvest

"Two roundabouts. The road between them is an exit at one end and an entrance
at the other, with the drawbacks of both. A tractor rests after every move. So
would you."

                                   Top Field
            | =     v |           | =     v |
         .--'         '--.     .--'         '--.
        /     # --> o     \   /     # --> o     \
      -'       .---.       '-'       .   .       '-
      R   o  /~~~~~~~\  #   =   o  .       .  T   =
Manor        |~~~~~~~|               (~~~)          *SILO*
      =   #  \~~~~~~~/  o   =   #  .       .  o   M
      -.       '---'       .-.       .   .       .-
        \     o <-- @     /   \     o <-- #     /
         '--.         .--'     '--.         .--'
            | ^     = |           | ^     = |
                                   Low Field

  @  you            for Silo, 1 stall left
  R  Range Rover    Manor to Silo
  T  tractor        Top Field to Silo
  M  muck spreader  Silo to Low Field

o outer lane   . inner lane   # space by an exit   = crossing   > entrance

Turn 1, lap 1, fuel 28. Your signal? (ahead, fast)

You signal fast.
The Range Rover joins the roundabout.
The tractor takes its exit.
The muck spreader joins the roundabout.
You go two spaces, in second gear.

                                   Top Field
            | =     v |           | =     v |
         .--'         '--.     .--'         '--.
        /     # --> o     \   /     # --> o     \
      -'       .---.       '-'       .   .       '-
      >   R  /~~~~~~~\  #   =   o  .       .  #   T
Manor        |~~~~~~~|               (~~~)          *SILO*
      =   @  \~~~~~~~/  o   =   #  .       .  M   <
      -.       '---'       .-.       .   .       .-
        \     o <-- #     /   \     o <-- #     /
         '--.         .--'     '--.         .--'
            | ^     = |           | ^     = |
                                   Low Field

  @  you            for Silo, 1 stall left
  R  Range Rover    Manor to Silo
  T  tractor        Top Field to Silo, must rest
  M  muck spreader  Silo to Low Field, must rest

Turn 2, lap 1, fuel 27. Your signal? (ahead, fast)
"I would signal ahead. We could be out in 16 turns."

Turn 2, lap 1, fuel 27. Your signal? (ahead, fast)

You signal fast.
The Range Rover goes ahead.
The tractor rests.
The muck spreader rests.
Your 'fast' is refused: the Range Rover is in the way (rule 4).
You go ahead.

                                   Top Field
            | =     v |           | =     v |
         .--'         '--.     .--'         '--.
        /     R --> o     \   /     # --> o     \
      -'       .---.       '-'       .   .       '-
      >   @  /~~~~~~~\  #   =   o  .       .  #   T
Manor        |~~~~~~~|               (~~~)          *SILO*
      =   #  \~~~~~~~/  o   =   #  .       .  M   <
      -.       '---'       .-.       .   .       .-
        \     o <-- #     /   \     o <-- #     /
         '--.         .--'     '--.         .--'
            | ^     = |           | ^     = |
                                   Low Field

  @  you            for Silo, 1 stall left
  R  Range Rover    Manor to Silo
  T  tractor        Top Field to Silo
  M  muck spreader  Silo to Low Field

Turn 3, lap 1, fuel 26. Your signal? (ahead, fast, stall)
"I would signal ahead. We could be out in 15 turns."

Turn 3, lap 1, fuel 26. Your signal? (ahead, fast, stall)
"We'll say that didn't happen."

                                   Top Field
            | =     v |           | =     v |
         .--'         '--.     .--'         '--.
        /     # --> o     \   /     # --> o     \
      -'       .---.       '-'       .   .       '-
      >   R  /~~~~~~~\  #   =   o  .       .  #   T
Manor        |~~~~~~~|               (~~~)          *SILO*
      =   @  \~~~~~~~/  o   =   #  .       .  M   <
      -.       '---'       .-.       .   .       .-
        \     o <-- #     /   \     o <-- #     /
         '--.         .--'     '--.         .--'
            | ^     = |           | ^     = |
                                   Low Field

  @  you            for Silo, 1 stall left
  R  Range Rover    Manor to Silo
  T  tractor        Top Field to Silo, must rest
  M  muck spreader  Silo to Low Field, must rest

Turn 2, lap 1, fuel 27. Your signal? (ahead, fast)
"I would signal ahead. We could be out in 16 turns."

Turn 2, lap 1, fuel 27. Your signal? (ahead, fast)
