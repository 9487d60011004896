TAKE THE NEXT EXIT

You are @. Leave by the *STARRED* exit before the fuel runs out. Each turn you
signal, the traffic moves, and then you do as you signalled, if you still can.
Type 'help' for the signals, and 'rules' for the rules.

Lesson 5 of 9: Harvest

"Two roundabouts. The road between them is an exit at one end and an entrance
at the other, with the drawbacks of both. A tractor rests after every move. So
would you."

                                   Top Field
            | =     v |           | =     v |
         .--'         '--.     .--'         '--.
        /     # --> o     \   /     # --> o     \
      -'       .---.       '-'       .   .       '-
      R   o  /~~~~~~~\  #   =   o  .       .  T   =
Manor        |~~~~~~~|               (~~~)          *SILO*
      =   #  \~~~~~~~/  o   =   #  .       .  o   M
      -.       '---'       .-.       .   .       .-
        \     o <-- @     /   \     o <-- #     /
         '--.         .--'     '--.         .--'
            | ^     = |           | ^     = |
                                   Low Field

  @  you            for Silo, 1 stall left
  R  Range Rover    Manor to Silo
  T  tractor        Top Field to Silo
  M  muck spreader  Silo to Low Field

o outer lane   . inner lane   # space by an exit   = crossing   > entrance

Turn 1, lap 1, fuel 28. Your signal? (ahead, fast)

You signal ahead.
The Range Rover joins the roundabout.
The tractor takes its exit.
The muck spreader joins the roundabout.
You go ahead.

You signal ahead.
The Range Rover goes ahead.
The tractor rests.
The muck spreader rests.
You go ahead.

You signal ahead.
The Range Rover goes ahead.
The tractor drives off, having forgotten something.
The muck spreader goes ahead.
You go ahead.

You signal ahead.
The Range Rover goes ahead.
The tractor is back at the Top Field entrance.
The muck spreader rests.
You go ahead.

You signal ahead.
The Range Rover takes the road to the next roundabout.
The tractor rests.
The muck spreader takes its exit.
You go ahead.

You signal ahead.
The Range Rover stops at the crossing for a school party.
The tractor joins the roundabout.
The muck spreader rests.
You go ahead.

You signal fast.
The Range Rover joins the roundabout.
The tractor rests.
The muck spreader drives off, having forgotten something.
You go two spaces, in second gear.
"My wife and I met on a gyratory. Neither of us could get off."

                                   Top Field
            | =     v |           | =     v |
         .--'         '--.     .--'         '--.
        /     # --> o     \   /     # --> T     \
      -'       .---.       '-'       .   .       '-
      >   o  /~~~~~~~\  #   =   R  .       .  #   =
Manor        |~~~~~~~|               (~~~)          *SILO*
      =   #  \~~~~~~~/  o   =   #  .       .  o   <
      -.       '---'       .-.       .   .       .-
        \     o <-- @     /   \     o <-- #     /
         '--.         .--'     '--.         .--'
            | ^     = |           | ^     = |
                                   Low Field

  @  you            for Silo, 1 stall left
  R  Range Rover    Manor to Silo
  T  tractor        Top Field to Silo
  M  muck spreader  Silo to Low Field, away

Turn 8, lap 2, fuel 21. Your signal? (ahead, fast)

You signal fast.
The Range Rover goes ahead.
The tractor goes ahead.
The muck spreader is back at the Silo entrance.
You go two spaces, in second gear.

                                   Top Field
            | =     v |           | =     v |
         .--'         '--.     .--'         '--.
        /     # --> o     \   /     R --> o     \
      -'       .---.       '-'       .   .       '-
      >   o  /~~~~~~~\  #   =   o  .       .  T   =
Manor        |~~~~~~~|               (~~~)          *SILO*
      =   @  \~~~~~~~/  o   =   #  .       .  o   M
      -.       '---'       .-.       .   .       .-
        \     o <-- #     /   \     o <-- #     /
         '--.         .--'     '--.         .--'
            | ^     = |           | ^     = |
                                   Low Field

  @  you            for Silo, 1 stall left
  R  Range Rover    Manor to Silo
  T  tractor        Top Field to Silo, must rest
  M  muck spreader  Silo to Low Field, must rest

Turn 9, lap 2, fuel 20. Your signal? (ahead, fast)

You signal fast.
The Range Rover goes ahead.
The tractor rests.
The muck spreader rests.
You go two spaces, in second gear.

                                   Top Field
            | =     v |           | =     v |
         .--'         '--.     .--'         '--.
        /     @ --> o     \   /     # --> R     \
      -'       .---.       '-'       .   .       '-
      >   o  /~~~~~~~\  #   =   o  .       .  T   =
Manor        |~~~~~~~|               (~~~)          *SILO*
      =   #  \~~~~~~~/  o   =   #  .       .  o   M
      -.       '---'       .-.       .   .       .-
        \     o <-- #     /   \     o <-- #     /
         '--.         .--'     '--.         .--'
            | ^     = |           | ^     = |
                                   Low Field

  @  you            for Silo, 1 stall left
  R  Range Rover    Manor to Silo
  T  tractor        Top Field to Silo
  M  muck spreader  Silo to Low Field

Turn 10, lap 2, fuel 19. Your signal? (ahead, fast)

You signal fast.
The Range Rover waits: the tractor is in the way (rule 4).
The tractor takes its exit.
The muck spreader joins the roundabout.
You go two spaces, in second gear.

                                   Top Field
            | =     v |           | =     v |
         .--'         '--.     .--'         '--.
        /     # --> o     \   /     # --> R     \
      -'       .---.       '-'       .   .       '-
      >   o  /~~~~~~~\  @   =   o  .       .  #   T
Manor        |~~~~~~~|               (~~~)          *SILO*
      =   #  \~~~~~~~/  o   =   #  .       .  M   <
      -.       '---'       .-.       .   .       .-
        \     o <-- #     /   \     o <-- #     /
         '--.         .--'     '--.         .--'
            | ^     = |           | ^     = |
                                   Low Field

  @  you            for Silo, 1 stall left
  R  Range Rover    Manor to Silo
  T  tractor        Top Field to Silo, must rest
  M  muck spreader  Silo to Low Field, must rest

Turn 11, lap 2, fuel 18. Your signal? (ahead, fast, exit)

You signal exit.
The Range Rover goes ahead.
The tractor rests.
The muck spreader rests.
You take the exit.

                                   Top Field
            | =     v |           | =     v |
         .--'         '--.     .--'         '--.
        /     # --> o     \   /     # --> o     \
      -'       .---.       '-'       .   .       '-
      >   o  /~~~~~~~\  #   @   o  .       .  R   T
Manor        |~~~~~~~|               (~~~)          *SILO*
      =   #  \~~~~~~~/  o   =   #  .       .  M   <
      -.       '---'       .-.       .   .       .-
        \     o <-- #     /   \     o <-- #     /
         '--.         .--'     '--.         .--'
            | ^     = |           | ^     = |
                                   Low Field

  @  you            for Silo, 1 stall left
  R  Range Rover    Manor to Silo
  T  tractor        Top Field to Silo
  M  muck spreader  Silo to Low Field

Turn 12, lap 2, fuel 17. Your signal? (ahead, wait)

You signal ahead.
The Range Rover waits: the muck spreader is in the way (rule 4).
The tractor drives off, having forgotten something.
The muck spreader goes ahead.
You join the roundabout.

                                   Top Field
            | =     v |           | =     v |
         .--'         '--.     .--'         '--.
        /     # --> o     \   /     # --> o     \
      -'       .---.       '-'       .   .       '-
      >   o  /~~~~~~~\  #   =   @  .       .  R   =
Manor        |~~~~~~~|               (~~~)          *SILO*
      =   #  \~~~~~~~/  o   =   #  .       .  o   <
      -.       '---'       .-.       .   .       .-
        \     o <-- #     /   \     o <-- M     /
         '--.         .--'     '--.         .--'
            | ^     = |           | ^     = |
                                   Low Field

  @  you            for Silo, 1 stall left
  R  Range Rover    Manor to Silo
  T  tractor        Top Field to Silo, away
  M  muck spreader  Silo to Low Field, must rest

Turn 13, lap 2, fuel 16. Your signal? (ahead, fast, lane, stall)

You signal ahead.
The Range Rover takes its exit.
The tractor is back at the Top Field entrance.
The muck spreader rests.
You go ahead.

                                   Top Field
            | =     v |           | =     T |
         .--'         '--.     .--'         '--.
        /     # --> o     \   /     @ --> o     \
      -'       .---.       '-'       .   .       '-
      >   o  /~~~~~~~\  #   =   o  .       .  #   R
Manor        |~~~~~~~|               (~~~)          *SILO*
      =   #  \~~~~~~~/  o   =   #  .       .  o   <
      -.       '---'       .-.       .   .       .-
        \     o <-- #     /   \     o <-- M     /
         '--.         .--'     '--.         .--'
            | ^     = |           | ^     = |
                                   Low Field

  @  you            for Silo, 1 stall left
  R  Range Rover    Manor to Silo, may wait
  T  tractor        Top Field to Silo, must rest
  M  muck spreader  Silo to Low Field

Turn 14, lap 2, fuel 15. Your signal? (ahead, fast, lane)

You signal fast.
The Range Rover drives off, having forgotten something.
The tractor rests.
The muck spreader takes its exit.
You go two spaces, in second gear.
"You are getting very good at this part."

                                   Top Field
            | =     v |           | =     T |
         .--'         '--.     .--'         '--.
        /     # --> o     \   /     # --> o     \
      -'       .---.       '-'       .   .       '-
      >   o  /~~~~~~~\  #   =   o  .       .  @   =
Manor        |~~~~~~~|               (~~~)          *SILO*
      =   #  \~~~~~~~/  o   =   #  .       .  o   <
      -.       '---'       .-.       .   .       .-
        \     o <-- #     /   \     o <-- #     /
         '--.         .--'     '--.         .--'
            | ^     = |           | ^     M |
                                   Low Field

  @  you            for Silo, 1 stall left
  R  Range Rover    Manor to Silo, away
  T  tractor        Top Field to Silo
  M  muck spreader  Silo to Low Field, must rest

Turn 15, lap 3, fuel 14. Your signal? (ahead, fast, lane, exit)

You signal exit.
The Range Rover is back at the Manor entrance.
The tractor joins the roundabout.
The muck spreader rests.
You take the exit.

                                   Top Field
            | =     v |           | =     v |
         .--'         '--.     .--'         '--.
        /     # --> o     \   /     # --> T     \
      -'       .---.       '-'       .   .       '-
      R   o  /~~~~~~~\  #   =   o  .       .  #   @
Manor        |~~~~~~~|               (~~~)          *SILO*
      =   #  \~~~~~~~/  o   =   #  .       .  o   <
      -.       '---'       .-.       .   .       .-
        \     o <-- #     /   \     o <-- #     /
         '--.         .--'     '--.         .--'
            | ^     = |           | ^     M |
                                   Low Field

  @  you            for Silo, 1 stall left
  R  Range Rover    Manor to Silo
  T  tractor        Top Field to Silo, must rest
  M  muck spreader  Silo to Low Field

You have left, on lap 3. Nobody could legally prevent it.
The instructor consults the clipboard.
"You could have left on lap 2. On turn 7 you signalled fast. The signal was
exit."

What now? (next, retry, sheet, back, show, undo, why, lessons, quit)
 1. ahead.
 2. ahead.
 3. ahead.
 4. ahead.
 5. ahead.
 6. ahead.
 7. fast. Cost 1 lap. The signal was exit.
 8. fast.
 9. fast.
10. fast.
11. exit.
12. ahead.
13. ahead.
14. fast.
15. exit.
Par is 15 turns.

What now? (next, retry, sheet, back, show, undo, why, lessons, quit)
"We'll say that didn't happen."

                                   Top Field
            | =     v |           | =     v |
         .--'         '--.     .--'         '--.
        /     # --> o     \   /     # --> T     \
      -'       .---.       '-'       .   .       '-
      >   o  /~~~~~~~\  @   R   o  .       .  #   =
Manor        |~~~~~~~|               (~~~)          *SILO*
      =   #  \~~~~~~~/  o   =   #  .       .  o   <
      -.       '---'       .-.       .   .       .-
        \     o <-- #     /   \     o <-- #     /
         '--.         .--'     '--.         .--'
            | ^     = |           | ^     M |
                                   Low Field

  @  you            for Silo, 1 stall left
  R  Range Rover    Manor to Silo
  T  tractor        Top Field to Silo, must rest
  M  muck spreader  Silo to Low Field

Turn 7, lap 1, fuel 22. Your signal? (ahead, fast, exit)
"I would signal exit. We could be out in 9 turns."

Turn 7, lap 1, fuel 22. Your signal? (ahead, fast, exit)
