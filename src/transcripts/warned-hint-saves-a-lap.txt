TAKE THE NEXT EXIT

You are @. Leave by the *STARRED* exit before the fuel runs out. Each turn you
signal, the traffic moves, and then you do as you signalled, if you still can.
Type 'help' for the signals, and 'rules' for the rules.

Lesson 9 of 9: The Magic Roundabout

"Five roundabouts. They won an award. You may go by the north or by the east,
and there is somebody waiting on each. That is Keith again. After this one I
retire, wherever we are."

           Crematorium                                 Test Centre
           | =     v |           | =     v |           | =     v |
        .--'         '--.     .--'         '--.     .--'         '--.
       /     # --> o     \   /     # --> o     \   /     # --> L     \
     -'       .---.       '-'       .   .       '-'       .---.       '-
     H   o  /~~~~~~~\  #   =   o  .       .  #   =   o  /~~~~~~~\  #   =
Ward        |~~~~~~~|               (~~~)               |~~~~~~~|        *HOME*
     =   #  \~~~~~~~/  o   =   #  .       .  o   =   #  \~~~~~~~/  o   <
     -.       '---'       .-.       .   .       .-.       '---'       .-
       \     o <-- #     /   \     o <-- #     /   \     T <-- #     /
        '--.         .--'     '--.         .--'     '--.         .--'
           | =     = |           | =     = |           | ^     = |
        .--'         '--.     .--'         '--.          Piggery
       /     # --> o     \   /     # --> o     \
     -'       .---.       '-'       .---.       '-
     >   @  /~~~~~~~\  #   =   o  /~~~~~~~\  #   =
Work        |~~~~~~~|             |~~~~~~~|        Stadium
     =   #  \~~~~~~~/  o   =   #  \~~~~~~~/  o   <
     -.       '---'       .-.       '---'       .-
       \     o <-- #     /   \     o <-- #     /
        '--.         .--'     '--.         .--'
           | ^     = |           | B     = |
                                 Bus Station

  @  you            for Home, 1 stall left
  H  hearse         Ward to Crematorium
  T  tractor        Piggery to Home
  B  bus            Bus Station to Stadium
  L  learner        Test Centre to Home, signalling ahead, 1 stall left

o outer lane   . inner lane   # space by an exit   = crossing   > entrance

Turn 1, lap 1, fuel 36. Your signal? (ahead, fast, stall)

You signal stall.
The hearse joins the roundabout.
The tractor goes ahead.
The bus joins the roundabout.
The learner goes ahead.
You stall, as announced.
"I shall put that down as tactics."

You signal ahead.
The hearse goes ahead.
The tractor rests.
The bus goes ahead.
The learner takes its exit.
You go ahead.

You signal exit.
The hearse takes its exit.
The tractor goes ahead.
The bus goes ahead.
The learner drives off, having forgotten something.
You take the exit.

You signal wait.
The hearse drives off, having forgotten something.
The tractor rests.
The bus goes ahead.
The learner is back at the Test Centre entrance.
You wait.

You signal ahead.
The hearse is back at the Ward entrance.
The tractor goes ahead.
The bus goes ahead.
The learner's 'ahead' is refused: it must give way to the tractor (rule 5).
The learner waits.
You join the roundabout.

You signal ahead.
The hearse joins the roundabout.
The tractor rests.
The bus goes ahead.
The learner's 'ahead' is refused: it must give way to the tractor (rule 5).
The learner waits.
You go ahead.

You signal ahead.
The hearse pauses, out of respect.
The tractor goes ahead.
The bus takes its exit.
The learner's 'ahead' is refused: the tractor is in the way (rule 4).
The learner waits.
Your 'ahead' is refused: the hearse is in the way (rule 4).
You wait.

           Crematorium                                 Test Centre
           | =     v |           | =     v |           | =     L |
        .--'         '--.     .--'         '--.     .--'         '--.
       /     # --> o     \   /     # --> o     \   /     # --> T     \
     -'       .---.       '-'       .   .       '-'       .---.       '-
     >   H  /~~~~~~~\  #   =   o  .       .  #   =   o  /~~~~~~~\  #   =
Ward        |~~~~~~~|               (~~~)               |~~~~~~~|        *HOME*
     =   @  \~~~~~~~/  o   =   #  .       .  o   =   #  \~~~~~~~/  o   <
     -.       '---'       .-.       .   .       .-.       '---'       .-
       \     o <-- #     /   \     o <-- #     /   \     o <-- #     /
        '--.         .--'     '--.         .--'     '--.         .--'
           | =     = |           | =     = |           | ^     = |
        .--'         '--.     .--'         '--.          Piggery
       /     # --> o     \   /     # --> o     \
     -'       .---.       '-'       .---.       '-
     >   o  /~~~~~~~\  #   =   o  /~~~~~~~\  b   B
Work        |~~~~~~~|             |~~~~~~~|        Stadium
     =   #  \~~~~~~~/  o   =   #  \~~~~~~~/  o   <
     -.       '---'       .-.       '---'       .-
       \     o <-- #     /   \     o <-- #     /
        '--.         .--'     '--.         .--'
           | ^     = |           | ^     = |
                                 Bus Station

  @  you            for Home, 0 stalls left
  H  hearse         Ward to Crematorium
  T  tractor        Piggery to Home, must rest
  B  bus            Bus Station to Stadium, may wait
  L  learner        Test Centre to Home, signalling ahead, 1 stall left

Turn 8, lap 1, fuel 29. Your signal? (ahead, fast)

You signal ahead.
The hearse goes ahead.
The tractor rests.
The bus drives off, having forgotten something.
The learner's 'ahead' is refused: the tractor is in the way (rule 4).
The learner waits.
You go ahead.

           Crematorium                                 Test Centre
           | =     v |           | =     v |           | =     L |
        .--'         '--.     .--'         '--.     .--'         '--.
       /     H --> o     \   /     # --> o     \   /     # --> T     \
     -'       .---.       '-'       .   .       '-'       .---.       '-
     >   @  /~~~~~~~\  #   =   o  .       .  #   =   o  /~~~~~~~\  #   =
Ward        |~~~~~~~|               (~~~)               |~~~~~~~|        *HOME*
     =   #  \~~~~~~~/  o   =   #  .       .  o   =   #  \~~~~~~~/  o   <
     -.       '---'       .-.       .   .       .-.       '---'       .-
       \     o <-- #     /   \     o <-- #     /   \     o <-- #     /
        '--.         .--'     '--.         .--'     '--.         .--'
           | =     = |           | =     = |           | ^     = |
        .--'         '--.     .--'         '--.          Piggery
       /     # --> o     \   /     # --> o     \
     -'       .---.       '-'       .---.       '-
     >   o  /~~~~~~~\  #   =   o  /~~~~~~~\  #   b
Work        |~~~~~~~|             |~~~~~~~|        Stadium
     =   #  \~~~~~~~/  o   =   #  \~~~~~~~/  o   <
     -.       '---'       .-.       '---'       .-
       \     o <-- #     /   \     o <-- #     /
        '--.         .--'     '--.         .--'
           | ^     = |           | ^     = |
                                 Bus Station

  @  you            for Home, 0 stalls left
  H  hearse         Ward to Crematorium, may wait
  T  tractor        Piggery to Home
  B  bus            Bus Station to Stadium, away
  L  learner        Test Centre to Home, signalling wait, 1 stall left

Turn 9, lap 1, fuel 28. Your signal? (ahead, fast)
"I would signal ahead. Expect it to be refused. We could be out in 26 turns."

Turn 9, lap 1, fuel 28. Your signal? (ahead, fast)

You signal fast.
The hearse takes its exit.
The tractor goes ahead.
The bus is back at the Bus Station entrance.
The learner waits at the line, in no hurry.
You go two spaces, in second gear.

           Crematorium                                 Test Centre
           | H     v |           | =     v |           | =     L |
        .--'         '--.     .--'         '--.     .--'         '--.
       /     # --> @     \   /     # --> o     \   /     # --> o     \
     -'       .---.       '-'       .   .       '-'       .---.       '-
     >   o  /~~~~~~~\  #   =   o  .       .  #   =   o  /~~~~~~~\  T   =
Ward        |~~~~~~~|               (~~~)               |~~~~~~~|        *HOME*
     =   #  \~~~~~~~/  o   =   #  .       .  o   =   #  \~~~~~~~/  o   <
     -.       '---'       .-.       .   .       .-.       '---'       .-
       \     o <-- #     /   \     o <-- #     /   \     o <-- #     /
        '--.         .--'     '--.         .--'     '--.         .--'
           | =     = |           | =     = |           | ^     = |
        .--'         '--.     .--'         '--.          Piggery
       /     # --> o     \   /     # --> o     \
     -'       .---.       '-'       .---.       '-
     >   o  /~~~~~~~\  #   =   o  /~~~~~~~\  #   =
Work        |~~~~~~~|             |~~~~~~~|        Stadium
     =   #  \~~~~~~~/  o   =   #  \~~~~~~~/  o   <
     -.       '---'       .-.       '---'       .-
       \     o <-- #     /   \     o <-- #     /
        '--.         .--'     '--.         .--'
           | ^     = |           | B     = |
                                 Bus Station

  @  you            for Home, 0 stalls left
  H  hearse         Ward to Crematorium, may wait
  T  tractor        Piggery to Home, must rest
  B  bus            Bus Station to Stadium
  L  learner        Test Centre to Home, signalling ahead, 1 stall left

Turn 10, lap 1, fuel 27. Your signal? (ahead, fast)
 1. stall. Cost 11 turns. The signal was ahead.
 2. ahead.
 3. exit.
 4. wait.
 5. ahead.
 6. ahead. Cost 1 turn. The signal was fast.
 7. ahead, refused.
 8. ahead.
 9. fast. Cost 1 lap. The signal was ahead.
Par is 22 turns.

Turn 10, lap 1, fuel 27. Your signal? (ahead, fast)
