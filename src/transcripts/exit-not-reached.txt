TAKE THE NEXT EXIT

You are @. Leave by the *STARRED* exit before the fuel runs out. Each turn you
signal, the traffic moves, and then you do as you signalled, if you still can.
Type 'help' for the signals, and 'rules' for the rules.

Lesson 9 of 9: The Magic Roundabout

"Five roundabouts. They won an award. You may go by the north or by the east,
and there is somebody waiting on each. That is Keith again. After this one I
retire, wherever we are."

           Crematorium                                 Test Centre
           | =     v |           | =     v |           | =     v |
        .--'         '--.     .--'         '--.     .--'         '--.
       /     # --> o     \   /     # --> o     \   /     # --> L     \
     -'       .---.       '-'       .   .       '-'       .---.       '-
     H   o  /~~~~~~~\  #   =   o  .       .  #   =   o  /~~~~~~~\  #   =
Ward        |~~~~~~~|               (~~~)               |~~~~~~~|        *HOME*
     =   #  \~~~~~~~/  o   =   #  .       .  o   =   #  \~~~~~~~/  o   <
     -.       '---'       .-.       .   .       .-.       '---'       .-
       \     o <-- #     /   \     o <-- #     /   \     T <-- #     /
        '--.         .--'     '--.         .--'     '--.         .--'
           | =     = |           | =     = |           | ^     = |
        .--'         '--.     .--'         '--.          Piggery
       /     # --> o     \   /     # --> o     \
     -'       .---.       '-'       .---.       '-
     >   @  /~~~~~~~\  #   =   o  /~~~~~~~\  #   =
Work        |~~~~~~~|             |~~~~~~~|        Stadium
     =   #  \~~~~~~~/  o   =   #  \~~~~~~~/  o   <
     -.       '---'       .-.       '---'       .-
       \     o <-- #     /   \     o <-- #     /
        '--.         .--'     '--.         .--'
           | ^     = |           | B     = |
                                 Bus Station

  @  you            for Home, 1 stall left
  H  hearse         Ward to Crematorium
  T  tractor        Piggery to Home
  B  bus            Bus Station to Stadium
  L  learner        Test Centre to Home, signalling ahead, 1 stall left

o outer lane   . inner lane   # space by an exit   = crossing   > entrance

Turn 1, lap 1, fuel 36. Your signal? (ahead, fast, stall)

You signal ahead.
The hearse waits at the line, in no hurry.
The tractor goes ahead.
The bus waits at the line, in no hurry.
The learner goes ahead.
You go ahead.

You signal exit.
The hearse waits at the line, in no hurry.
The tractor rests.
The bus joins the roundabout.
The learner takes its exit.
You take the exit.

You signal ahead.
The hearse joins the roundabout.
The tractor goes ahead.
The bus goes ahead.
The learner drives off, having forgotten something.
You join the roundabout.

You signal ahead.
The hearse pauses, out of respect.
The tractor rests.
The bus goes ahead.
The learner is back at the Test Centre entrance.
You go ahead.

You signal ahead.
The hearse goes ahead.
The tractor goes ahead.
The bus goes ahead.
The learner's 'ahead' is refused: it must give way to the tractor (rule 5).
The learner waits.
You go ahead.

You signal fast.
The hearse pauses, out of respect.
The tractor rests.
The bus goes ahead.
The learner's 'ahead' is refused: it must give way to the tractor (rule 5).
The learner waits.
Your 'fast' is refused: the hearse is in the way (rule 4).
Nor can you go ahead: the hearse is in the way (rule 4).
You wait.

           Crematorium                                 Test Centre
           | =     v |           | =     v |           | =     L |
        .--'         '--.     .--'         '--.     .--'         '--.
       /     H --> o     \   /     # --> o     \   /     T --> o     \
     -'       .---.       '-'       .   .       '-'       .---.       '-
     >   @  /~~~~~~~\  #   =   o  .       .  #   =   o  /~~~~~~~\  #   =
Ward        |~~~~~~~|               (~~~)               |~~~~~~~|        *HOME*
     =   #  \~~~~~~~/  o   =   #  .       .  o   =   #  \~~~~~~~/  o   <
     -.       '---'       .-.       .   .       .-.       '---'       .-
       \     o <-- #     /   \     o <-- #     /   \     o <-- #     /
        '--.         .--'     '--.         .--'     '--.         .--'
           | =     = |           | =     = |           | ^     = |
        .--'         '--.     .--'         '--.          Piggery
       /     # --> o     \   /     b --> B     \
     -'       .---.       '-'       .---.       '-
     >   o  /~~~~~~~\  #   =   o  /~~~~~~~\  #   =
Work        |~~~~~~~|             |~~~~~~~|        Stadium
     =   #  \~~~~~~~/  o   =   #  \~~~~~~~/  o   <
     -.       '---'       .-.       '---'       .-
       \     o <-- #     /   \     o <-- #     /
        '--.         .--'     '--.         .--'
           | ^     = |           | ^     = |
                                 Bus Station

  @  you            for Home, 1 stall left
  H  hearse         Ward to Crematorium
  T  tractor        Piggery to Home
  B  bus            Bus Station to Stadium
  L  learner        Test Centre to Home, signalling ahead, 1 stall left

Turn 7, lap 1, fuel 30. Your signal? (ahead, fast, stall)

You signal fast.
The hearse takes its exit.
The tractor goes ahead.
The bus goes ahead.
The learner's 'ahead' is refused: the tractor is in the way (rule 4).
The learner waits.
You go two spaces, in second gear.

You signal ahead.
The hearse drives off, having forgotten something.
The tractor rests.
The bus takes its exit.
The learner's 'ahead' is refused: the tractor is in the way (rule 4).
The learner waits.
You go ahead.

You signal exit.
The hearse is back at the Ward entrance.
The tractor goes ahead.
The bus drives off, having forgotten something.
The learner joins the roundabout.
You take the exit.

You signal ahead.
The hearse joins the roundabout.
The tractor rests.
The bus is back at the Bus Station entrance.
The learner's 'ahead' is refused: the tractor is in the way (rule 4).
The learner waits.
You join the roundabout.

You signal fast.
The hearse goes ahead.
The tractor takes its exit.
The bus joins the roundabout.
The learner goes ahead.
You go two spaces, in second gear.
"That is eight spaces. I am obliged to call it a lap."

           Crematorium                                 Test Centre
           | =     v |           | =     v |           | =     v |
        .--'         '--.     .--'         '--.     .--'         '--.
       /     H --> o     \   /     # --> @     \   /     # --> o     \
     -'       .---.       '-'       .   .       '-'       .---.       '-
     >   o  /~~~~~~~\  #   =   o  .       .  #   =   o  /~~~~~~~\  L   T
Ward        |~~~~~~~|               (~~~)               |~~~~~~~|        *HOME*
     =   #  \~~~~~~~/  o   =   #  .       .  o   =   #  \~~~~~~~/  o   <
     -.       '---'       .-.       .   .       .-.       '---'       .-
       \     o <-- #     /   \     o <-- #     /   \     o <-- #     /
        '--.         .--'     '--.         .--'     '--.         .--'
           | =     = |           | =     = |           | ^     = |
        .--'         '--.     .--'         '--.          Piggery
       /     # --> o     \   /     # --> o     \
     -'       .---.       '-'       .---.       '-
     >   o  /~~~~~~~\  #   =   o  /~~~~~~~\  #   =
Work        |~~~~~~~|             |~~~~~~~|        Stadium
     =   #  \~~~~~~~/  o   =   #  \~~~~~~~/  o   <
     -.       '---'       .-.       '---'       .-
       \     o <-- #     /   \     B <-- #     /
        '--.         .--'     '--.         .--'
           | ^     = |           | b     = |
                                 Bus Station

  @  you            for Home, 1 stall left
  H  hearse         Ward to Crematorium, may wait
  T  tractor        Piggery to Home, must rest
  B  bus            Bus Station to Stadium
  L  learner        Test Centre to Home, signalling exit, 1 stall left

Turn 12, lap 2, fuel 25. Your signal? (ahead, fast, lane, stall)
 1. ahead.
 2. exit.
 3. ahead.
 4. ahead.
 5. ahead.
 6. fast, refused.
 7. fast.
 8. ahead.
 9. exit.
10. ahead.
11. fast.
Par is 22 turns.

Turn 12, lap 2, fuel 25. Your signal? (ahead, fast, lane, stall)
