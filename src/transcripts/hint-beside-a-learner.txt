TAKE THE NEXT EXIT

You are @. Leave by the *STARRED* exit before the fuel runs out. Each turn you
signal, the traffic moves, and then you do as you signalled, if you still can.
Type 'help' for the signals, and 'rules' for the rules.

Lesson 8 of 9: The Other Learner

"That is Keith, with a rival school. He signals a turn ahead, as you do, and
you must leave him room, as he must you. He has one stall in him. I would not
wave."

                 College
               | =     S |
            .--'         '--.
           /     # --> o     \
         -'       .   .       '-
         L   o  .       .  #   =
Barracks          (~~~)          *RETAIL PARK*
         =   #  @       .  o   <
         -.       .   M       .-
           \     o <-- #     /
            '--.         .--'
               | ^     = |
                  Canal

  @  you            for Retail Park, 1 stall left
  L  learner        Barracks to Canal, signalling ahead, 1 stall left
  S  Sierra         College to Retail Park
  M  Metro          Retail Park to Canal

o outer lane   . inner lane   # space by an exit   = crossing   > entrance

Turn 1, lap 1, fuel 20. Your signal? (ahead, fast, lane, stall)

You signal fast.
The learner joins the roundabout.
The Sierra waits at the line, in no hurry.
The Metro goes ahead.
You go two spaces, in second gear.

You signal fast.
The learner goes ahead.
The Sierra waits: it must give way to the learner (rule 5).
The Metro goes ahead.
You go two spaces, in second gear.

You signal fast.
The learner goes ahead.
The Sierra waits: the learner is in the way (rule 4).
The Metro goes ahead.
You go two spaces, in second gear.

You signal fast.
The learner goes ahead.
The Sierra waits at the line, in no hurry.
The Metro goes two spaces.
You go two spaces, in second gear.
"The left-hand tyres are doing most of the work."

You signal lane.
The learner goes ahead.
The Sierra joins the roundabout.
The Metro moves out a lane.
You move out a lane.

                 College
               | =     v |
            .--'         '--.
           /     # --> S     \
         -'       .   .       '-
         >   @  .       .  M   =
Barracks          (~~~)          *RETAIL PARK*
         =   #  .       .  L   <
         -.       .   .       .-
           \     o <-- #     /
            '--.         .--'
               | ^     = |
                  Canal

  @  you            for Retail Park, 1 stall left
  L  learner        Barracks to Canal, signalling ahead, 1 stall left
  S  Sierra         College to Retail Park
  M  Metro          Retail Park to Canal

Turn 6, lap 2, fuel 15. Your signal? (ahead, fast, lane, stall)
"I would signal ahead. We could be out in 5 turns."

Turn 6, lap 2, fuel 15. Your signal? (ahead, fast, lane, stall)

You signal ahead.
The learner goes ahead.
The Sierra waits: the Metro is in the way (rule 4).
The Metro goes ahead.
You go ahead.

                 College
               | =     v |
            .--'         '--.
           /     @ --> S     \
         -'       .   .       '-
         >   o  .       .  #   =
Barracks          (~~~)          *RETAIL PARK*
         =   #  .       .  M   <
         -.       .   .       .-
           \     o <-- L     /
            '--.         .--'
               | ^     = |
                  Canal

  @  you            for Retail Park, 1 stall left
  L  learner        Barracks to Canal, signalling exit, 1 stall left
  S  Sierra         College to Retail Park
  M  Metro          Retail Park to Canal

Turn 7, lap 2, fuel 14. Your signal? (ahead, fast, lane)
 1. fast.
 2. fast.
 3. fast.
 4. fast.
 5. lane.
 6. ahead.
Par is 10 turns.

Turn 7, lap 2, fuel 14. Your signal? (ahead, fast, lane)
