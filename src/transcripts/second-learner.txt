TAKE THE NEXT EXIT

You are @. Leave by the *STARRED* exit before the fuel runs out. Each turn you
signal, the traffic moves, and then you do as you signalled, if you still can.
Type 'help' for the signals, and 'rules' for the rules.

Lesson 8 of 9: The Other Learner

"That is Keith, with a rival school. He signals a turn ahead, as you do, and
you must leave him room, as he must you. He has one stall in him. I would not
wave."

                 College
               | =     S |
            .--'         '--.
           /     # --> o     \
         -'       .   .       '-
         L   o  .       .  #   =
Barracks          (~~~)          *RETAIL PARK*
         =   #  @       .  o   <
         -.       .   M       .-
           \     o <-- #     /
            '--.         .--'
               | ^     = |
                  Canal

  @  you            for Retail Park, 1 stall left
  L  learner        Barracks to Canal, signalling ahead, 1 stall left
  S  Sierra         College to Retail Park
  M  Metro          Retail Park to Canal

o outer lane   . inner lane   # space by an exit   = crossing   > entrance

Turn 1, lap 1, fuel 20. Your signal? (ahead, fast, lane, stall)

You signal fast.
The learner joins the roundabout.
The Sierra waits at the line, in no hurry.
The Metro goes ahead.
You go two spaces, in second gear.

You signal fast.
The learner goes ahead.
The Sierra waits: it must give way to the learner (rule 5).
The Metro goes ahead.
You go two spaces, in second gear.

You signal fast.
The learner goes ahead.
The Sierra waits: the learner is in the way (rule 4).
The Metro goes ahead.
You go two spaces, in second gear.

You signal fast.
The learner goes ahead.
The Sierra waits at the line, in no hurry.
The Metro goes two spaces.
You go two spaces, in second gear.
"The left-hand tyres are doing most of the work."

You signal ahead.
The learner goes ahead.
The Sierra joins the roundabout.
The Metro moves out a lane.
You go ahead.

                 College
               | =     v |
            .--'         '--.
           /     # --> S     \
         -'       .   .       '-
         >   o  @       .  M   =
Barracks          (~~~)          *RETAIL PARK*
         =   #  .       .  L   <
         -.       .   .       .-
           \     o <-- #     /
            '--.         .--'
               | ^     = |
                  Canal

  @  you            for Retail Park, 1 stall left
  L  learner        Barracks to Canal, signalling ahead, 1 stall left
  S  Sierra         College to Retail Park
  M  Metro          Retail Park to Canal

Turn 6, lap 2, fuel 15. Your signal? (ahead, fast, lane, stall)

Turn 6.
You signal ahead.
The learner goes ahead.
The Sierra waits: the Metro is in the way (rule 4).
The Metro goes ahead.
You go ahead.
The learner's 'fast' would have held you up, but it signalled something else
(rule 3).

                 College
               | =     v |
            .--'         '--.
           /     # --> S     \
         -'       @   .       '-
         >   o  .       .  #   =
Barracks          (~~~)          *RETAIL PARK*
         =   #  .       .  M   <
         -.       .   .       .-
           \     o <-- L     /
            '--.         .--'
               | ^     = |
                  Canal

  @  you            for Retail Park, 1 stall left
  L  learner        Barracks to Canal, signalling exit, 1 stall left
  S  Sierra         College to Retail Park
  M  Metro          Retail Park to Canal

Turn 7.
You signal ahead.
The learner takes its exit.
The Sierra goes ahead.
The Metro goes ahead.
You go ahead.
The learner's 'ahead' would have held you up, but it signalled something else
(rule 3).
The learner's 'fast' would have held you up, but it signalled something else
(rule 3).
The learner's 'lane' would have held you up, but it signalled something else
(rule 3).

                 College
               | =     v |
            .--'         '--.
           /     # --> o     \
         -'       .   @       '-
         >   o  .       .  S   =
Barracks          (~~~)          *RETAIL PARK*
         =   #  .       .  o   <
         -.       .   .       .-
           \     o <-- M     /
            '--.         .--'
               | ^     L |
                  Canal

  @  you            for Retail Park, 1 stall left
  L  learner        Barracks to Canal, signalling ahead, 1 stall left
  S  Sierra         College to Retail Park
  M  Metro          Retail Park to Canal

"That way leaves on lap 2. The car is where you left it."

                 College
               | =     v |
            .--'         '--.
           /     # --> S     \
         -'       .   .       '-
         >   o  @       .  M   =
Barracks          (~~~)          *RETAIL PARK*
         =   #  .       .  L   <
         -.       .   .       .-
           \     o <-- #     /
            '--.         .--'
               | ^     = |
                  Canal

  @  you            for Retail Park, 1 stall left
  L  learner        Barracks to Canal, signalling ahead, 1 stall left
  S  Sierra         College to Retail Park
  M  Metro          Retail Park to Canal

Turn 6, lap 2, fuel 15. Your signal? (ahead, fast, lane, stall)
For the learner:
  ahead  legal, and done
  fast   no, it signalled something else (rule 3)
  lane   no, it signalled something else (rule 3)
  exit   no, this is not its exit (rule 8)
  wait   no, it may not choose to wait here (rule 9)
  stall  no, it may not stall on a # space (rule 10)
For the Sierra:
  ahead  legal, and done
  fast   no, that can only be done on a roundabout (rule 1)
  lane   no, that can only be done on a roundabout (rule 1)
  exit   no, that can only be done on a roundabout (rule 1)
  wait   legal
  stall  no, that can only be done on a roundabout (rule 1)
For the Metro:
  ahead  legal
  fast   legal
  lane   legal, and done
  exit   no, exits leave only from a # space (rule 1)
  wait   no, it may not choose to wait here (rule 9)
  stall  no, only learners stall (rule 10)
For you:
  ahead  legal, and done
  fast   no, you signalled something else (rule 3)
  lane   no, you signalled something else (rule 3)
  exit   no, exits leave only from a # space (rule 1)
  wait   no, you may not choose to wait here (rule 9)
  stall  no, you signalled something else (rule 3)

Turn 6, lap 2, fuel 15. Your signal? (ahead, fast, lane, stall)
