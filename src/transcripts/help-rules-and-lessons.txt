TAKE THE NEXT EXIT

You are @. Leave by the *STARRED* exit before the fuel runs out. Each turn you
signal, the traffic moves, and then you do as you signalled, if you still can.
Type 'help' for the signals, and 'rules' for the rules.

Lesson 1 of 9: The Village Circle

"Take the second exit when it's safe," says the instructor. That was eleven
laps ago. Each time, the Micra has pulled out of the Farm just ahead of you,
taken your exit and stopped on the crossing. But it takes a while to get back,
and it has to give way if you're there first.

             Church
           | =     v |
        .--'         '--.
       /     @ --> M     \
     -'       .---.       '-
     >   o  /~~~~~~~\  #   =
Farm        |~~~~~~~|        *HOME*
     =   #  \~~~~~~~/  o   <
     -.       '---'       .-
       \     o <-- #     /
        '--.         .--'
           | ^     = |
              Pond

  @  you            for Home
  M  Micra          Farm to Home

o outer lane   . inner lane   # space by an exit   = crossing   > entrance

Turn 1, lap 12, fuel 24. Your signal? (ahead, fast)
You are @. Leave by the *STARRED* exit before the fuel runs out. Each turn you
signal, the traffic moves, and then you do as you signalled, if you still can.

Signals (a first letter will do, and so will several in a line, as in 'f f e'):
  ahead     one space clockwise, or onto the roundabout
  fast      two spaces
  lane      one space forward, into the other lane
  exit      off the roundabout, from a # space
  wait      stay where you are, at an entrance or on a crossing
  stall     stay where you are, on a roundabout

Other commands:
  rules     the ten rules that everyone obeys
  why       what each driver could and couldn't have done last turn
  hint      ask the instructor
  sheet     your turns so far, and what each one cost
  show      watch the way out, or 'show 2' for its first two turns
  look      the board again
  undo      take back a turn
  back      return to the latest marked turn, or 'back 3' to turn 3
  give up   end the lesson, and hear how it went
  retry     this lesson from the start
  next      the next lesson
  lessons   list the lessons, and 'lesson 3' to go to one
  quit      leave the game, which is easier

o outer lane   . inner lane   # space by an exit   = crossing   > entrance

Turn 1, lap 12, fuel 24. Your signal? (ahead, fast)
 1. Follow the road. Go clockwise, one space ahead. On a roundabout you may
    instead go fast (two spaces), change lane (one forward and across), or exit
    from a # space.
 2. Know your vehicle. Only cars and learners go fast or change lane. A bus
    fills two spaces, unless half of it is off the board. A tractor rests for a
    turn after every move that ends on the board.
 3. Signal. A learner signals each move a turn before making it, and must then
    make it if it's legal. Everyone else moves in between, in the order listed.
 4. Keep clear. Never drive into or through an occupied space.
 5. Give way. Don't join a roundabout while anything is in the # space just
    before your entrance.
 6. Leave learners room. Don't join, or change lane, into a space that a
    learner has signalled to use. A bus may not draw level with a learner.
 7. Show respect. Never drive into or through the space beside a hearse.
 8. Take your exit. Leave the board only by your own exit, and make no move
    that isn't towards it while one that is would be legal. The pupil under
    instruction is excused the second part. Traffic that has left returns to
    its entrance on its next turn, or else as soon as that's free.
 9. Keep moving. If the move that rule 3 or 8 asks for isn't legal, go one
    space ahead, and if that isn't either, wait. You may also choose to wait:
    at an entrance for as long as you like, on a crossing (=) for the one turn
    after arriving, and in a hearse for one turn after any move that ends on
    the board.
10. Stall considerately. A learner may stall for a turn, as often as the
    battery allows, anywhere on a roundabout but a # space.

Turn 1, lap 12, fuel 24. Your signal? (ahead, fast)
  1. The Village Circle
  2. Clutch Control
  3. The Inside Lane
  4. The Number 41
  5. Harvest
  6. A Private Service
  7. The Relief Road
  8. The Other Learner
  9. The Magic Roundabout

Turn 1, lap 12, fuel 24. Your signal? (ahead, fast)
The lessons are numbered from 1 to 9.

Turn 1, lap 12, fuel 24. Your signal? (ahead, fast)
The lessons are numbered from 1 to 9.

Turn 1, lap 12, fuel 24. Your signal? (ahead, fast)

Lesson 9 of 9: The Magic Roundabout

"Five roundabouts. They won an award. You may go by the north or by the east,
and there is somebody waiting on each. That is Keith again. After this one I
retire, wherever we are."

           Crematorium                                 Test Centre
           | =     v |           | =     v |           | =     v |
        .--'         '--.     .--'         '--.     .--'         '--.
       /     # --> o     \   /     # --> o     \   /     # --> L     \
     -'       .---.       '-'       .   .       '-'       .---.       '-
     H   o  /~~~~~~~\  #   =   o  .       .  #   =   o  /~~~~~~~\  #   =
Ward        |~~~~~~~|               (~~~)               |~~~~~~~|        *HOME*
     =   #  \~~~~~~~/  o   =   #  .       .  o   =   #  \~~~~~~~/  o   <
     -.       '---'       .-.       .   .       .-.       '---'       .-
       \     o <-- #     /   \     o <-- #     /   \     T <-- #     /
        '--.         .--'     '--.         .--'     '--.         .--'
           | =     = |           | =     = |           | ^     = |
        .--'         '--.     .--'         '--.          Piggery
       /     # --> o     \   /     # --> o     \
     -'       .---.       '-'       .---.       '-
     >   @  /~~~~~~~\  #   =   o  /~~~~~~~\  #   =
Work        |~~~~~~~|             |~~~~~~~|        Stadium
     =   #  \~~~~~~~/  o   =   #  \~~~~~~~/  o   <
     -.       '---'       .-.       '---'       .-
       \     o <-- #     /   \     o <-- #     /
        '--.         .--'     '--.         .--'
           | ^     = |           | B     = |
                                 Bus Station

  @  you            for Home, 1 stall left
  H  hearse         Ward to Crematorium
  T  tractor        Piggery to Home
  B  bus            Bus Station to Stadium
  L  learner        Test Centre to Home, signalling ahead, 1 stall left

o outer lane   . inner lane   # space by an exit   = crossing   > entrance

Turn 1, lap 1, fuel 36. Your signal? (ahead, fast, stall)
"There are no more lessons. There is only driving."

Turn 1, lap 1, fuel 36. Your signal? (ahead, fast, stall)
"Same time next week."
