# Take the Next Exit

Take the Next Exit is a board game for the terminal. You are a learner driver who has to leave a
roundabout before the fuel runs out. You signal each move before you make it, and the computer
drives the rest of the traffic to keep you circling. Its drivers never break a rule, so you win by
arranging that every move that would block you is illegal. There are nine lessons, from a village
circle to five linked roundabouts.

## Starting the game
The game is written in Stet. Build it, and then run it with or without a lesson's number.

    stet build -o tmp/next-exit
    tmp/next-exit
    tmp/next-exit 4

This example gives three signals in lesson 1, and shows the end of what the game prints. The Micra
gets to your exit first, and stops there.

    $ echo 'ahead ahead exit' | tmp/next-exit | tail -n 24
    You signal exit.
    The Micra stops at the crossing for some ducks.
    Your 'exit' is refused: the Micra is in the way (rule 4).
    You go ahead.
    "Never mind. It was a very clear signal."

                 Church
               | =     v |
            .--'         '--.
           /     # --> o     \
         -'       .---.       '-
         >   o  /~~~~~~~\  #   M
    Farm        |~~~~~~~|        *HOME*
         =   #  \~~~~~~~/  @   <
         -.       '---'       .-
           \     o <-- #     /
            '--.         .--'
               | ^     = |
                  Pond

      @  you            for Home
      M  Micra          Farm to Home

    Turn 4, lap 12, fuel 21. Your signal? (ahead, fast)

## Reading the board
- You are `@`, and your exit is the one between stars, which here is `*HOME*`.
- Every other vehicle is a capital letter, and the back of a bus is a small one. The list under the
  board says where each is going.
- Traffic goes clockwise. A space in the outer lane is `o`, or `#` if an exit turns off from it. If
  there is an inner lane, its spaces are dots. The `~` marks are the island.
- `=` is a crossing on the road out of a roundabout. A single `>`, `<`, `^` or `v` is an entrance.

## Playing
On each turn you type a signal, or just its first letter. The prompt lists those that you can give.

| Signal | What you do |
|-|-|
| `ahead` | You go one space, or join the roundabout. |
| `fast` | You go two spaces. |
| `lane` | You go one space forward, into the other lane. |
| `exit` | You leave the roundabout from a `#` space. |
| `wait` | You stay at an entrance or on a crossing. |
| `stall` | You stay where you are on a roundabout, if the battery allows. |

The traffic then moves, knowing your signal, and you do as you signalled if that is still legal. If
it isn't, your signal is *refused*: you are told which rule stopped you, you go ahead or wait
instead, and the turn is spent. A signal that you can't give at all costs nothing.

You can put several signals on one line, but the line stops at the first that you can't give or that
is refused. The rest are set aside, even if the instructor expected that refusal.

These commands will help you, and `help` lists the others.
- `rules` prints the ten rules that everyone obeys, and `why` says which moves each driver could and
  couldn't have made last turn.
- `hint` names a signal that begins the quickest *sure* way out, which is one that works whatever
  the traffic does. If several do, the instructor picks the earliest lap, and then prefers a signal
  that won't be refused. If his will be, he warns you.
- `sheet` lists your turns, and marks each one that made the way out worse.
- `undo` takes back a turn. `back 3` returns to turn 3, and plain `back` to the latest mark.
- `show` drives the way out for you to watch, and `show 2` stops after two turns. It points out each
  *foiled block*, which is a move that would have held you up if the rules had allowed it.

When a lesson ends, the instructor tells you the lap on which you could have left. You can still use
`sheet`, `back` and `show` then. The laps that he names, there and in `show`, count only the
quickest sure ways out, and are the earliest of those. A slower way doesn't count, even where it
ends on an earlier lap.

## What is proved
`stet prove` shows that these hold on any board, unless the game stops with an error.
- No two vehicles are ever in the same space.
- A move or a signal, yours or the traffic's, is ruled out just when it breaks one of the ten rules,
  and the reason that the game finds is true. src/offences.stet says what breaking each rule means.
- A turn is your signal, one legal move by each other driver, and then your move, and it burns one
  unit of fuel. You do what you signalled unless a rule prevents it.
- The traffic plays perfectly: it never lets you out in fewer turns than it has to. Its reply
  doesn't depend on what you asked before.
- The hint is chosen as described above, and is missing only if there is no sure way out. The
  instructor expects a refusal just when there would be one. `show` and the marks use that same
  signal.
- A turn is marked as costing turns, or as losing the lesson, just when it did. When you win, the
  quickest sure win plus the turns that are marked as lost equals the turns that you drove.
- Each turn in `show` is legal and keeps to a quickest sure way out, and it has just the blocks that
  were really foiled.
- `sheet` and `show` leave your drive as it was. Going back to a turn keeps just those before it.
- The remark about fuel is chosen just when a turn leaves 4 units.

The proofs are about what the game works out, and not about the words that it prints. They also take
it on trust that the spaces are joined up as they are drawn, that each driver starts and ends in the
right place, and that laps are counted correctly.

## What is only tested
`stet test --scripts` tries these. Each subject has its own .tests file in src/.
- Every lesson can be won on its fuel. The test plays the hints against every legal reply.
- The roads, the starts and the rules that are proved match the printed rules. A second, separately
  written referee follows random games, and has to agree on every move and every printed reason.
- Laps are counted correctly, on the sheet too. You really could have left on a lap that the
  instructor names, you couldn't have left before the first one, and he blames the right turns.
- `show` starts in the right place, and its turns join up into the drive that the hints would give.
- The instructor only says that you have passed your exit if you have, and another driver is only
  said to take its exit when it takes its own. You never run dry without hearing the fuel remark.
- Commands are read correctly, a lesson ends when it should, and the board, the hints, the sheet and
  the rest are printed correctly, whatever you asked or took back before. src/transcripts holds
  thirty whole sessions, which have to match to the letter.

Three things are checked as the game runs, and it stops if one is false. The vehicles have to start
in different spaces, the second learner has to have a signal that it can give, and there has to be a
sure way out from the start of the lesson and from wherever `show` begins.
