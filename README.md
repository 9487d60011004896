# Take the Next Exit

A terminal board game in which you must announce every move, and the opposing traffic keeps you
circling by strictly legal means. There are nine lessons, from a village circle to five linked
roundabouts.

    stet build -o tmp/next-exit
    tmp/next-exit        # starts at lesson 1
    tmp/next-exit 4      # or at any other

You are `@`, and you want the starred exit before the fuel runs out. Each turn you signal `ahead`,
`fast`, `lane`, `exit`, `wait` or `stall`. The traffic moves, knowing that, and then you do as you
signalled if it's still legal. In lesson 1, `a a` and then `exit` gets you this:

    You signal exit.
    The Micra stops at the crossing for some ducks.
    Your 'exit' is refused: the Micra is in the way (rule 4).
    You go ahead.
    "Never mind. It was a very clear signal."

                 Church
               | =     v |
            .--'         '--.
           /     # --> o     \
         -'       .---.       '-
         >   o  /~~~~~~~\  #   M
    Farm        |~~~~~~~|        *HOME*
         =   #  \~~~~~~~/  @   <
         -.       '---'       .-
           \     o <-- #     /
            '--.         .--'
               | ^     = |
                  Pond

Several signals on one line stop at the first that you can't give, or that's refused. The rest are
set aside, even if the instructor expected that refusal.

`rules` prints the ten rules that everyone obeys, and `why` gives the verdict on every move that
anyone might have made last turn. `help` lists the rest, such as `hint`, `undo` and `give up`.

`hint` names a signal that begins the quickest sure way out, on the earliest lap. If several do, the
instructor prefers one that goes through. If the traffic will get his signal refused, he warns you:

    "I would signal fast. Expect it to be refused. We could be out in 12 turns."

In or after a lesson, you can go over the drive with the instructor:
- `sheet` lists your turns, and marks each one that made the way out worse, as in
  `3. exit, refused. Cost 1 turn. The signal was fast.`
- `back 3` returns to turn 3, and plain `back` to the latest mark.
- `show` drives the way out for you to watch, or `show 2` its first two turns. It points out each
  foiled block: a move that would have held you up, if the rules had allowed it.

The laps in the assessment and in `show` count only the quickest sure ways out, and are the earliest
of those. A slower way doesn't count, even where it ends on an earlier lap.

## What's proved
These hold for any road and any position, unless the game stops with an error.

**A move**
- No two vehicles are ever in the same space.
- A move or a signal, yours or the traffic's, is refused just when it breaks one of the ten rules.
  The reason is true of it, and of any vehicle that's named. src/offences.stet says what breaking
  each rule means.
- So nobody drives into or through a vehicle, joins a roundabout past one that has priority, or
  joins or changes lane into the space where a learner has signalled to go.
- Nobody leaves by a wrong exit, and traffic whose own exit is open can't drive past it. The second
  learner can't signal to drive past its own. "Towards your exit" is measured along a shortest way.
- A learner does what it signalled unless a rule prevents it, and then goes ahead, or else waits.
  Every vehicle always has a legal move.
- The mover ends where its manoeuvre leads, with a bus's tail following, and nobody else shifts. A
  pause has to be earned and lasts one turn, and only a stall uses the battery.

**A turn**
- The turn that's played is your signal, one legal move by each other driver in the order listed,
  and then yours, each from the position that the one before left. It burns one unit of fuel.
- Each turn begins where the last one ended, whatever has been taken back.
- A signal that you can't give, such as `lane` where there's only one, takes no turn. Any other
  takes a turn, even if the traffic then gets it refused.

**Perfect play**
- The computer's search gives the same answer as trying every legal move (src/perfect_play.stet),
  however far ahead it looks and whatever it was asked before.
- So the traffic never lets you out in fewer turns than it has to.
- The signal that the instructor picks begins a quickest sure way out. He only has none if there's
  no sure way on that fuel.
- Even where several replies are equally good, the same signal on the same turn of the same drive
  always gets the same one (src/real_reply.stet).

**A hint**
- Of the quickest signals, the instructor keeps those that lead out on the earliest lap, against the
  replies that the traffic really gives. Of those he prefers one that won't be refused, and then
  goes by a fixed order (src/due_hint.stet). So a turn has just one hint, whatever was asked before.
- He expects the hinted signal to be refused just when it would be.
- `show` drives that same signal on that turn, and he notes the same one if he marks the turn.

**Going over a drive**
- The sheet adds up: when you win, par plus the turns that are marked as lost is the turns that you
  drove. Par is the quickest sure win.
- A turn is marked as losing the lesson just when it threw away the last sure way out, and as
  costing turns just when the quickest one now ends that much later.
- Each turn in `show` is legal, and keeps to a quickest sure way out. That those turns join up into
  the drive that you'd have by following the hints is only tested.
- A block is called foiled just when it was illegal, could have been driven (it broke none of rules
  1, 2 and 4), and would have spoiled that quickest way. The reason that's given is true of it.
- `sheet` and `show` change nothing but what the search remembers, on which no reply or hint
  depends.
- Going back to a turn keeps just the turns before it. If you haven't driven it, you keep them all.

**Small talk**
- The remark that's chosen for a turn is the one about fuel just when that turn leaves 4 units. That
  it's then printed, unless you've left, is only tested.

**Where the proofs stop**
- They take the road's table as given: which space is ahead, which is beside, where an exit turns
  off and which space has priority. They also take each driver's entrance, exit and start as given.
- They take the count of laps as given, and only use it to choose the hint. The laps on the sheet,
  in the assessment and in `show` are only tested.
- They cover what the game works out. Reading your commands and printing the answers are only
  tested, as in printing a rule's number, the hint and its warning, the sheet or the assessment.

## What's only tested
- Every lesson can be won before the fuel runs out. The test is exhaustive: it plays the hints
  against every legal reply. Another shows that simply driving to the exit loses each lesson.
- The road's table, the starts, and that the proved rules are the ones that `rules` prints. A
  referee with its own board and its own reading of all ten (src/referee.tests) follows random
  games, in every lesson and in heavy traffic. It has to agree on every move, allowed or refused.
- Each printed refusal cites a rule and a vehicle that the referee agrees with.
- No printed answer depends on earlier hints, `undo` or `retry`. Every lesson is played beside a
  copy that remembers nothing.
- As they're printed, the warning is true, and the hint, `show`, the sheet and the assessment name
  the same signal. Every signal is tried on each turn of each lesson's way out, and on drives that
  stray from it in the first eight.
- You really could have left on the lap that the instructor names, and the right turns are blamed.
  Every lesson is driven with a lapse at each turn, and replayed with the instructor's correction.
- You couldn't have left before the first lap that he names. In every lesson, all possible drives
  are followed as far as that lap.
- The sheet as it's printed, with its laps and hints. Each of those lapses is checked row by row.
- Where `show` starts and stops, the lap that it names, and the order of its foiled blocks. The
  referee finds the same blocks by plain minimax in the last four turns of each lesson's way out,
  and in scattered traffic. It also agrees on the play that follows a move that's only supposed.
- `back` prints what enough undos would, and reopens the lesson. A game with `sheet` and `show`
  thrown in gets the same answers as one without, in the first eight lessons.
- The instructor only says that you've passed your exit if you have, and another driver is said to
  take its exit just when it takes its own. The referee follows random games on every lesson's road.
- You never run dry without having heard the fuel remark, whatever you take back. That's tried on
  random drives in the first eight lessons, and on one plain drive in the last.
- Counting laps, telling that a lesson is over, the narration, the board and the commands.
  src/transcripts has twenty-three whole sessions.

## What's checked as it runs
The game stops if one of these is false.
- A lesson's vehicles start in different spaces.
- The second learner has some legal signal to give.
- There's a par for the sheet, and a sure way out from where `show` starts.
