# Notes

## Open questions about the spec
None.

## Rules that must always hold
1. I can win every lesson before the fuel runs out, whatever the traffic does.
2. The traffic never breaks a rule in the book that I can read, and the same book judges me.
3. No two vehicles are ever in the same space.
4. I do what I signalled, and if I can't, I'm told which rule stopped me.
5. The traffic never lets me out in fewer turns than it has to.
6. When the instructor says that I could have left on some lap, I really could have. I couldn't have
   left before the first lap that he names.
7. The sheet adds up. When I win, par plus the turns that it says I lost is exactly the turns that I
   drove.
8. A block is called foiled just when it really was illegal and really would have held me up.
9. `sheet` and `show` change nothing: every later answer is as if I hadn't asked.
10. The hint, `show`, the sheet and the assessment all name the same signal for the same turn, so a
    hinted signal is never blamed. The hint alone adds "Expect it to be refused.", and does so just
    when that signal would be refused.
11. The instructor never says that we've passed our exit unless we have. So in a lesson with several
    roundabouts, "That is eight spaces" takes the place of "That was our exit".
12. Another driver is said to take its exit just when it takes the one that's listed for it under
    the board. At a road between two roundabouts, it "takes the road to the next roundabout".
13. I never run out of fuel without having heard "That light is the fuel" on that drive. It comes in
    place of any other small talk, each time that a turn leaves 4 units and I haven't left.

## Other rules that a player would notice
**Driving**
- Every turn burns one unit of fuel, even a wait or a stall. Leaving on the last unit is a win.
- A lap is eight spaces driven on any roundabouts. Lesson 1 starts on lap 12, and the rest on lap 1.
- The traffic looks ahead as far as the fuel allows. It plays to keep you for the most turns, and
  doesn't try to add laps. The same signals always get the same replies.
- A move is towards an exit if it leaves fewer spaces to drive there.
- A move that breaks several rules of the road is explained by just one of them. Once the move that
  rule 3 or 8 asks for is blocked, it's rule 9 that forbids a different one.
- When you take it, a road between two roundabouts is called an exit, both in "You take the exit."
  and in the remarks on a refused exit.
- There's no small talk on a turn that ends the lesson, or in `show`.

**Commands**
- Every lesson is open from the start, and nothing is saved.
- The prompt names the turn to come, counting from 1. A blank line shows the board, and the end of
  the input quits with exit code 0.
- The N of `back N` and `show N` is a whole number from 1 up, however large, or the line isn't
  recognised.
- `back N` returns to just before the signal on turn N, as enough undos would, and reopens a lesson
  that's over. If there's no turn to go back to, nothing changes.

**The instructor's advice**
- A tie between hints that README.md doesn't settle goes to the first of exit, fast, ahead, lane,
  wait and stall.
- The sheet and the assessment count only turns that weren't taken back, and ignore whether you
  asked for hints.
- The sheet gives each turn's signal and whether it was refused, and then par, which is the lesson's
  quickest sure win. With no turns, it only says so. A mark says that the turn lost the lesson, or
  else cost turns, or else cost laps. Nothing is marked after the lesson is lost.
- The assessment names the first marked turn, and the last chance if you threw one away.
- `show` follows the hints from where you are, against the traffic's real replies. If the lesson is
  over or has no sure way out, it starts from the first marked turn, or else from turn 1. `show N`
  still gives the whole way's lap.
- `show` lists every foiled block, in the order of `why` and with its reason. That's another
  driver's ahead, fast, lane or exit that was illegal when its move came, and broke none of rules 1,
  2 and 4, whichever rule `why` cites. Had that one move been allowed, you couldn't have been sure
  of leaving in the turns that the hint promised. Everyone is taken to keep the rules after it: a
  vehicle that took a wrong exit leaves and returns as usual, and the second learner gives any legal
  signal.
