# Notes

## Open questions about the spec
None.

## Rules that must always hold
1. I can win every lesson before the fuel runs out, whatever the traffic does.
2. The traffic never breaks a rule in the book that I can read, and the same book judges me.
3. No two vehicles are ever in the same space.
4. I do what I signalled, and if I can't, I'm told which rule stopped me.
5. The traffic never lets me out in fewer turns than it has to.
6. When the instructor says that I could have left on some lap, I really could have. I couldn't have
   left before the first lap that he names.
7. The sheet adds up. When I win, par plus the turns that it says I lost is exactly the turns that I
   drove.
8. A block is called foiled just when it really was illegal and really would have held me up.
9. `sheet` and `show` change nothing: every later answer is as if I hadn't asked.
10. A hint comes with the warning just when its signal would be refused.
11. The hint, `show`, the sheet and the assessment all name the same signal for the same turn.
12. The instructor never says that we've passed our exit unless we have.
13. Another driver is said to take its exit just when it takes the one that's listed for it under
    the board.
14. I never run out of fuel without having heard the fuel remark on that drive.

## Other rules that a player would notice
- The rules of the road are the ten that the `rules` command prints.
- You signal, all of the traffic takes its turn knowing that, and then you make the manoeuvre.
- The traffic looks ahead through every turn that the fuel allows, so it plays perfectly. It plays
  to keep you for the most turns, and doesn't try to add laps.
- A signal that could never be legal from where you are is refused at once, and costs nothing. One
  that the traffic blocks costs the turn.
- A move that breaks several rules is explained by just one of them. Once the move that rule 3 or 8
  asks for is blocked, it's rule 9 that forbids a different one.
- A move is towards an exit if it leaves fewer spaces to drive there.
- Every turn burns one unit of fuel, even a wait or a stall. Leaving on the last unit is a win.
- A lap is eight spaces driven on any roundabouts. Lesson 1 starts on lap 12, and the rest on lap 1.
- "That was our exit, a while back" is only said in a lesson with one roundabout. With several, he
  says "That is eight spaces. I am obliged to call it a lap." in its place.
- Another driver who exits onto a road between two roundabouts "takes the road to the next
  roundabout", in play and in `show`. Your own line is "You take the exit." for that road too.
- The fuel remark, "That light is the fuel", comes on the turn that leaves 4 units, each time that
  it's driven, in place of any other small talk. A turn that ends the lesson has no small talk.
- A blank line shows the board.
- The traffic has no randomness, so the same signals always get the same replies.
- The assessment names the first signal that cost you time or a lap, and the last chance if you
  threw one away. It only counts turns that weren't taken back, and ignores hints.
- A hint follows the same way out as the assessment, so a signal that was hinted is never blamed.
- Of the signals that are quickest and lead to the earliest lap, the instructor prefers one that
  goes through: after the traffic's real reply, you make the very manoeuvre that you signalled. He
  never gives up a turn or a lap for that. Any tie goes to the first of exit, fast, ahead, lane,
  wait and stall.
- If the hinted signal will be refused, `hint` adds "Expect it to be refused." Nothing else warns.
- The prompt names the turn to come, counting from 1.
- `sheet`, `back` and `show` work in or after a lesson. Their N is a whole number from 1 up, however
  large, or the line isn't recognised.
- `sheet` lists each turn that wasn't taken back, with its signal and whether that was refused, and
  then par, which is the lesson's quickest sure win. With no turns, it only says so.
- A turn is marked, with its hint, if it made the quickest sure way out worse: it lost the lesson,
  or else cost turns, or else cost laps. Nothing is marked after the lesson is lost.
- `back N` returns to just before the signal on turn N, as enough undos would, and reopens a lesson
  that's over. Plain `back` picks the latest marked turn. With no such turn, nothing changes.
- `show` follows the hints from where you are, against the traffic's real replies. If the lesson is
  over or has no sure way out, it starts from the first marked turn, or else from turn 1. `show N`
  stops after N turns, but still gives the whole way's lap. There's no small talk in it.
- `show` lists every foiled block, in the order of `why` and with its reason. That's another
  driver's ahead, fast, lane or exit that was illegal when its move came, and broke none of rules 1,
  2 and 4, whichever rule `why` cites. Had that one move been allowed, you couldn't have been sure
  of leaving in the turns that the hint promised.
- After a move that's only supposed, everyone keeps the rules. A vehicle that took a wrong exit
  leaves and returns as usual, and the second learner gives any legal signal.
- Every lesson is open from the start, and nothing is saved.
- The end of the input quits, with exit code 0.
