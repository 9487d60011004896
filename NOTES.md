# Notes

## Open questions about the spec
- "A turn before" is read as: you signal, all of the traffic takes its turn knowing that, and then
  you make the manoeuvre.
- "Several turns ahead" is read as every turn that the fuel allows, so the traffic plays perfectly.
- "The lap on which you could have left" is read as the lap on which the quickest sure way out ends,
  and the earliest such lap if several ways are as quick. Should a slower way with an earlier lap
  count? It would only change the "last chance", and only in lesson 9. After `a a s f` that's given
  as lap 4, though one turn more could have made it lap 3.
- "Keeps you circling" is read as for the most turns, so the traffic doesn't try to add laps.

## Rules that must always hold
1. I can win every lesson before the fuel runs out, whatever the traffic does.
2. The traffic never breaks a rule in the book that I can read, and the same book judges me.
3. No two vehicles are ever in the same space.
4. I do what I signalled, and if I can't, I'm told which rule stopped me.
5. The traffic never lets me out in fewer turns than it has to.
6. When the instructor says that I could have left on some lap, I really could have. I couldn't have
   left before the first lap that he names.

## Other rules that a player would notice
- The rules of the road are the ten that the `rules` command prints.
- A signal that could never be legal from where you are is refused at once, and costs nothing. One
  that the traffic blocks costs the turn.
- A move that breaks several rules is explained by just one of them. Once the move that rule 3 or 8
  asks for is blocked, it's rule 9 that forbids a different one.
- A move is towards an exit if it leaves fewer spaces to drive there.
- Every turn burns one unit of fuel, even a wait or a stall. Leaving on the last unit is a win.
- A lap is eight spaces driven on any roundabouts. Lesson 1 starts on lap 12, and the rest on lap 1.
- Several signals on one line stop at the first that's refused or blocked. A blank line shows the
  board.
- The traffic has no randomness, so the same signals always get the same replies.
- The assessment names the first signal that cost you time or a lap, and the last chance if you
  threw one away. It only counts turns that weren't taken back, and ignores hints.
- A hint follows the same way out as the assessment, so a signal that was hinted is never blamed.
- Every lesson is open from the start, and nothing is saved.
- The end of the input quits, with exit code 0.
