# Reviews

## 2027-01-06, at 0d5038b: no bug found

**What I tried**
- I wrote a separate model of the ten printed rules and of perfect play, and compared the built
  program with it on 1,660 random drives: 200 in each of lessons 1 to 8, and 60 in lesson 9. They
  agreed on every prompt, vehicle on the board, legal move in `why`, hint, warning, foiled block,
  sheet and plain `back`, and on the laps and turns in the assessment and in `show`.
- In that model I followed every drive that can still be won. Each lesson can be won on its fuel,
  and no drive leaves before the first lap that the instructor names.
- 408 random sessions of 150 lines, with `undo`, `back`, `give up` and `retry`, gave the same
  answers with and without `hint`, `sheet`, `show` and `why`. None panicked.
- Odd input: capitals, CR LF, a byte-order mark, bytes that aren't text, huge and negative numbers,
  a line of five million signals, commands given twice or after the end, bad arguments, a folder as
  input, and the game piped into itself.
- Lesson 9 is the slowest. An opening `stall` takes 2.6 s. Driving until the fuel runs out, and then
  `sheet`, `back` and `show`, takes 8 s and 145 MB in all.

**For the owner to decide.** NOTES.md allows each of these, so I don't count them as bugs.
1. The "last chance" can be two laps later than one that you could have left on. In lesson 9, type
   `s a a a`, `a` and `give up`. He says "Your last chance was to leave on lap 5", on turn 5. But
   from that turn, `e w a a e w a a a a a a e w a a a a a a a a a a f f a a a a a e`, typed one to a
   line, leaves on lap 3. It takes three turns more, and he only counts the quickest ways. `show`
   names its lap in the same way. The model finds no such case in lessons 1 to 8.
2. The ticket complains that what `show` drove can't be typed on one line. From the start of
   lessons 5, 6, 7 and 9 it still can't, since each of those ways out has a refusal in it. In lesson
   6, `f a s a l l e f f l a l e` stops at turn 7 and sets the rest aside.
3. The open question in NOTES.md is as it says. In lesson 9, after `s a e w a a a` and `a`, he hints
   `ahead` with the warning, though `fast` goes through and is as quick, because `fast` costs a lap.
   The model finds no other such turn.
