# Reviews

## 2027-01-06, at 0d5038b: no bug found

**What I tried**
- I wrote a separate model of the ten printed rules and of perfect play, and compared the built
  program with it on 1,660 random drives: 200 in each of lessons 1 to 8, and 60 in lesson 9. They
  agreed on every prompt, vehicle on the board, legal move in `why`, hint, warning, foiled block,
  sheet and plain `back`, and on the laps and turns in the assessment and in `show`.
- In that model I followed every drive that can still be won. Each lesson can be won on its fuel,
  and no drive leaves before the first lap that the instructor names.
- 408 random sessions of 150 lines, with `undo`, `back`, `give up` and `retry`, gave the same
  answers with and without `hint`, `sheet`, `show` and `why`. None panicked.
- Odd input: capitals, CR LF, a byte-order mark, bytes that aren't text, huge and negative numbers,
  a line of five million signals, commands given twice or after the end, bad arguments, a folder as
  input, and the game piped into itself.
- Lesson 9 is the slowest. An opening `stall` takes 2.6 s. Driving until the fuel runs out, and then
  `sheet`, `back` and `show`, takes 8 s and 145 MB in all.

**For the owner to decide.** NOTES.md allows each of these, so I don't count them as bugs.
1. The "last chance" can be two laps later than one that you could have left on. In lesson 9, type
   `s a a a`, `a` and `give up`. He says "Your last chance was to leave on lap 5", on turn 5. But
   from that turn, `e w a a e w a a a a a a e w a a a a a a a a a a f f a a a a a e`, typed one to a
   line, leaves on lap 3. It takes three turns more, and he only counts the quickest ways. `show`
   names its lap in the same way. The model finds no such case in lessons 1 to 8.
2. The ticket complains that what `show` drove can't be typed on one line. From the start of
   lessons 5, 6, 7 and 9 it still can't, since each of those ways out has a refusal in it. In lesson
   6, `f a s a l l e f f l a l e` stops at turn 7 and sets the rest aside.
3. The open question in NOTES.md is as it says. In lesson 9, after `s a e w a a a` and `a`, he hints
   `ahead` with the warning, though `fast` goes through and is as quick, because `fast` costs a lap.
   The model finds no other such turn.

## 2027-01-06, at b820b27: no bug found

The review above checked what the game works out, so I looked at what it says, and at how it runs.

**What I tried**
- A separate checker followed the printed words of 4,150 drives: 500 in each of lessons 1 to 8, and
  150 in lesson 9. In those 77,000 turns, every sentence of the narration, every reason in a refusal
  or in `why`, and every "away", "must rest", "may wait" and count of stalls was true. The narrated
  moves always led to the printed board, and no line was wider than 79 characters.
- I played 492 drives beside the build from before the hint ticket (8e4bd21). Only the hinted signal
  and its warning differed, and the two builds were as quick.
- The given cases match to the letter, but for the one example that turns.jsonl replaces.
- In a real terminal: Ctrl-D on an empty line and partway through one, Ctrl-C, backspace, an arrow
  key, and the signals for resizing, stopping and resuming. Through pipes, each prompt arrives
  before the next line is read. On a full output device it says so, and exits with code 101.
- 300 drives of lesson 9 in one session, with `retry` and `show`. Memory grew from 125 MB to 321 MB,
  no command in them took over 1.6 s, and a drive got the same answers after them as before.

**For the owner to decide.** The spec leaves these open, so I don't count them as bugs.
1. The small talk can tell you that you've missed an exit when you haven't. In lesson 9, follow the
   hints: `a e a a a f`, and then `f a e a f`. He says "That was our exit, a while back. It will
   come round again." But the sheet is clean, and Home is on a roundabout that you haven't reached.
   He said it too early in all 150 drives of that lesson. A player who believes him may undo a good
   drive.
2. "Takes its exit" is also said of a road between two roundabouts. In lesson 5, `a a a a a` prints
   "The Range Rover takes its exit", though its own exit is Silo, like yours, and it's still on its
   way there.
3. The one remark about low fuel is skipped if that turn is a stall or a refused exit. In lesson 4,
   `s f l a l l f l f f a f l e a a a a`, typed one to a line, runs dry without it. The prompt does
   always show the fuel.
