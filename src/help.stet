// What the game says about how to play it.
import ./board

// The greeting and the help both give this, so that a new player can start without asking.
const aim: List<Text> = [
  "You are @. Leave by the *STARRED* exit before the fuel runs out. Each turn you",
  "signal, the traffic moves, and then you do as you signalled, if you still can.",
]

const commands: List<Text> = [
  "Signals (a first letter will do, and so will several in a line, as in 'f f e'):",
  "  ahead     one space clockwise, or onto the roundabout",
  "  fast      two spaces",
  "  lane      one space forward, into the other lane",
  "  exit      off the roundabout, from a # space",
  "  wait      stay where you are, at an entrance or on a crossing",
  "  stall     stay where you are, on a roundabout",
  "",
  "Other commands:",
  "  rules     the ten rules that everyone obeys",
  "  why       what each driver could and couldn't have done last turn",
  "  hint      ask the instructor",
  "  sheet     your turns so far, and what each one cost",
  "  show      watch the way out, or 'show 2' for its first two turns",
  "  look      the board again",
  "  undo      take back a turn",
  "  back      return to the latest marked turn, or 'back 3' to turn 3",
  "  give up   end the lesson, and hear how it went",
  "  retry     this lesson from the start",
  "  next      the next lesson",
  "  lessons   list the lessons, and 'lesson 3' to go to one",
  "  quit      leave the game, which is easier",
]

pub fn greeting() -> List<Text> {
  ["TAKE THE NEXT EXIT", ""] + aim + ["Type 'help' for the signals, and 'rules' for the rules."]
}

pub fn write() -> List<Text> { aim + [""] + commands + ["", board.key] }
