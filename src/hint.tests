// What the instructor hints, as it's printed. way_out.tests has how he chooses.
import random
import server/scenarios
import ./dialogue { answer, hinted_signal, text_after }
import ./fixtures { pick }
import ./lessons { Lesson, lessons }
import ./main { expect_transcript }
import ./position { Manoeuvre }
import ./session { Session, session_with }

test "a hint gives the next signal, or says that there's no way out" {
  expect answer(1, ["a a", "hint"])[0] == `"I would signal fast. We could be out in 5 turns."`
  expect answer(1, ["a ".repeat(23), "hint"])[0].contains("no way out")
}

test "a hint counts on all of the fuel, and no more" {
  fuel = each(6, 7)
  var game = session_with(0, Lesson { ..lessons[0], fuel }.begin())
  expect game.respond("hint").lines[0].contains(if fuel == 7 { "in 7 turns" } else { "no way out" })
}

test "a hint warns of a refusal, and nothing else does" {
  expect answer(6, ["f f", "hint"])[0]
    == `"I would signal fast. Expect it to be refused. We could be out in 12 turns."`
  expect answer(6, ["f f", "f"]).has("Your 'fast' is refused: the hearse is in the way (rule 4).")

  // Here the lane change is marked, and the signal to give instead was one that's refused.
  expect answer(6, ["a a f", "hint"])[0].contains("fast. Expect it to be refused.")
  said = answer(6, ["a a f", "l", each("sheet", "give up")]).join(" ")
  expect said.contains("The signal was") and not said.contains("Expect")
  expect not answer(6, ["f f", "show"]).join(" ").contains("Expect")
}

test "following the hints wins each lesson without a fault, on pages that fit the terminal" {
  set_time_limit(120s)
  var game = Session.new(each(0..lessons.size)), lines = game.greet().lines
  while not game.is_over() {
    signal = hinted_signal(game.respond("hint").lines) else panic("there's a way out")
    lines.append(game.respond(signal).lines)
    lines.append(game.respond("why").lines)
  }

  expect game.attempt.is_won() and lines.all(line => line.size < 80)
  expect lines.any(line => line.ends_with(`. You did."`))
}

// What the player is told after giving a signal. `correction` is the sheet's, if it marks the turn.
data Trial { signal: Text, is_refused: Bool, correction: Text? }

// Gives the signal, reads the sheet and the assessment, and takes the turn back. Returns none if
// the signal can't be given here.
fn Session.try_out(edit self, signal: Str) -> Trial? {
  turn = @attempt.turns.size + 1
  told = @respond(signal).lines.join(" ")
  if @attempt.turns.size < turn { return none }

  correction = text_after("The signal was ", @respond("sheet").lines[turn - 1])
  assessment = if @is_over() { told } else { @respond("give up").lines.join(" ") }
  if text_after("On turn {turn} you signalled {signal}. The signal was ", assessment)
      is some(name) {
    expect name == correction
  } else {
    // It only passes over a marked turn if an earlier one has the blame.
    expect correction is none or assessment.contains("On turn ")
  }

  _ = @respond("back {turn}")
  Trial { signal, is_refused: told.contains("Your '{signal}' is refused"), correction }
}

// Tries every signal from here, and expects the hint that's due, judging only by what's printed.
fn Session.checked_hint(edit self) -> Trial {
  hint = @respond("hint").lines
  trials = ["exit", "fast", "ahead", "lane", "wait", "stall"].filter_map(name => @try_out(name))
  unmarked = trials.filter(trial => trial.correction is none)
  due = unmarked.first_where(trial => not trial.is_refused) else unmarked[0]

  expect hinted_signal(hint) == due.signal
  expect hint[0].contains("Expect it to be refused.") == due.is_refused
  expect text_after("You signal ", @respond("show 1").lines.join(" ")) == due.signal
  expect trials.all(trial => trial.correction is none or trial.correction == due.signal)
  due
}

test "the hint, its warning, show, the sheet and the assessment agree, turn after turn" {
  set_time_limit(300s)
  index = each(0..lessons.size)
  var game = Session.new(index), rng = random.new(1)

  // The first drive takes every hint, and the rest stray. That's slow in the last lesson.
  for drive in 0..if index + 1 < lessons.size { 4 } else { 1 } {
    while not game.is_over() and not game.respond("hint").lines[0].contains("no way out") {
      hinted = game.checked_hint().signal
      strays = drive > 0 and rng.below(3) == 0
      _ = game.respond(if strays { pick(edit rng, Manoeuvre.all).name } else { hinted })
    }

    _ = game.respond("retry")
  }
}

test "a hint that's refused is named everywhere, if the rest are refused, slower or a lap later" {
  set_time_limit(120s)
  (lesson, signals) = each((6, "f f"), (4, "f s l"), (9, "s a e w a a a a"))
  var game = Session.new(lesson - 1)
  for signal in signals.words() { _ = game.respond(signal) }
  expect game.checked_hint().is_refused
}

test "the first hint of the game is one that goes through" with scenarios {
  expect_transcript("first-hint", "1", ["hint", "a", "hint", "show 1"])
}

test "show follows hints that go through" with scenarios {
  expect_transcript("four-refusals-spared", "2", ["f", "hint", "show", "hint"])
}

test "the sheet and the assessment correct you to the signal that's hinted" with scenarios {
  expect_transcript("corrected-to-ahead", "2", ["f", "s", "sheet", "give up", "back", "hint"])
}

test "the hint, show and the assessment agree after a slow start" with scenarios {
  expect_transcript("fast-for-exit", "3", ["a l", "hint", "show 1", "give up"])
}

test "a hint is the same again after an undo" with scenarios {
  expect_transcript("hint-after-undo", "5", ["f", "hint", "f", "hint", "undo", "hint"])
}

test "a hint that's taken beside the second learner isn't marked" with scenarios {
  expect_transcript("hint-beside-a-learner", "8", ["f f f f l", "hint", "a", "sheet"])
}

test "the hint is to wait, if going ahead would be refused" with scenarios {
  expect_transcript("wait-or-be-refused", "7", ["a e w a f a e", "hint", "a", "hint", "show 2"])
}

test "a warned hint is refused, and isn't marked" with scenarios {
  expect_transcript("warned-of-the-hearse", "6", ["f f", "hint", "f", "sheet"])
}

test "a warned hint is kept if the signal that goes through is slower" with scenarios {
  expect_transcript("warned-hint-saves-turns", "6", ["a a f", "hint", "l", "sheet", "back", "hint"])
}

test "a warned hint is kept if the signal that goes through loses the lesson" with scenarios {
  expect_transcript("warned-hint-saves-the-lesson", "6", [
    "a a l s f", "hint", "a", "hint", "sheet", "give up",
  ])
}

test "a warned hint is kept if the signal that goes through costs a lap" with scenarios {
  set_time_limit(120s)
  expect_transcript("warned-hint-saves-a-lap", "9", ["s a e w a a a", "a", "hint", "f", "sheet"])
}
