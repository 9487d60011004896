import server/scenarios
import ./dialogue { answer }
import ./fixtures { best_signal, driven }
import ./lessons { lessons }
import ./main { expect_transcript }
import ./position { Manoeuvre }

// Returns the number of the first turn that's shown, which has to begin as yours did or would.
fn start_of(take attempt: Drive, is_over: Bool) -> Int {
  first = demonstrate(edit attempt, is_over, 1).steps[0]
  _ = attempt.go_back_to(first.number)
  expect first.played.before == attempt.now() and first.number == attempt.turns.size + 1
  first.number
}

test "show starts from where you are, even after a slip" {
  expect start_of(driven(1, []), false) == 1
  expect start_of(driven(1, [:ahead, :ahead, :exit]), false) == 4
}

test "with no way out left, show starts from the first marked turn" {
  expect start_of(driven(2, List.filled(17, Manoeuvre.ahead)), false) == 5
}

test "after a lesson, show starts from the first marked turn, or else from turn 1" {
  expect start_of(driven(1, [:ahead, :ahead, :exit]), true) == 3
  expect start_of(driven(1, [:ahead, :ahead, :fast, :fast, :fast, :fast, :exit]), true) == 1
  expect start_of(driven(1, []), true) == 1
}

test "show is the drive that you'd have by following the hints" {
  set_time_limit(120s)
  var attempt = lessons[each(0..lessons.size)].begin()
  shown = demonstrate(edit attempt, false, none)
  for step in shown.steps {
    signal = best_signal(edit attempt) else panic("there's a way out")
    expect attempt.signal(signal) == step.played and attempt.turns.size == step.number
  }

  expect attempt.is_won() and attempt.now().lap() == shown.lap
}

test "a limit on show cuts the turns short, but not the lap" {
  var attempt = driven(1, [])
  whole = demonstrate(edit attempt, false, none)
  limit = each(1, 6, 7, 8)
  expect demonstrate(edit attempt, false, limit)
    == Demonstration { steps: whole.steps.first_items(limit), lap: 13 }
}

test "show heads each turn, makes no small talk, and ends with your own board" {
  lines = answer(1, ["a a", "show"])
  expect lines.filter(line => line.starts_with("Turn ") and line.ends_with("."))
    == ["Turn 3.", "Turn 4.", "Turn 5.", "Turn 6.", "Turn 7."]
  expect lines.filter(line => line.starts_with("\""))
    == [`"That way leaves on lap 13. The car is where you left it."`]

  own = answer(1, ["a a", "look"])
  expect lines.last_items(own.size) == own
  expect answer(1, ["a a", "show 99999999999999999999"]) == lines
}

test "show lists each foiled block after the turn's moves, with the reason that why gives" {
  expect answer(3, ["f", "show 1"])[5..13] == [
    "You go two spaces, in second gear.",
    "The Jaguar's 'ahead' would have held you up, but it must head for its exit",
    "(rule 8).",
    "The Jaguar's 'fast' would have held you up, but it must head for its exit (rule",
    "8).",
    "The Jaguar's 'lane' would have held you up, but it must leave you room (rule",
    "6).",
    "",
  ]
}

test "what show drove in the first two lessons can be typed on one line" {
  lesson = each(1, 2)
  signals = answer(lesson, ["show"]).filter_map(line => line.strip_prefix("You signal "))
  expect answer(lesson, [signals.join(" ").replace(".", "")])
    .any(line => line.ends_with(`. You did."`))
}

test "show points out the car that a stall foils" with scenarios {
  expect_transcript("stall-foils-a-car", "4", ["f f f a a", "show", "hint", "sheet"])
}

test "show points out the blocks that the second learner's own signal foils" with scenarios {
  expect_transcript("second-learner", "8", ["f f f f a", "show 2", "why"])
}

test "show points out each of one driver's foiled blocks" with scenarios {
  expect_transcript("foiled-three-ways", "3", [
    "f", "show 1", "f", "give up", "sheet", "undo", "show 1",
  ])
}
