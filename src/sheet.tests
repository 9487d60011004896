// Examples of the sheet. slips.tests checks every row against a slow model.
import server/scenarios
import ./dialogue { answer }
import ./fixtures { driven }
import ./main { expect_transcript }
import ./position { Manoeuvre }

fn sheet_after(lesson: Int, signals: [Manoeuvre]) -> List<Text> {
  var attempt = driven(lesson, signals)
  write(edit attempt)
}

test "a sheet with no turns doesn't even give par" {
  expect sheet_after(1, []) == ["Nobody has moved yet."]
}

test "a refusal is only marked if it made things worse" {
  expect sheet_after(1, [:fast]) == [" 1. fast, refused.", "Par is 7 turns."]
  expect sheet_after(1, [:ahead, :ahead, :exit]) == [
    " 1. ahead.",
    " 2. ahead.",
    " 3. exit, refused. Cost 1 turn. The signal was fast.",
    "Par is 7 turns.",
  ]
}

test "each slip is marked, until the lesson is lost" {
  lines = sheet_after(2, List.filled(20, Manoeuvre.ahead))
  expect lines.size == 21
    and lines.filter(line => not line.ends_with(". ahead.")) == [
      " 5. ahead. Cost 1 turn. The signal was fast.",
      " 7. ahead. Cost 6 turns. The signal was stall.",
      " 9. ahead. Cost 1 turn. The signal was fast.",
      "16. ahead. Lost the lesson. The signal was exit.",
      "Par is 8 turns.",
    ]
}

test "a lap is marked, even if it takes no longer" {
  expect sheet_after(5, List.filled(6, Manoeuvre.ahead) + [:fast])[6]
    == " 7. fast. Cost 1 lap. The signal was exit."
}

test "the sheet leaves out what was taken back, and can be read after the lesson" {
  expect answer(1, ["a a e", "undo", "give up", "sheet"]).first_items(3)
    == [" 1. ahead.", " 2. ahead.", "Par is 7 turns."]
}

test "a refused exit is marked, and back takes it off the sheet" with scenarios {
  expect_transcript("refused-exit", "1", ["a a e", "sheet", "show 1", "back", "sheet", "hint"])
}

test "a first turn that loses the lesson is marked, and back returns to it" with scenarios {
  expect_transcript("lost-at-once", "7", ["f", "a", "sheet", "show 2", "give up", "back", "hint"])
}

test "a turn that costs only a lap is marked, and back returns to it" with scenarios {
  expect_transcript("extra-lap", "5", [
    "a a a a a a f", "f", "f", "f", "e", "a", "a", "f", "e", "sheet", "back 7", "hint",
  ])
}

test "a drive that ran dry can be gone over, one mark at a time" with scenarios {
  expect_transcript("out-of-fuel", "2", [
    "a", "a", "a", "a", "a", "a", "a", "a", "a", "a", "a", "a", "a", "a", "a", "a", "a", "a", "a",
    "a", "sheet", "show 1", "back", "back", "undo", "sheet",
  ])
}
