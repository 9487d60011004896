// Examples of the sheet. slips.tests checks every row against a slow model.
import ./dialogue { answer }
import ./fixtures { driven }
import ./position { Manoeuvre }

fn sheet_after(lesson: Int, signals: [Manoeuvre]) -> List<Text> {
  var attempt = driven(lesson, signals)
  write(edit attempt)
}

test "with no turns, there isn't even a par" {
  expect sheet_after(1, []) == ["Nobody has moved yet."]
}

test "a refusal is only marked if it made things worse" {
  expect sheet_after(1, [:fast]) == [" 1. fast, refused.", "Par is 7 turns."]
  expect sheet_after(1, [:ahead, :ahead, :exit]) == [
    " 1. ahead.",
    " 2. ahead.",
    " 3. exit, refused. Cost 1 turn. The signal was fast.",
    "Par is 7 turns.",
  ]
}

test "each slip is marked, until the lesson is lost" {
  lines = sheet_after(2, List.filled(20, Manoeuvre.ahead))
  expect lines.size == 21
    and lines.filter(line => not line.ends_with(". ahead.")) == [
      " 5. ahead. Cost 1 turn. The signal was fast.",
      " 7. ahead. Cost 6 turns. The signal was stall.",
      " 9. ahead. Cost 1 turn. The signal was fast.",
      "16. ahead. Lost the lesson. The signal was exit.",
      "Par is 8 turns.",
    ]
}

test "a lap is marked, even if it takes no longer" {
  expect sheet_after(5, List.filled(6, Manoeuvre.ahead) + [:fast])[6]
    == " 7. fast. Cost 1 lap. The signal was exit."
}

test "the sheet leaves out what was taken back, and can be read after the lesson" {
  expect answer(1, ["a a e", "undo", "give up", "sheet"]).first_items(3)
    == [" 1. ahead.", " 2. ahead.", "Par is 7 turns."]
}
