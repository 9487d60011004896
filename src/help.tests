import server/scenarios
import ./dialogue { answer }
import ./main { expect_transcript }

test "the help, the rules and the list of lessons fit the terminal" {
  expect answer(1, [each("rules", "help", "lessons")]).all(line => line.size < 80)
}

test "the help lists the commands for going over a drive" {
  name = each("sheet", "back", "show")
  expect answer(1, ["help"]).any(line => line.starts_with("  {name} "))
}

test "the help, the rules and the lessons are listed, and the lesson can be changed"
    with scenarios {
  expect_transcript("help-rules-and-lessons", "", [
    "help", "rules", "lessons", "lesson 0", "lesson 10", "lesson 9", "next", "quit", "look",
  ])
}
