// Returns the answer to the last line.
fn answer(lesson: Int, lines: [Str]) -> List<Text> {
  var game = Session.new(lesson - 1), output = Page {}
  for line in lines { output = game.respond(line) }
  output.lines
}

test "a signal that's refused is explained, and takes no turn" {
  expect answer(1, ["lane ahead"]) == [
    "",
    "You can't signal lane: this roundabout has only one lane (rule 1).",
    "The rest of your signals are set aside.",
    "",
    "Lap 12, fuel 24. Your signal? (ahead, fast)",
  ]
}

test "a line of signals stops at the first that's blocked" {
  lines = answer(1, ["a a e a a"])
  expect lines.has("Your 'exit' is refused: the Micra is in the way (rule 4).")
  expect lines.last() == "Lap 12, fuel 21. Your signal? (ahead, fast)"
}

test "the fuel runs out, and the lesson stays over until it's tried again" {
  circling = "a ".repeat(24)
  expect answer(1, [circling])
    .has("The fuel runs out on lap 15. The traffic goes carefully round you.")
  expect answer(1, [circling, "a"])[0] == "This lesson is over."
  expect answer(1, [circling, "retry"]).last() == "Lap 12, fuel 24. Your signal? (ahead, fast)"
}

test "the legend shows the other learner's signal" {
  expect answer(8, ["look"])
    .has("  L  learner        Barracks to Canal, signalling ahead, 1 stall left")
}

test "there's no lesson before the first or after the last" {
  expect answer(1, [each("lesson 0", "lesson 99")])[0].starts_with("The lessons are numbered")
  expect answer(lessons.size, ["next"])[0].contains("no more lessons")
}

test "the rules and the help fit the terminal" {
  expect answer(1, [each("rules", "help", "lessons")]).all(line => line.size < 80)
}
