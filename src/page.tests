test "a paragraph wraps under its label" {
  var output = Page {}
  output.say("round ".repeat(14), label: " 1. ")
  expect output.lines == [" 1. {"round ".repeat(11)}round", "    round round"]
}
