import ./dialogue { answer }

test "the help, the rules and the list of lessons fit the terminal" {
  expect answer(1, [each("rules", "help", "lessons")]).all(line => line.size < 80)
}

test "the help lists the commands for going over a drive" {
  name = each("sheet", "back", "show")
  expect answer(1, ["help"]).any(line => line.starts_with("  {name} "))
}
