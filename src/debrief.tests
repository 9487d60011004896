import ./fixtures { circle, other, outer, player }

// The quickest way out is stall, ahead, exit.
fn assessment(fuel: Size, signals: [Manoeuvre]) -> List<Text> {
  var attempt = Drive.new(circle([player(outer(1)), other(:car, outer(2))]), fuel, first_lap: 12)
  for signal in signals { _ = attempt.signal(signal) }
  assess(edit attempt)
}

test "a perfect drive" {
  expect assessment(9, [:stall, :ahead, :exit]) == ["You could have left on lap 12. You did."]
}

test "giving up before any mistake" {
  expect assessment(9, [:stall])
    == ["You could have left on lap 12. You had so far done nothing wrong."]
}

test "leaving a lap late" {
  expect assessment(9, [:ahead, :fast, :fast, :fast, :fast, :exit])
    == ["You could have left on lap 12.", "On turn 1 you signalled ahead. The signal was stall."]
}

test "leaving on the right lap, but late" {
  var attempt = Drive.new(circle([player(outer(0))]), 9)
  for signal in [Manoeuvre.ahead, :ahead, :exit] { _ = attempt.signal(signal) }
  expect assess(edit attempt) == [
    "You could have left on lap 1. You did, 1 turn late.",
    "On turn 1 you signalled ahead. The signal was fast.",
  ]
}

test "one mistake loses" {
  expect assessment(3, [:ahead, :exit, :ahead]) == [
    "You could have left on lap 12.",
    "On turn 1 you signalled ahead. The signal was stall.",
    "Nothing after that made any difference.",
  ]
}

test "a later chance is missed too" {
  expect assessment(6, [:ahead, :fast, :fast, :fast, :fast, :ahead]) == [
    "You could have left on lap 12.",
    "On turn 1 you signalled ahead. The signal was stall.",
    "Your last chance was to leave on lap 13. On turn 6 you signalled ahead. The signal was exit.",
  ]
}
