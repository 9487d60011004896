import ./fixtures { circle, other, outer, player }
import ./lessons { lessons }

// The quickest way out is stall, ahead, exit.
fn assessment(fuel: Size, signals: [Manoeuvre]) -> List<Text> {
  var attempt = Drive.new(circle([player(outer(1)), other(:car, outer(2))]), fuel, first_lap: 12)
  for signal in signals { _ = attempt.signal(signal) }
  assess(edit attempt)
}

test "a perfect drive" {
  expect assessment(9, [:stall, :ahead, :exit]) == ["You could have left on lap 12. You did."]
}

test "giving up before any mistake" {
  expect assessment(9, [:stall])
    == ["You could have left on lap 12. You had so far done nothing wrong."]
}

test "leaving a lap late" {
  expect assessment(9, [:ahead, :fast, :fast, :fast, :fast, :exit])
    == ["You could have left on lap 12.", "On turn 1 you signalled ahead. The signal was stall."]
}

test "leaving on the right lap, but late" {
  var attempt = Drive.new(circle([player(outer(0))]), 9)
  for signal in [Manoeuvre.ahead, :ahead, :exit] { _ = attempt.signal(signal) }
  expect assess(edit attempt) == [
    "You could have left on lap 1. You did, 1 turn late.",
    "On turn 1 you signalled ahead. The signal was fast.",
  ]
}

test "one mistake loses" {
  expect assessment(3, [:ahead, :exit, :ahead]) == [
    "You could have left on lap 12.",
    "On turn 1 you signalled ahead. The signal was stall.",
    "Nothing after that made any difference.",
  ]
}

test "a later chance is missed too" {
  expect assessment(6, [:ahead, :fast, :fast, :fast, :fast, :ahead]) == [
    "You could have left on lap 12.",
    "On turn 1 you signalled ahead. The signal was stall.",
    "Your last chance was to leave on lap 13. On turn 6 you signalled ahead. The signal was exit.",
  ]
}

// Returns the word after the first occurrence of the phrase.
fn word_after(phrase: Str, text: Str) -> Text? {
  rest = try text.cut_text(phrase).1
  (try rest.words().first()).trim_suffix(".")
}

fn number_after(phrase: Str, text: Str) -> Int {
  (word_after(phrase, text) else "").to_int() else panic("a number follows")
}

// Goes back to the turn that the remark names, if it names one, and does as it says. Returns the
// lap on which you then leave.
fn lap_by_following(take attempt: Drive, remark: Str) -> Int {
  if word_after("The signal was ", remark) is some(name) {
    while attempt.turns.size >= number_after("On turn ", remark) { _ = attempt.undo() }
    _ = attempt.signal(Manoeuvre.from_name(name) else panic("it's a signal"))
  }

  while not attempt.is_over() {
    now = attempt.now()
    advice = attempt.search.advice(now.position, now.fuel) else panic("there's a way out")
    _ = attempt.signal(advice.signal)
  }

  expect attempt.is_won()
  attempt.now().lap()
}

// A signal that's none stands for taking the hint.
test "you really could have left on each lap that's named" (signals: List<Manoeuvre?>) {
  set_time_limit(120s)
  var attempt = lessons[each(0, 1, 2)].begin()
  for wanted in signals {
    if attempt.is_over() { break }
    now = attempt.now()
    signal = wanted else attempt.search.advice(now.position, now.fuel)?.signal else continue
    _ = attempt.signal(signal) catch _ { continue }
  }

  remarks = assess(edit attempt)
  if remarks[0].contains("You did") {
    expect attempt.is_won() and number_after("on lap ", remarks[0]) == attempt.now().lap()
    return
  }

  first_chance = remarks.first_items(2).join(" ")
  expect lap_by_following(attempt, first_chance) == number_after("on lap ", first_chance)
  if remarks.get(2) is some(last_chance) and last_chance.contains("last chance") {
    expect lap_by_following(attempt, last_chance) == number_after("on lap ", last_chance)
  }
}
