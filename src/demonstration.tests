import ./fixtures { best_signal, driven }
import ./lessons { lessons }
import ./position { Manoeuvre }

// Returns the number of the first turn that's shown, which has to begin as yours did or would.
fn start_of(take attempt: Drive, is_over: Bool) -> Int {
  first = demonstrate(edit attempt, is_over, 1).steps[0]
  _ = attempt.go_back_to(first.number)
  expect first.played.before == attempt.now() and first.number == attempt.turns.size + 1
  first.number
}

test "it starts from where you are, even after a slip" {
  expect start_of(driven(1, []), false) == 1
  expect start_of(driven(1, [:ahead, :ahead, :exit]), false) == 4
}

test "with no way out left, it starts from the first marked turn" {
  expect start_of(driven(2, List.filled(17, Manoeuvre.ahead)), false) == 5
}

test "after a lesson, it starts from the first marked turn, or else from turn 1" {
  expect start_of(driven(1, [:ahead, :ahead, :exit]), true) == 3
  expect start_of(driven(1, [:ahead, :ahead, :fast, :fast, :fast, :fast, :exit]), true) == 1
  expect start_of(driven(1, []), true) == 1
}

test "it's the drive that you'd have by following the hints" {
  set_time_limit(120s)
  var attempt = lessons[each(0..lessons.size)].begin()
  shown = demonstrate(edit attempt, false, none)
  for step in shown.steps {
    signal = best_signal(edit attempt) else panic("there's a way out")
    expect attempt.signal(signal) == step.played and attempt.turns.size == step.number
  }

  expect attempt.is_won() and attempt.now().lap() == shown.lap
}

test "a limit cuts the turns short, but not the lap" {
  var attempt = driven(1, [])
  whole = demonstrate(edit attempt, false, none)
  limit = each(1, 6, 7, 8)
  expect demonstrate(edit attempt, false, limit)
    == Demonstration { steps: whole.steps.first_items(limit), lap: 13 }
}
