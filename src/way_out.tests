import ./drive { Drive }
import ./fixtures { driven }

fn Drive.way(edit self) -> Way {
  best_way(edit @search, @now()) else panic("there's a way out")
}

// Returns how the best way that begins with this signal ends, and whether the signal was refused.
fn outcome(take attempt: Drive, signal: Manoeuvre) -> (Finish?, Bool) {
  played = attempt.signal(signal)
  rest = best_finish(edit attempt.search, played.after)
  (rest.map(finish => Finish { ..finish, turns: 1 + finish.turns }), played.is_refused())
}

test "of two signals that are as good, the one that goes through is chosen" {
  var attempt = driven(1, [])
  way = attempt.way()
  expect way.signal == :ahead
  expect outcome(attempt, :ahead) == (way.finish, false)
  expect outcome(attempt, :fast) == (way.finish, true)
}

test "a signal that goes through isn't worth a turn" {
  var attempt = driven(4, [:fast, :stall, :lane])
  way = attempt.way()
  expect way.signal == :fast and outcome(attempt, :fast) == (way.finish, true)
  expect outcome(attempt, :lane) is (some(slower), false) and slower.turns > way.finish.turns
}

test "a signal that goes through isn't worth a lap" {
  set_time_limit(120s)
  var attempt = driven(9, [:stall, :ahead, :exit, :wait, :ahead, :ahead, :ahead, :ahead])
  expect attempt.way().signal == :ahead
  expect outcome(attempt, :ahead) == (Finish { turns: 26, lap: 4 }, true)
  expect outcome(attempt, :fast) == (Finish { turns: 26, lap: 5 }, false)
}
