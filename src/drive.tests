import ./fixtures { after_signals, circle, other, outer, player }
import ./highway_code { Breach }

fn behind_a_car(fuel: Size) -> Drive {
  Drive.new(circle([player(outer(1), stalls: 0), other(:car, outer(2))]), fuel)
}

test "the traffic blocks an exit that you've signalled, and you go on round" {
  var attempt = behind_a_car(9)
  _ = attempt.signal(:ahead)
  played = attempt.signal(:exit)
  expect played.moves().map(((_, move)) => move.manoeuvre) == [:wait, :ahead]
  expect attempt.now().fuel == 7 and not attempt.is_over()
}

test "a signal that can't be given costs no fuel" {
  var attempt = behind_a_car(9)
  expect attempt.signal(:stall) fails Breach.battery_flat
  expect attempt.now() == attempt.start
}

test "a lap is eight spaces, at any speed" {
  fresh = Drive.new(circle([player(outer(1))]), 9, first_lap: 12)
  var attempt = after_signals(fresh, [:fast, :lane, :stall, :fast, :fast])
  expect attempt.now().lap() == 12
  _ = attempt.signal(:ahead)
  expect attempt.now().lap() == 13
}

test "the last drop of fuel is enough to leave on" (takes_exit: Bool) {
  var attempt = Drive.new(circle([player(outer(2))]), 1)
  _ = attempt.signal(if takes_exit { :exit } else { :ahead })
  expect attempt.is_over() and attempt.is_won() == takes_exit
}

test "undo gives back the turn, and the same signal gets the same reply" {
  var attempt = behind_a_car(9)
  expect not attempt.undo()
  first = attempt.signal(:lane)
  expect attempt.undo() and attempt.now() == attempt.start
  expect attempt.signal(:lane) == first
}
