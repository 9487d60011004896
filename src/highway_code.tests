import ./fixtures { circle, inner, other, outer, player }
import ./road { Place }
import ./scene { Driver }

type Situation { scene: Scene, position: Position }

// The player has signalled, and the traffic hasn't moved yet.
fn situation(drivers: [Driver], signal: Manoeuvre = :ahead) -> Situation {
  scene = circle(drivers)
  position = Position.at_start_of(scene).with_signal(scene, you, signal) else panic("a bad signal")
  Situation { scene, position }
}

fn Situation.refusal(self, who: Size, manoeuvre: Manoeuvre) -> Breach? {
  refusal(@scene, @position, who, manoeuvre)
}

fn Situation.allowed(self, who: Size) -> List<Manoeuvre> {
  Manoeuvre.all.filter(manoeuvre => @refusal(who, manoeuvre) is none)
}

fn Situation.make(edit self, who: Size, manoeuvre: Manoeuvre) {
  @position = @position.after(@scene, who, manoeuvre) else panic("an illegal move")
}

fn signal_from(start: Place, signal: Manoeuvre, stalls: u8 = 1) -> Breach? {
  scene = circle([player(start, stalls)])
  signal_breach(scene, you, Position.at_start_of(scene).vehicles[you], signal)
}

const west_entrance: Place = :entrance(0, :west)

test "a signal can't be given if the road or the battery rules it out" {
  expect signal_from(outer(1), :exit) == :no_exit_here
  expect signal_from(inner(2), :exit) == :no_exit_here
  expect signal_from(outer(0), :exit) == :wrong_exit
  expect signal_from(outer(2), :exit) is none
  expect signal_from(outer(2), :ahead) is none
  expect signal_from(outer(1), :wait) == :must_keep_moving
  expect signal_from(west_entrance, :wait) is none
  expect signal_from(west_entrance, each(:fast, :lane, :stall)) == :not_on_roundabout
  expect signal_from(outer(2), :stall) == :would_block_exit
  expect signal_from(outer(1), :stall, stalls: 0) == :battery_flat
  expect signal_from(each(outer(1), inner(2)), :stall) is none
}

test "only cars and learners go fast or change lanes" {
  expect situation([player(inner(3)), other(:car, outer(6))]).allowed(1) == [:ahead, :fast, :lane]
  heavy = situation([player(inner(3)), other(each(:bus, :tractor, :hearse), outer(6))])
  expect heavy.allowed(1) == [:ahead]
  expect heavy.refusal(1, :fast) == :too_heavy
  expect heavy.refusal(1, :stall) == :not_a_learner
}

test "a tractor has to rest after a move, and a hearse may" (is_tractor: Bool) {
  var state =
    situation([player(inner(3)), other(if is_tractor { :tractor } else { :hearse }, outer(6))])
  state.make(1, :ahead)
  expect state.allowed(1) == if is_tractor { [:wait] } else { [:ahead, :wait] }
  state.make(1, :wait)
  expect state.allowed(1) == [:ahead]
}

test "nobody drives into or through another vehicle" {
  state = situation([player(outer(7)), other(:car, outer(6)), other(:car, outer(5))])
  expect state.refusal(1, each(:ahead, :fast)) == :occupied(you)
  expect state.refusal(2, :fast) == :occupied(1)
  expect state.allowed(1) == [:lane]
}

test "an entrance gives way to the outer lane" {
  expect situation([player(inner(3)), other(:car, west_entrance)]).allowed(1) == [:ahead, :wait]
  state = situation([player(inner(3)), other(:car, west_entrance), other(:tractor, outer(6))])
  expect state.refusal(1, :ahead) == :must_give_way(2)
  expect state.allowed(1) == [:wait]
}

test "nobody pulls into a space that a learner has signalled for" {
  drivers = [player(outer(5)), other(:car, west_entrance), other(:car, inner(5))]
  expect situation(drivers, :ahead).refusal(1, :ahead) is none
  expect situation(drivers, :fast).refusal(1, :ahead) == :must_leave_room(you)
  expect situation(drivers, each(:ahead, :fast)).refusal(2, :lane) == :must_leave_room(you)
  expect situation(drivers, :stall).refusal(2, :lane) is none
}

test "a vehicle keeps its own lane, whatever a learner signals" {
  var state = situation([player(inner(5)), other(:car, outer(5))], :lane)
  expect state.allowed(you) == [:lane]
  expect state.refusal(you, :ahead) == :signalled_otherwise
  state.make(1, :ahead)
  expect state.refusal(you, :lane) == :occupied(1)
  expect state.allowed(you) == [:ahead]
}

test "a bus stays behind a learner, and holds up an entrance" {
  state = situation([player(inner(1)), other(:bus, outer(0)), other(:car, west_entrance)], :stall)
  expect state.refusal(1, :ahead) == :must_leave_room(you)
  expect state.allowed(1) == [:wait]
  expect state.refusal(2, :ahead) == :occupied(1)
}

test "nobody passes a hearse" {
  state = situation([player(inner(5)), other(:hearse, outer(6)), other(:car, inner(4))])
  expect state.refusal(you, :ahead) == :would_pass_hearse(1)
  expect state.allowed(you) == [:wait]
}

test "traffic takes its exit, may pause there once, and comes back" {
  var state = situation([player(inner(5)), other(:car, outer(1))])
  expect state.refusal(1, each(:fast, :lane)) == :exit_is_due
  journey: List<List<Manoeuvre>> = [[:ahead], [:exit], [:ahead, :wait], [:ahead], [:ahead]]
  for allowed in journey {
    expect state.allowed(1) == allowed
    state.make(1, allowed[allowed.size - 1])
  }

  expect state.position.vehicles[1].at == state.scene.road.id_of(west_entrance)
}

test "traffic whose exit is blocked goes round again" {
  state = situation([player(inner(5)), other(:car, outer(2)), other(:car, :exit(0, :east))])
  expect state.refusal(1, :exit) == :occupied(2)
  expect state.allowed(1) == [:ahead]
}

// Rules 3 and 8 only bind a driver while the move that they ask for is legal.
test "once a move is blocked, it's rule 9 that forbids a different one" {
  blocked = situation([player(inner(5)), other(:car, outer(2)), other(:car, :exit(0, :east))])
  expect blocked.refusal(1, each(:fast, :lane)) == :must_go_ahead
  signalled = situation([player(outer(2)), other(:car, :exit(0, :east))], :exit)
  expect signalled.refusal(you, :fast) == :must_go_ahead
}

test "the back of a bus leaves an exit one turn after its front" {
  var state = situation([player(inner(5)), other(:bus, outer(2))])
  exit = state.scene.road.id_of(:exit(0, :east))
  for (manoeuvre, is_there) in [
    (Manoeuvre.exit, true),
    (Manoeuvre.ahead, true),
    (Manoeuvre.ahead, false),
  ] {
    state.make(1, manoeuvre)
    expect state.position.vehicles[1].fills(exit) == is_there
  }
}

test "the second learner has to signal for its exit" {
  state = situation([player(inner(5)), other(:learner, outer(2))])
  expect signal_breach(state.scene, 1, state.position.vehicles[1], :ahead) == :exit_is_due
  expect signal_breach(state.scene, 1, state.position.vehicles[1], :exit) is none
}
