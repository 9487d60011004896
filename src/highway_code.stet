// The highway code, which applies the ten rules to the player and the traffic alike. rule_book.stet
// has them in words.
//
// A signal meets the rules twice. If `signal_breach` rules it out, it "can't be given", and costs
// nothing. Otherwise the traffic moves, and then `refusal` judges the move, as it does every move.
// A signal is only called "refused" if it's stopped there, which costs the turn.
import ./offences {
  breaks, can_be_supposed, destination, is_at_fault, is_blocked, is_obstacle, is_open,
  signal_breaks, strays,
}
import ./position { Manoeuvre, Position, Vehicle }
import ./road { SpaceId }
import ./scene { Scene, you }

// How a move or a signal would break a rule. A case's number is the other vehicle concerned.
pub type Breach =
  | no_other_lane
  | no_exit_here
  | not_on_roundabout
  | too_heavy
  | must_rest
  | signalled_otherwise
  | occupied(Size)
  | must_give_way(Size)
  | must_leave_room(Size)
  | would_pass_hearse(Size)
  | wrong_exit
  | exit_is_due
  | must_keep_moving
  | must_go_ahead
  | not_a_learner
  | battery_flat
  | would_block_exit

// The spaces that a move drives into. It has none if it stands still or leaves the board.
pub data Course { via: SpaceId? = none, to: SpaceId? = none }

pub fn Course.uses(self, space: SpaceId) -> Bool { @via == space or @to == space }

pub fn course(scene: Scene, who: Size, from: SpaceId?, manoeuvre: Manoeuvre) -> Course {
  claim result.to == destination(scene, who, from, manoeuvre)

  at = from else {
    return if manoeuvre == :ahead { Course { to: scene.routes[who].entrance } } else { Course {} }
  }

  space = scene.road.spaces[at]
  match manoeuvre {
    :ahead => Course { to: space.ahead }
    :fast => Course { via: space.ahead, to: scene.road.two_ahead(at) }
    :lane => Course { to: scene.road.across(at) }
    :exit => Course { to: space.exit }
    :wait | :stall => Course {}
  }
}

// Returns why the vehicle may not make this manoeuvre now, or none if it may.
pub fn refusal(scene: Scene, position: Position, who: Size, manoeuvre: Manoeuvre) -> Breach? {
  // A reason that's given is true of the move, and of any vehicle that it names. So a move that
  // breaks no rule is never refused.
  claim if result is some(reason) { breaks(scene, position, who, manoeuvre, reason) }

  // A move that's allowed breaks none of the ten rules.
  claim if result is none {
    every reason: Breach { not breaks(scene, position, who, manoeuvre, reason) }
  }

  // No move that's allowed drives into or through a vehicle.
  claim if result is none {
    way = course(scene, who, position.vehicles[who].at, manoeuvre)
    every other in position.vehicles {
      not (way.to is some(to) and other.fills(to))
        and not (way.to is not none and way.via is some(via) and other.fills(via))
    }
  }

  // Nobody joins a roundabout in front of a vehicle that's about to pass the entrance.
  claim if result is none and manoeuvre == :ahead and position.vehicles[who].at is some(at) {
    space = scene.road.spaces[at]
    if space.ahead is not none and space.gives_way_to is some(priority) {
      every other in position.vehicles { not other.fills(priority) }
    }
  }

  // A learner does what it signalled. If something prevents that, it goes ahead, or failing that
  // waits.
  claim if position.vehicles[who].signal is some(signal) {
    if obstacle(scene, position, who, signal) is none {
      (result is none) == (manoeuvre == signal)
    } else if obstacle(scene, position, who, :ahead) is none {
      (result is none) == (manoeuvre == :ahead)
    } else {
      (result is none) == (manoeuvre == :wait)
    }
  }

  vehicle = position.vehicles[who]
  if manoeuvre == :wait and is_stuck(scene, position, who) { return none }
  if obstacle(scene, position, who, manoeuvre) is some(reason) { return reason }
  if is_called_for(scene, who, vehicle, manoeuvre) { return none }
  if is_thwarted(scene, position, who) {
    return if manoeuvre == :ahead { none } else { :must_go_ahead }
  }

  if vehicle.signal is none { :exit_is_due } else { :signalled_otherwise }
}

// Returns why a learner may not signal this manoeuvre, or none if it may. Other vehicles don't come
// into it, since they'll have moved by then.
pub fn signal_breach(scene: Scene, who: Size, vehicle: Vehicle, signal: Manoeuvre) -> Breach? {
  claim if result is some(reason) { signal_breaks(scene, who, vehicle, signal, reason) }
  claim if result is none {
    every reason: Breach { not signal_breaks(scene, who, vehicle, signal, reason) }
  }

  if restriction(scene, who, vehicle, signal) is some(reason) { return reason }
  if who == you or is_on_route(scene, who, vehicle, signal) { none } else { :exit_is_due }
}

// Tests that the vehicle could drive this way if it were let off: that it breaks none of rules 1, 2
// and 4. `refusal` can't tell, since it gives just one reason, and a wrong exit may also be full.
pub fn is_drivable(scene: Scene, position: Position, who: Size, manoeuvre: Manoeuvre) -> Bool {
  claim result == can_be_supposed(scene, position, who, manoeuvre)

  // These are the reasons that rules 1, 2 and 4 give.
  spec is_possible = can_be_supposed(scene, position, who, manoeuvre)
  prove if is_possible {
    not breaks(scene, position, who, manoeuvre, :no_other_lane)
      and not breaks(scene, position, who, manoeuvre, :no_exit_here)
      and not breaks(scene, position, who, manoeuvre, :not_on_roundabout)
      and not breaks(scene, position, who, manoeuvre, :too_heavy)
      and not breaks(scene, position, who, manoeuvre, :must_rest)
      and every other: Size {
        not breaks(scene, position, who, manoeuvre, :occupied(other))
      }
  }

  if hazard(scene, position, who, manoeuvre) is some(:occupied(_)) { return false }
  vehicle = position.vehicles[who]
  kind = scene.drivers[who].kind
  at = vehicle.at else return manoeuvre == :ahead
  if kind == :tractor and vehicle.may_pause { return false }

  space = scene.road.spaces[at]
  match manoeuvre {
    :ahead => true
    :fast => space.is_on_roundabout() and kind.is_nimble
    :lane => space.is_on_roundabout() and kind.is_nimble and space.beside is not none
    :exit => space.is_on_roundabout() and space.exit is not none
    :wait | :stall => false
  }
}

// A learner has to do what it signalled, and anyone else has to head for their exit.
fn is_called_for(scene: Scene, who: Size, vehicle: Vehicle, manoeuvre: Manoeuvre) -> Bool {
  if vehicle.signal is some(signal) { return manoeuvre == signal }
  is_on_route(scene, who, vehicle, manoeuvre)
}

// Tests that the manoeuvre either stands still or gets closer to the driver's exit.
fn is_on_route(scene: Scene, who: Size, vehicle: Vehicle, manoeuvre: Manoeuvre) -> Bool {
  claim result == not strays(scene, who, vehicle.at, manoeuvre)

  from = vehicle.at else return true
  to = course(scene, who, from, manoeuvre).to else return true
  distances = scene.routes[who].distances
  distances[to] is some(after) and distances[from] is some(before) and after < before
}

// Tests that the vehicle can't do what's called for. A chance to pause doesn't excuse the traffic
// from going round again, but a learner who signalled one isn't thwarted.
fn is_thwarted(scene: Scene, position: Position, who: Size) -> Bool {
  claim result == is_blocked(scene, position, who)

  vehicle = position.vehicles[who]
  if vehicle.signal is some(signal) { return obstacle(scene, position, who, signal) is not none }
  not [Manoeuvre.ahead, :fast, :lane, :exit].any(manoeuvre => {
    obstacle(scene, position, who, manoeuvre) is none
      and is_on_route(scene, who, vehicle, manoeuvre)
  })
}

fn is_stuck(scene: Scene, position: Position, who: Size) -> Bool {
  obstacle(scene, position, who, :ahead) is not none and is_thwarted(scene, position, who)
}

fn obstacle(scene: Scene, position: Position, who: Size, manoeuvre: Manoeuvre) -> Breach? {
  claim if result is some(reason) { is_obstacle(scene, position, who, manoeuvre, reason) }
  claim (result is none) == is_open(scene, position, who, manoeuvre)

  restriction(scene, who, position.vehicles[who], manoeuvre)
    else hazard(scene, position, who, manoeuvre)
}

// Applies the rules that would hold on an empty road.
fn restriction(scene: Scene, who: Size, vehicle: Vehicle, manoeuvre: Manoeuvre) -> Breach? {
  claim if result is some(reason) { is_at_fault(scene, who, vehicle, manoeuvre, reason) }
  claim if result is none {
    every reason: Breach { not is_at_fault(scene, who, vehicle, manoeuvre, reason) }
  }

  kind = scene.drivers[who].kind
  at = vehicle.at else {
    return match manoeuvre {
      :ahead => none
      :wait => :must_keep_moving
      :fast | :lane | :exit | :stall => :not_on_roundabout
    }
  }

  space = scene.road.spaces[at]
  is_resting = kind == :tractor and vehicle.may_pause
  match manoeuvre {
    :fast | :lane | :exit | :stall if not space.is_on_roundabout() => :not_on_roundabout
    :fast | :lane if not kind.is_nimble => :too_heavy
    :lane if space.beside is none => :no_other_lane
    :exit if space.exit is none => :no_exit_here
    :exit if space.exit is some(exit) and scene.routes[who].distances[exit] is none => :wrong_exit
    :ahead | :exit if is_resting => :must_rest
    :wait if not (vehicle.may_pause or space.place is :entrance(_, _)) => :must_keep_moving
    :stall if kind != :learner => :not_a_learner
    :stall if vehicle.stalls == 0 => :battery_flat
    :stall if space.exit is not none => :would_block_exit
    else => none
  }
}

// Applies the rules about other vehicles.
fn hazard(scene: Scene, position: Position, who: Size, manoeuvre: Manoeuvre) -> Breach? {
  from = position.vehicles[who].at
  way = course(scene, who, from, manoeuvre)
  to = try way.to
  if way.via is some(via) and position.occupant(via) is some(other) { return :occupied(other) }
  if position.occupant(to) is some(other) { return :occupied(other) }

  priority = scene.road.spaces[try from].gives_way_to
  if priority is some(space) and position.occupant(space) is some(other) {
    return :must_give_way(other)
  }

  is_pulling_in = priority is not none or manoeuvre == :lane
  for other, vehicle in position.vehicles {
    if other == who { continue }
    if is_pulling_in and has_signalled_for(scene, other, vehicle, to) {
      return :must_leave_room(other)
    }

    if vehicle.at is some(at)
        and scene.road.spaces[at].beside is some(beside)
        and way.uses(beside) {
      kind = scene.drivers[other].kind
      if kind == :hearse { return :would_pass_hearse(other) }
      if kind == :learner and scene.drivers[who].kind == :bus { return :must_leave_room(other) }
    }
  }

  none
}

fn has_signalled_for(scene: Scene, who: Size, vehicle: Vehicle, space: SpaceId) -> Bool {
  vehicle.signal is some(signal) and course(scene, who, vehicle.at, signal).uses(space)
}

// The rules never leave a vehicle with nothing that it may do.
pub proof fn there_is_always_a_move(scene: Scene, position: Position, who: Size) {
  claim refusal(scene, position, who, :ahead) is none
    or refusal(scene, position, who, :fast) is none
    or refusal(scene, position, who, :lane) is none
    or refusal(scene, position, who, :exit) is none
    or refusal(scene, position, who, :wait) is none
    or refusal(scene, position, who, :stall) is none
}

// Where the traffic's own exit turns off and is open, it may drive nowhere else. The second learner
// may not even signal to.
pub proof fn exits_are_taken_when_due(
  scene: Scene,
  position: Position,
  who: Size,
  manoeuvre: Manoeuvre,
) {
  require who != you and who < position.vehicles.size and who < scene.routes.size

  spec vehicle = position.vehicles[who]
  spec exit = scene.routes[who].exit
  spec is_due = vehicle.at != exit and destination(scene, who, vehicle.at, :exit) == exit
  spec end = destination(scene, who, vehicle.at, manoeuvre)

  claim if is_due and vehicle.signal is none and is_open(scene, position, who, :exit) {
    if refusal(scene, position, who, manoeuvre) returns none { end is none or end == exit }
  }

  claim if is_due and signal_breach(scene, who, vehicle, manoeuvre) returns none {
    end is none or end == exit
  }
}

// Nobody turns into a space that only leads off the board, unless it's their own exit.
pub proof fn no_wrong_exit_is_taken(scene: Scene, position: Position, who: Size) {
  claim if refusal(scene, position, who, :exit) returns none
      and destination(scene, who, position.vehicles[who].at, :exit) is some(to) {
    space = scene.road.spaces[to]
    if space.ahead is none and space.beside is none and space.exit is none {
      to == scene.routes[who].exit
    }
  }
}
