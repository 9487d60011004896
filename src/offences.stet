// What it means to break each rule. Only claims use this, and it mustn't call the highway code
// that it judges.
import ./highway_code { Breach }
import ./position { Manoeuvre, Position, Vehicle }
import ./road { Space, SpaceId }
import ./rule_book { broken_rule }
import ./scene { Kind, Scene, you }

spec fn space_at(scene: Scene, at: SpaceId?) -> Space? { scene.road.spaces.get(try at) }

spec fn kind_of(scene: Scene, who: Int) -> Kind? { scene.drivers.get(who)?.kind }

pub spec fn drives(manoeuvre: Manoeuvre) -> Bool { manoeuvre is not :wait | :stall }

// This is none for a move that stands still or leaves the board.
pub spec fn destination(scene: Scene, who: Int, from: SpaceId?, manoeuvre: Manoeuvre) -> SpaceId? {
  if from is none and manoeuvre == :ahead { return scene.routes.get(who)?.entrance }
  space = try space_at(scene, from)
  match manoeuvre {
    :ahead => space.ahead
    :fast => space_at(scene, space.ahead)?.ahead
    :lane => space_at(scene, space.beside)?.ahead
    :exit => space.exit
    :wait | :stall => none
  }
}

// Tests that the move drives into or through the space.
spec fn crosses(
  scene: Scene,
  who: Int,
  from: SpaceId?,
  manoeuvre: Manoeuvre,
  space: SpaceId?,
) -> Bool {
  space is not none
    and (space == destination(scene, who, from, manoeuvre)
      or (manoeuvre == :fast and space == space_at(scene, from)?.ahead))
}

// Tests that the move ends on a space that's no nearer to the driver's exit.
pub spec fn strays(scene: Scene, who: Int, from: SpaceId?, manoeuvre: Manoeuvre) -> Bool {
  at = from else return false
  to = destination(scene, who, from, manoeuvre) else return false
  not (distance(scene, who, to) is some(after)
    and distance(scene, who, at) is some(before)
    and after < before)
}

spec fn distance(scene: Scene, who: Int, from: SpaceId) -> Int? {
  try (try scene.routes.get(who)).distances.get(from)
}

// Covers the reasons that concern no other vehicle.
pub spec fn is_at_fault(
  scene: Scene,
  who: Int,
  vehicle: Vehicle,
  manoeuvre: Manoeuvre,
  reason: Breach,
) -> Bool {
  kind = kind_of(scene, who)
  space = space_at(scene, vehicle.at)
  is_circling = space?.place is some(:outer(_, _) | :inner(_, _))
  match reason {
    :not_on_roundabout => manoeuvre is not :ahead | :wait and not is_circling
    :no_other_lane => manoeuvre == :lane and is_circling and space?.beside is none
    :no_exit_here => manoeuvre == :exit and space?.exit is none
    :too_heavy => manoeuvre is :fast | :lane and kind is some(:bus | :tractor | :hearse)
    :must_rest => drives(manoeuvre) and kind == :tractor and space is not none and vehicle.may_pause
    :wrong_exit =>
      manoeuvre == :exit and space?.exit is some(exit) and distance(scene, who, exit) is none
    :must_keep_moving => manoeuvre == :wait
      and not (space?.place is some(place) and (vehicle.may_pause or place is :entrance(_, _)))
    :not_a_learner => manoeuvre == :stall and kind != :learner
    :battery_flat => manoeuvre == :stall and vehicle.stalls == 0
    :would_block_exit => manoeuvre == :stall and space?.exit is not none
    else => false
  }
}

// Covers rules 4 to 7, where `other` is the vehicle that the reason names.
spec fn wrongs(
  scene: Scene,
  position: Position,
  who: Int,
  manoeuvre: Manoeuvre,
  reason: Breach,
  other: Int,
) -> Bool {
  from = position.vehicles.get(who)?.at
  them = position.vehicles.get(other) else return false
  to = destination(scene, who, from, manoeuvre) else return false
  priority = space_at(scene, from)?.gives_way_to
  pulls_in = priority is not none or manoeuvre == :lane
  is_signalled = them.signal is some(signal) and crosses(scene, other, them.at, signal, to)
  draws_level =
    from is not none and crosses(scene, who, from, manoeuvre, space_at(scene, them.at)?.beside)
  looms = kind_of(scene, who) == :bus and kind_of(scene, other) == :learner and draws_level
  match reason {
    :occupied(_) => crosses(scene, who, from, manoeuvre, them.at)
      or crosses(scene, who, from, manoeuvre, them.tail)
    :must_give_way(_) => priority is not none and (them.at == priority or them.tail == priority)
    :must_leave_room(_) => other != who and ((pulls_in and is_signalled) or looms)
    :would_pass_hearse(_) => other != who and kind_of(scene, other) == :hearse and draws_level
    else => false
  }
}

// Covers every reason but the three that choose among a driver's open moves.
pub spec fn is_obstacle(
  scene: Scene,
  position: Position,
  who: Int,
  manoeuvre: Manoeuvre,
  reason: Breach,
) -> Bool {
  match reason {
    :occupied(other)
      | :must_give_way(other)
      | :must_leave_room(other)
      | :would_pass_hearse(other) => wrongs(scene, position, who, manoeuvre, reason, other)
    else => position.vehicles.get(who) is some(vehicle)
      and is_at_fault(scene, who, vehicle, manoeuvre, reason)
  }
}

pub spec fn is_open(scene: Scene, position: Position, who: Int, manoeuvre: Manoeuvre) -> Bool {
  opaque
  every reason: Breach { not is_obstacle(scene, position, who, manoeuvre, reason) }
}

// Tests that no move that rule 3 or 8 asks for is open.
pub spec fn is_blocked(scene: Scene, position: Position, who: Int) -> Bool {
  vehicle = position.vehicles.get(who) else return false
  if vehicle.signal is some(signal) { return not is_open(scene, position, who, signal) }
  every manoeuvre: Manoeuvre {
    if drives(manoeuvre) and is_open(scene, position, who, manoeuvre) {
      strays(scene, who, vehicle.at, manoeuvre)
    }
  }
}

// Tests that this is a true reason to refuse the move.
pub spec fn breaks(
  scene: Scene,
  position: Position,
  who: Int,
  manoeuvre: Manoeuvre,
  reason: Breach,
) -> Bool {
  vehicle = position.vehicles.get(who) else return false
  blocked = is_blocked(scene, position, who)

  // Rule 9 excuses a wait when nothing else is left.
  if blocked and manoeuvre == :wait and not is_open(scene, position, who, :ahead) { return false }
  deviates = match vehicle.signal {
    some(signal) => manoeuvre != signal
    none => strays(scene, who, vehicle.at, manoeuvre)
  }

  match reason {
    :signalled_otherwise => deviates and not blocked and vehicle.signal is not none
    :exit_is_due => deviates and not blocked and vehicle.signal is none
    :must_go_ahead => deviates and blocked and manoeuvre != :ahead
    else => is_obstacle(scene, position, who, manoeuvre, reason)
  }
}

// Tests that this is an ahead, fast, lane or exit that breaks none of rules 1, 2 and 4.
pub spec fn can_be_supposed(
  scene: Scene,
  position: Position,
  who: Int,
  manoeuvre: Manoeuvre,
) -> Bool {
  drives(manoeuvre) and every reason: Breach {
    if broken_rule(reason).number() is 1 | 2 | 4 {
      not breaks(scene, position, who, manoeuvre, reason)
    }
  }
}

// Tests that this is a true reason why the signal can't be given.
pub spec fn signal_breaks(
  scene: Scene,
  who: Int,
  vehicle: Vehicle,
  signal: Manoeuvre,
  reason: Breach,
) -> Bool {
  if reason == :exit_is_due { return who != you and strays(scene, who, vehicle.at, signal) }
  is_at_fault(scene, who, vehicle, signal, reason)
}
