// Where every vehicle is. Only this module can change a position.
import ./highway_code { course, is_drivable, refusal, signal_breach }
import ./offences { can_be_supposed, destination, drives }
import ./road { SpaceId, spaces_per_lap }
import ./scene { Scene, you }

pub type Manoeuvre = ahead | fast | lane | exit | wait | stall

pub data Vehicle {
  at: SpaceId?,               // This is none while the vehicle is off the board.
  tail: SpaceId? = none,      // A bus also fills the space that it last left.
  may_pause: Bool = false,    // Its last move earned it one turn of standing still.
  signal: Manoeuvre? = none,  // Only a learner signals.
  stalls: u8 = 0,
}

pub fn Vehicle.fills(self, space: SpaceId) -> Bool { @at == space or @tail == space }

fn Vehicle.touches(self, other: Vehicle) -> Bool {
  (@at is some(at) and other.fills(at)) or (@tail is some(tail) and other.fills(tail))
}

pub type Position { pub readonly vehicles: List<Vehicle> }
  // No two vehicles are ever in the same space.
  claim every i in 0..@vehicles.size {
    every j in 0..@vehicles.size {
      if i != j { not @vehicles[i].touches(@vehicles[j]) }
    }
  }

pub fn Position.at_start_of(scene: Scene) -> Position {
  var position = Position { vehicles: [] }
  for who in 0..scene.drivers.size {
    // allow(slow-guard): This checks a lesson's handful of vehicles, once.
    position.add(starting_vehicle(scene, who))
  }

  position
}

fn Position.add(edit self, vehicle: Vehicle) {
  require @vehicles.all(other => not other.touches(vehicle))

  @vehicles.push(vehicle)
}

fn starting_vehicle(scene: Scene, who: Size) -> Vehicle {
  driver = scene.drivers[who]
  var vehicle = Vehicle { at: scene.routes[who].entrance, stalls: driver.stalls }
  if driver.start is some(place) { vehicle.at = scene.road.id_of(place) }
  if driver.kind == :bus and driver.start is some(:outer(index, step)) {
    vehicle.tail = scene.road.id_of(:outer(index, (step - 1).floor_mod(spaces_per_lap)))
  }

  if driver.kind == :learner and who != you { vehicle.signal = :ahead }
  vehicle
}

pub fn Position.occupant(self, space: SpaceId) -> Size? {
  @vehicles.find_where(vehicle => vehicle.fills(space))
}

// Returns the position once a learner has given this signal, or none if it can't be given.
pub fn Position.with_signal(self, scene: Scene, who: Size, signal: Manoeuvre) -> Position? {
  claim (result is none) == (signal_breach(scene, who, @vehicles[who], signal) is not none)
  claim if result is some(next) {
    next.vehicles[who] == Vehicle { ..@vehicles[who], signal } and next.differs_only_in(who, self)
  }

  if signal_breach(scene, who, @vehicles[who], signal) is not none { return none }
  var next = self
  next.vehicles[who].signal = signal
  next
}

// Returns the position after this move, or none if the rules refuse it. Nothing else moves a
// vehicle in a turn that's played.
pub fn Position.after(self, scene: Scene, who: Size, manoeuvre: Manoeuvre) -> Position? {
  claim (result is none) == (refusal(scene, self, who, manoeuvre) is not none)
  claim if result is some(next) { next.differs_only_in(who, self) }

  // The mover ends where its manoeuvre leads. Only a bus has a tail, which follows its front, even
  // off the board.
  claim if result is some(next) {
    (was, now) = (@vehicles[who], next.vehicles[who])
    if drives(manoeuvre) {
      now.at == destination(scene, who, was.at, manoeuvre)
        and now.tail == if scene.drivers[who].kind == :bus { was.at } else { none }
    } else {
      now.at == was.at and now.tail == if was.at is none { none } else { was.tail }
    }
  }

  // A pause is earned by driving onto a crossing, or anywhere in a tractor or a hearse. It lasts
  // for one turn.
  claim if result is some(next) {
    now = next.vehicles[who]
    now.may_pause
      == (drives(manoeuvre)
        and now.at is some(at)
        and (scene.drivers[who].kind is :tractor | :hearse
          or scene.road.spaces[at].place is :exit(_, _) | :link(_, _)))
  }

  // A move uses up its signal. A stall costs one restart, and nothing else touches the battery.
  claim if result is some(next) {
    now = next.vehicles[who]
    now.signal is none
      and @vehicles[who].stalls - now.stalls == if manoeuvre == :stall { 1 } else { 0 }
  }

  if refusal(scene, self, who, manoeuvre) is not none { return none }
  var next = self
  next.vehicles[who] = @vehicles[who].after(scene, who, manoeuvre)
  next
}

// Returns the position that this move would lead to if it were allowed, or none if it can't even be
// driven.
pub fn Position.supposing(self, scene: Scene, who: Size, manoeuvre: Manoeuvre) -> Position? {
  claim (result is not none) == can_be_supposed(scene, self, who, manoeuvre)

  // It's the move that `after` makes, without asking leave.
  claim if result is some(next) {
    next.differs_only_in(who, self)
      and next.vehicles[who] == @vehicles[who].after(scene, who, manoeuvre)
      and next.vehicles[who].at == destination(scene, who, @vehicles[who].at, manoeuvre)
  }

  if not is_drivable(scene, self, who, manoeuvre) { return none }
  var next = self
  next.vehicles[who] = @vehicles[who].after(scene, who, manoeuvre)
  next
}

spec fn Position.differs_only_in(self, who: Int, before: Position) -> Bool {
  @vehicles.size == before.vehicles.size and every other in 0..@vehicles.size {
    other == who or @vehicles[other] == before.vehicles[other]
  }
}

fn Vehicle.after(self, scene: Scene, who: Size, manoeuvre: Manoeuvre) -> Vehicle {
  stalls = if manoeuvre == :stall { @stalls - 1 } else { @stalls }
  if manoeuvre is :wait | :stall {
    // A bus whose front is off the board is no longer held up by anything on it.
    return Vehicle { at: @at, tail: if @at is none { none } else { @tail }, stalls }
  }

  kind = scene.drivers[who].kind
  to = course(scene, who, @at, manoeuvre).to
  Vehicle {
    at: to,
    tail: if kind == :bus { @at } else { none },
    may_pause: to is some(space)
      and (kind is :tractor | :hearse or scene.road.spaces[space].is_crossing()),
    stalls,
  }
}

// Nobody ever joins a roundabout or changes lane, and ends up where a learner has signalled to go.
pub proof fn nobody_cuts_in(scene: Scene, before: Position, who: Size, manoeuvre: Manoeuvre) {
  claim if before.after(scene, who, manoeuvre) is some(next)
      and before.vehicles[who].at is some(from)
      and next.vehicles[who].at is some(to)
      and to != from
      and (manoeuvre == :lane or scene.road.spaces[from].gives_way_to is not none) {
    every other, learner in before.vehicles {
      if other != who and learner.signal is some(signal) {
        destination(scene, other, learner.at, signal) != to
      }
    }
  }
}
