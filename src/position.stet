// Where every vehicle is. Only this module can change a position.
import ./highway_code { course, refusal, signal_refusal }
import ./road { SpaceId, spaces_per_lap }
import ./scene { Scene, you }

pub type Manoeuvre = ahead | fast | lane | exit | wait | stall

pub data Vehicle {
  at: SpaceId?,               // This is none while the vehicle is off the board.
  tail: SpaceId? = none,      // A bus also fills the space that it last left.
  may_pause: Bool = false,    // Its last move earned it one turn of standing still.
  signal: Manoeuvre? = none,  // Only a learner signals.
  stalls: u8 = 0,
}

pub fn Vehicle.fills(self, space: SpaceId) -> Bool { @at == space or @tail == space }

fn Vehicle.touches(self, other: Vehicle) -> Bool {
  (@at is some(at) and other.fills(at)) or (@tail is some(tail) and other.fills(tail))
}

pub type Position { pub readonly vehicles: List<Vehicle> }
  // No two vehicles are ever in the same space.
  claim every i in 0..@vehicles.size {
    every j in 0..@vehicles.size {
      if i != j { not @vehicles[i].touches(@vehicles[j]) }
    }
  }

pub fn Position.at_start_of(scene: Scene) -> Position {
  var position = Position { vehicles: [] }
  for who in 0..scene.drivers.size {
    // allow(slow-guard): This checks a lesson's handful of vehicles, once.
    position.add(starting_vehicle(scene, who))
  }

  position
}

fn Position.add(edit self, vehicle: Vehicle) {
  require @vehicles.all(other => not other.touches(vehicle))

  @vehicles.push(vehicle)
}

fn starting_vehicle(scene: Scene, who: Size) -> Vehicle {
  driver = scene.drivers[who]
  var vehicle = Vehicle { at: scene.routes[who].entrance, stalls: driver.stalls }
  if driver.start is some(place) { vehicle.at = scene.road.id_of(place) }
  if driver.kind == :bus and driver.start is some(:outer(index, step)) {
    vehicle.tail = scene.road.id_of(:outer(index, (step - 1).floor_mod(spaces_per_lap)))
  }

  if driver.kind == :learner and who != you { vehicle.signal = :ahead }
  vehicle
}

pub fn Position.occupant(self, space: SpaceId) -> Size? {
  @vehicles.find_where(vehicle => vehicle.fills(space))
}

// Returns the position once a learner has given this signal, or none if the rules refuse it.
pub fn Position.with_signal(self, scene: Scene, who: Size, signal: Manoeuvre) -> Position? {
  claim (result is none) == (signal_refusal(scene, who, @vehicles[who], signal) is not none)
  claim if result is some(next) {
    next.vehicles[who] == Vehicle { ..@vehicles[who], signal } and next.differs_only_in(who, self)
  }

  if signal_refusal(scene, who, @vehicles[who], signal) is not none { return none }
  var next = self
  next.vehicles[who].signal = signal
  next
}

// Returns the position after this move, or none if the rules refuse it. Nothing else moves a
// vehicle.
pub fn Position.after(self, scene: Scene, who: Size, manoeuvre: Manoeuvre) -> Position? {
  claim (result is none) == (refusal(scene, self, who, manoeuvre) is not none)
  claim if result is some(next) { next.differs_only_in(who, self) }

  if refusal(scene, self, who, manoeuvre) is not none { return none }
  var next = self
  next.vehicles[who] = @vehicles[who].after(scene, who, manoeuvre)
  next
}

spec fn Position.differs_only_in(self, who: Int, before: Position) -> Bool {
  @vehicles.size == before.vehicles.size and every other in 0..@vehicles.size {
    other == who or @vehicles[other] == before.vehicles[other]
  }
}

fn Vehicle.after(self, scene: Scene, who: Size, manoeuvre: Manoeuvre) -> Vehicle {
  stalls = if manoeuvre == :stall { @stalls - 1 } else { @stalls }
  if manoeuvre is :wait | :stall {
    // A bus whose front is off the board is no longer held up by anything on it.
    return Vehicle { at: @at, tail: if @at is none { none } else { @tail }, stalls }
  }

  kind = scene.drivers[who].kind
  to = course(scene, who, @at, manoeuvre).to
  Vehicle {
    at: to,
    tail: if kind == :bus { @at } else { none },
    may_pause: to is some(space)
      and (kind is :tractor | :hearse or scene.road.spaces[space].is_crossing()),
    stalls,
  }
}
