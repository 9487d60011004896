// What stays the same for a whole lesson: the road, and who is on it.
import ./road { Place, Road, Roundabout, SpaceId }

// The player is the first driver. The computer drives the rest, in their order.
pub const you = 0

// A nimble vehicle can go fast and change lanes.
pub table Kind | is_nimble: Bool {
  learner      | true
  car          | true
  bus          | false
  tractor      | false
  hearse       | false
}

// Traffic goes from one named road to another, and then comes back and does it again.
pub data Driver {
  name: Text,
  kind: Kind = :car,
  from: Text,
  to: Text,
  start: Place? = none,  // If this is none, the driver starts at the entrance.
  stalls: u8 = 0,
}

pub data Route { entrance: SpaceId, exit: SpaceId, distances: List<Int?> }

pub type Scene {
  pub readonly road: Road,
  pub readonly drivers: List<Driver>,
  pub readonly routes: List<Route>,
}
  // "Towards your exit" is measured along the shortest way there.
  claim every route in @routes { @road.are_distances_to(route.exit, false, route.distances) }

pub fn Scene.new(roundabouts: [Roundabout], drivers: [Driver]) -> Scene {
  layout = Road.new(roundabouts)
  Scene { road: layout, drivers, routes: drivers.map(driver => route_for(layout, driver)) }
}

fn route_for(layout: Road, driver: Driver) -> Route {
  (first, way_in) = layout.junction_with(driver.from)
  (last, way_out) = layout.junction_with(driver.to)
  exit = layout.id_of(:exit(last, way_out))
  Route {
    entrance: layout.id_of(:entrance(first, way_in)),
    exit,
    distances: layout.distances_to(exit),
  }
}
