// Small scenes for the tests to share.
import ./road { Place, Roundabout }
import ./scene { Driver, Kind, Scene }

// One roundabout with two lanes, whose roads are named N, E, S and W.
pub fn circle(drivers: [Driver]) -> Scene {
  roundabout = Roundabout {
    has_inner_lane: true,
    roads: [(:north, "N"), (:east, "E"), (:south, "S"), (:west, "W")],
  }

  Scene.new([roundabout], drivers)
}

// The player, who wants the east exit.
pub fn player(start: Place, stalls: u8 = 1) -> Driver {
  Driver { name: "you", kind: :learner, from: "S", to: "E", start, stalls }
}

pub fn other(kind: Kind, start: Place, to: Str = "E") -> Driver {
  Driver { name: kind.name, kind, from: "W", to, start }
}

pub fn outer(step: Int) -> Place { :outer(0, step) }

pub fn inner(step: Int) -> Place { :inner(0, step) }
