// Scenes and drives for the tests to share.
import random
import ./drive { Drive }
import ./lessons { lessons }
import ./position { Manoeuvre, Position }
import ./road { Place, Road, Roundabout }
import ./scene { Driver, Kind, Scene, you }
import ./turn { legal_moves, your_move }
import ./way_out { best_way }

// One roundabout with two lanes, whose roads are named N, E, S and W.
pub fn circle(drivers: [Driver]) -> Scene {
  roundabout = Roundabout {
    has_inner_lane: true,
    roads: [(:north, "N"), (:east, "E"), (:south, "S"), (:west, "W")],
  }

  Scene.new([roundabout], drivers)
}

// The player, who wants the east exit.
pub fn player(start: Place, stalls: u8 = 1) -> Driver {
  Driver { name: "you", kind: :learner, from: "S", to: "E", start, stalls }
}

pub fn other(kind: Kind, start: Place, to: Str = "E") -> Driver {
  Driver { name: kind.name, kind, from: "W", to, start }
}

pub fn outer(step: Int) -> Place { :outer(0, step) }

pub fn inner(step: Int) -> Place { :inner(0, step) }

pub fn pick<T: Copy>(edit rng: random.Rng, choices: [T]) -> T { choices[rng.below(choices.size)] }

// Scatters you, and traffic of any kind with any errand, over these roundabouts.
pub fn scattered(edit rng: random.Rng, roundabouts: [Roundabout], vehicles: Size) -> Scene {
  roads = roundabouts.flat_map(roundabout => roundabout.roads.map(((_, name)) => name))
  places = Road.new(roundabouts).spaces.map(space => space.place)
  var drivers = List<Driver>(), taken = List<Place>()
  while drivers.size < vehicles {
    kind = if drivers.size == you { Kind.learner } else { pick(edit rng, Kind.all) }
    start = pick(edit rng, places)
    var body: List<Place> = [start]
    if kind == :bus and start is :outer(index, step) { body.push(:outer(index, (step + 7) % 8)) }
    if start is :exit(_, _) or (start is :inner(_, _) and not kind.is_nimble) { continue }
    if body.any(place => taken.has(place)) { continue }

    taken.append(body)
    drivers.push(Driver {
      name: "{kind.name} {drivers.size}",
      kind,
      from: pick(edit rng, roads),
      to: pick(edit rng, roads),
      start,
      stalls: if kind == :learner { u8(rng.below(3)) } else { 0 },
    })
  }

  Scene.new(roundabouts, drivers)
}

pub fn after_signals(take attempt: Drive, signals: [Manoeuvre]) -> Drive {
  for signal in signals { _ = attempt.signal(signal) }
  attempt
}

// `lesson` counts from 1, as it does for the player.
pub fn driven(lesson: Int, signals: [Manoeuvre]) -> Drive {
  after_signals(lessons[lesson - 1].begin(), signals)
}

// Returns none if there's no sure way out.
pub fn best_signal(edit attempt: Drive) -> Manoeuvre? {
  best_way(edit attempt.search, attempt.now())?.signal
}

// Lists where the turn could end, for every legal reply to your signal. Tests judge the search by
// this, so it mustn't use the search.
pub fn after_every_reply(scene: Scene, signalled: Position) -> List<Position> {
  var positions: List<Position> = [signalled]
  for who in 1..scene.drivers.size {
    positions = positions.flat_map(from => legal_moves(scene, from, who).map(move => move.after))
  }

  expect not positions.is_empty()
  positions.map(position => your_move(scene, position).after)
}
