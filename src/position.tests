import ./fixtures { circle, inner, other, outer, player }
import ./road { Place }
import ./scene { Driver, Kind }

test "everyone starts where the scene says, and a bus fills two spaces" {
  scene =
    circle([player(inner(3)), other(:bus, outer(0)), Driver { name: "Saab", from: "S", to: "N" }])

  position = Position.at_start_of(scene)
  expect position.occupant(scene.road.id_of(inner(3))) == you
  expect position.occupant(scene.road.id_of(outer(0))) == 1
  expect position.occupant(scene.road.id_of(outer(7))) == 1
  expect position.occupant(scene.road.id_of(:entrance(0, :south))) == 2
  expect position.occupant(scene.road.id_of(outer(1))) is none
}

test "a second learner starts with a signal, and you start without one" {
  position = Position.at_start_of(circle([player(inner(3)), other(:learner, outer(0))]))
  expect position.vehicles.map(vehicle => vehicle.signal) == [none, :ahead]
}

// The highway code cites rule 8 for both of these, which hides the other rule that they break.
test "a wrong exit can't be supposed if it's full, or for a tractor that must rest" {
  (kind, rival) = each((Kind.car, Place.exit(0, :south)), (Kind.tractor, inner(0)))
  scene = circle([player(inner(6)), other(kind, outer(3), to: "W"), other(:car, rival, to: "S")])
  position = Position.at_start_of(scene).after(scene, 1, :ahead) else panic("it's legal")
  expect refusal(scene, position, 1, :exit) == :wrong_exit
  expect position.supposing(scene, 1, :exit) is none
}

test "a vehicle that's supposed to take a wrong exit leaves, and returns to its own entrance" {
  scene = circle([player(inner(6)), other(:car, outer(4), to: "N")])
  var position = Position.at_start_of(scene).supposing(scene, 1, :exit) else panic("it's free")
  expect position.vehicles[1].at == scene.road.id_of(:exit(0, :south))
  for _ in 0..2 {
    position = position.after(scene, 1, :ahead) else panic("it's legal")
  }

  expect position.vehicles[1].at == scene.road.id_of(:entrance(0, :west))
}
