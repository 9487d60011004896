import ./fixtures { circle, inner, other, outer, player }
import ./scene { Driver }

test "everyone starts where the scene says, and a bus fills two spaces" {
  scene =
    circle([player(inner(3)), other(:bus, outer(0)), Driver { name: "Saab", from: "S", to: "N" }])

  position = Position.at_start_of(scene)
  expect position.occupant(scene.road.id_of(inner(3))) == you
  expect position.occupant(scene.road.id_of(outer(0))) == 1
  expect position.occupant(scene.road.id_of(outer(7))) == 1
  expect position.occupant(scene.road.id_of(:entrance(0, :south))) == 2
  expect position.occupant(scene.road.id_of(outer(1))) is none
}

test "a second learner starts with a signal, and you start without one" {
  position = Position.at_start_of(circle([player(inner(3)), other(:learner, outer(0))]))
  expect position.vehicles.map(vehicle => vehicle.signal) == [none, :ahead]
}
