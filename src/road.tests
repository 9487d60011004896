fn pair() -> Road {
  Road.new([
    Roundabout { roads: [(:north, "Church"), (:west, "Farm")] },
    Roundabout { column: 1, has_inner_lane: true, roads: [(:east, "Home")] },
  ])
}

fn Road.at(self, place: Place) -> Space { @spaces[@id_of(place)] }

test "a lane comes back to its start after a lap" {
  road = pair()
  start = road.id_of(each(Place.outer(0, 3), Place.inner(1, 0)))
  var at = start
  for step in 1..=spaces_per_lap {
    at = road.spaces[at].ahead else panic("a lane has no end")
    expect (at == start) == (step == spaces_per_lap)
  }
}

test "an exit leaves just before its entrance joins" {
  road = pair()
  expect road.junction_with("Farm") == (0, :west)
  expect road.at(:outer(0, 6)).exit == road.id_of(:exit(0, :west))
  expect road.at(:entrance(0, :west)).ahead == road.id_of(:outer(0, 7))
  expect road.at(:entrance(0, :west)).gives_way_to == road.id_of(:outer(0, 6))
  expect road.at(:outer(0, 4)).exit == road.id_of(:exit(0, :south))
  expect road.at(:outer(0, 5)).exit is none
}

test "neighbours are linked both ways" {
  road = pair()
  expect road.at(:outer(0, 2)).exit == road.id_of(:link(0, :east))
  expect road.at(:link(0, :east)).ahead == road.id_of(:outer(1, 7))
  expect road.at(:link(1, :west)).ahead == road.id_of(:outer(0, 3))
}

test "a change of lane goes forward, and needs two lanes" {
  road = pair()
  expect road.across(road.id_of(:outer(1, 7))) == road.id_of(:inner(1, 0))
  expect road.across(road.id_of(:inner(1, 1))) == road.id_of(:outer(1, 2))
  expect road.across(road.id_of(:outer(0, 1))) is none
}

test "distances follow the shortest way" {
  road = pair()
  distances = road.distances_to(road.id_of(:exit(1, :east)))
  expect distances[road.id_of(:inner(1, 1))] == 2
  expect distances[road.id_of(:inner(1, 2))] == 9
  expect distances[road.id_of(:entrance(0, :north))] == 8
  expect distances[road.id_of(:exit(0, :north))] is none

  hurried = road.distances_to(road.id_of(:exit(1, :east)), may_go_fast: true)
  expect hurried[road.id_of(:inner(1, 2))] == 6
}
