// The road: linked roundabouts, as spaces and the ways from one to the next.
//
// Traffic goes clockwise. Each lane has eight spaces, two to a side, numbered from the top left. A
// side's exit leaves from the first of its two, and its entrance joins the second.

pub const spaces_per_lap = 8

pub type SpaceId = u8

pub table Side | east_by: Int | south_by: Int | exit_step: Int | opposite: Side {
  north        | 0            | -1            | 0              | :south
  east         | 1            | 0             | 2              | :west
  south        | 0            | 1             | 4              | :north
  west         | -1           | 0             | 6              | :east
}

// Roundabouts stand on a grid, and neighbours are linked. Every other side has a road, which
// may be named.
pub data Roundabout {
  column: Size = 0,
  row: Size = 0,
  has_inner_lane: Bool = false,
  roads: List<(Side, Text)> = [],
}

// Each case begins with the index of its roundabout.
pub type Place =
  | outer(Size, step: Int)
  | inner(Size, step: Int)
  | entrance(Size, Side)
  | exit(Size, Side)
  | link(Size, Side)  // It leads out by that side, and into the next roundabout.

pub data Space {
  place: Place,
  ahead: SpaceId? = none,         // There's none from an exit, which leads off the board.
  beside: SpaceId? = none,        // The space that's level with it in the other lane.
  exit: SpaceId? = none,          // The exit or link that leaves from here.
  gives_way_to: SpaceId? = none,  // The space just before the one that it joins.
}

pub fn Space.is_on_roundabout(self) -> Bool { @place is :outer(_, _) | :inner(_, _) }

pub fn Space.is_crossing(self) -> Bool { @place is :exit(_, _) | :link(_, _) }

pub type Road { pub readonly roundabouts: List<Roundabout>, pub readonly spaces: List<Space> }

pub fn Road.new(roundabouts: [Roundabout]) -> Road {
  var places = List<Place>()
  for index, roundabout in roundabouts {
    for step in 0..spaces_per_lap {
      places.push(:outer(index, step))
      if roundabout.has_inner_lane { places.push(:inner(index, step)) }
    }

    for side in Side.all {
      if neighbour(roundabouts, index, side) is not none {
        places.push(:link(index, side))
      } else {
        places.push(:entrance(index, side))
        places.push(:exit(index, side))
      }
    }
  }

  Road { roundabouts, spaces: places.map(place => connect(roundabouts, places, place)) }
}

fn neighbour(roundabouts: [Roundabout], index: Size, side: Side) -> Size? {
  column = roundabouts[index].column + side.east_by
  row = roundabouts[index].row + side.south_by
  roundabouts.find_where(other => other.column == column and other.row == row)
}

fn connect(roundabouts: [Roundabout], places: [Place], place: Place) -> Space {
  match place {
    :outer(index, step) => Space {
      place,
      ahead: id_in(places, :outer(index, (step + 1) % spaces_per_lap)),
      beside: id_in(places, :inner(index, step)),
      exit: exit_from(places, index, step),
    }
    :inner(index, step) => Space {
      place,
      ahead: id_in(places, :inner(index, (step + 1) % spaces_per_lap)),
      beside: id_in(places, :outer(index, step)),
    }
    :entrance(index, side) => approach(places, place, index, side)
    :link(index, side) => {
      next = neighbour(roundabouts, index, side) else panic("a link leads to a roundabout")
      approach(places, place, next, side.opposite)
    }
    :exit(_, _) => Space { place }
  }
}

fn exit_from(places: [Place], index: Size, step: Int) -> SpaceId? {
  side = try Side.all.first_where(side => side.exit_step == step)
  id_in(places, :exit(index, side)) else id_in(places, :link(index, side))
}

// Makes a space that joins this side of this roundabout.
fn approach(places: [Place], place: Place, index: Size, side: Side) -> Space {
  Space {
    place,
    ahead: id_in(places, :outer(index, side.exit_step + 1)),
    gives_way_to: id_in(places, :outer(index, side.exit_step)),
  }
}

fn id_in(places: [Place], place: Place) -> SpaceId? { places.find(place).map(id => u8(id)) }

pub fn Road.id_of(self, place: Place) -> SpaceId {
  u8(@spaces.find_where(space => space.place == place) else panic("the road has that place"))
}

// Returns the roundabout and the side that the named road meets.
pub fn Road.junction_with(self, name: Str) -> (Size, Side) {
  for index, roundabout in @roundabouts {
    for (side, road) in roundabout.roads {
      if road == name { return (index, side) }
    }
  }

  panic("a road has that name")
}

pub fn Road.two_ahead(self, from: SpaceId) -> SpaceId? { @spaces[try @spaces[from].ahead].ahead }

// A change of lane also goes one space forward.
pub fn Road.across(self, from: SpaceId) -> SpaceId? { @spaces[try @spaces[from].beside].ahead }

// Tests that one move goes from the first space to the second.
pub spec fn Road.leads(self, from: Int, to: SpaceId, may_go_fast: Bool) -> Bool {
  space = @spaces.get(from) else return false
  space.ahead == to
    or space.exit == to
    or (space.beside is some(beside) and @spaces.get(beside)?.ahead == to)
    or (may_go_fast
      and space.is_on_roundabout()
      and space.ahead is some(ahead)
      and @spaces.get(ahead)?.ahead == to)
}

// Tests that these are the lengths of the shortest ways to the goal: it alone is at 0, every other
// space has a move that gains one, and no move gains more.
pub spec fn Road.are_distances_to(
  self,
  goal: SpaceId,
  may_go_fast: Bool,
  distances: [Int?],
) -> Bool {
  distances.size == @spaces.size
    and goal < distances.size
    and distances[goal] == 0
    and (every from in 0..distances.size { @has_way_on(goal, may_go_fast, distances, from) })
    and every from in 0..distances.size {
      every to: SpaceId {
        if to < distances.size and @leads(from, to, may_go_fast) and distances[to] is some(after) {
          distances[from] is some(before) and before <= after + 1
        }
      }
    }
}

spec fn Road.has_way_on(
  self,
  goal: SpaceId,
  may_go_fast: Bool,
  distances: [Int?],
  from: Int,
) -> Bool {
  some(some(before)) = distances.get(from) else return true
  from == goal
    or (before > 0 and any to: SpaceId {
      to < distances.size
        and @leads(from, to, may_go_fast)
        and distances[to] is some(after)
        and after == before - 1
    })
}

// Returns the number of moves from each space to the goal. It's none for the other exits.
pub fn Road.distances_to(self, goal: SpaceId, may_go_fast: Bool = false) -> List<Int?> {
  claim @are_distances_to(goal, may_go_fast, result)

  var distances = List<Int?>.filled(@spaces.size, none)
  distances[goal] = 0
  for distance in 0..@spaces.size {
    invariant distances.size == @spaces.size and distances[goal] == 0
    invariant every from in 0..distances.size { @has_way_on(goal, may_go_fast, distances, from) }

    for id, space in @spaces {
      // No distance reaches the number of spaces found so far, so there are enough rounds.
      invariant every found in distances {
        if found is some(moves) {
          moves <= distance + 1 and moves < distances.count(other => other is not none)
        }
      }

      invariant every from in 0..distances.size {
        every to: SpaceId {
          if to < distances.size
              and @leads(from, to, may_go_fast)
              and distances[to] is some(after)
              and (after < distance or (after == distance and from < id)) {
            distances[from] is some(before) and before <= after + 1
          }
        }
      }

      fast = if may_go_fast and space.is_on_roundabout() { @two_ahead(u8(id)) } else { none }
      steps = [space.ahead, space.exit, @across(u8(id)), fast]
      is_next = steps.any(step => step is some(to) and distances[to] == distance)
      if is_next and distances[id] is none { distances[id] = distance + 1 }
    }
  }

  distances
}
