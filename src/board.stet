// Draws the board in plain characters.
import ./position { Position }
import ./road { Place, Roundabout, Side, Space }
import ./scene { Scene, you }

pub const key = "o outer lane   . inner lane   # space by an exit   = crossing   > entrance"

// Neighbours overlap by one row or column, which holds the links between them.
const tile_width = 22
const tile_height = 10

const kerbs: List<Text> = [
  `      |         |      `,
  `   .--'         '--.   `,
  `  /       -->       \  `,
  `-'                   '-`,
  `                       `,
  `         (~~~)         `,
  `                       `,
  `-.                   .-`,
  `  \       <--       /  `,
  `   '--.         .--'   `,
  `      |         |      `,
]

// This stands where the inner lane would be, and starts three rows down.
const large_island: List<Text> = [
  `         .---.`,
  `       /~~~~~~~\`,
  `       |~~~~~~~|`,
  `       \~~~~~~~/`,
  `         '---'`,
]

// A column and a row.
type Point = (Int, Int)

const outer_points: List<Point> = [
  (8, 2),
  (14, 2),
  (18, 4),
  (18, 6),
  (14, 8),
  (8, 8),
  (4, 6),
  (4, 4),
]

const inner_points: List<Point> = [
  (9, 3),
  (13, 3),
  (15, 4),
  (15, 6),
  (13, 7),
  (9, 7),
  (7, 6),
  (7, 4),
]

data Arm { way_out: Point, way_in: Point, arrow: u8 }

table arm(side: Side) -> Arm {
  :north => Arm { way_out: (8, 0), way_in: (14, 0), arrow: 'v' }
  :east  => Arm { way_out: (22, 4), way_in: (22, 6), arrow: '<' }
  :south => Arm { way_out: (14, 10), way_in: (8, 10), arrow: '^' }
  :west  => Arm { way_out: (0, 6), way_in: (0, 4), arrow: '>' }
}

// It has no edges, so that a sign can stick out on any side.
type Canvas { marks: Map<Point, u8> = Map() }

fn Canvas.mark(edit self, tile: Roundabout, point: Point, mark: u8) {
  @marks[(tile.column * tile_width + point.0, tile.row * tile_height + point.1)] = mark
}

fn Canvas.write(edit self, tile: Roundabout, start: Point, text: Str) {
  for offset, mark in text.bytes {
    if mark != ' ' { @mark(tile, (start.0 + offset, start.1), mark) }
  }
}

fn Canvas.lines(self) -> List<Text> {
  columns = @marks.map((point, _) => point.0).sorted()
  rows = @marks.map((point, _) => point.1).sorted()
  var lines = List<Text>()
  for row in rows[0]..=rows[rows.size - 1] {
    var line = List<u8>()
    for column in columns[0]..=columns[columns.size - 1] {
      line.push(@marks.get((column, row)) else ' ')
    }

    lines.push(line.trim_end().utf8_lossy())
  }

  lines
}

pub fn draw(scene: Scene, position: Position) -> List<Text> {
  var canvas = Canvas {}
  for tile in scene.road.roundabouts {
    for row, line in kerbs { canvas.write(tile, (0, row), line) }
    if not tile.has_inner_lane {
      for row, line in large_island { canvas.write(tile, (0, 3 + row), line) }
    }

    for (side, name) in tile.roads {
      sign = if name == scene.drivers[you].to { "*{name.upper_ascii()}*" } else { name }
      canvas.write(tile, sign_start(side, sign.size), sign)
    }
  }

  for id, space in scene.road.spaces {
    mark = match position.occupant(u8(id)) {
      some(who) if position.vehicles[who].at == u8(id) => symbol(scene, who)
      some(who) => symbol(scene, who).lower_ascii()
      none => empty_mark(space)
    }

    (index, point) = locate(space.place)
    canvas.mark(scene.road.roundabouts[index], point, mark)
  }

  canvas.lines()
}

pub fn symbol(scene: Scene, who: Size) -> u8 {
  if who == you { '@' } else { scene.drivers[who].name.upper_ascii()[0] }
}

fn sign_start(side: Side, length: Size) -> Point {
  match side {
    :north => (tile_width / 2 - length / 2, -1)
    :east => (tile_width + 2, tile_height / 2)
    :south => (tile_width / 2 - length / 2, tile_height + 1)
    :west => (-1 - length, tile_height / 2)
  }
}

fn empty_mark(space: Space) -> u8 {
  match space.place {
    :outer(_, _) => if space.exit is none { 'o' } else { '#' }
    :inner(_, _) => '.'
    :entrance(_, side) => arm(side).arrow
    :exit(_, _) | :link(_, _) => '='
  }
}

// Returns the place's roundabout, and its point on that tile.
fn locate(place: Place) -> (Size, Point) {
  match place {
    :outer(index, step) => (index, outer_points[step])
    :inner(index, step) => (index, inner_points[step])
    :entrance(index, side) => (index, arm(side).way_in)
    :exit(index, side) | :link(index, side) => (index, arm(side).way_out)
  }
}
