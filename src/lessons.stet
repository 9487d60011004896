// The course. Each lesson can be won against perfect play, which lessons.tests checks.
import ./drive { Drive }
import ./road { Place, Roundabout, Side }
import ./scene { Driver, Scene }

pub data Lesson {
  title: Text,
  briefing: Text,
  roundabouts: List<Roundabout>,
  drivers: List<Driver>,
  fuel: Size,
  first_lap: Int = 1,
}

pub fn Lesson.begin(self) -> Drive {
  Drive.new(Scene.new(@roundabouts, @drivers), @fuel, @first_lap)
}

// The roads are named clockwise from the north.
fn crossroads(names: [Str; 4], has_inner_lane: Bool = true) -> Roundabout {
  roads: List<(Side, Text)> = [
    (:north, names[0]),
    (:east, names[1]),
    (:south, names[2]),
    (:west, names[3]),
  ]
  Roundabout { has_inner_lane, roads }
}

fn pupil(from: Str, to: Str, start: Place, stalls: u8) -> Driver {
  Driver { name: "pupil", kind: :learner, from, to, start, stalls }
}

pub const lessons: List<Lesson> = [
  Lesson {
    title: "The Village Circle",
    briefing: `"Take the second exit when it's safe," says the instructor. That was eleven laps ago. Each time, the Micra has pulled out of the Farm just ahead of you, taken your exit and stopped on the crossing. But it takes a while to get back, and it has to give way if you're there first.`,
    roundabouts: [crossroads(["Church", "Home", "Pond", "Farm"], has_inner_lane: false)],
    drivers: [
      pupil("Farm", "Home", :outer(0, 0), stalls: 0),
      Driver { name: "Micra", from: "Farm", to: "Home", start: :outer(0, 1) },
    ],
    fuel: 24,
    first_lap: 12,
  },
  Lesson {
    title: "Clutch Control",
    briefing: `"Three neighbours have errands at the Dump. Each may stop on the crossing for one turn, and no longer. The battery is good for one restart. When you intend to stall, tell me first."`,
    roundabouts: [crossroads(["School", "Dump", "Green", "Pub"], has_inner_lane: false)],
    drivers: [
      pupil("Green", "Dump", :outer(0, 3), stalls: 1),
      Driver { name: "Fiesta", from: "Pub", to: "Dump" },
      Driver { name: "Micra", from: "Pub", to: "Dump", start: :outer(0, 0) },
      Driver { name: "Rover", from: "School", to: "Dump", start: :outer(0, 1) },
    ],
    fuel: 20,
  },
  Lesson {
    title: "The Inside Lane",
    briefing: `"There are two lanes, and you have chosen the one with no exits. It has one merit. A car that commits itself has to go all the way to its exit, and is then some time getting back."`,
    roundabouts: [crossroads(["Station", "Bypass", "Baths", "Mill"])],
    drivers: [
      pupil("Baths", "Bypass", :inner(0, 0), stalls: 0),
      Driver { name: "Saab", from: "Mill", to: "Bypass" },
      Driver { name: "Jaguar", from: "Station", to: "Bypass", start: :outer(0, 1) },
    ],
    fuel: 26,
  },
  Lesson {
    title: "The Number 41",
    briefing: `"A bus may not draw level with a learner. If you stop, it stops, and nobody can get out of the entrance that it has stopped at. There are forty people on it. Do not look at them."`,
    roundabouts: [crossroads(["Library", "Depot", "Market", "Gasworks"])],
    drivers: [
      pupil("Gasworks", "Depot", :inner(0, 1), stalls: 1),
      Driver { name: "bus", kind: :bus, from: "Market", to: "Depot" },
      Driver { name: "Cortina", from: "Library", to: "Depot", start: :outer(0, 1) },
      Driver { name: "Princess", from: "Library", to: "Depot" },
    ],
    fuel: 18,
  },
  Lesson {
    title: "Harvest",
    briefing: `"Two roundabouts. The road between them is an exit at one end and an entrance at the other, with the drawbacks of both. A tractor rests after every move. So would you."`,
    roundabouts: [
      Roundabout { roads: [(:west, "Manor")] },
      Roundabout {
        column: 1,
        has_inner_lane: true,
        roads: [(:north, "Top Field"), (:east, "Silo"), (:south, "Low Field")],
      },
    ],
    drivers: [
      pupil("Manor", "Silo", :outer(0, 4), stalls: 1),
      Driver { name: "Range Rover", from: "Manor", to: "Silo" },
      Driver {
        name: "tractor",
        kind: :tractor,
        from: "Top Field",
        to: "Silo",
        start: :outer(1, 2),
      },
      Driver { name: "muck spreader", kind: :tractor, from: "Silo", to: "Low Field" },
    ],
    fuel: 28,
  },
  Lesson {
    title: "A Private Service",
    briefing: `"Nobody passes a hearse, in either lane, and it may pause wherever it likes. Its passenger is in no hurry. He was one of mine."`,
    roundabouts: [crossroads(["Chapel", "Cemetery", "Florist", "Allotments"])],
    drivers: [
      pupil("Florist", "Cemetery", :outer(0, 4), stalls: 1),
      Driver { name: "tractor", kind: :tractor, from: "Allotments", to: "Cemetery" },
      Driver { name: "hearse", kind: :hearse, from: "Chapel", to: "Cemetery" },
      Driver { name: "Daimler", from: "Chapel", to: "Cemetery", start: :outer(0, 1) },
    ],
    fuel: 24,
  },
  Lesson {
    title: "The Relief Road",
    briefing: `"These three were built to ease the traffic. You too may wait on a crossing for a turn. It is sometimes quicker."`,
    roundabouts: [
      Roundabout { roads: [(:north, "Estate"), (:west, "Town")] },
      Roundabout { column: 1, has_inner_lane: true },
      Roundabout { column: 2, roads: [(:north, "Hospital"), (:east, "Sea"), (:south, "Carpets")] },
    ],
    drivers: [
      pupil("Town", "Sea", :outer(0, 1), stalls: 1),
      Driver { name: "hearse", kind: :hearse, from: "Sea", to: "Sea", start: :outer(2, 5) },
      Driver { name: "Austin", from: "Carpets", to: "Sea" },
      Driver { name: "bus", kind: :bus, from: "Estate", to: "Hospital", start: :outer(1, 1) },
    ],
    fuel: 28,
  },
  Lesson {
    title: "The Other Learner",
    briefing: `"That is Keith, with a rival school. He signals a turn ahead, as you do, and you must leave him room, as he must you. He has one stall in him. I would not wave."`,
    roundabouts: [crossroads(["College", "Retail Park", "Canal", "Barracks"])],
    drivers: [
      pupil("Canal", "Retail Park", :inner(0, 6), stalls: 1),
      Driver { name: "learner", kind: :learner, from: "Barracks", to: "Canal", stalls: 1 },
      Driver { name: "Sierra", from: "College", to: "Retail Park" },
      Driver { name: "Metro", from: "Retail Park", to: "Canal", start: :inner(0, 4) },
    ],
    fuel: 20,
  },
  Lesson {
    title: "The Magic Roundabout",
    briefing: `"Five roundabouts. They won an award. You may go by the north or by the east, and there is somebody waiting on each. That is Keith again. After this one I retire, wherever we are."`,
    roundabouts: [
      Roundabout { roads: [(:north, "Crematorium"), (:west, "Ward")] },
      Roundabout { column: 1, has_inner_lane: true },
      Roundabout {
        column: 2,
        roads: [(:north, "Test Centre"), (:east, "Home"), (:south, "Piggery")],
      },
      Roundabout { row: 1, roads: [(:west, "Work")] },
      Roundabout { column: 1, row: 1, roads: [(:east, "Stadium"), (:south, "Bus Station")] },
    ],
    drivers: [
      pupil("Work", "Home", :outer(3, 7), stalls: 1),
      Driver { name: "hearse", kind: :hearse, from: "Ward", to: "Crematorium" },
      Driver { name: "tractor", kind: :tractor, from: "Piggery", to: "Home", start: :outer(2, 5) },
      Driver { name: "bus", kind: :bus, from: "Bus Station", to: "Stadium" },
      Driver {
        name: "learner",
        kind: :learner,
        from: "Test Centre",
        to: "Home",
        start: :outer(2, 1),
        stalls: 1,
      },
    ],
    fuel: 36,
  },
]
