// What the instructor says to pass the time.
import ./drive { Turn }
import ./scene { Scene }

const low_fuel = 4
const on_low_fuel = "That light is the fuel. It is not a reward."

const on_any_lap: List<Text> = [
  "My wife and I met on a gyratory. Neither of us could get off.",
  "You are getting very good at this part.",
  "The begonias were not out when we arrived.",
  "I have a flask. It is not for sharing, but I have it.",
  "In France they go round the other way. I am told it is no help.",
  "Nobody here has done anything wrong. I want you to remember that.",
  "That man at the bus stop has started nodding to us.",
  "I charge by the hour. I mention it only as a fact.",
  "I had a pupil who left on the first lap. I don't know what became of her.",
  "The left-hand tyres are doing most of the work.",
  "We have now been here long enough to register with a doctor.",
  "I was going to be a marine biologist.",
]

// A lap is only sure to pass your exit if there's just one roundabout.
const on_a_lap_of_one_roundabout: List<Text> =
  ["That was our exit, a while back. It will come round again."] + on_any_lap

const on_a_lap_of_several: List<Text> =
  ["That is eight spaces. I am obliged to call it a lap."] + on_any_lap

// A drive lasts about this many laps. Each lesson starts that much further on in the remarks for a
// lap, so that it seldom repeats the lesson before.
const typical_laps = 3

const on_a_refused_exit: List<Text> = [
  "Beautifully observed. Not by you.",
  "That was perfectly legal. I checked.",
  "Never mind. It was a very clear signal.",
  "You could learn a lot from that driver.",
  "We'll take the next one.",
]

const on_a_stall: List<Text> = [
  "Handbrake. Neutral. Dignity.",
  "That is the most controlled thing you have done.",
  "I shall put that down as tactics.",
]

// Returns a remark if the turn calls for one. `lesson_index` counts from 0, and varies the choice.
pub fn remark(scene: Scene, played: Turn, lesson_index: Size) -> Text? {
  // The rule says 4 units. If this said `low_fuel`, it would still hold with that set wrongly.
  claim (result == on_low_fuel) == (played.after.fuel == 4)

  lap = played.after.lap()
  if played.after.fuel == low_fuel { return on_low_fuel }
  if played.signal == :stall { return in_rotation(on_a_stall, lesson_index) }
  if played.signal == :exit and played.is_refused() {
    return in_rotation(on_a_refused_exit, lesson_index + lap)
  }

  if lap == played.before.lap() { return none }
  in_rotation(on_a_new_lap(scene), typical_laps * lesson_index + lap)
}

fn on_a_new_lap(scene: Scene) -> [Text] {
  if scene.road.roundabouts.size > 1 { on_a_lap_of_several } else { on_a_lap_of_one_roundabout }
}

fn in_rotation(remarks: [Text], number: Int) -> Text { remarks[number % remarks.size] }
