// What you see before each signal: the gauges, the board and who is on it.
import ./board
import ./drive { Standing }
import ./highway_code { signal_breach }
import ./position { Manoeuvre, Vehicle }
import ./scene { Scene, you }

pub fn draw(scene: Scene, standing: Standing) -> List<Text> {
  var lines = board.draw(scene, standing.position)
  lines.push("")
  for who, vehicle in standing.position.vehicles { lines.push(legend(scene, who, vehicle)) }
  lines
}

fn legend(scene: Scene, who: Size, vehicle: Vehicle) -> Text {
  driver = scene.drivers[who]
  var notes: List<Text> = [
    if who == you { "for {driver.to}" } else { "{driver.from} to {driver.to}" },
  ]
  if vehicle.at is none { notes.push("away") }

  // A learner's signal, or your prompt, says more than this would.
  if vehicle.may_pause and driver.kind != :learner {
    notes.push(if driver.kind == :tractor { "must rest" } else { "may wait" })
  }

  if vehicle.signal is some(signal) { notes.push("signalling {signal.name}") }
  if driver.stalls > 0 {
    notes.push("{Int(vehicle.stalls).with_noun("stall", "stalls")} left")
  }

  name: Text = if who == you { "you" } else { driver.name }
  "  {Char(board.symbol(scene, who))}  {name.pad_end(13)}  {notes.join(", ")}"
}

// `turn` is the one to come, counted from 1.
pub fn prompt(scene: Scene, standing: Standing, turn: Int) -> Text {
  vehicle = standing.position.vehicles[you]
  signals = Manoeuvre.all.filter(signal => signal_breach(scene, you, vehicle, signal) is none)
  names = signals.map(signal => signal.name).join(", ")
  "Turn {turn}, lap {standing.lap()}, fuel {standing.fuel}. Your signal? ({names})"
}
