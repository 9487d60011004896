// Tells what happened in a turn, and why nothing else did.
import ./drive { Turn }
import ./foiled { Block }
import ./highway_code { refusal }
import ./position { Manoeuvre, Position }
import ./rule_book { explain, title }
import ./scene { Scene, you }
import ./turn { Move }

const pedestrians: List<Text> = [
  "a nun",
  "a man with a ladder",
  "some ducks",
  "a school party",
  "the vicar",
  "a woman who turns out not to be crossing",
  "two men and a pane of glass",
]

// Returns a line for each move that can be seen.
pub fn tell(scene: Scene, played: Turn) -> List<Text> {
  var lines: List<Text> = ["You signal {played.signal.name}."]
  for (before, move) in played.moves() {
    lines.extend(signal_report(scene, before, move))
    if move.who == you {
      lines.push(your_deed(scene, before, move.manoeuvre))
    } else if deed(scene, before, move, played.before.fuel) is some(words) {
      lines.push("The {scene.drivers[move.who].name} {words}.")
    }
  }

  lines
}

// Says why a learner isn't doing what it signalled, if it isn't.
fn signal_report(scene: Scene, before: Position, move: Move) -> List<Text> {
  signal = before.vehicles[move.who].signal else return []
  reason = refusal(scene, before, move.who, signal) else return []
  whose: Text = if move.who == you { "Your" } else { "The {scene.drivers[move.who].name}'s" }
  var lines: List<Text> = [
    "{whose} '{signal.name}' is refused: {explain(scene, move.who, reason)}.",
  ]
  if move.who == you and signal != :ahead and refusal(scene, before, you, :ahead) is some(second) {
    lines.push("Nor can you go ahead: {explain(scene, you, second)}.")
  }

  lines
}

fn your_deed(scene: Scene, before: Position, manoeuvre: Manoeuvre) -> Text {
  at = before.vehicles[you].at else panic("you're on the board until you leave")
  space = scene.road.spaces[at]
  match manoeuvre {
    :ahead => if space.is_on_roundabout() { "You go ahead." } else { "You join the roundabout." }
    :fast => "You go two spaces, in second gear."
    :lane => if space.place is :inner(_, _) {
      "You move out a lane."
    } else {
      "You move in a lane."
    }
    :exit => "You take the exit."
    :wait => "You wait."
    :stall => "You stall, as announced."
  }
}

// Returns none for a vehicle that stays off the board. `fuel` only varies the pedestrians.
fn deed(scene: Scene, before: Position, move: Move, fuel: Size) -> Text? {
  driver = scene.drivers[move.who]
  vehicle = before.vehicles[move.who]
  at = vehicle.at else {
    return if move.manoeuvre == :ahead { "is back at the {driver.from} entrance" } else { none }
  }

  space = scene.road.spaces[at]
  match move.manoeuvre {
    :ahead if space.is_on_roundabout() => "goes ahead"
    :ahead if space.ahead is none => "drives off, having forgotten something"
    :ahead => "joins the roundabout"
    :fast => "goes two spaces"
    :lane => if space.place is :inner(_, _) { "moves out a lane" } else { "moves in a lane" }
    :exit if space.exit == scene.routes[move.who].exit => "takes its exit"
    :exit => "takes the road to the next roundabout"
    :stall => "stalls"
    :wait if vehicle.may_pause and driver.kind == :tractor => "rests"
    :wait if vehicle.signal is some(signal) and signal != :wait => "waits"
    :wait
      if vehicle.signal is none
        and refusal(scene, before, move.who, :ahead) is some(reason)
        and reason != :exit_is_due => "waits: {explain(scene, move.who, reason)}"
    :wait if space.is_crossing() =>
      "stops at the crossing for {pedestrians[(fuel + move.who) % pedestrians.size]}"
    :wait if space.is_on_roundabout() and driver.kind == :hearse => "pauses, out of respect"
    :wait => "waits at the line, in no hurry"
  }
}

pub fn tell_foiled(scene: Scene, block: Block) -> Text {
  attempt = "The {scene.drivers[block.who].name}'s '{block.manoeuvre.name}'"
  "{attempt} would have held you up, but {explain(scene, block.who, block.reason)}."
}

// Gives the verdict on every move that each driver might have made in the turn.
pub fn verdicts(scene: Scene, played: Turn) -> List<Text> {
  var lines = List<Text>()
  for (before, move) in played.moves() {
    lines.push("For {title(scene, move.who)}:")
    for manoeuvre in Manoeuvre.all {
      verdict: Text = match refusal(scene, before, move.who, manoeuvre) {
        some(reason) => "no, {explain(scene, move.who, reason)}"
        none => if manoeuvre == move.manoeuvre { "legal, and done" } else { "legal" }
      }

      lines.push("  {manoeuvre.name.pad_end(5)}  {verdict}")
    }
  }

  lines
}
