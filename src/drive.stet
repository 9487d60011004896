// One attempt at a lesson: the turns so far, the fuel and the laps.
import ./highway_code { signal_refusal }
import ./position { Manoeuvre, Position }
import ./road { spaces_per_lap }
import ./scene { Scene, you }
import ./search { Search }
import ./turn { Move, has_left, your_move }

// How things stand between turns. `distance` counts the spaces that you've driven on roundabouts.
pub data Standing { position: Position, fuel: Size, distance: Size }

pub fn Standing.lap(self) -> Int { 1 + @distance / spaces_per_lap }

pub fn Standing.is_over(self, scene: Scene) -> Bool { @fuel == 0 or has_left(scene, @position) }

pub data Turn {
  before: Standing,
  signal: Manoeuvre,
  signalled: Position,
  traffic: List<Move>,
  yours: Move,
  after: Standing,
}

// Returns each move of the turn in order, with the position that it was made in.
pub fn Turn.moves(self) -> List<(Position, Move)> {
  var moves = List<(Position, Move)>(), position = @signalled
  for move in @traffic + [@yours] {
    moves.push((position, move))
    position = move.after
  }

  moves
}

// Fails with the `Refusal` if the rules don't allow the signal.
pub fn play_turn(edit search: Search, before: Standing, signal: Manoeuvre) -> Turn {
  require before.fuel > 0

  vehicle = before.position.vehicles[you]
  if signal_refusal(search.scene, you, vehicle, signal) is some(reason) { fail reason }
  signalled = before.position.with_signal(search.scene, you, signal) else panic("it's allowed")
  traffic = search.reply(signalled, before.fuel)
  yours = your_move(search.scene, traffic.last()?.after else signalled)
  after = Standing {
    position: yours.after,
    fuel: before.fuel - 1,
    distance: before.distance + spaces_round(search.scene, before.position, yours.manoeuvre),
  }

  Turn { before, signal, signalled, traffic, yours, after }
}

fn spaces_round(scene: Scene, position: Position, manoeuvre: Manoeuvre) -> Size {
  at = position.vehicles[you].at else panic("you're on the board until you leave")
  if not scene.road.spaces[at].is_on_roundabout() { return 0 }
  match manoeuvre {
    :ahead | :lane => 1
    :fast => 2
    :exit | :wait | :stall => 0
  }
}

pub type Drive { pub search: Search, pub readonly start: Standing, pub readonly turns: List<Turn> }

pub fn Drive.new(scene: Scene, fuel: Size, first_lap: Int = 1) -> Drive {
  distance = (first_lap - 1) * spaces_per_lap
  start = Standing { position: Position.at_start_of(scene), fuel, distance }
  Drive { search: Search.new(scene), start, turns: [] }
}

pub fn Drive.now(self) -> Standing { @turns.last()?.after else @start }

pub fn Drive.is_over(self) -> Bool { @now().is_over(@search.scene) }

pub fn Drive.is_won(self) -> Bool { has_left(@search.scene, @now().position) }

// A signal that's refused costs nothing.
pub fn Drive.signal(edit self, signal: Manoeuvre) -> Turn {
  require not @is_over()
  claim @turns == if succeeds { old @turns + [result] } else { old @turns }

  played = play_turn(edit @search, @now(), signal)
  @turns.push(played)
  played
}

// Takes back the last turn. Returns false if there wasn't one.
pub fn Drive.undo(edit self) -> Bool { @turns.pop() is not none }

pub fn Drive.restart(edit self) { @turns.clear() }
