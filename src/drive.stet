// One attempt at a lesson: the turns so far, the fuel and the laps.
import ./highway_code { signal_breach }
import ./perfect_play { is_sure, is_sure_from }
import ./position { Manoeuvre, Position, Vehicle }
import ./real_reply { after_reply, goes_through }
import ./road { spaces_per_lap }
import ./scene { Scene, you }
import ./search { Search }
import ./turn { Move, after_signal, follow_in_order, has_left, your_move }

// How things stand between turns. `distance` counts the spaces that you've driven on roundabouts.
pub data Standing { position: Position, fuel: Size, distance: Size }

pub fn Standing.lap(self) -> Int { 1 + @distance / spaces_per_lap }

pub fn Standing.is_over(self, scene: Scene) -> Bool { @fuel == 0 or has_left(scene, @position) }

pub data Turn {
  before: Standing,
  signal: Manoeuvre,
  signalled: Position,
  traffic: List<Move>,
  yours: Move,
  after: Standing,
}

// A turn is your signal, one legal move by each of the others in the order listed, and then one by
// you. Each starts from the position that the one before left, and it all takes one unit of fuel.
pub spec fn Turn.is_lawful(self, scene: Scene) -> Bool {
  @before.position.with_signal(scene, you, @signal) == @signalled
    and @traffic.size == scene.drivers.size - 1
    and follow_in_order(scene, @signalled, @traffic)
    and @yours.is_legal(scene, @traffic.last()?.after else @signalled, you)
    and @after.position == @yours.after
    and @after.fuel == @before.fuel - 1
}

// Tests that you hadn't left yet, and that the traffic gave you no way out that you didn't have.
pub spec fn Turn.concedes_nothing(self, scene: Scene) -> Bool {
  not is_sure(scene, @before.position, 0) and every turns in 1..=@before.fuel {
    if is_sure(scene, @after.position, turns - 1) { is_sure(scene, @before.position, turns) }
  }
}

// Tests that the traffic kept you from doing what you signalled.
pub fn Turn.is_refused(self) -> Bool { @yours.manoeuvre != @signal }

// Returns the position in which this other driver's move came.
pub spec fn Turn.faced_by(self, who: Int) -> Position {
  @traffic.get(who - 2)?.after else @signalled
}

// Returns each move of the turn in order, with the position that it was made in.
pub fn Turn.moves(self) -> List<(Position, Move)> {
  claim result.size == @traffic.size + 1
  claim every index, (_, move) in result { move == (@traffic.get(index) else @yours) }
  claim every index, (position, _) in result {
    position == if index == 0 { @signalled } else { @traffic[index - 1].after }
  }

  var moves = List<(Position, Move)>(), position = @signalled
  for move in @traffic + [@yours] {
    moves.push((position, move))
    position = move.after
  }

  moves
}

// Returns how things stand after this signal, the traffic's real reply and your move.
pub spec fn after_real_turn(scene: Scene, before: Standing, signal: Manoeuvre) -> Standing? {
  claim if result is some(after) { after.fuel < before.fuel }

  signalled = try after_signal(scene, before.position, you, signal)
  if before.fuel > 0
      and your_move(scene, after_reply(scene, signalled, before.fuel)) returns yours
      and spaces_round(scene, before.position, yours.manoeuvre) returns spaces {
    distance = try Size.of(before.distance + spaces)
    return Standing { position: yours.after, fuel: before.fuel - 1, distance }
  }

  none
}

// Fails with the `Breach` if the signal can't be given.
pub fn play_turn(edit search: Search, before: Standing, signal: Manoeuvre) -> Turn {
  require before.fuel > 0
  claim search.scene == old search.scene
  claim fails == (before.position.with_signal(search.scene, you, signal) is none)
  claim if succeeds {
    result.before == before and result.signal == signal and result.is_lawful(search.scene)
  }

  // Nothing that the traffic does can move you, or change the signal that you're held to.
  claim if succeeds {
    every move in result.traffic {
      move.after.vehicles[you] == Vehicle { ..before.position.vehicles[you], signal }
    }
  }

  // The turn leaves you just the way out that your signal had made sure of, and none quicker.
  claim if succeeds {
    every turns in 1..=before.fuel {
      is_sure(search.scene, result.after.position, turns - 1)
        == is_sure_from(search.scene, result.signalled, you + 1, turns)
    }
  }

  claim if succeeds {
    (result.yours.manoeuvre == signal)
      == goes_through(search.scene, before.position, before.fuel, signal)
  }

  claim if succeeds {
    after_real_turn(search.scene, before, signal) == result.after
  }

  vehicle = before.position.vehicles[you]
  if signal_breach(search.scene, you, vehicle, signal) is some(reason) { fail reason }
  signalled = before.position.with_signal(search.scene, you, signal) else panic("it's allowed")
  traffic = search.reply(signalled, before.fuel)
  yours = your_move(search.scene, traffic.last()?.after else signalled)
  after = Standing {
    position: yours.after,
    fuel: before.fuel - 1,
    distance: before.distance + spaces_round(search.scene, before.position, yours.manoeuvre),
  }

  Turn { before, signal, signalled, traffic, yours, after }
}

fn spaces_round(scene: Scene, position: Position, manoeuvre: Manoeuvre) -> Size {
  at = position.vehicles[you].at else panic("you're on the board until you leave")
  if not scene.road.spaces[at].is_on_roundabout() { return 0 }
  match manoeuvre {
    :ahead | :lane => 1
    :fast => 2
    :exit | :wait | :stall => 0
  }
}

pub type Drive { pub search: Search, pub readonly start: Standing, pub readonly turns: List<Turn> }
  // Each turn begins where the one before ended, and burns one unit, whatever has been taken back.
  claim every index, played in @turns {
    played.before == (if index == 0 { @start } else { @turns[index - 1].after })
      and played.after.fuel == @start.fuel - index - 1
  }

pub fn Drive.new(scene: Scene, fuel: Size, first_lap: Int = 1) -> Drive {
  distance = (first_lap - 1) * spaces_per_lap
  start = Standing { position: Position.at_start_of(scene), fuel, distance }
  Drive { search: Search.new(scene), start, turns: [] }
}

pub fn Drive.scene(self) -> read Scene { @search.scene }

pub fn Drive.now(self) -> Standing { @turns.last()?.after else @start }

// Returns how things stood once this many turns had been driven.
pub spec fn Drive.after_turn(self, turn: Int) -> Standing {
  @turns.get(turn - 1)?.after else @start
}

// This can't be a claim on the type, since other modules edit `search`. A Session claims it.
pub spec fn Drive.was_opposed_perfectly(self) -> Bool {
  every played in @turns { played.concedes_nothing(@scene()) }
}

pub fn Drive.is_over(self) -> Bool { @now().is_over(@scene()) }

pub spec fn Drive.ends_in_a_win(self) -> Bool {
  is_sure(@scene(), @after_turn(@turns.size).position, 0)
}

pub fn Drive.is_won(self) -> Bool {
  claim result == @ends_in_a_win()

  has_left(@scene(), @now().position)
}

// Fails if the signal can't be given, which costs nothing. One that's refused takes the turn.
pub fn Drive.signal(edit self, signal: Manoeuvre) -> Turn {
  require not @is_over()
  claim @turns == if succeeds { old @turns + [result] } else { old @turns }
  claim fails == ((old self).now().position.with_signal(@scene(), you, signal) is none)
  claim if succeeds { result.signal == signal and result.is_lawful(@scene()) }
  claim @scene() == old @scene()
  claim if succeeds { result.concedes_nothing(@scene()) }
  claim if succeeds {
    was = (old self).now()
    (result.yours.manoeuvre == signal) == goes_through(@scene(), was.position, was.fuel, signal)
  }

  played = play_turn(edit @search, @now(), signal)
  @turns.push(played)
  played
}

// Takes back the last turn. Returns false if there wasn't one.
pub fn Drive.undo(edit self) -> Bool { @turns.pop() is not none }

// Takes back this turn, counted from 1, and all after it. Returns false if it hasn't been driven.
pub fn Drive.go_back_to(edit self, turn: Int) -> Bool {
  require turn >= 1
  claim result == (turn <= (old @turns).size)
  claim @turns == if result { (old @turns)[..turn - 1] } else { old @turns }

  if turn > @turns.size { return false }
  @turns.truncate(turn - 1)
  true
}

pub fn Drive.restart(edit self) { @turns.clear() }
