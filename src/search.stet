// Perfect play for both sides, by searching as many turns ahead as there's fuel for.
import ./position { Manoeuvre, Position }
import ./scene { Scene, you }
import ./turn { Move, follow_in_order, has_left, legal_moves, your_move }

// The likeliest signals come first, which shortens the search and settles ties.
const signal_order: List<Manoeuvre> = [:exit, :fast, :ahead, :lane, :wait, :stall]

// What's known so far about the number of turns that you need from a position.
data Bounds { too_few: Int = 0, enough: Int? = none }

// `known` only saves time. No answer depends on what was asked before.
pub type Search {
  pub readonly scene: Scene,
  turns_on_empty_road: List<Int?>,
  known: Map<Position, Bounds>,
}

// The first signal of the quickest sure way out, and the turns that the whole way takes.
pub data Advice { signal: Manoeuvre, turns: Int }

pub fn Search.new(scene: Scene) -> Search {
  turns_on_empty_road = scene.road.distances_to(scene.routes[you].exit, may_go_fast: true)
  Search { scene, turns_on_empty_road, known: Map() }
}

// Returns none if the traffic can keep you there until the fuel runs out.
pub fn Search.advice(edit self, position: Position, fuel: Int) -> Advice? {
  for turns in 1..=fuel {
    if not @can_leave(position, turns) { continue }
    signal = @winning_signal(position, turns) else panic("a way out begins with a signal")
    return Advice { signal, turns }
  }

  none
}

// Returns the traffic's moves that keep you longest, given a position in which you've signalled.
// `fuel` includes this turn's.
pub fn Search.reply(edit self, signalled: Position, fuel: Int) -> List<Move> {
  claim result.size == max(@scene.drivers.size - 1, 0)
    and follow_in_order(@scene, signalled, result)

  var delay = 0
  while delay < fuel and not @beats_traffic(signalled, you + 1, delay + 1) { delay += 1 }

  var moves = List<Move>(), position = signalled
  for who in you + 1..@scene.drivers.size {
    invariant moves.size == who - 1 and follow_in_order(@scene, signalled, moves)
    invariant position == (moves.last()?.after else signalled)

    move = @move_that_holds(position, who, delay) else panic("some move keeps you that long")
    position = move.after
    moves.push(move)
  }

  moves
}

// Tests that you can be out within this many turns, whatever the traffic does.
fn Search.can_leave(edit self, position: Position, turns: Int) -> Bool {
  if has_left(@scene, position) { return turns >= 0 }
  at = position.vehicles[you].at else panic("you're on the board until you leave")
  at_least = @turns_on_empty_road[at] else panic("you can't take a wrong exit")
  if turns < at_least { return false }

  if @known.get(position) is some(bounds) {
    if turns <= bounds.too_few { return false }
    if bounds.enough is some(enough) and turns >= enough { return true }
  }

  is_enough = @winning_signal(position, turns) is not none
  edit bounds = @known.get_or_insert(position, Bounds {})
  if is_enough {
    // The search may have come round to this position again, and found a quicker way from it.
    bounds.enough = min(turns, bounds.enough else turns)
  } else {
    bounds.too_few = turns
  }

  is_enough
}

fn Search.winning_signal(edit self, position: Position, turns: Int) -> Manoeuvre? {
  for signal in signal_order {
    signalled = position.with_signal(@scene, you, signal) else continue
    if @beats_traffic(signalled, you + 1, turns) { return signal }
  }

  none
}

// This is `can_leave` for partway through a turn, when `who` is the next to move.
fn Search.beats_traffic(edit self, position: Position, who: Size, turns: Int) -> Bool {
  if who < @scene.drivers.size { return @move_that_holds(position, who, turns) is none }
  @can_leave(your_move(@scene, position).after, turns - 1)
}

// Finds a move after which you can't be sure of leaving within this many turns.
fn Search.move_that_holds(edit self, position: Position, who: Size, turns: Int) -> Move? {
  claim if result is some(move) { move.is_legal(@scene, position, who) }

  for move in take legal_moves(@scene, position, who) {
    if not @beats_traffic(move.after, who + 1, turns) { return move }
  }

  none
}
