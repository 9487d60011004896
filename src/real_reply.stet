// Which of its best replies the traffic really gives, and so whether a signal goes through. Only
// claims use this. It has no memory, so it gives a hint and the turn that follows the same answer.
import ./perfect_play { is_sure_from }
import ./position { Manoeuvre, Position }
import ./scene { Scene, you }
import ./turn { Move, after_signal, legal_moves }

// Tests that after the traffic's real reply, you make the very manoeuvre that you signalled.
pub spec fn goes_through(scene: Scene, position: Position, fuel: Int, signal: Manoeuvre) -> Bool {
  after_signal(scene, position, you, signal) is some(signalled) and any move: Move {
    move.is_legal(scene, after_reply(scene, signalled, fuel), you) and move.manoeuvre == signal
  }
}

// Returns the position in which your move comes.
pub spec fn after_reply(scene: Scene, signalled: Position, fuel: Int) -> Position {
  after_holding(scene, signalled, you + 1, longest_delay(scene, signalled, fuel))
}

// Returns the most turns, up to the fuel, that the traffic can keep you for.
pub spec fn longest_delay(scene: Scene, signalled: Position, fuel: Int) -> Int {
  decreases max(fuel, 0)
  claim 0 <= result <= max(fuel, 0) and not is_sure_from(scene, signalled, you + 1, result)
  claim result >= fuel or is_sure_from(scene, signalled, you + 1, result + 1)

  if fuel <= 0 { return 0 }
  if not is_sure_from(scene, signalled, you + 1, fuel) { return fuel }
  longest_delay(scene, signalled, fuel - 1)
}

// Each driver from `who` on makes the first move that keeps you for this many turns.
pub spec fn after_holding(scene: Scene, position: Position, who: Size, turns: Int) -> Position {
  decreases max(scene.drivers.size - who, 0)

  if who >= scene.drivers.size { return position }
  move = first_that_holds(scene, position, who, turns) else return position
  after_holding(scene, move.after, who + 1, turns)
}

pub spec fn first_that_holds(scene: Scene, position: Position, who: Size, turns: Int) -> Move? {
  if who < scene.drivers.size and legal_moves(scene, position, who) returns moves {
    return moves.first_where(move => not is_sure_from(scene, move.after, who + 1, turns))
  }

  none
}
