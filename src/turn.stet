// The order of a turn: you signal, each of the others moves, and then you do.
import ./perfect_play { is_sure }
import ./position { Manoeuvre, Position }
import ./scene { Scene, you }

pub data Move { who: Size, manoeuvre: Manoeuvre, after: Position }

// These two are `with_signal` and `after`, with a value even where those would panic.
pub spec fn after_signal(
  scene: Scene,
  position: Position,
  who: Size,
  signal: Manoeuvre,
) -> Position? {
  if position.with_signal(scene, who, signal) returns next { return next }
  none
}

spec fn after_move(scene: Scene, position: Position, who: Size, manoeuvre: Manoeuvre) -> Position? {
  if position.after(scene, who, manoeuvre) returns next { return next }
  none
}

// Tests that `who` may make this move from this position, and that it ends where it says.
pub spec fn Move.is_legal(self, scene: Scene, position: Position, who: Int) -> Bool {
  signals_again = who != you and scene.drivers.get(who)?.kind == :learner
  @who == who
    and after_move(scene, position, @who, @manoeuvre) is some(after)
    and if signals_again {
      any signal: Manoeuvre { after_signal(scene, after, @who, signal) == @after }
    } else {
      after == @after
    }
}

// Tests that these are legal moves by the first of the traffic, in the order listed, each from the
// position that the one before left.
pub spec fn follow_in_order(scene: Scene, signalled: Position, moves: [Move]) -> Bool {
  every index, move in moves {
    move.is_legal(scene, if index == 0 { signalled } else { moves[index - 1].after }, index + 1)
  }
}

pub spec fn has_signalled(position: Position) -> Bool {
  position.vehicles.get(you)?.signal is not none
}

// Lists all that a driver may do. The second learner's move includes choosing its next signal.
pub fn legal_moves(scene: Scene, position: Position, who: Size) -> List<Move> {
  claim not result.is_empty()
  claim every move in result { move.is_legal(scene, position, who) }
  claim every move: Move {
    if move.is_legal(scene, position, who) { result.has(move) }
  }

  var moves = List<Move>()
  for tried, manoeuvre in Manoeuvre.all {
    invariant every move: Move {
      if move.is_legal(scene, position, who) and Int(move.manoeuvre) < tried { moves.has(move) }
    }

    after = position.after(scene, who, manoeuvre) else continue
    if who != you and scene.drivers[who].kind == :learner {
      spec earlier = moves
      for offered, signal in Manoeuvre.all {
        invariant every move in earlier { moves.has(move) }
        invariant every other: Manoeuvre {
          if Int(other) < offered and after.with_signal(scene, who, other) is some(next) {
            moves.has(Move { who, manoeuvre, after: next })
          }
        }

        signalled = after.with_signal(scene, who, signal) else continue
        moves.push(Move { who, manoeuvre, after: signalled })
      }
    } else {
      moves.push(Move { who, manoeuvre, after })
    }
  }

  // The search would take a driver with no move for one who can't stop you.
  if moves.is_empty() { panic("the rules always leave a move, and a signal") }
  moves
}

// Ends the turn. Your signal leaves you just one legal move.
pub fn your_move(scene: Scene, position: Position) -> Move {
  claim result.is_legal(scene, position, you)
  claim if has_signalled(position) {
    every move: Move {
      if move.is_legal(scene, position, you) { move == result }
    }
  }

  for manoeuvre in Manoeuvre.all {
    after = position.after(scene, you, manoeuvre) else continue
    return Move { who: you, manoeuvre, after }
  }

  panic("the rules always leave a move")
}

pub fn has_left(scene: Scene, position: Position) -> Bool {
  claim result == is_sure(scene, position, 0)

  position.vehicles[you].at == scene.routes[you].exit
}
