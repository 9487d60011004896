// The order of a turn: you signal, each of the others moves, and then you do.
import ./position { Manoeuvre, Position }
import ./scene { Scene, you }

pub data Move { who: Size, manoeuvre: Manoeuvre, after: Position }

// Lists all that a driver may do. The second learner's move includes choosing its next signal.
pub fn legal_moves(scene: Scene, position: Position, who: Size) -> List<Move> {
  var moves = List<Move>()
  for manoeuvre in Manoeuvre.all {
    after = position.after(scene, who, manoeuvre) else continue
    if who != you and scene.drivers[who].kind == :learner {
      for signal in Manoeuvre.all {
        signalled = after.with_signal(scene, who, signal) else continue
        moves.push(Move { who, manoeuvre, after: signalled })
      }
    } else {
      moves.push(Move { who, manoeuvre, after })
    }
  }

  moves
}

// Ends the turn. Your signal leaves you just one legal move.
pub fn your_move(scene: Scene, position: Position) -> Move {
  for manoeuvre in Manoeuvre.all {
    after = position.after(scene, you, manoeuvre) else continue
    return Move { who: you, manoeuvre, after }
  }

  panic("the rules always leave a move")
}

pub fn has_left(scene: Scene, position: Position) -> Bool {
  position.vehicles[you].at == scene.routes[you].exit
}
