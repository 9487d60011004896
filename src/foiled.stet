// The blocks that would have held you up, if the rules had allowed them.
import ./drive { Turn }
import ./highway_code { Refusal, refusal }
import ./position { Manoeuvre, Position }
import ./scene { you }
import ./search { Search }

pub data Block { who: Size, manoeuvre: Manoeuvre, reason: Refusal }

// Lists a turn's foiled blocks in the order of `why`. `promised` is the number of turns that the
// hint gave, including this one.
pub fn foiled_blocks(edit search: Search, played: Turn, promised: Int) -> List<Block> {
  var blocks = List<Block>()
  for (before, move) in played.moves() {
    if move.who != you {
      blocks.append(foiled_for(edit search, before, move.who, promised))
    }
  }

  blocks
}

// `position` is the one in which this driver's move came.
fn foiled_for(edit search: Search, position: Position, who: Size, promised: Int) -> List<Block> {
  var blocks = List<Block>()
  for manoeuvre in Manoeuvre.all {
    reason = refusal(search.scene, position, who, manoeuvre) else continue
    supposed = position.supposing(search.scene, who, manoeuvre) else continue
    if holds_you_up(edit search, supposed, who, promised) {
      blocks.push(Block { who, manoeuvre, reason })
    }
  }

  blocks
}

// `who` has just moved. If that's the second learner, it still has its next signal to choose.
fn holds_you_up(edit search: Search, supposed: Position, who: Size, promised: Int) -> Bool {
  if search.scene.drivers[who].kind != :learner {
    return not search.beats_traffic(supposed, who + 1, promised)
  }

  for signal in Manoeuvre.all {
    signalled = supposed.with_signal(search.scene, who, signal) else continue
    if not search.beats_traffic(signalled, who + 1, promised) { return true }
  }

  false
}
