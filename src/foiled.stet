// The blocks that would have held you up, if the rules had allowed them.
import ./drive { Turn }
import ./highway_code { Breach, refusal }
import ./offences { breaks, can_be_supposed }
import ./perfect_play { is_sure_from }
import ./position { Manoeuvre, Position }
import ./scene { Scene, you }
import ./search { Search }
import ./turn { after_signal, has_signalled }

pub data Block { who: Size, manoeuvre: Manoeuvre, reason: Breach }

// Tests that the move is illegal, though not under rule 1, 2 or 4, and would have held you up.
spec fn is_foiled(
  scene: Scene,
  position: Position,
  who: Size,
  manoeuvre: Manoeuvre,
  promised: Int,
) -> Bool {
  opaque
  (any reason: Breach { breaks(scene, position, who, manoeuvre, reason) })
    and can_be_supposed(scene, position, who, manoeuvre)
    and after_supposing(scene, position, who, manoeuvre) is some(supposed)
    and breaks_promise(scene, supposed, who, promised)
}

// This is `supposing`, with a value even where that would panic.
spec fn after_supposing(
  scene: Scene,
  position: Position,
  who: Size,
  manoeuvre: Manoeuvre,
) -> Position? {
  if position.supposing(scene, who, manoeuvre) returns next { return next }
  none
}

spec fn breaks_promise(scene: Scene, supposed: Position, who: Size, promised: Int) -> Bool {
  if who >= scene.drivers.size { return false }
  if scene.drivers[who].kind != :learner {
    return not is_sure_from(scene, supposed, who + 1, promised)
  }

  any signal: Manoeuvre {
    after_signal(scene, supposed, who, signal) is some(signalled)
      and not is_sure_from(scene, signalled, who + 1, promised)
  }
}

// Tests that these are all of the turn's foiled blocks and no others, each with a true reason.
pub spec fn are_foiled_blocks(blocks: [Block], scene: Scene, played: Turn, promised: Int) -> Bool {
  are_foiled_up_to(played.traffic.size, blocks, scene, played, promised)
}

spec fn are_foiled_up_to(
  last: Size,
  blocks: [Block],
  scene: Scene,
  played: Turn,
  promised: Int,
) -> Bool {
  (every block in blocks {
    you < block.who <= last
      and breaks(scene, played.faced_by(block.who), block.who, block.manoeuvre, block.reason)
  })
    and every who in you + 1..=last {
      every manoeuvre: Manoeuvre {
        (any block in blocks { block.who == who and block.manoeuvre == manoeuvre })
          == is_foiled(scene, played.faced_by(who), who, manoeuvre, promised)
      }
    }
}

// Lists a turn's foiled blocks in the order of `why`. `promised` is the number of turns that the
// hint gave, including this one.
pub fn foiled_blocks(edit search: Search, played: Turn, promised: Int) -> List<Block> {
  proved require every who in you + 1..=played.traffic.size { has_signalled(played.faced_by(who)) }
  claim search.scene == old search.scene
  claim are_foiled_blocks(result, search.scene, played, promised)

  var blocks = List<Block>(), before = played.signalled
  for done, move in played.traffic {
    invariant search.scene == old search.scene and before == played.faced_by(done + 1)

    // The list is exact for the drivers that have had their move.
    invariant are_foiled_up_to(done, blocks, search.scene, played, promised)

    blocks.append(foiled_for(edit search, before, done + 1, promised))
    before = move.after
  }

  blocks
}

// `position` is the one in which this driver's move came.
fn foiled_for(edit search: Search, position: Position, who: Size, promised: Int) -> List<Block> {
  proved require has_signalled(position) and who > you
  claim search.scene == old search.scene
  claim every block in result {
    block.who == who and breaks(search.scene, position, who, block.manoeuvre, block.reason)
  }

  claim every manoeuvre: Manoeuvre {
    (any block in result { block.manoeuvre == manoeuvre })
      == is_foiled(search.scene, position, who, manoeuvre, promised)
  }

  var blocks = List<Block>()
  for manoeuvre in Manoeuvre.all {
    reason = refusal(search.scene, position, who, manoeuvre) else continue
    supposed = position.supposing(search.scene, who, manoeuvre) else continue
    if holds_you_up(edit search, supposed, who, promised) {
      blocks.push(Block { who, manoeuvre, reason })
    }
  }

  blocks
}

// `who` has just moved. If that's the second learner, it still has its next signal to choose.
fn holds_you_up(edit search: Search, supposed: Position, who: Size, promised: Int) -> Bool {
  proved require has_signalled(supposed) and who > you
  claim search.scene == old search.scene
  claim result == breaks_promise(search.scene, supposed, who, promised)

  if search.scene.drivers[who].kind != :learner {
    return not search.beats_traffic(supposed, who + 1, promised)
  }

  for signal in Manoeuvre.all {
    signalled = supposed.with_signal(search.scene, who, signal) else continue
    if not search.beats_traffic(signalled, who + 1, promised) { return true }
  }

  false
}
