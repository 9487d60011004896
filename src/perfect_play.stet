// What perfect play means: minimax over every legal move, with no memory and no cut-offs. Only
// claims use this, and it mustn't call the search that it judges.
import ./position { Manoeuvre, Position }
import ./scene { Scene, you }
import ./turn { Move, after_signal }

// Tests that you can be out within this many turns, whatever the traffic does.
pub spec fn is_sure(scene: Scene, position: Position, turns: Int) -> Bool {
  decreases (max(turns + 1, 0), scene.drivers.size + 1)

  at = position.vehicles.get(you)?.at else return false
  if scene.routes.get(you)?.exit == at { return turns >= 0 }
  turns > 0 and any signal: Manoeuvre {
    after_signal(scene, position, you, signal) is some(signalled)
      and is_sure_from(scene, signalled, you + 1, turns)
  }
}

// This is `is_sure` for partway through a turn, when `who` is the next to move.
pub spec fn is_sure_from(scene: Scene, position: Position, who: Size, turns: Int) -> Bool {
  decreases (max(turns + 1, 0), max(scene.drivers.size - who, 0))

  if turns <= 0 { return false }
  if who >= scene.drivers.size {
    return any move: Move {
      move.is_legal(scene, position, you) and is_sure(scene, move.after, turns - 1)
    }
  }

  (any move: Move { move.is_legal(scene, position, who) }) and every move: Move {
    if move.is_legal(scene, position, who) { is_sure_from(scene, move.after, who + 1, turns) }
  }
}

// Returns the length of the quickest sure way out on this fuel, or none if there's no sure way.
pub spec fn fewest_turns(scene: Scene, position: Position, fuel: Int) -> Int? {
  decreases max(fuel + 1, 0)
  claim (result is not none) == is_sure(scene, position, fuel)
  claim if result is some(turns) {
    0 <= turns <= fuel
      and is_sure(scene, position, turns)
      and not is_sure(scene, position, turns - 1)
  }

  claim if fuel >= 0 and is_sure(scene, position, 0) { result == 0 }

  if fuel < 0 or not is_sure(scene, position, fuel) { return none }
  fewest_turns(scene, position, fuel - 1) else fuel
}

pub proof fn more_turns_are_as_good(scene: Scene, position: Position, turns: Int, more: Int) {
  decreases (max(turns + 1, 0), scene.drivers.size + 1)
  claim if turns <= more and is_sure(scene, position, turns) { is_sure(scene, position, more) }

  if 0 < turns <= more {
    prove every signal: Manoeuvre {
      if after_signal(scene, position, you, signal) is some(signalled)
          and is_sure_from(scene, signalled, you + 1, turns) {
        is_sure_from(scene, signalled, you + 1, more)
      }
    } by {
      if after_signal(scene, position, you, signal) is some(signalled) {
        more_turns_are_as_good_from(scene, signalled, you + 1, turns, more)
      }
    }
  }
}

pub proof fn more_turns_are_as_good_from(
  scene: Scene,
  position: Position,
  who: Size,
  turns: Int,
  more: Int,
) {
  decreases (max(turns + 1, 0), max(scene.drivers.size - who, 0))
  claim if turns <= more and is_sure_from(scene, position, who, turns) {
    is_sure_from(scene, position, who, more)
  }

  if turns > 0 and who >= scene.drivers.size {
    prove every move: Move {
      if turns <= more and is_sure(scene, move.after, turns - 1) {
        is_sure(scene, move.after, more - 1)
      }
    } by {
      more_turns_are_as_good(scene, move.after, turns - 1, more - 1)
    }
  } else if turns > 0 {
    prove every move: Move {
      if turns <= more and is_sure_from(scene, move.after, who + 1, turns) {
        is_sure_from(scene, move.after, who + 1, more)
      }
    } by {
      more_turns_are_as_good_from(scene, move.after, who + 1, turns, more)
    }
  }
}

pub spec fn are_turns_on_empty_road(scene: Scene, least: [Int?]) -> Bool {
  scene.routes.get(you) is some(route) and scene.road.are_distances_to(route.exit, true, least)
}

pub spec fn is_in_reach(least: [Int?], position: Position, turns: Int) -> Bool {
  position.vehicles.get(you)?.at is some(at)
    and least.get(at) is some(some(needed))
    and needed <= turns
}

// Traffic never gets you out sooner than an empty road would.
pub proof fn traffic_is_no_help(scene: Scene, least: [Int?], position: Position, turns: Int) {
  require are_turns_on_empty_road(scene, least)
  decreases (max(turns + 1, 0), scene.drivers.size + 1)
  claim if is_sure(scene, position, turns) { is_in_reach(least, position, turns) }

  if turns > 0 and position.vehicles.get(you)?.at is not none {
    prove every signal: Manoeuvre {
      if after_signal(scene, position, you, signal) is some(signalled)
          and is_sure_from(scene, signalled, you + 1, turns) {
        is_in_reach(least, position, turns)
      }
    } by {
      if after_signal(scene, position, you, signal) is some(signalled) {
        traffic_is_no_help_from(scene, least, signalled, you + 1, turns)
      }
    }
  }
}

proof fn traffic_is_no_help_from(
  scene: Scene,
  least: [Int?],
  position: Position,
  who: Size,
  turns: Int,
) {
  require are_turns_on_empty_road(scene, least) and who > you
  require position.vehicles.get(you)?.at is not none
  decreases (max(turns + 1, 0), max(scene.drivers.size - who, 0))
  claim if is_sure_from(scene, position, who, turns) { is_in_reach(least, position, turns) }

  if turns > 0 and who >= scene.drivers.size {
    prove every move: Move {
      if move.is_legal(scene, position, you) and is_sure(scene, move.after, turns - 1) {
        is_in_reach(least, position, turns)
      }
    } by {
      traffic_is_no_help(scene, least, move.after, turns - 1)
    }
  } else if turns > 0 {
    prove every move: Move {
      if move.is_legal(scene, position, who) and is_sure_from(scene, move.after, who + 1, turns) {
        is_in_reach(least, position, turns)
      }
    } by {
      traffic_is_no_help_from(scene, least, move.after, who + 1, turns)
    }
  }
}
