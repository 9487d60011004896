// The turns that the instructor marks, for his sheet and his assessment alike.
import ./drive { Drive }
import ./due_hint { is_due_hint }
import ./perfect_play { fewest_turns, is_sure, more_turns_are_as_good }
import ./position { Manoeuvre }
import ./way_out { Finish, Way, best_finish, best_way }

pub type Cost = lesson | turns(Int) | laps(Int)

// A turn, counted from 1, whose signal made your quickest sure way out worse. `instead` is what you
// could have done.
pub data Slip { turn: Int, signalled: Manoeuvre, instead: Way, cost: Cost }

pub spec fn turns_lost(marks: [Slip]) -> Int {
  marks.sum(mark => if mark.cost is :turns(count) { count } else { 0 })
}

// Returns the turns in all that you could still be sure of winning in, once this many were driven.
pub spec fn prospect(attempt: Drive, turn: Int) -> Int? {
  standing = attempt.after_turn(turn)
  turn + try fewest_turns(attempt.scene(), standing.position, standing.fuel)
}

// Tests that a turn's mark, or its lack of one, says what it did to the prospect.
spec fn is_due(cost: Cost?, attempt: Drive, turn: Int) -> Bool {
  before = prospect(attempt, turn - 1) else return cost is none
  after = prospect(attempt, turn) else return cost == :lesson
  if cost is some(:turns(count)) { return count > 0 and after == before + count }
  cost != :lesson and after == before
}

// Tests that the marks are in order, that each is deserved, and that no turn which needs one lacks
// it.
spec fn are_due_up_to(last: Int, marks: [Slip], attempt: Drive) -> Bool {
  (every index in 1..marks.size { marks[index - 1].turn < marks[index].turn })
    and (every mark in marks {
      1 <= mark.turn <= last and is_due(mark.cost, attempt, mark.turn)
    })
    and every turn in 1..=last {
      is_due(none, attempt, turn) or any mark in marks { mark.turn == turn }
    }
}

// Tests that each mark names the hint for its turn.
spec fn name_the_hints(marks: [Slip], attempt: Drive) -> Bool {
  every mark in marks {
    before = attempt.after_turn(mark.turn - 1)
    is_due_hint(attempt.scene(), before, mark.instead.signal, mark.instead.finish.lap)
  }
}

pub fn slips(edit attempt: Drive) -> List<Slip> {
  proved require attempt.was_opposed_perfectly()
  claim attempt.scene() == old attempt.scene()

  claim are_due_up_to(attempt.turns.size, result, old attempt)
  claim name_the_hints(result, old attempt)

  // If there's still a way out, the marks account for every turn that it has slipped by.
  claim if prospect(attempt, attempt.turns.size) is some(total) {
    prospect(attempt, 0) is some(par) and total == par + turns_lost(result)
  }

  var found = List<Slip>()
  for index, played in attempt.turns {
    invariant are_due_up_to(index, found, old attempt)
    invariant if prospect(old attempt, index) is some(total) {
      prospect(old attempt, 0) is some(par) and total == par + turns_lost(found)
    }

    proof prospects_never_improve(old attempt, index, index + 1)

    // A lesson that's lost stays lost, which is why the loop can stop there.
    prove if prospect(old attempt, index) is none {
      every turn in index..=attempt.turns.size { prospect(old attempt, turn) is none }
    }

    instead = best_way(edit attempt.search, played.before) else break
    cost = cost_of(instead.finish, best_finish(edit attempt.search, played.after)) else continue
    found.push(Slip { turn: index + 1, signalled: played.signal, instead, cost })
  }

  found
}

proof fn prospects_never_improve(attempt: Drive, earlier: Int, later: Int) {
  require attempt.was_opposed_perfectly() and 0 <= earlier <= later <= attempt.turns.size
  decreases later
  claim if prospect(attempt, later) is some(total) {
    prospect(attempt, earlier) is some(best) and best <= total
  }

  if earlier < later {
    prospects_never_improve(attempt, earlier, later - 1)
    spec scene = attempt.scene()
    spec played = attempt.turns[later - 1]
    if fewest_turns(scene, played.after.position, played.after.fuel) is some(left) {
      prove is_sure(scene, played.before.position, left + 1)
      more_turns_are_as_good(scene, played.before.position, left + 1, played.before.fuel)
    }
  }
}

// Compares how the best way ended before a turn with how it ends afterwards, if there still is one.
fn cost_of(before: Finish, afterwards: Finish?) -> Cost? {
  after = afterwards else return :lesson
  lost = 1 + after.turns - before.turns  // The 1 is the turn itself.
  if lost > 0 { return :turns(lost) }
  if after.lap > before.lap { :laps(after.lap - before.lap) } else { none }
}

test cost_of {
  Finish { turns: 5, lap: 2 }, Finish { turns: 4, lap: 2 } => none
  Finish { turns: 5, lap: 2 }, none                        => :lesson
  Finish { turns: 5, lap: 2 }, Finish { turns: 4, lap: 4 } => :laps(2)
  Finish { turns: 5, lap: 2 }, Finish { turns: 7, lap: 3 } => :turns(3)
  Finish { turns: 5, lap: 2 }, Finish { turns: 5, lap: 1 } => :turns(1)
}
