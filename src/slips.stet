// The turns that the instructor marks, for his sheet and his assessment alike.
import ./drive { Turn }
import ./position { Manoeuvre }
import ./search { Search }
import ./way_out { Finish, Way, best_finish, best_way }

pub type Cost = lesson | turns(Int) | laps(Int)

// A turn, counted from 1, whose signal made your quickest sure way out worse. `instead` is what you
// could have done.
pub data Slip { turn: Int, signalled: Manoeuvre, instead: Way, cost: Cost }

pub fn slips(edit search: Search, turns: [Turn]) -> List<Slip> {
  var found = List<Slip>()
  for index, played in turns {
    instead = best_way(edit search, played.before) else break
    cost = cost_of(instead.finish, best_finish(edit search, played.after)) else continue
    found.push(Slip { turn: index + 1, signalled: played.signal, instead, cost })
  }

  found
}

// Compares how the best way ended before a turn with how it ends afterwards, if there still is one.
fn cost_of(before: Finish, afterwards: Finish?) -> Cost? {
  after = afterwards else return :lesson
  if after.fuel_left < before.fuel_left { return :turns(before.fuel_left - after.fuel_left) }
  if after.lap > before.lap { :laps(after.lap - before.lap) } else { none }
}

test cost_of {
  Finish { lap: 2, fuel_left: 5 }, Finish { lap: 2, fuel_left: 5 } => none
  Finish { lap: 2, fuel_left: 5 }, none                            => :lesson
  Finish { lap: 2, fuel_left: 5 }, Finish { lap: 4, fuel_left: 5 } => :laps(2)
  Finish { lap: 2, fuel_left: 5 }, Finish { lap: 3, fuel_left: 2 } => :turns(3)
  Finish { lap: 2, fuel_left: 5 }, Finish { lap: 1, fuel_left: 4 } => :turns(1)
}
