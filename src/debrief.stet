// The instructor's assessment of a drive that has ended.
import ./drive { Drive, Turn }
import ./position { Manoeuvre }
import ./search { Search }
import ./way_out { Way, best_finish, best_way }

// A turn, counted from 1, whose signal cost you time or a lap. `instead` is what you could have
// done.
data Slip { turn: Int, signalled: Manoeuvre, instead: Way, is_fatal: Bool }

fn slips(edit search: Search, turns: [Turn]) -> List<Slip> {
  var found = List<Slip>()
  for index, played in turns {
    instead = best_way(edit search, played.before) else break
    finish = best_finish(edit search, played.after)
    if finish != instead.finish {
      found.push(Slip {
        turn: index + 1,
        signalled: played.signal,
        instead,
        is_fatal: finish is none,
      })
    }
  }

  found
}

fn Slip.correction(self) -> Text {
  "On turn {@turn} you signalled {@signalled.name}. The signal was {@instead.signal.name}."
}

// Returns the instructor's remarks, of which the first names the lap.
pub fn assess(edit attempt: Drive) -> List<Text> {
  found = slips(edit attempt.search, attempt.turns)
  end = attempt.now()
  first = found.first() else {
    if attempt.is_won() { return ["You could have left on lap {end.lap()}. You did."] }
    way = best_way(edit attempt.search, end) else panic("every lesson can be won")
    return ["You could have left on lap {way.finish.lap}. You had so far done nothing wrong."]
  }

  best = first.instead.finish
  if attempt.is_won() and end.lap() <= best.lap {
    delay = (best.fuel_left - end.fuel).with_noun("turn", "turns")
    return ["You could have left on lap {end.lap()}. You did, {delay} late.", first.correction()]
  }

  var remarks: List<Text> = ["You could have left on lap {best.lap}.", first.correction()]
  if found.last() is some(last) and last.is_fatal {
    remarks.push(
      if last.turn == first.turn {
        "Nothing after that made any difference."
      } else {
        "Your last chance was to leave on lap {last.instead.finish.lap}. {last.correction()}"
      }
    )
  }

  remarks
}
