// The instructor's assessment of a drive that has ended.
import ./drive { Drive, Standing, Turn, play_turn }
import ./position { Manoeuvre }
import ./search { Search }
import ./turn { has_left }

// The quickest sure way out from some standing: its first signal, and how it ends.
data Way { signal: Manoeuvre, lap: Int, fuel_left: Int }

fn quickest_way(edit search: Search, from: Standing) -> Way? {
  first = try search.advice(from.position, from.fuel)
  var standing = from
  while not has_left(search.scene, standing.position) {
    advice = search.advice(standing.position, standing.fuel) else panic("a sure way stays sure")
    played = play_turn(edit search, standing, advice.signal) catch _ { panic("advice is legal") }
    standing = played.after
  }

  Way { signal: first.signal, lap: standing.lap(), fuel_left: standing.fuel }
}

// Returns the most fuel that you can be sure of leaving with.
fn spare_fuel(edit search: Search, standing: Standing) -> Int? {
  if has_left(search.scene, standing.position) { return standing.fuel }
  advice = try search.advice(standing.position, standing.fuel)
  standing.fuel - advice.turns
}

// A turn, counted from 1, whose signal cost you time. `instead` is what you could have done.
data Slip { turn: Int, signalled: Manoeuvre, instead: Way, is_fatal: Bool }

fn slips(edit search: Search, turns: [Turn]) -> List<Slip> {
  var found = List<Slip>()
  for index, played in turns {
    instead = quickest_way(edit search, played.before) else break
    spare = spare_fuel(edit search, played.after)
    if spare != instead.fuel_left {
      found.push(Slip {
        turn: index + 1,
        signalled: played.signal,
        instead,
        is_fatal: spare is none,
      })
    }
  }

  found
}

fn Slip.correction(self) -> Text {
  "On turn {@turn} you signalled {@signalled.name}. The signal was {@instead.signal.name}."
}

// Returns the instructor's remarks, of which the first names the lap.
pub fn assess(edit attempt: Drive) -> List<Text> {
  found = slips(edit attempt.search, attempt.turns)
  end = attempt.now()
  first = found.first() else {
    if attempt.is_won() { return ["You could have left on lap {end.lap()}. You did."] }
    way = quickest_way(edit attempt.search, end) else panic("every lesson can be won")
    return ["You could have left on lap {way.lap}. You had so far done nothing wrong."]
  }

  best = first.instead
  if attempt.is_won() and end.lap() <= best.lap {
    delay = (best.fuel_left - end.fuel).with_noun("turn", "turns")
    return ["You could have left on lap {end.lap()}. You did, {delay} late.", first.correction()]
  }

  var remarks: List<Text> = ["You could have left on lap {best.lap}.", first.correction()]
  if found.last() is some(last) and last.is_fatal {
    remarks.push(
      if last.turn == first.turn {
        "Nothing after that made any difference."
      } else {
        "Your last chance was to leave on lap {last.instead.lap}. {last.correction()}"
      }
    )
  }

  remarks
}
