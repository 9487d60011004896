// The end of a lesson: how the drive ended, and the instructor's assessment of it.
import ./drive { Drive }
import ./slips { Slip, slips }
import ./way_out { best_way }

// Returns a paragraph at a time.
pub fn write(edit attempt: Drive, has_given_up: Bool) -> List<Text> {
  proved require attempt.was_opposed_perfectly()
  claim attempt.scene() == old attempt.scene()

  [
    ending(attempt, has_given_up),
    "The instructor consults the clipboard.",
    "\"{assess(edit attempt).join(" ")}\"",
  ]
}

fn ending(attempt: Drive, has_given_up: Bool) -> Text {
  lap = attempt.now().lap()
  if attempt.is_won() {
    "You have left, on lap {lap}. Nobody could legally prevent it."
  } else if has_given_up {
    "You put on the hazard lights, on lap {lap}."
  } else {
    "The fuel runs out on lap {lap}. The traffic goes carefully round you."
  }
}

fn correction(slip: Slip) -> Text {
  instead = slip.instead.signal
  "On turn {slip.turn} you signalled {slip.signalled.name}. The signal was {instead.name}."
}

// Returns the instructor's remarks, of which the first names the lap.
fn assess(edit attempt: Drive) -> List<Text> {
  proved require attempt.was_opposed_perfectly()
  claim attempt.scene() == old attempt.scene()

  found = slips(edit attempt)
  end = attempt.now()
  first = found.first() else {
    if attempt.is_won() { return ["You could have left on lap {end.lap()}. You did."] }
    way = best_way(edit attempt.search, end) else panic("every lesson can be won")
    return ["You could have left on lap {way.finish.lap}. You had so far done nothing wrong."]
  }

  best = first.instead.finish
  if attempt.is_won() and end.lap() <= best.lap {
    par = first.turn - 1 + best.turns
    delay = (attempt.turns.size - par).with_noun("turn", "turns")
    return ["You could have left on lap {end.lap()}. You did, {delay} late.", correction(first)]
  }

  var remarks: List<Text> = ["You could have left on lap {best.lap}.", correction(first)]
  if found.last() is some(last) and last.cost == :lesson {
    remarks.push(
      if last.turn == first.turn {
        "Nothing after that made any difference."
      } else {
        "Your last chance was to leave on lap {last.instead.finish.lap}. {correction(last)}"
      }
    )
  }

  remarks
}
