// The instructor's sheet: each turn of a drive, and what it cost.
import ./drive { Drive, Turn }
import ./slips { Cost, Slip, prospect, slips, turns_lost }
import ./way_out { best_finish }

data Sheet { marks: List<Slip>, par: Int }

fn fill_in(edit attempt: Drive) -> Sheet {
  proved require attempt.was_opposed_perfectly()
  claim attempt.scene() == old attempt.scene()
  claim prospect(attempt, 0) == result.par

  // The sheet adds up.
  claim if attempt.ends_in_a_win() { result.par + turns_lost(result.marks) == attempt.turns.size }

  best = best_finish(edit attempt.search, attempt.start) else panic("every lesson can be won")
  Sheet { marks: slips(edit attempt), par: best.turns }
}

pub fn write(edit attempt: Drive) -> List<Text> {
  proved require attempt.was_opposed_perfectly()
  claim attempt.scene() == old attempt.scene()

  if attempt.turns.is_empty() { return ["Nobody has moved yet."] }

  filled = fill_in(edit attempt)
  var lines = List<Text>()
  for index, played in attempt.turns {
    lines.push(row(index + 1, played, filled.marks.first_where(mark => mark.turn == index + 1)))
  }

  lines + ["Par is {filled.par.with_noun("turn", "turns")}."]
}

fn row(turn: Int, played: Turn, mark: Slip?) -> Text {
  outcome = if played.is_refused() { ", refused" } else { "" }
  entry = "{"{turn}".pad_start(2)}. {played.signal.name}{outcome}."
  slip = mark else return entry
  "{entry} {describe(slip.cost)} The signal was {slip.instead.signal.name}."
}

fn describe(cost: Cost) -> Text {
  match cost {
    :lesson => "Lost the lesson."
    :turns(count) => "Cost {count.with_noun("turn", "turns")}."
    :laps(count) => "Cost {count.with_noun("lap", "laps")}."
  }
}
