// The instructor's sheet: each turn of a drive, and what it cost.
import ./drive { Drive, Turn }
import ./slips { Cost, Slip, slips }

data Sheet { marks: List<Slip>, par: Int }

fn fill_in(edit attempt: Drive) -> Sheet {
  best = attempt.search.advice(attempt.start.position, attempt.start.fuel)
    else panic("every lesson can be won")
  Sheet { marks: slips(edit attempt.search, attempt.turns), par: best.turns }
}

pub fn write(edit attempt: Drive) -> List<Text> {
  if attempt.turns.is_empty() { return ["Nobody has moved yet."] }

  filled = fill_in(edit attempt)
  var lines = List<Text>()
  for index, played in attempt.turns {
    lines.push(row(index + 1, played, filled.marks.first_where(mark => mark.turn == index + 1)))
  }

  lines + ["Par is {filled.par.with_noun("turn", "turns")}."]
}

fn row(turn: Int, played: Turn, mark: Slip?) -> Text {
  outcome = if played.yours.manoeuvre == played.signal { "" } else { ", refused" }
  entry = "{"{turn}".pad_start(2)}. {played.signal.name}{outcome}."
  slip = mark else return entry
  "{entry} {describe(slip.cost)} The signal was {slip.instead.signal.name}."
}

fn describe(cost: Cost) -> Text {
  match cost {
    :lesson => "Lost the lesson."
    :turns(count) => "Cost {count.with_noun("turn", "turns")}."
    :laps(count) => "Cost {count.with_noun("lap", "laps")}."
  }
}
