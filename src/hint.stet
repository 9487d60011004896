// The instructor's hint, in words.
import ./drive { Drive }
import ./way_out { best_way }

pub fn write(edit attempt: Drive) -> Text {
  claim attempt.scene() == old attempt.scene()

  way = best_way(edit attempt.search, attempt.now())
    else return `"There is no way out from here, on this fuel." Try 'undo' or 'give up'.`

  turns = way.finish.turns.with_noun("turn", "turns")
  warning = if way.is_refused { " Expect it to be refused." } else { "" }
  "\"I would signal {way.signal.name}.{warning} We could be out in {turns}.\""
}
