// The instructor drives the way out, by following his own hints. Your drive stays as it is.
import ./drive { Drive, Turn, play_turn }
import ./foiled { Block, foiled_blocks }
import ./slips { slips }
import ./turn { has_left }
import ./way_out { best_way }

// `number` counts from the start of the lesson.
pub data Step { number: Int, played: Turn, foiled: List<Block> }

// `lap` is the one on which the whole way ends, even if the steps stop short of that.
pub data Demonstration { steps: List<Step>, lap: Int }

// Shows at most `limit` turns, if there is one.
pub fn demonstrate(edit attempt: Drive, is_over: Bool, limit: Int?) -> Demonstration {
  first = first_turn(edit attempt, is_over)
  var standing = attempt.turns.get(first - 1)?.before else attempt.now(), steps = List<Step>()
  loop {
    way = best_way(edit attempt.search, standing) else panic("it starts with a sure way out")
    played = play_turn(edit attempt.search, standing, way.signal) catch _ {
      panic("a hint is legal")
    }

    foiled = foiled_blocks(edit attempt.search, played, standing.fuel - way.finish.fuel_left)
    steps.push(Step { number: first + steps.size, played, foiled })
    standing = played.after
    if steps.size == limit or has_left(attempt.search.scene, standing.position) {
      return Demonstration { steps, lap: way.finish.lap }
    }
  }
}

// It starts from where you are if it can, and otherwise from where you first went wrong.
fn first_turn(edit attempt: Drive, is_over: Bool) -> Int {
  now = attempt.now()
  if not is_over and attempt.search.advice(now.position, now.fuel) is not none {
    return attempt.turns.size + 1
  }

  slips(edit attempt.search, attempt.turns).first()?.turn else 1
}
