// The instructor drives the way out, by following his own hints. Your drive stays as it is.
import ./dashboard
import ./drive { Drive, Standing, Turn, play_turn }
import ./due_hint { is_due_hint }
import ./foiled { Block, are_foiled_blocks, foiled_blocks }
import ./narration
import ./page { Page }
import ./perfect_play { fewest_turns, is_sure }
import ./scene { Scene }
import ./search { Search }
import ./slips { slips }
import ./turn { has_left }
import ./way_out { Way, best_way }

// `number` counts from the start of the lesson.
pub data Step { number: Int, played: Turn, foiled: List<Block> }

// Tests that it's a legal turn that follows the hint along a quickest sure way out, with just the
// blocks that were foiled.
spec fn Step.is_true(self, scene: Scene) -> Bool {
  opaque
  @played.is_lawful(scene)
    and (any lap: Int { is_due_hint(scene, @played.before, @played.signal, lap) })
    and fewest_turns(scene, @played.before.position, @played.before.fuel) is some(promised)
    and is_sure(scene, @played.after.position, promised - 1)
    and are_foiled_blocks(@foiled, scene, @played, promised)
}

// `lap` is the one on which the whole way ends, even if the steps stop short of that.
pub data Demonstration { steps: List<Step>, lap: Int }

// Shows at most `limit` turns, if there is one.
pub fn demonstrate(edit attempt: Drive, is_over: Bool, limit: Int?) -> Demonstration {
  proved require attempt.was_opposed_perfectly()
  claim attempt.scene() == old attempt.scene()
  claim every step in result.steps { step.is_true(attempt.scene()) }

  first = first_turn(edit attempt, is_over)
  var standing = attempt.turns.get(first - 1)?.before else attempt.now(), steps = List<Step>()
  loop {
    (step, way) = follow_hint(edit attempt.search, standing, first + steps.size)
    standing = step.played.after
    steps.push(step)
    if steps.size == limit or has_left(attempt.scene(), standing.position) {
      return Demonstration { steps, lap: way.finish.lap }
    }
  }
}

// Tells each step with its board, and then the lap.
pub fn Demonstration.write(self, scene: Scene, edit output: Page) {
  for step in @steps {
    output.add_lines(["", "Turn {step.number}."])
    for line in narration.tell(scene, step.played) { output.say(line) }
    for block in step.foiled { output.say(narration.tell_foiled(scene, block)) }
    output.gap()
    output.add_lines(dashboard.draw(scene, step.played.after))
  }

  output.gap()
  output.say("\"That way leaves on lap {@lap}. The car is where you left it.\"")
}

fn follow_hint(edit search: Search, from: Standing, number: Int) -> (Step, Way) {
  require not has_left(search.scene, from.position)
  claim search.scene == old search.scene and result.0.is_true(search.scene)

  way = best_way(edit search, from) else panic("it starts with a sure way out")
  played = play_turn(edit search, from, way.signal) catch _ { panic("a hint is legal") }
  foiled = foiled_blocks(edit search, played, way.finish.turns)
  (Step { number, played, foiled }, way)
}

// It starts from where you are if it can, and otherwise from where you first went wrong.
fn first_turn(edit attempt: Drive, is_over: Bool) -> Int {
  proved require attempt.was_opposed_perfectly()
  claim attempt.scene() == old attempt.scene()

  now = attempt.now()
  if not is_over and attempt.search.advice(now.position, now.fuel) is not none {
    return attempt.turns.size + 1
  }

  slips(edit attempt).first()?.turn else 1
}
