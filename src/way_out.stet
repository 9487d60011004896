// The way out that the instructor has in mind. The hint, `show`, the sheet and the assessment all
// get it from here, which is why they agree.
//
// It's the quickest sure way. Two can be equally quick and end on different laps, as when going
// round once more takes as long as queueing, and then it's the one with the earlier lap. If
// that leaves a choice of signals, he prefers one that the traffic won't get refused.
import ./drive { Standing, play_turn }
import ./due_hint { begins_quickest_way, can_be_out_by, is_due_hint, leads_out_by }
import ./perfect_play { fewest_turns, is_sure, is_sure_from, more_turns_are_as_good }
import ./position { Manoeuvre }
import ./real_reply { goes_through }
import ./scene { Scene, you }
import ./search { Advice, Search }
import ./turn { has_left }

// How many turns it takes to leave, and the lap on which you do.
pub data Finish { turns: Int, lap: Int }

// `signal` is the first, and `is_refused` says that the traffic's reply to it will get it refused.
pub data Way { signal: Manoeuvre, is_refused: Bool, finish: Finish }

// Of signals that are otherwise as good, the instructor names the one with the lowest rank.
table rank(signal: Manoeuvre) -> Int {
  :exit  => 1
  :fast  => 2
  :ahead => 3
  :lane  => 4
  :wait  => 5
  :stall => 6
}

// Orders ways that are equally quick, with the best first. The lap has to come before going
// through, or the sheet would blame the hint.
fn preference(way: Way) -> (Int, Bool, Int) { (way.finish.lap, way.is_refused, rank(way.signal)) }

spec fn are_quickest(scene: Scene, from: Standing, signals: [Manoeuvre]) -> Bool {
  every signal: Manoeuvre {
    signals.has(signal) == begins_quickest_way(scene, from, signal)
  }
}

spec fn is_earliest(scene: Scene, from: Standing, earliest: Int) -> Bool {
  every lap: Int { can_be_out_by(scene, from, lap) == (earliest <= lap) }
}

spec fn Way.is_true(self, scene: Scene, from: Standing) -> Bool {
  @is_refused == not goes_through(scene, from.position, from.fuel, @signal) and every lap: Int {
    leads_out_by(scene, from, @signal, lap) == (@finish.lap <= lap)
  }
}

spec fn Way.is_best(self, scene: Scene, from: Standing) -> Bool {
  @is_true(scene, from)
    and is_due_hint(scene, from, @signal, @finish.lap)
    and (is_sure(scene, from.position, 0) or is_earliest(scene, from, @finish.lap))
}

spec fn are_earliest(scene: Scene, laps: Map<Standing, Int>) -> Bool {
  every from, lap in laps { is_earliest(scene, from, lap) }
}

// Returns none if the traffic can keep you there until the fuel runs out.
pub fn best_way(edit search: Search, from: Standing) -> Way? {
  require not has_left(search.scene, from.position)
  claim search.scene == old search.scene

  // It takes the fewest turns, and is none just when there's no sure way.
  claim result?.finish.turns == fewest_turns(search.scene, from.position, from.fuel)

  // Its signal is sure to get you out in those turns.
  claim if result is some(way) {
    from.position.with_signal(search.scene, you, way.signal) is some(signalled)
      and is_sure_from(search.scene, signalled, you + 1, way.finish.turns)
  }

  // Of the signals that do, it's the one that the instructor should name.
  claim if result is some(way) { is_due_hint(search.scene, from, way.signal, way.finish.lap) }

  // It expects a refusal just when there would be one.
  claim if result is some(way) {
    way.is_refused == not goes_through(search.scene, from.position, from.fuel, way.signal)
  }

  advice = try search.advice(from.position, from.fuel)
  var laps = Map<Standing, Int>()

  // The advice is a sure way, so the quickest is no longer than that.
  prove is_sure(search.scene, from.position, advice.turns)
  proof more_turns_are_as_good(
    search.scene,
    from.position,
    advice.turns,
    (fewest_turns(search.scene, from.position, from.fuel) else 0) - 1,
  )
  preferred_way(edit search, edit laps, from, advice)
}

// Returns how the best way ends, or how you left if you have.
pub fn best_finish(edit search: Search, from: Standing) -> Finish? {
  claim search.scene == old search.scene
  claim result?.turns == fewest_turns(search.scene, from.position, from.fuel)

  if has_left(search.scene, from.position) { return Finish { turns: 0, lap: from.lap() } }

  best_way(edit search, from)?.finish
}

// Follows each of the quickest signals to its earliest lap, and returns the way that comes first by
// `preference`. `laps` has the earliest for each standing that has been tried.
fn preferred_way(
  edit search: Search,
  edit laps: Map<Standing, Int>,
  from: Standing,
  quickest: Advice,
) -> Way {
  proved require are_earliest(search.scene, laps)
    and are_quickest(search.scene, from, quickest.signals)
  claim search.scene == old search.scene and are_earliest(search.scene, laps)
  claim quickest.signals.has(result.signal) and result.finish.turns == quickest.turns
  claim result.is_best(search.scene, from)

  var ways = List<Way>()
  for tried, signal in quickest.signals {
    invariant ways.size == tried and every index, way in ways {
      way.signal == quickest.signals[index]
        and way.finish.turns == quickest.turns
        and way.is_true(search.scene, from)
    }

    played = play_turn(edit search, from, signal) catch _ { panic("advice is legal") }
    finish = Finish {
      turns: quickest.turns,
      lap: earliest_lap(edit search, edit laps, played.after),
    }

    ways.push(Way { signal, is_refused: played.is_refused(), finish })
  }

  proof least_is_best(search.scene, from, quickest.signals, ways)
  ways.min_by(way => preference(way)) else panic("a way out begins with a signal")
}

fn earliest_lap(edit search: Search, edit laps: Map<Standing, Int>, from: Standing) -> Int {
  proved require are_earliest(search.scene, laps)
  claim search.scene == old search.scene and are_earliest(search.scene, laps)
  claim is_earliest(search.scene, from, result)

  if has_left(search.scene, from.position) { return from.lap() }
  if laps.get(from) is some(lap) { return lap }
  advice = search.advice(from.position, from.fuel) else panic("a sure way stays sure")
  lap = preferred_way(edit search, edit laps, from, advice).finish.lap
  laps[from] = lap
  lap
}

proof fn least_is_best(scene: Scene, from: Standing, signals: [Manoeuvre], ways: [Way]) {
  require are_quickest(scene, from, signals) and ways.size == signals.size
  require every index, way in ways { way.signal == signals[index] and way.is_true(scene, from) }

  claim if ways.min_by(way => preference(way)) is some(least) { least.is_best(scene, from) }
}
