// The assessment, and the laps that it names. slips.tests has the model of which turns it blames.
import ./dialogue { answer, number_after, text_after }
import ./drive { Standing }
import ./fixtures { after_signals, best_signal, circle, other, outer, player }
import ./lessons { lessons }
import ./position { Manoeuvre }
import ./scene { you }

// The quickest way out is stall, ahead, exit.
fn assessment(fuel: Size, signals: [Manoeuvre]) -> List<Text> {
  scene = circle([player(outer(1)), other(:car, outer(2))])
  var attempt = after_signals(Drive.new(scene, fuel, first_lap: 12), signals)
  assess(edit attempt)
}

test "a perfect drive is told that it left when it could" {
  expect assessment(9, [:stall, :ahead, :exit]) == ["You could have left on lap 12. You did."]
}

test "giving up before any mistake isn't blamed" {
  expect assessment(9, [:stall])
    == ["You could have left on lap 12. You had so far done nothing wrong."]
}

test "leaving a lap late is blamed on the first mistake" {
  expect assessment(9, [:ahead, :fast, :fast, :fast, :fast, :exit])
    == ["You could have left on lap 12.", "On turn 1 you signalled ahead. The signal was stall."]
}

test "leaving on the right lap, but late, is told by how many turns" {
  var attempt = after_signals(Drive.new(circle([player(outer(0))]), 9), [:ahead, :ahead, :exit])
  expect assess(edit attempt) == [
    "You could have left on lap 1. You did, 1 turn late.",
    "On turn 1 you signalled ahead. The signal was fast.",
  ]
}

test "a first mistake that loses the lesson is the only one that's named" {
  expect assessment(3, [:ahead, :exit, :ahead]) == [
    "You could have left on lap 12.",
    "On turn 1 you signalled ahead. The signal was stall.",
    "Nothing after that made any difference.",
  ]
}

test "a last chance that's thrown away is named after the first mistake" {
  expect assessment(6, [:ahead, :fast, :fast, :fast, :fast, :ahead]) == [
    "You could have left on lap 12.",
    "On turn 1 you signalled ahead. The signal was stall.",
    "Your last chance was to leave on lap 13. On turn 6 you signalled ahead. The signal was exit.",
  ]
}

test "giving up ends the lesson with an assessment" {
  expect answer(1, ["a a a", "give up"])
    .join(" ")
    .contains(
      `"You could have left on lap 13. On turn 3 you signalled ahead. The signal was fast."`
    )
  expect answer(1, ["give up", each("a", "hint", "give up")])[0] == "This lesson is over."
}

// Types each signal on a line of its own, so that a refused one doesn't stop the rest.
fn said_after(lesson: Int, signals: Str) -> Text {
  answer(lesson, signals.words().list()).join(" ")
}

test "lesson 7 can be left on lap 1, and the instructor knows it" {
  expect said_after(7, "a e w a a a a e a a a a a s a e").contains("You have left, on lap 1.")
  expect answer(7, ["give up"]).join(" ").contains("You could have left on lap 1.")
}

test "an extra lap is a mistake, even if it takes no longer" {
  expect said_after(5, "a a a a a a e a a a a a s a e").contains("You have left, on lap 2.")

  said = said_after(5, "a a a a a a f f f f e a a f e")
  expect said.contains("You have left, on lap 3.")
  expect said.contains(
    `"You could have left on lap 2. On turn 7 you signalled fast. The signal was exit."`
  )
}

// Goes back to the turn that the remark names, if it names one, and does as it says. Returns the
// lap on which you then leave.
fn lap_by_following(take attempt: Drive, remark: Str) -> Int {
  if text_after("The signal was ", remark) is some(name) {
    while attempt.turns.size >= number_after("On turn ", remark) { _ = attempt.undo() }
    _ = attempt.signal(Manoeuvre.from_name(name) else panic("it's a signal"))
  }

  while not attempt.is_over() {
    _ = attempt.signal(best_signal(edit attempt) else panic("there's a way out"))
  }

  expect attempt.is_won() and attempt.now().lap() == counted_lap(attempt)
  attempt.now().lap()
}

// Counts the lap from the places that you've been, and not by the drive's own odometer.
fn counted_lap(attempt: Drive) -> Int {
  spaces = attempt.turns.sum(played => {
    from = step_of(attempt, played.before) else return 0
    to = step_of(attempt, played.after) else return 0
    (to - from).floor_mod(8)
  })

  attempt.start.lap() + spaces / 8
}

fn step_of(attempt: Drive, standing: Standing) -> Int? {
  place = attempt.scene().road.spaces[try standing.position.vehicles[you].at].place
  if place is :outer(_, step) | :inner(_, step) { step } else { none }
}

// Returns the assessment, once each lap that it names has been driven to.
pub fn checked_assessment(edit attempt: Drive) -> List<Text> {
  remarks = assess(edit attempt)
  if remarks[0].contains("You did") {
    expect attempt.is_won() and number_after("on lap ", remarks[0]) == attempt.now().lap()
    return remarks
  }

  first_chance = remarks.first_items(2).join(" ")
  expect lap_by_following(attempt, first_chance) == number_after("on lap ", first_chance)
  if remarks.get(2) is some(last_chance) and last_chance.contains("last chance") {
    expect lap_by_following(attempt, last_chance) == number_after("on lap ", last_chance)
  }

  remarks
}

// A signal that's none stands for taking the hint.
test "you really could have left on each lap that's named" (signals: List<Manoeuvre?>) {
  set_time_limit(120s)
  var attempt = lessons[each(0, 1, 2)].begin()
  for wanted in signals {
    if attempt.is_over() { break }
    signal = wanted else best_signal(edit attempt) else continue
    _ = attempt.signal(signal) catch _ { continue }
  }

  _ = checked_assessment(edit attempt)
}

fn named_lap(edit attempt: Drive) -> Int { number_after("on lap ", assess(edit attempt)[0]) }

// Tries every signal from each standing that can be reached through ones that `goes_on` accepts.
// It's shown each standing once, as the end of a drive that led there.
fn explore(edit attempt: Drive, edit seen: Set<Standing>, goes_on: fn(edit Drive) -> Bool) {
  if seen.has(attempt.now()) { return }
  seen.add(attempt.now())
  if not goes_on(edit attempt) or attempt.is_over() { return }
  for signal in Manoeuvre.all {
    _ = attempt.signal(signal) catch _ { continue }
    explore(edit attempt, edit seen, goes_on)
    _ = attempt.undo()
  }
}

test "no drive, however slow, leaves on an earlier lap than the one that's named" {
  set_time_limit(300s)
  var attempt = lessons[each(0..lessons.size)].begin(), seen = Set<Standing>()
  lap = named_lap(edit attempt)
  explore(edit attempt, edit seen, (edit tried) => {
    is_early = tried.now().lap() < lap
    expect not (is_early and tried.is_won())
    is_early
  })
}

test "whichever of the quickest ways you take, the same lap is named" {
  set_time_limit(300s)
  var attempt = lessons[each(0..lessons.size)].begin(), seen = Set<Standing>(), wins = 0
  lap = named_lap(edit attempt)
  perfect = attempt.search.advice(attempt.start.position, attempt.start.fuel)?.turns
    else panic("every lesson can be won")
  explore(edit attempt, edit seen, (edit tried) => {
    if tried.is_won() {
      wins += 1
      expect named_lap(edit tried) == lap
      expect checked_assessment(edit tried)[0].contains("You did") == (tried.now().lap() == lap)
    }

    tried.search.advice(tried.now().position, perfect - tried.turns.size) is not none
  })

  expect wins > 0
}
