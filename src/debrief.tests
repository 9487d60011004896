import random
import ./dialogue { answer, number_after, text_after }
import ./drive { Standing, play_turn }
import ./fixtures { after_signals, best_signal, circle, other, outer, pick, player }
import ./lessons { lessons }
import ./position { Manoeuvre }
import ./scene { you }
import ./search { Search }
import ./sheet
import ./turn { has_left }

// The quickest way out is stall, ahead, exit.
fn assessment(fuel: Size, signals: [Manoeuvre]) -> List<Text> {
  scene = circle([player(outer(1)), other(:car, outer(2))])
  var attempt = after_signals(Drive.new(scene, fuel, first_lap: 12), signals)
  assess(edit attempt)
}

test "a perfect drive" {
  expect assessment(9, [:stall, :ahead, :exit]) == ["You could have left on lap 12. You did."]
}

test "giving up before any mistake" {
  expect assessment(9, [:stall])
    == ["You could have left on lap 12. You had so far done nothing wrong."]
}

test "leaving a lap late" {
  expect assessment(9, [:ahead, :fast, :fast, :fast, :fast, :exit])
    == ["You could have left on lap 12.", "On turn 1 you signalled ahead. The signal was stall."]
}

test "leaving on the right lap, but late" {
  var attempt = after_signals(Drive.new(circle([player(outer(0))]), 9), [:ahead, :ahead, :exit])
  expect assess(edit attempt) == [
    "You could have left on lap 1. You did, 1 turn late.",
    "On turn 1 you signalled ahead. The signal was fast.",
  ]
}

test "one mistake loses" {
  expect assessment(3, [:ahead, :exit, :ahead]) == [
    "You could have left on lap 12.",
    "On turn 1 you signalled ahead. The signal was stall.",
    "Nothing after that made any difference.",
  ]
}

test "a later chance is missed too" {
  expect assessment(6, [:ahead, :fast, :fast, :fast, :fast, :ahead]) == [
    "You could have left on lap 12.",
    "On turn 1 you signalled ahead. The signal was stall.",
    "Your last chance was to leave on lap 13. On turn 6 you signalled ahead. The signal was exit.",
  ]
}

test "giving up ends the lesson with an assessment" {
  expect answer(1, ["a a a", "give up"])
    .join(" ")
    .contains(
      `"You could have left on lap 13. On turn 3 you signalled ahead. The signal was fast."`
    )
  expect answer(1, ["give up", each("a", "hint", "give up")])[0] == "This lesson is over."
}

// Types each signal on a line of its own, so that a blocked one doesn't stop the rest.
fn ending(lesson: Int, signals: Str) -> Text { answer(lesson, signals.words().list()).join(" ") }

test "lesson 7 can be left on lap 1, and the instructor knows it" {
  expect ending(7, "a e w a a a a e a a a a a s a e").contains("You have left, on lap 1.")
  expect answer(7, ["give up"]).join(" ").contains("You could have left on lap 1.")
}

test "an extra lap is a mistake, even if it takes no longer" {
  expect ending(5, "a a a a a a e a a a a a s a e").contains("You have left, on lap 2.")

  said = ending(5, "a a a a a a f f f f e a a f e")
  expect said.contains("You have left, on lap 3.")
  expect said.contains(
    `"You could have left on lap 2. On turn 7 you signalled fast. The signal was exit."`
  )
}

// Goes back to the turn that the remark names, if it names one, and does as it says. Returns the
// lap on which you then leave.
fn lap_by_following(take attempt: Drive, remark: Str) -> Int {
  if text_after("The signal was ", remark) is some(name) {
    while attempt.turns.size >= number_after("On turn ", remark) { _ = attempt.undo() }
    _ = attempt.signal(Manoeuvre.from_name(name) else panic("it's a signal"))
  }

  while not attempt.is_over() {
    _ = attempt.signal(best_signal(edit attempt) else panic("there's a way out"))
  }

  expect attempt.is_won() and attempt.now().lap() == counted_lap(attempt)
  attempt.now().lap()
}

// Counts the lap from the places that you've been, and not by the drive's own odometer.
fn counted_lap(attempt: Drive) -> Int {
  spaces = attempt.turns.sum(played => {
    from = step_of(attempt, played.before) else return 0
    to = step_of(attempt, played.after) else return 0
    (to - from).floor_mod(8)
  })

  attempt.start.lap() + spaces / 8
}

fn step_of(attempt: Drive, standing: Standing) -> Int? {
  place = attempt.search.scene.road.spaces[try standing.position.vehicles[you].at].place
  if place is :outer(_, step) | :inner(_, step) { step } else { none }
}

// Returns the assessment, once each lap that it names has been driven to.
fn checked_assessment(edit attempt: Drive) -> List<Text> {
  remarks = assess(edit attempt)
  if remarks[0].contains("You did") {
    expect attempt.is_won() and number_after("on lap ", remarks[0]) == attempt.now().lap()
    return remarks
  }

  first_chance = remarks.first_items(2).join(" ")
  expect lap_by_following(attempt, first_chance) == number_after("on lap ", first_chance)
  if remarks.get(2) is some(last_chance) and last_chance.contains("last chance") {
    expect lap_by_following(attempt, last_chance) == number_after("on lap ", last_chance)
  }

  remarks
}

// A signal that's none stands for taking the hint.
test "you really could have left on each lap that's named" (signals: List<Manoeuvre?>) {
  set_time_limit(120s)
  var attempt = lessons[each(0, 1, 2)].begin()
  for wanted in signals {
    if attempt.is_over() { break }
    signal = wanted else best_signal(edit attempt) else continue
    _ = attempt.signal(signal) catch _ { continue }
  }

  _ = checked_assessment(edit attempt)
}

fn turns_needed(edit search: Search, from: Standing) -> Int? {
  if has_left(search.scene, from.position) {
    0
  } else {
    search.advice(from.position, from.fuel)?.turns
  }
}

// The fewest turns in all that you could still be sure of, and the earliest lap in that time.
type Outlook = (Int, Int)

// Follows every signal that loses no time, a turn at a time, and looks at where they all end.
fn outlook(edit search: Search, from: Standing, done: Int) -> Outlook? {
  turns = try turns_needed(edit search, from)
  var reached = Set.of([from])
  for left in reverse 0..turns {
    var next = Set<Standing>()
    for standing in reached {
      for signal in Manoeuvre.all {
        // With no fuel to spare, the traffic's search for its reply is short.
        hurried = Standing { ..standing, fuel: left + 1 }
        played = play_turn(edit search, hurried, signal) catch _ { continue }
        if turns_needed(edit search, played.after) == left { next.add(played.after) }
      }
    }

    reached = next
  }

  (done + turns, reached.map(end => end.lap()).min() else panic("a sure way ends"))
}

// Returns the outlook at the start, and after each turn.
fn outlooks(edit attempt: Drive) -> List<Outlook?> {
  var totals = List<Outlook?>()
  for done, standing in [attempt.start] + attempt.turns.map(played => played.after) {
    totals.push(outlook(edit attempt.search, standing, done))
  }

  totals
}

// The turns to blame are the first that cost time or a lap, and any that threw away the last
// chance.
fn expect_fair_blame(attempt: Drive, totals: [Outlook?], remarks: [Text]) {
  var due = List<Int>()
  if totals.find_where(total => total != totals[0]) is some(turn) { due.push(turn) }
  if totals.find(none) is some(turn) { _ = due.push_unique(turn) }

  blames = remarks.filter(remark => remark.contains("On turn "))
  expect blames.map(blame => number_after("On turn ", blame)) == due
  for index, blame in blames {
    expect text_after("you signalled ", blame) == attempt.turns[due[index] - 1].signal.name
  }
}

fn mark_due(earlier: Outlook?, later: Outlook?) -> Text? {
  (turns, lap) = try earlier
  (turns_now, lap_now) = later else return "Lost the lesson."
  if turns_now > turns {
    return "Cost {(turns_now - turns).with_noun("turn", "turns")}."
  }

  if lap_now > lap { "Cost {(lap_now - lap).with_noun("lap", "laps")}." } else { none }
}

// Each row has the mark that's due, and a win's printed numbers add up.
fn expect_fair_sheet(edit attempt: Drive, totals: [Outlook?]) {
  lines = sheet.write(edit attempt)
  expect lines.size == attempt.turns.size + 1
  for index, played in attempt.turns {
    var due = "{index + 1}. {played.signal.name}"
    due += if played.yours.manoeuvre == played.signal { "." } else { ", refused." }
    if mark_due(totals[index], totals[index + 1]) is some(mark) {
      hint = best_way(edit attempt.search, played.before) else panic("there was a way out")
      due += " {mark} The signal was {hint.signal.name}."
    }

    expect lines[index].trim_start() == due
  }

  par = number_after("Par is ", lines[attempt.turns.size])
  costs = lines.filter(line => line.contains("Cost ") and line.contains(" turn"))
  expect par == totals[0]?.0
  if attempt.is_won() {
    expect par + costs.sum(line => number_after("Cost ", line)) == attempt.turns.size
  }
}

// Takes the hints, but gives any legal signal on the turns from `lapse` to `recovery`, or if
// there's no hint.
fn drive_with_lapse(edit attempt: Drive, edit rng: random.Rng, lapse: Int, recovery: Int) {
  attempt.restart()
  while not attempt.is_over() {
    is_careless = lapse <= attempt.turns.size < recovery
    hint = if is_careless { none } else { best_signal(edit attempt) }
    _ = attempt.signal(hint else pick(edit rng, Manoeuvre.all)) catch _ { continue }
  }
}

test "in every lesson, the assessment and the sheet are true to each lapse" {
  set_time_limit(300s)
  var attempt = lessons[each(0..lessons.size)].begin(), rng = random.new(1), said = ""
  said += checked_assessment(edit attempt).join(" ")
  perfect = turns_needed(edit attempt.search, attempt.start) else panic("every lesson can be won")
  for lapse in 0..=perfect {
    for length in [1, 2, attempt.start.fuel] {
      drive_with_lapse(edit attempt, edit rng, lapse, lapse + length)
      remarks = checked_assessment(edit attempt)
      totals = outlooks(edit attempt)
      expect_fair_blame(attempt, totals, remarks)
      expect_fair_sheet(edit attempt, totals)
      said += remarks.join(" ")
    }
  }

  for phrase in ["nothing wrong", "You did.", "last chance"] { expect said.contains(phrase) }
}

fn named_lap(edit attempt: Drive) -> Int { number_after("on lap ", assess(edit attempt)[0]) }

// Tries every signal from each standing that can be reached through ones that `goes_on` accepts.
// It's shown each standing once, as the end of a drive that led there.
fn explore(edit attempt: Drive, edit seen: Set<Standing>, goes_on: fn(edit Drive) -> Bool) {
  if seen.has(attempt.now()) { return }
  seen.add(attempt.now())
  if not goes_on(edit attempt) or attempt.is_over() { return }
  for signal in Manoeuvre.all {
    _ = attempt.signal(signal) catch _ { continue }
    explore(edit attempt, edit seen, goes_on)
    _ = attempt.undo()
  }
}

test "no drive, however slow, leaves on an earlier lap than the one that's named" {
  set_time_limit(300s)
  var attempt = lessons[each(0..lessons.size)].begin(), seen = Set<Standing>()
  lap = named_lap(edit attempt)
  explore(edit attempt, edit seen, (edit tried) => {
    is_early = tried.now().lap() < lap
    expect not (is_early and tried.is_won())
    is_early
  })
}

test "whichever of the quickest ways you take, the same lap is named" {
  set_time_limit(300s)
  var attempt = lessons[each(0..lessons.size)].begin(), seen = Set<Standing>(), wins = 0
  lap = named_lap(edit attempt)
  perfect = turns_needed(edit attempt.search, attempt.start) else panic("every lesson can be won")
  explore(edit attempt, edit seen, (edit tried) => {
    if tried.is_won() {
      wins += 1
      expect named_lap(edit tried) == lap
      expect checked_assessment(edit tried)[0].contains("You did") == (tried.now().lap() == lap)
    }

    tried.search.advice(tried.now().position, perfect - tried.turns.size) is not none
  })

  expect wins > 0
}
