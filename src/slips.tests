// A slow model of which turns deserve a mark, against which the sheet and the assessment are read.
// It mustn't ask `slips`, or it would share its mistakes.
import random
import ./debrief { checked_assessment }
import ./dialogue { number_after, text_after }
import ./drive { Standing, play_turn }
import ./fixtures { best_signal, pick }
import ./lessons { lessons }
import ./search { Search }
import ./sheet
import ./turn { has_left }

fn turns_needed(edit search: Search, from: Standing) -> Int? {
  if has_left(search.scene, from.position) {
    0
  } else {
    search.advice(from.position, from.fuel)?.turns
  }
}

// The fewest turns in all that you could still be sure of, and the earliest lap in that time.
type Outlook = (Int, Int)

// Follows every signal that loses no time, a turn at a time, and looks at where they all end.
fn outlook(edit search: Search, from: Standing, done: Int) -> Outlook? {
  turns = try turns_needed(edit search, from)
  var reached = Set.of([from])
  for left in reverse 0..turns {
    var next = Set<Standing>()
    for standing in reached {
      for signal in Manoeuvre.all {
        // With no fuel to spare, the traffic's search for its reply is short.
        hurried = Standing { ..standing, fuel: left + 1 }
        played = play_turn(edit search, hurried, signal) catch _ { continue }
        if turns_needed(edit search, played.after) == left { next.add(played.after) }
      }
    }

    reached = next
  }

  (done + turns, reached.map(end => end.lap()).min() else panic("a sure way ends"))
}

// Returns the outlook at the start, and after each turn.
fn outlooks(edit attempt: Drive) -> List<Outlook?> {
  var totals = List<Outlook?>()
  for done, standing in [attempt.start] + attempt.turns.map(played => played.after) {
    totals.push(outlook(edit attempt.search, standing, done))
  }

  totals
}

// The turns to blame are the first that cost time or a lap, and any that threw away the last
// chance.
fn expect_fair_blame(attempt: Drive, totals: [Outlook?], remarks: [Text]) {
  var due = List<Int>()
  if totals.find_where(total => total != totals[0]) is some(turn) { due.push(turn) }
  if totals.find(none) is some(turn) { _ = due.push_unique(turn) }

  blames = remarks.filter(remark => remark.contains("On turn "))
  expect blames.map(blame => number_after("On turn ", blame)) == due
  for index, blame in blames {
    expect text_after("you signalled ", blame) == attempt.turns[due[index] - 1].signal.name
  }
}

fn mark_due(earlier: Outlook?, later: Outlook?) -> Text? {
  (turns, lap) = try earlier
  (turns_now, lap_now) = later else return "Lost the lesson."
  if turns_now > turns {
    return "Cost {(turns_now - turns).with_noun("turn", "turns")}."
  }

  if lap_now > lap { "Cost {(lap_now - lap).with_noun("lap", "laps")}." } else { none }
}

// Each row has the mark that's due, and a win's printed numbers add up.
fn expect_fair_sheet(edit attempt: Drive, totals: [Outlook?]) {
  lines = sheet.write(edit attempt)
  expect lines.size == attempt.turns.size + 1
  for index, played in attempt.turns {
    var due = "{index + 1}. {played.signal.name}"
    due += if played.yours.manoeuvre == played.signal { "." } else { ", refused." }
    if mark_due(totals[index], totals[index + 1]) is some(mark) {
      hint = best_way(edit attempt.search, played.before) else panic("there was a way out")
      due += " {mark} The signal was {hint.signal.name}."
    }

    expect lines[index].trim_start() == due
  }

  par = number_after("Par is ", lines[attempt.turns.size])
  costs = lines.filter(line => line.contains("Cost ") and line.contains(" turn"))
  expect par == totals[0]?.0
  if attempt.is_won() {
    expect par + costs.sum(line => number_after("Cost ", line)) == attempt.turns.size
  }
}

// Takes the hints, but gives any legal signal on the turns from `lapse` to `recovery`, or if
// there's no hint.
fn drive_with_lapse(edit attempt: Drive, edit rng: random.Rng, lapse: Int, recovery: Int) {
  attempt.restart()
  while not attempt.is_over() {
    is_careless = lapse <= attempt.turns.size < recovery
    hint = if is_careless { none } else { best_signal(edit attempt) }
    _ = attempt.signal(hint else pick(edit rng, Manoeuvre.all)) catch _ { continue }
  }
}

test "in every lesson, the assessment and the sheet are true to each lapse" {
  set_time_limit(300s)
  var attempt = lessons[each(0..lessons.size)].begin(), rng = random.new(1), said = ""
  said += checked_assessment(edit attempt).join(" ")
  perfect = turns_needed(edit attempt.search, attempt.start) else panic("every lesson can be won")
  for lapse in 0..=perfect {
    for length in [1, 2, attempt.start.fuel] {
      drive_with_lapse(edit attempt, edit rng, lapse, lapse + length)
      remarks = checked_assessment(edit attempt)
      totals = outlooks(edit attempt)
      expect_fair_blame(attempt, totals, remarks)
      expect_fair_sheet(edit attempt, totals)
      said += remarks.join(" ")
    }
  }

  for phrase in ["nothing wrong", "You did.", "last chance"] { expect said.contains(phrase) }
}
