import random
import server/scenarios
import ./drive { Drive }
import ./fixtures { pick, scattered }
import ./lessons { lessons }
import ./main { expect_transcript }
import ./position { Manoeuvre }
import ./referee { Referee }
import ./scene { you }
import ./session { Session, session_with }

test "the instructor speaks up on a refused exit, on a new lap and as the fuel runs low" {
  var attempt = lessons[0].begin(), remarks = List<(Int, Text)>()
  for number in 1..=lessons[0].fuel {
    played = attempt.signal(if number == 3 { :exit } else { :ahead })
    if remark(attempt.scene(), played, 0) is some(words) { remarks.push((number, words)) }
  }

  expect remarks.map(((number, _)) => number) == [3, 8, 16, 20, 24]
  expect Set.of(remarks.map(((_, words)) => words)).size == remarks.size
}

// Types any signal that can be given. Returns the turn, and all that was printed as one line.
fn Session.any_turn(edit self, edit rng: random.Rng) -> (Turn, Text) {
  position = @attempt.now().position
  signals =
    Manoeuvre.all.filter(signal => position.with_signal(@attempt.scene(), you, signal) is not none)
  said = @respond(pick(edit rng, signals).name).lines.join(" ")
  (@attempt.turns.last() else panic("it took a turn"), said)
}

// You're alone on each lesson's road, with any start, exit and first lap.
test "the instructor never says that we've passed our exit unless the referee saw it" {
  var rng = random.new(1), times_said = 0
  for round in 0..60 * lessons.size {
    index = round % lessons.size
    scene = scattered(edit rng, lessons[index].roundabouts, 1)
    var game = session_with(index, Drive.new(scene, 24, first_lap: 1 + rng.below(100)))
    var judge = Referee.new(lessons[index].roundabouts, scene.drivers), has_passed = false
    while not game.is_over() {
      (played, said) = game.any_turn(edit rng)
      if judge.passes_exit(you, played.yours.manoeuvre) { has_passed = true }
      judge.note_move(you, played.yours.manoeuvre)
      if said.contains(" our exit") {
        expect has_passed
        times_said += 1
      }
    }
  }

  expect times_said > 0
}

// The last lesson is slow to drive dry, so test/go_over.sh does that in the built program.
test "the fuel remark comes just as 4 units are left, even after an undo, and before running dry" {
  set_time_limit(120s)
  var rng = random.new(1), occasions = Set<(Manoeuvre, Bool)>()
  for index in 0..lessons.size - 1 {
    var game = Session.new(index)
    for _ in 0..20 {
      var has_heard = false
      while not game.is_over() {
        (played, said) = game.any_turn(edit rng)
        is_said = said.contains(`"That light is the fuel. It is not a reward."`)
        expect is_said == (played.after.fuel == 4 and not game.attempt.is_won())
        if is_said {
          expect said.count("\"") == 2  // He says nothing else.
          occasions.add((played.signal, played.is_refused()))
        }

        // Every stall is taken back, so that there's still one to make when the fuel is low.
        if played.signal == :stall or rng.below(3) == 0 {
          _ = game.respond("undo")
        } else if is_said {
          has_heard = true
        }
      }

      expect has_heard or game.attempt.is_won()
      _ = game.respond("retry")
    }
  }

  expect occasions.has((:stall, false)) and occasions.has((:exit, true))
}

// A turn burns one unit, so every drive that runs dry has a turn that leaves just this much.
test "every lesson starts with more fuel than the fuel remark is made at" {
  expect lessons.all(lesson => lesson.fuel > low_fuel)
}

test "with one roundabout, a new lap may be called a missed exit" with scenarios {
  set_time_limit(120s)
  expect_transcript("exit-passed", "1", ["a", "a", "a", "a", "a", "a", "a", "a"])
}

test "with several roundabouts, a new lap isn't called a missed exit" with scenarios {
  set_time_limit(120s)
  expect_transcript("exit-not-reached", "9", ["a e a a a f", "f a e a f", "sheet"])
}

test "the fuel remark is made after a refused exit" with scenarios {
  expect_transcript("low-fuel-refused", "4", [
    "s", "f", "l", "a", "l", "l", "f", "l", "f", "f", "a", "f", "l", "e", "undo", "e", "a",
  ])
}

test "the fuel remark is made after a stall" with scenarios {
  expect_transcript("low-fuel-stalled", "2", [
    "a", "a", "a", "a", "a", "a", "a", "a", "a", "a", "a", "f", "a", "a", "a", "s", "a",
  ])
}

test "the fuel remark isn't made if you leave" with scenarios {
  expect_transcript("low-fuel-left", "2", [
    "a", "a", "a", "a", "a", "a", "a", "a", "a", "f", "a", "a", "a", "s", "a", "e",
  ])
}
