import random
import ./dialogue { answer }
import ./drive { Turn }
import ./fixtures { pick, scattered }
import ./referee { Referee }
import ./search { Search }

// For tests that need a drive of their own making. `index` counts from 0.
pub fn session_with(index: Size, take attempt: Drive) -> Session { Session { index, attempt } }

// Returns a copy that has searched nothing yet. The game is left as it was.
pub fn forgetful_copy(edit game: Session) -> Session {
  remembered = replace(edit game.attempt.search, Search.new(game.attempt.search.scene))
  forgetful = copy game
  game.attempt.search = remembered
  forgetful
}

test "a signal that's refused is explained, and takes no turn" {
  expect answer(1, ["lane ahead"]) == [
    "",
    "You can't signal lane: this roundabout has only one lane (rule 1).",
    "The rest of your signals are set aside.",
    "",
    "Turn 1, lap 12, fuel 24. Your signal? (ahead, fast)",
  ]
}

test "a line of signals stops at the first that's blocked" {
  lines = answer(1, ["a a e a a"])
  expect lines.has("Your 'exit' is refused: the Micra is in the way (rule 4).")
  expect lines.last() == "Turn 4, lap 12, fuel 21. Your signal? (ahead, fast)"
}

test "the fuel runs out, and the lesson stays over until it's tried again" {
  circling = "a ".repeat(24)
  expect answer(1, [circling])
    .has("The fuel runs out on lap 15. The traffic goes carefully round you.")
  expect answer(1, [circling, "a"])[0] == "This lesson is over."
  expect answer(1, [circling, "retry"]).last()
    == "Turn 1, lap 12, fuel 24. Your signal? (ahead, fast)"
}

test "the legend shows the other learner's signal" {
  expect answer(8, ["look"])
    .has("  L  learner        Barracks to Canal, signalling ahead, 1 stall left")
}

test "there's no lesson before the first or after the last" {
  expect answer(1, [each("lesson 0", "lesson 99")])[0].starts_with("The lessons are numbered")
  expect answer(lessons.size, ["next"])[0].contains("no more lessons")
}

test "the rules and the help fit the terminal" {
  expect answer(1, [each("rules", "help", "lessons")]).all(line => line.size < 80)
}

test "what show drove in the first two lessons can be typed on one line" {
  lesson = each(1, 2)
  signals = answer(lesson, ["show"]).filter_map(line => line.strip_prefix("You signal "))
  expect answer(lesson, [signals.join(" ").replace(".", "")])
    .any(line => line.ends_with(`. You did."`))
}

test "the whole rule book can be read, under the numbers that refusals cite" {
  book = answer(1, ["rules"]).join(" ").words().list().join(" ")
  headings = [
    "Follow the road",
    "Know your vehicle",
    "Signal",
    "Keep clear",
    "Give way",
    "Leave learners room",
    "Show respect",
    "Take your exit",
    "Keep moving",
    "Stall considerately",
  ]
  for index, rule in Rule.all {
    expect rule.wording().starts_with(headings[index])
      and book.contains("{index + 1}. {rule.wording()}")
  }
}

test "the book allows what a tractor does off the board, which is to come back without a rest" {
  expect answer(5, ["a a", "a"]).has("The tractor drives off, having forgotten something.")
  expect answer(5, ["a a a", "a"]).has("The tractor is back at the Top Field entrance.")
  expect Rule.vehicle.wording().contains("rests for a turn after every move that ends on the board")
  expect Rule.exit.wording().contains("returns to its entrance on its next turn")
}

test "a lesson starts afresh after giving up" {
  expect answer(2, ["a", "give up", each("retry", "lesson 2")]).last() == answer(2, ["look"]).last()
}

test "undo takes back a turn, or giving up" {
  expect answer(1, ["undo"])[0] == "There's nothing to take back."
  expect answer(1, ["a a", "undo"]).last() == "Turn 2, lap 12, fuel 23. Your signal? (ahead, fast)"
  expect answer(1, ["a", "give up", "undo"]).last()
    == "Turn 2, lap 12, fuel 23. Your signal? (ahead, fast)"
}

test "giving up ends the lesson with an assessment" {
  expect answer(1, ["a a a", "give up"])
    .join(" ")
    .contains(
      `"You could have left on lap 13. On turn 3 you signalled ahead. The signal was fast."`
    )
  expect answer(1, ["give up", each("a", "hint", "give up")])[0] == "This lesson is over."
}

// Types each signal on a line of its own, so that a blocked one doesn't stop the rest.
fn ending(lesson: Int, signals: Str) -> Text { answer(lesson, signals.words().list()).join(" ") }

test "lesson 7 can be left on lap 1, and the instructor knows it" {
  expect ending(7, "a e w a a a a e a a a a a s a e").contains("You have left, on lap 1.")
  expect answer(7, ["give up"]).join(" ").contains("You could have left on lap 1.")
}

test "an extra lap is a mistake, even if it takes no longer" {
  expect ending(5, "a a a a a a e a a a a a s a e").contains("You have left, on lap 2.")

  said = ending(5, "a a a a a a f f f f e a a f e")
  expect said.contains("You have left, on lap 3.")
  expect said.contains(
    `"You could have left on lap 2. On turn 7 you signalled fast. The signal was exit."`
  )
}

test "why shows that the block was illegal" {
  expect answer(1, ["why"])[0] == "Nobody has moved yet."
  expect answer(1, ["a a f f f", "why"]).has("  ahead  no, it must give way to you (rule 5)")
}

test "the sheet leaves out what was taken back, and can be read after the lesson" {
  expect answer(1, ["a a e", "undo", "give up", "sheet"]).first_items(3)
    == [" 1. ahead.", " 2. ahead.", "Par is 7 turns."]
}

// The drive is still going, or won, or lost, and may have been given up.
test "going back is the same as enough undos" {
  var game = Session.new(0)
  _ = game.respond(each("a a e", "a a f f f f e", "a ".repeat(24)))
  if each(false, true) { _ = game.respond("give up") }

  var undone = copy game
  for turn in reverse 1..=game.attempt.turns.size {
    var returned = copy game, lines = List<Text>()
    while undone.attempt.turns.size >= turn { lines = undone.respond("undo").lines }
    expect returned.respond("back {turn}").lines == lines
    expect returned.attempt.turns == undone.attempt.turns and not returned.is_over()
  }
}

test "plain back picks the latest marked turn, and then the one before" {
  circling = "a ".repeat(20)
  expect answer(2, [circling, "back"]) == answer(2, [circling, "back 16"])
  expect answer(2, [circling, "back", "back"]) == answer(2, [circling, "back 9"])
}

test "with nowhere to go back to, a lesson that was given up stays over" {
  (line, refusal) = each(
    ("back", `"I have nothing marked."`),
    ("back 2", "There's no such turn to go back to."),
    ("back 99999999999999999999", "There's no such turn to go back to."),
  )
  expect answer(1, ["a", "give up", line])[0] == refusal
  expect answer(1, ["a", "give up", line, "sheet"]) == answer(1, ["a", "give up", "sheet"])
}

test "show heads each turn, makes no small talk, and ends with your own board" {
  lines = answer(1, ["a a", "show"])
  expect lines.filter(line => line.starts_with("Turn ") and line.ends_with("."))
    == ["Turn 3.", "Turn 4.", "Turn 5.", "Turn 6.", "Turn 7."]
  expect lines.filter(line => line.starts_with("\""))
    == [`"That way leaves on lap 13. The car is where you left it."`]

  own = answer(1, ["a a", "look"])
  expect lines.last_items(own.size) == own
  expect answer(1, ["a a", "show 99999999999999999999"]) == lines
}

test "show lists each foiled block after the turn's moves, with the reason that why gives" {
  expect answer(3, ["f", "show 1"])[5..13] == [
    "You go two spaces, in second gear.",
    "The Jaguar's 'ahead' would have held you up, but it must head for its exit",
    "(rule 8).",
    "The Jaguar's 'fast' would have held you up, but it must head for its exit (rule",
    "8).",
    "The Jaguar's 'lane' would have held you up, but it must leave you room (rule",
    "6).",
    "",
  ]
}

test "the help lists the commands for going over a drive" {
  name = each("sheet", "back", "show")
  expect answer(1, ["help"]).any(line => line.starts_with("  {name} "))
}

type Typed = signal(Manoeuvre) | undo | back | hint | why | sheet | show | retry | give_up

test "whatever is typed, the answer fits the terminal and ends with a question" (
  typed: List<Typed>,
) {
  var game = Session.new(each(1, 3))
  for entry in typed {
    line: Text = match entry {
      :signal(signal) => signal.name
      :give_up => "give up"
      :undo | :back | :hint | :why | :sheet | :show | :retry => "{entry}".trim_prefix(":")
    }

    lines = game.respond(line).lines
    expect lines.all(row => row.size < 80 and not row.contains("not a recognised"))
    expect lines[lines.size - 1].contains("? (")
  }
}

test "in lesson 4, a stall pins the bus where it shuts an entrance" {
  expect answer(4, ["f a a f f", "stall"])[1..4] == [
    "You signal stall.",
    "The bus waits: it must leave you room (rule 6).",
    "The Cortina waits: it must give way to the bus (rule 5).",
  ]
  expect answer(4, ["f a a f f", "stall lane exit"]).has(`"You could have left on lap 2. You did."`)
}

// Types any signal that can be given. Returns the turn, and all that was printed as one line.
fn Session.any_turn(edit self, edit rng: random.Rng) -> (Turn, Text) {
  position = @attempt.now().position
  signals = Manoeuvre.all.filter(
    signal => position.with_signal(@attempt.search.scene, you, signal) is not none
  )
  said = @respond(pick(edit rng, signals).name).lines.join(" ")
  (@attempt.turns.last() else panic("it took a turn"), said)
}

// You're alone on each lesson's road, with any start, exit and first lap.
test "he never says that we've passed our exit unless the referee saw it" {
  var rng = random.new(1), times_said = 0
  for round in 0..60 * lessons.size {
    index = round % lessons.size
    scene = scattered(edit rng, lessons[index].roundabouts, 1)
    var game = Session { index, attempt: Drive.new(scene, 24, first_lap: 1 + rng.below(100)) }
    var judge = Referee.new(lessons[index].roundabouts, scene.drivers), has_passed = false
    while not game.is_over() {
      (played, said) = game.any_turn(edit rng)
      if judge.passes_exit(you, played.yours.manoeuvre) { has_passed = true }
      judge.note_move(you, played.yours.manoeuvre)
      if said.contains(" our exit") {
        expect has_passed
        times_said += 1
      }
    }
  }

  expect times_said > 0
}

// The last lesson is slow to drive dry, so test/go_over.sh does that in the built program.
test "the fuel remark comes just as 4 units are left, even after an undo, and before running dry" {
  set_time_limit(120s)
  var rng = random.new(1), occasions = Set<(Manoeuvre, Bool)>()
  for index in 0..lessons.size - 1 {
    var game = Session.new(index)
    for _ in 0..20 {
      var has_heard = false
      while not game.is_over() {
        (played, said) = game.any_turn(edit rng)
        is_said = said.contains(`"That light is the fuel. It is not a reward."`)
        expect is_said == (played.after.fuel == 4 and not game.attempt.is_won())
        if is_said {
          expect said.count("\"") == 2  // He says nothing else.
          occasions.add((played.signal, played.is_refused()))
        }

        // Every stall is taken back, so that there's still one to make when the fuel is low.
        if played.signal == :stall or rng.below(3) == 0 {
          _ = game.respond("undo")
        } else if is_said {
          has_heard = true
        }
      }

      expect has_heard or game.attempt.is_won()
      _ = game.respond("retry")
    }
  }

  expect occasions.has((:stall, false)) and occasions.has((:exit, true))
}
