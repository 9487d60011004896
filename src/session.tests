// The commands: giving signals, changing lessons, and taking turns back.
import server/scenarios
import ./dialogue { answer }
import ./main { expect_transcript }
import ./search { Search }

// For tests that need a drive of their own making. `index` counts from 0.
pub fn session_with(index: Size, take attempt: Drive) -> Session { Session { index, attempt } }

// Returns a copy that has searched nothing yet. The game is left as it was.
pub fn forgetful_copy(edit game: Session) -> Session {
  remembered = replace(edit game.attempt.search, Search.new(game.attempt.scene()))
  forgetful = copy game
  game.attempt.search = remembered
  forgetful
}

test "a signal that can't be given is explained, and takes no turn" {
  expect answer(1, ["lane ahead"]) == [
    "",
    "You can't signal lane: this roundabout has only one lane (rule 1).",
    "The rest of your signals are set aside.",
    "",
    "Turn 1, lap 12, fuel 24. Your signal? (ahead, fast)",
  ]
}

test "a line of signals stops at the first that's refused" {
  lines = answer(1, ["a a e a a"])
  expect lines.has("Your 'exit' is refused: the Micra is in the way (rule 4).")
  expect lines.last() == "Turn 4, lap 12, fuel 21. Your signal? (ahead, fast)"
}

test "the fuel runs out, and the lesson stays over until it's tried again" {
  circling = "a ".repeat(24)
  expect answer(1, [circling])
    .has("The fuel runs out on lap 15. The traffic goes carefully round you.")
  expect answer(1, [circling, "a"])[0] == "This lesson is over."
  expect answer(1, [circling, "retry"]).last()
    == "Turn 1, lap 12, fuel 24. Your signal? (ahead, fast)"
}

test "there's no lesson before the first or after the last" {
  expect answer(1, [each("lesson 0", "lesson 99")])[0].starts_with("The lessons are numbered")
  expect answer(lessons.size, ["next"])[0].contains("no more lessons")
}

test "a lesson starts afresh after giving up" {
  expect answer(2, ["a", "give up", each("retry", "lesson 2")]).last() == answer(2, ["look"]).last()
}

test "undo takes back a turn, or giving up" {
  expect answer(1, ["undo"])[0] == "There's nothing to take back."
  expect answer(1, ["a a", "undo"]).last() == "Turn 2, lap 12, fuel 23. Your signal? (ahead, fast)"
  expect answer(1, ["a", "give up", "undo"]).last()
    == "Turn 2, lap 12, fuel 23. Your signal? (ahead, fast)"
}

// The drive is still going, or won, or lost, and may have been given up.
test "going back is the same as enough undos" {
  var game = Session.new(0)
  _ = game.respond(each("a a e", "a a f f f f e", "a ".repeat(24)))
  if each(false, true) { _ = game.respond("give up") }

  var undone = copy game
  for turn in reverse 1..=game.attempt.turns.size {
    var returned = copy game, lines = List<Text>()
    while undone.attempt.turns.size >= turn { lines = undone.respond("undo").lines }
    expect returned.respond("back {turn}").lines == lines
    expect returned.attempt.turns == undone.attempt.turns and not returned.is_over()
  }
}

test "plain back picks the latest marked turn, and then the one before" {
  circling = "a ".repeat(20)
  expect answer(2, [circling, "back"]) == answer(2, [circling, "back 16"])
  expect answer(2, [circling, "back", "back"]) == answer(2, [circling, "back 9"])
}

test "with nowhere to go back to, a lesson that was given up stays over" {
  (line, reply) = each(
    ("back", `"I have nothing marked."`),
    ("back 2", "There's no such turn to go back to."),
    ("back 99999999999999999999", "There's no such turn to go back to."),
  )
  expect answer(1, ["a", "give up", line])[0] == reply
  expect answer(1, ["a", "give up", line, "sheet"]) == answer(1, ["a", "give up", "sheet"])
}

type Typed = signal(Manoeuvre) | undo | back | hint | why | sheet | show | retry | give_up

test "whatever is typed, the answer fits the terminal and ends with a question" (
  typed: List<Typed>,
) {
  var game = Session.new(each(1, 3))
  for entry in typed {
    line: Text = match entry {
      :signal(signal) => signal.name
      :give_up => "give up"
      :undo | :back | :hint | :why | :sheet | :show | :retry => "{entry}".trim_prefix(":")
    }

    lines = game.respond(line).lines
    expect lines.all(row => row.size < 80 and not row.contains("not a recognised"))
    expect lines[lines.size - 1].contains("? (")
  }
}

test "signals that can't be given cost nothing, and one that's refused costs the turn"
    with scenarios {
  expect_transcript("signals-not-given", "", [
    "undo", "why", "lane ahead", "A  Ahead e a", "reverse", "", "e", "s", "w", "u", "retry",
  ])
}

test "a win ends the lesson, and can be undone" with scenarios {
  expect_transcript("won-and-undone", "4", [
    "f a a f f", "stall", "why", "lane exit a", "hint", "undo", "e", "next",
  ])
}

test "giving up ends the lesson, until it's undone or retried" with scenarios {
  expect_transcript("given-up", "1", [
    "a a a", "give up", "a", "undo", "hint", "give up", "retry", "give up",
  ])
}

test "sheet, back and show say when they have nothing to go over" with scenarios {
  expect_transcript("nothing-to-go-over", "1", [
    "sheet", "back", "back 1", "back 0", "show 0", "show all", "a", "back", "give up", "back 2",
    "a", "show 1", "back 1",
  ])
}
