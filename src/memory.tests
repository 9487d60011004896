// The search remembers what it has worked out. These test that no answer shows it.
import random
import ./dialogue { hinted_signal }
import ./fixtures { pick }
import ./lessons { lessons }
import ./session { Session, forgetful_copy }

// Types the line, and expects the same answer from a copy of the game that has searched nothing
// yet.
fn Session.respond_as_if_new(edit self, line: Str) -> List<Text> {
  var forgetful = forgetful_copy(edit self)
  lines = @respond(line).lines
  expect forgetful.respond(line).lines == lines and forgetful.attempt.turns == @attempt.turns
  lines
}

fn Session.wander(edit self, seed: u64, steps: Size, choices: [Str]) {
  var rng = random.new(seed)
  for _ in 0..steps {
    line = pick(edit rng, choices)
    said = @respond_as_if_new(line)

    // It takes each hint. If there's none to take, it types something that isn't recognised.
    if line == "hint" { _ = @respond_as_if_new(hinted_signal(said) else "pardon") }
  }
}

// The proofs cover the traffic's replies and the hints. This covers all that's printed.
test "in all but the last lesson, no answer depends on what was asked before" {
  set_time_limit(120s)
  seed = u64(each(0..6))
  var game = Session.new(each(0..lessons.size - 1))
  game.wander(seed, 24, [
    "hint", "hint", "hint", "hint", "a", "a a a", "f", "f f", "l", "e", "w", "s", "undo", "undo",
    "retry", "give up",
  ])
}

// A new search of the last lesson is slow, so this makes few of them far from the exit.
test "in the last lesson, no answer depends on what was asked before" {
  set_time_limit(120s)
  var game = Session.new(lessons.size - 1)
  for line in ["a a", "undo", "f", "retry"] { _ = game.respond(line) }
  _ = game.respond_as_if_new("hint")
  for _ in 0..12 {
    signal = hinted_signal(game.respond("hint").lines) else panic("there's a way out")
    _ = game.respond(signal)
  }

  game.wander(1, 16, ["hint", "hint", "a", "f", "e", "undo"])
}

test "sheet and show change no later answer" {
  set_time_limit(120s)
  index = each(0..lessons.size - 1)
  var curious = Session.new(index), quiet = Session.new(index), rng = random.new(u64(each(0..3)))
  for _ in 0..20 {
    _ = curious.respond(pick(edit rng, ["sheet", "show", "show 1"]))
    line = pick(edit rng, [
      "a", "a a a", "f", "f f", "l", "e", "w", "s", "hint", "why", "undo", "back", "back 2",
      "give up", "sheet", "show 2",
    ])
    expect curious.respond(line).lines == quiet.respond(line).lines
  }
}
