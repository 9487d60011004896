import ./drive { Drive }
import ./fixtures { circle, inner, other, outer, player }
import ./scene { Driver }

fn last_turn(drivers: [Driver], signals: [Manoeuvre]) -> (Scene, Turn) {
  scene = circle(drivers)
  var attempt = Drive.new(scene, 6)
  for signal in signals { _ = attempt.signal(signal) }
  (scene, attempt.turns.last() else panic("there was a signal"))
}

test "a blocked exit is explained" {
  (scene, played) = last_turn([player(outer(1)), other(:car, outer(2))], [:ahead, :exit])
  expect tell(scene, played) == [
    "You signal exit.",
    "The car stops at the crossing for two men and a pane of glass.",
    "Your 'exit' is refused: the car is in the way (rule 4).",
    "You go ahead.",
  ]
}

test "when you can't go ahead instead, that's explained too" {
  drivers = [player(inner(5)), other(:hearse, outer(5))]
  (scene, played) = last_turn(drivers, [:lane])
  expect tell(scene, played) == [
    "You signal lane.",
    "The hearse goes ahead.",
    "Your 'lane' is refused: the hearse is in the way (rule 4).",
    "Nor can you go ahead: you may not pass the hearse (rule 7).",
    "You wait.",
  ]
}

test "traffic that's held up says why" {
  drivers = [player(inner(1)), other(:bus, outer(0)), other(:car, :entrance(0, :west))]
  (scene, played) = last_turn(drivers, [:stall])
  expect tell(scene, played) == [
    "You signal stall.",
    "The bus waits: it must leave you room (rule 6).",
    "The car waits: the bus is in the way (rule 4).",
    "You stall, as announced.",
  ]
}

test "every move of every driver gets a verdict" {
  (scene, played) = last_turn([player(outer(4)), other(:car, outer(2))], [:ahead])
  expect verdicts(scene, played) == [
    "For the car:",
    "  ahead  no, it must head for its exit (rule 8)",
    "  fast   no, you are in the way (rule 4)",
    "  lane   no, it must head for its exit (rule 8)",
    "  exit   legal, and done",
    "  wait   no, it may not choose to wait here (rule 9)",
    "  stall  no, only learners stall (rule 10)",
    "For you:",
    "  ahead  legal, and done",
    "  fast   no, you signalled something else (rule 3)",
    "  lane   no, you signalled something else (rule 3)",
    "  exit   no, this is not your exit (rule 8)",
    "  wait   no, you may not choose to wait here (rule 9)",
    "  stall  no, you may not stall on a # space (rule 10)",
  ]
}
