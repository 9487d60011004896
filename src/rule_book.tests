import ./dialogue { answer }
import ./fixtures { circle, other, outer, player }

fn explained(who: Size, reason: Breach) -> Text {
  explain(circle([player(outer(1)), other(:bus, outer(5)), other(:hearse, outer(7))]), who, reason)
}

test "an explanation names the other vehicle and the rule" {
  expect explained(you, :occupied(1)) == "the bus is in the way (rule 4)"
  expect explained(1, :occupied(you)) == "you are in the way (rule 4)"
  expect explained(you, :must_give_way(1)) == "you must give way to the bus (rule 5)"
  expect explained(1, :must_leave_room(you)) == "it must leave you room (rule 6)"
  expect explained(you, :wrong_exit) == "this is not your exit (rule 8)"
  expect explained(you, :battery_flat) == "the battery has no restart left in it (rule 10)"
}

test "each reason is explained in its own words, with its rule's number" {
  expect explained(you, :no_other_lane) == "this roundabout has only one lane (rule 1)"
  expect explained(you, :no_exit_here) == "exits leave only from a # space (rule 1)"
  expect explained(you, :not_on_roundabout) == "that can only be done on a roundabout (rule 1)"
  expect explained(1, :too_heavy) == "only cars and learners can do that (rule 2)"
  expect explained(1, :must_rest) == "a tractor rests after every move (rule 2)"
  expect explained(1, :signalled_otherwise) == "it signalled something else (rule 3)"
  expect explained(you, :would_pass_hearse(2)) == "you may not pass the hearse (rule 7)"
  expect explained(1, :exit_is_due) == "it must head for its exit (rule 8)"
  expect explained(1, :must_keep_moving) == "it may not choose to wait here (rule 9)"
  expect explained(you, :must_go_ahead)
    == "once blocked, you must go ahead, or failing that wait (rule 9)"
  expect explained(1, :not_a_learner) == "only learners stall (rule 10)"
  expect explained(you, :would_block_exit) == "you may not stall on a # space (rule 10)"
}

// The wording of "Keep moving" cites these two by number.
expect Rule.signal.number() == 3 and Rule.exit.number() == 8

test "the whole rule book can be read, under the numbers that refusals cite" {
  book = answer(1, ["rules"]).join(" ").words().list().join(" ")
  headings = [
    "Follow the road",
    "Know your vehicle",
    "Signal",
    "Keep clear",
    "Give way",
    "Leave learners room",
    "Show respect",
    "Take your exit",
    "Keep moving",
    "Stall considerately",
  ]
  for index, rule in Rule.all {
    expect rule.wording().starts_with(headings[index])
      and book.contains("{index + 1}. {rule.wording()}")
  }
}

test "the book allows what a tractor does off the board, which is to come back without a rest" {
  expect answer(5, ["a a", "a"]).has("The tractor drives off, having forgotten something.")
  expect answer(5, ["a a a", "a"]).has("The tractor is back at the Top Field entrance.")
  expect Rule.vehicle.wording().contains("rests for a turn after every move that ends on the board")
  expect Rule.exit.wording().contains("returns to its entrance on its next turn")
}
