import ./fixtures { circle, other, outer, player }

fn explained(who: Size, reason: Refusal) -> Text {
  explain(circle([player(outer(1)), other(:bus, outer(5))]), who, reason)
}

test "an explanation names the other vehicle and the rule" {
  expect explained(you, :occupied(1)) == "the bus is in the way (rule 4)"
  expect explained(1, :occupied(you)) == "you are in the way (rule 4)"
  expect explained(you, :must_give_way(1)) == "you must give way to the bus (rule 5)"
  expect explained(1, :must_leave_room(you)) == "it must leave you room (rule 6)"
  expect explained(you, :wrong_exit) == "this is not your exit (rule 8)"
  expect explained(you, :battery_flat) == "the battery has no restart left in it (rule 10)"
}

// The wording of "Keep moving" cites these two by number.
expect Rule.signal.number() == 3 and Rule.exit.number() == 8
