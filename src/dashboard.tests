import ./dialogue { answer }
import ./drive { Drive }
import ./fixtures { circle, inner, other, outer, player }
import ./road { Place }

fn prompt_at(start: Place) -> Text {
  scene = circle([player(start)])
  prompt(scene, Drive.new(scene, 5).start, 1)
}

test "the prompt offers just the signals that are legal" {
  expect prompt_at(outer(1)) == "Turn 1, lap 1, fuel 5. Your signal? (ahead, fast, lane, stall)"
  expect prompt_at(outer(2)) == "Turn 1, lap 1, fuel 5. Your signal? (ahead, fast, lane, exit)"
  expect prompt_at(:entrance(0, :west)) == "Turn 1, lap 1, fuel 5. Your signal? (ahead, wait)"
}

test "the legend says who has to stand still next, and who may" {
  scene = circle([player(inner(1)), other(:tractor, outer(3)), other(:hearse, outer(6))])
  var attempt = Drive.new(scene, 5)
  expect draw(scene, attempt.signal(:stall).after).last_items(3) == [
    "  @  you            for E, 0 stalls left",
    "  T  tractor        W to E, must rest",
    "  H  hearse         W to E, may wait",
  ]
}

test "the legend shows the other learner's signal" {
  expect answer(8, ["look"])
    .has("  L  learner        Barracks to Canal, signalling ahead, 1 stall left")
}
