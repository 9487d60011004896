import ./fixtures { after_every_reply, circle, inner, other, outer, player }
import ./scene { Driver, Kind }

// Plain minimax, with no memory and no cut-offs.
fn plain_can_leave(scene: Scene, position: Position, turns: Int) -> Bool {
  if has_left(scene, position) { return true }
  turns > 0 and Manoeuvre.all.any(signal => {
    position.with_signal(scene, you, signal) is some(signalled)
      and after_every_reply(scene, signalled).all(next => plain_can_leave(scene, next, turns - 1))
  })
}

fn plain_turns(scene: Scene, position: Position, fuel: Int) -> Int {
  for turns in 0..=fuel {
    if plain_can_leave(scene, position, turns) { return turns }
  }

  fuel + 1
}

type Step = Int where 0 <= it < 8

test "the search agrees with plain minimax, for you and for the traffic" (
  step: Step,
  kind: Kind,
  theirs: Step,
) {
  fuel = 4
  scene = circle([
    player(inner(step)),
    other(kind, outer(theirs)),
    Driver { name: "Saab", from: "N", to: "E" },
  ])

  start = Position.at_start_of(scene)
  var search = Search.new(scene)
  advice = search.advice(start, fuel)
  expect (advice?.turns else fuel + 1) == plain_turns(scene, start, fuel)

  for signal in Manoeuvre.all {
    signalled = start.with_signal(scene, you, signal) else continue
    longest =
      after_every_reply(scene, signalled).map(next => plain_turns(scene, next, fuel - 1)).max()
    chosen = your_move(scene, search.reply(signalled, fuel)[1].after).after
    expect plain_turns(scene, chosen, fuel - 1) == longest
    if advice is some(best) {
      expect best.signals.has(signal) == (longest == best.turns - 1)
    }
  }
}

test "a stall lets the car in front clear the exit" {
  scene = circle([player(outer(1)), other(:car, outer(2))])
  start = Position.at_start_of(scene)
  var search = Search.new(scene)
  expect search.advice(start, 2) is none
  expect search.advice(start, 3) == Advice { signals: [:stall], turns: 3 }
}
