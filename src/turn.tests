import random
import ./lessons { lessons }
import ./road { Place }

fn place_of(scene: Scene, position: Position, who: Size) -> Place? {
  scene.road.spaces[try position.vehicles[who].at].place
}

// Judges a move by its outcome alone, and asks nothing of the rule book.
fn expect_impeccable(scene: Scene, before: Position, move: Move) {
  who = move.who
  kind = scene.drivers[who].kind
  was = before.vehicles[who]
  now = move.after.vehicles[who]
  own_exit = scene.routes[who].exit
  from = place_of(scene, before, who)
  to = place_of(scene, move.after, who)

  if to is some(:exit(_, _)) { expect now.at == own_exit }

  // Traffic never drives past its own exit while that's free.
  if who != you and was.at is some(at) and scene.road.spaces[at].exit == own_exit {
    if before.occupant(own_exit) is none { expect now.at == own_exit or now.at == at }
  }

  // Nobody joins, or changes lane, right in front of a learner who is about to drive on.
  pulls_in = from is some(:entrance(_, _) | :link(_, _)) or move.manoeuvre == :lane
  for other, vehicle in before.vehicles {
    if pulls_in and other != who and now.at != was.at and vehicle.signal is some(:ahead | :fast) {
      if vehicle.at is some(at) { expect scene.road.spaces[at].ahead != now.at }
    }
  }

  if kind == :tractor and was.may_pause { expect now.at == was.at }
  if kind is :bus | :tractor | :hearse { expect to is not some(:inner(_, _)) }
  if now.tail is some(tail) and now.at is some(at) {
    expect scene.road.spaces[tail].ahead == at or scene.road.spaces[tail].exit == at
  }
}

test "whatever everyone chooses, they all drive impeccably" (seed: u64) {
  lesson = lessons[each(0..lessons.size)]
  scene = Scene.new(lesson.roundabouts, lesson.drivers)
  var rng = random.new(seed), position = Position.at_start_of(scene)
  for _ in 0..lesson.fuel {
    signalled = Manoeuvre.all.filter_map(signal => position.with_signal(scene, you, signal))
    position = signalled[rng.below(signalled.size)]
    for who in 1..scene.drivers.size {
      moves = legal_moves(scene, position, who)
      for move in moves { expect_impeccable(scene, position, move) }
      position = moves[rng.below(moves.size)].after
    }

    yours = your_move(scene, position)
    expect legal_moves(scene, position, you) == [yours]
    expect_impeccable(scene, position, yours)
    position = yours.after
    if has_left(scene, position) { break }
  }
}
