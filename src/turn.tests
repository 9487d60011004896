import random
import ./fixtures { pick, scattered }
import ./highway_code { refusal, signal_breach }
import ./lessons { lessons }
import ./referee { Referee }
import ./road { Place }

fn place_of(scene: Scene, position: Position, who: Size) -> Place? {
  scene.road.spaces[try position.vehicles[who].at].place
}

// Judges a move by its outcome alone, and asks nothing of the highway code.
fn expect_impeccable(scene: Scene, before: Position, move: Move) {
  who = move.who
  kind = scene.drivers[who].kind
  was = before.vehicles[who]
  now = move.after.vehicles[who]
  own_exit = scene.routes[who].exit
  from = place_of(scene, before, who)
  to = place_of(scene, move.after, who)

  if to is some(:exit(_, _)) { expect now.at == own_exit }

  // Traffic never drives past its own exit while that's free.
  if who != you and was.at is some(at) and scene.road.spaces[at].exit == own_exit {
    if before.occupant(own_exit) is none { expect now.at == own_exit or now.at == at }
  }

  // Nobody joins, or changes lane, right in front of a learner who is about to drive on.
  pulls_in = from is some(:entrance(_, _) | :link(_, _)) or move.manoeuvre == :lane
  for other, vehicle in before.vehicles {
    if pulls_in and other != who and now.at != was.at and vehicle.signal is some(:ahead | :fast) {
      if vehicle.at is some(at) { expect scene.road.spaces[at].ahead != now.at }
    }
  }

  if kind == :tractor and was.may_pause { expect now.at == was.at }
  if kind is :bus | :tractor | :hearse { expect to is not some(:inner(_, _)) }
  if now.tail is some(tail) and now.at is some(at) {
    expect scene.road.spaces[tail].ahead == at or scene.road.spaces[tail].exit == at
  }
}

test "whatever everyone chooses, they all drive impeccably" (seed: u64) {
  lesson = lessons[each(0..lessons.size)]
  scene = Scene.new(lesson.roundabouts, lesson.drivers)
  var rng = random.new(seed), position = Position.at_start_of(scene)
  for _ in 0..lesson.fuel {
    signalled = Manoeuvre.all.filter_map(signal => position.with_signal(scene, you, signal))
    position = signalled[rng.below(signalled.size)]
    for who in 1..scene.drivers.size {
      moves = legal_moves(scene, position, who)
      for move in moves { expect_impeccable(scene, position, move) }
      position = moves[rng.below(moves.size)].after
    }

    yours = your_move(scene, position)
    expect legal_moves(scene, position, you) == [yours]
    expect_impeccable(scene, position, yours)
    position = yours.after
    if has_left(scene, position) { break }
  }
}

// A game of random choices, which the referee follows on its own board.
type Game { scene: Scene, position: Position, judge: Referee, rng: random.Rng }

fn Game.new(scene: Scene, seed: u64) -> Game {
  judge = Referee.new(scene.road.roundabouts, scene.drivers)
  Game { scene, position: Position.at_start_of(scene), judge, rng: random.new(seed) }
}

fn Game.play(edit self, turns: Size) {
  for _ in 0..turns {
    @signal(you)
    for who in 1..@scene.drivers.size {
      offered = legal_moves(@scene, @position, who)
      manoeuvre = @move(who)
      if @scene.drivers[who].kind == :learner { @signal(who) }
      expect offered.has(Move { who, manoeuvre, after: @position })
    }

    yours = your_move(@scene, @position)
    expect @move(you) == yours.manoeuvre and @position == yours.after

    is_out = @judge.pieces[you].at == @judge.exit_of(@scene.drivers[you])
    expect has_left(@scene, @position) == is_out
    if is_out { return }
  }
}

fn Game.signal(edit self, who: Size) {
  legal = Manoeuvre.all.filter(signal => @judge.signal_faults(who, signal).is_empty())
  for signal in Manoeuvre.all {
    expect (@position.with_signal(@scene, who, signal) is not none) == legal.has(signal)
    if signal_breach(@scene, who, @position.vehicles[who], signal) is some(reason) {
      expect @judge.signal_faults(who, signal).has(reason)
    }
  }

  chosen = pick(edit @rng, legal)
  @position = @position.with_signal(@scene, who, chosen) else panic("it's legal")
  @judge.note_signal(who, chosen)
  @expect_same_boards()
}

fn Game.move(edit self, who: Size) -> Manoeuvre {
  legal = Manoeuvre.all.filter(manoeuvre => @judge.faults(who, manoeuvre).is_empty())
  for manoeuvre in Manoeuvre.all {
    expect (@position.after(@scene, who, manoeuvre) is not none) == legal.has(manoeuvre)
    if refusal(@scene, @position, who, manoeuvre) is some(reason) {
      expect @judge.faults(who, manoeuvre).has(reason)
    }
  }

  chosen = pick(edit @rng, legal)
  @position = @position.after(@scene, who, chosen) else panic("it's legal")
  @judge.note_move(who, chosen)
  @expect_same_boards()
  chosen
}

// Makes any move that can be driven, legal or not, if there is one.
fn Game.suppose(edit self, who: Size) {
  drivable = Manoeuvre.all.filter(manoeuvre => @judge.could_drive(who, manoeuvre))
  for manoeuvre in Manoeuvre.all {
    expect (@position.supposing(@scene, who, manoeuvre) is not none) == drivable.has(manoeuvre)
  }

  if drivable.is_empty() { return }
  chosen = pick(edit @rng, drivable)
  @position = @position.supposing(@scene, who, chosen) else panic("it can be driven")
  @judge.note_move(who, chosen)
  @expect_same_boards()
  if @scene.drivers[who].kind == :learner { @signal(who) }
}

fn Game.expect_same_boards(self) {
  for who, piece in @judge.pieces {
    vehicle = @position.vehicles[who]
    expect place_of(@scene, @position, who) == piece.at
    expect vehicle.tail.map(tail => @scene.road.spaces[tail].place) == piece.tail
    expect vehicle.signal == piece.signal
    expect Int(vehicle.stalls) == piece.driver.stalls - piece.stalls_made
  }
}

test "in each lesson, the referee agrees on each verdict, reason and outcome" (seed: u64) {
  lesson = lessons[each(0..lessons.size)]
  var game = Game.new(Scene.new(lesson.roundabouts, lesson.drivers), seed)
  game.play(lesson.fuel)
}

// Vehicles seldom meet on the larger lessons' roads, so this fills them up.
test "in heavy traffic, the referee agrees on each verdict, reason and outcome" (seed: u64) {
  roundabouts = lessons[each(0, 2, 4, 8)].roundabouts
  var rng = random.new(seed)
  var game = Game.new(scattered(edit rng, roundabouts, 3 + 3 * roundabouts.size), seed)
  game.play(12)
}

test "the referee agrees on what can be supposed, and on the play that follows" (seed: u64) {
  roundabouts = lessons[each(0, 2, 4, 8)].roundabouts
  var rng = random.new(seed)
  var game = Game.new(scattered(edit rng, roundabouts, 3 + 3 * roundabouts.size), seed)
  for _ in 0..4 {
    for who in 1..game.scene.drivers.size { game.suppose(who) }
    game.play(2)
    if has_left(game.scene, game.position) { break }
  }
}
