// A slow model of foiled blocks. It plays on the referee's board, and asks nothing of the search.
import random
import ./demonstration { demonstrate }
import ./drive { Drive }
import ./fixtures { circle, inner, other, outer, player, scattered }
import ./lessons { lessons }
import ./referee { Referee }

fn after_each_signal(judge: Referee, who: Size) -> List<Referee> {
  Manoeuvre.all.filter(signal => judge.signal_faults(who, signal).is_empty()).map(signal => {
    var next = copy judge
    next.note_signal(who, signal)
    next
  })
}

// There's more than one outcome for the second learner, who goes on to signal.
fn after_move(judge: Referee, who: Size, manoeuvre: Manoeuvre) -> List<Referee> {
  var next = copy judge
  next.note_move(who, manoeuvre)
  if who != you and next.pieces[who].driver.kind == :learner {
    after_each_signal(next, who)
  } else {
    [next]
  }
}

fn after_each_move(judge: Referee, who: Size) -> List<Referee> {
  Manoeuvre.all
    .filter(manoeuvre => judge.faults(who, manoeuvre).is_empty())
    .flat_map(manoeuvre => after_move(judge, who, manoeuvre))
}

// Plain minimax, from partway through a turn.
fn gets_out(judge: Referee, who: Size, turns: Int) -> Bool {
  if who < judge.pieces.size {
    return after_each_move(judge, who).all(next => gets_out(next, who + 1, turns))
  }

  ended = after_each_move(judge, you)[0]
  pupil = ended.pieces[you]
  spaces = pupil.spaces_to_exit[pupil.at else panic("you're on the board")]
  if spaces == 0 { return true }

  // No turn covers more than two spaces, and the exit takes a turn of its own.
  if 1 + spaces / 2 > turns - 1 { return false }
  after_each_signal(ended, you).any(next => gets_out(next, you + 1, turns - 1))
}

// Minimax is only quick enough near the end of the way.
const horizon = 4

// Follows the whole demonstration, and returns the blocks in the turns that it checked.
fn checked_blocks(edit attempt: Drive) -> List<Block> {
  scene = attempt.scene()
  var judge = Referee.new(scene.road.roundabouts, scene.drivers), checked = List<Block>()
  steps = demonstrate(edit attempt, false, none).steps
  for index, step in steps {
    promised = steps.size - index
    var due = List<(Size, Manoeuvre)>()
    judge.note_signal(you, step.played.signal)
    for move in step.played.traffic + [step.played.yours] {
      who = move.who
      for block in step.foiled.filter(block => block.who == who) {
        expect judge.could_drive(who, block.manoeuvre)
        expect judge.faults(who, block.manoeuvre).has(block.reason)
      }

      for manoeuvre in Manoeuvre.all {
        if who == you or promised > horizon { break }
        if judge.faults(who, manoeuvre).is_empty() or not judge.could_drive(who, manoeuvre) {
          continue
        }

        if not after_move(judge, who, manoeuvre).all(next => gets_out(next, who + 1, promised)) {
          due.push((who, manoeuvre))
        }
      }

      judge.note_move(who, move.manoeuvre)
      if move.after.vehicles[who].signal is some(next) { judge.note_signal(who, next) }
    }

    if promised > horizon { continue }
    expect step.foiled.map(block => (block.who, block.manoeuvre)) == due
    checked.extend(step.foiled)
  }

  checked
}

test "in each lesson, the foiled blocks are the ones that the referee finds" {
  set_time_limit(120s)
  var attempt = lessons[each(0..lessons.size)].begin()
  _ = checked_blocks(edit attempt)
}

test "in scattered traffic, the foiled blocks are the ones that the referee finds" {
  set_time_limit(120s)
  var rng = random.new(1), reasons = List<Breach>()
  for round in 0..600 {
    var attempt = Drive.new(scattered(edit rng, lessons[round % 3].roundabouts, 4), horizon)
    if attempt.search.advice(attempt.start.position, horizon) is none { continue }
    reasons.extend(checked_blocks(edit attempt).map(block => block.reason))
  }

  expect reasons.has(:signalled_otherwise)
    and reasons.has(:exit_is_due)
    and reasons.has(:wrong_exit)
  expect reasons.any(reason => reason is :must_give_way(_))
  expect reasons.any(reason => reason is :must_leave_room(_))
  expect reasons.any(reason => reason is :would_pass_hearse(_))
}

// Scattered traffic is too seldom held up at its exit to find this one.
test "a car whose exit is full is foiled by rule 9" {
  drivers = [
    player(inner(1)),
    other(:car, outer(0), to: "N"),
    other(:car, :exit(0, :north), to: "N"),
  ]
  var attempt = Drive.new(circle(drivers), 2)
  expect checked_blocks(edit attempt)
    == [Block { who: 1, manoeuvre: :fast, reason: :must_go_ahead }]
}
