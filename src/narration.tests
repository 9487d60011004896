import random
import server/scenarios
import ./dialogue { answer, text_after }
import ./drive { Drive, Standing }
import ./fixtures { after_signals, circle, inner, other, outer, pick, player, scattered }
import ./highway_code { Breach }
import ./lessons { lessons }
import ./main { expect_transcript }
import ./referee { Referee, citation }
import ./road { Place }
import ./scene { Driver }
import ./turn { has_left, legal_moves, your_move }

fn last_turn(drivers: [Driver], signals: [Manoeuvre]) -> (Scene, Turn) {
  scene = circle(drivers)
  attempt = after_signals(Drive.new(scene, 6), signals)
  (scene, attempt.turns.last() else panic("there was a signal"))
}

test "a refused exit is explained" {
  (scene, played) = last_turn([player(outer(1)), other(:car, outer(2))], [:ahead, :exit])
  expect tell(scene, played) == [
    "You signal exit.",
    "The car stops at the crossing for two men and a pane of glass.",
    "Your 'exit' is refused: the car is in the way (rule 4).",
    "You go ahead.",
  ]
}

test "when you're refused and can't go ahead instead, both are explained" {
  drivers = [player(inner(5)), other(:hearse, outer(5))]
  (scene, played) = last_turn(drivers, [:lane])
  expect tell(scene, played) == [
    "You signal lane.",
    "The hearse goes ahead.",
    "Your 'lane' is refused: the hearse is in the way (rule 4).",
    "Nor can you go ahead: you may not pass the hearse (rule 7).",
    "You wait.",
  ]
}

test "traffic that's held up says why" {
  drivers = [player(inner(1)), other(:bus, outer(0)), other(:car, :entrance(0, :west))]
  (scene, played) = last_turn(drivers, [:stall])
  expect tell(scene, played) == [
    "You signal stall.",
    "The bus waits: it must leave you room (rule 6).",
    "The car waits: the bus is in the way (rule 4).",
    "You stall, as announced.",
  ]
}

test "every move of every driver gets a verdict" {
  (scene, played) = last_turn([player(outer(4)), other(:car, outer(2))], [:ahead])
  expect verdicts(scene, played) == [
    "For the car:",
    "  ahead  no, it must head for its exit (rule 8)",
    "  fast   no, you are in the way (rule 4)",
    "  lane   no, it must head for its exit (rule 8)",
    "  exit   legal, and done",
    "  wait   no, it may not choose to wait here (rule 9)",
    "  stall  no, only learners stall (rule 10)",
    "For you:",
    "  ahead  legal, and done",
    "  fast   no, you signalled something else (rule 3)",
    "  lane   no, you signalled something else (rule 3)",
    "  exit   no, this is not your exit (rule 8)",
    "  wait   no, you may not choose to wait here (rule 9)",
    "  stall  no, you may not stall on a # space (rule 10)",
  ]
}

test "why shows that a block was illegal, once somebody has moved" {
  expect answer(1, ["why"])[0] == "Nobody has moved yet."
  expect answer(1, ["a a f f f", "why"]).has("  ahead  no, it must give way to you (rule 5)")
}

test "each move of a car's round trip is told as it happened" {
  scene = circle([player(inner(4)), other(:car, :entrance(0, :west), to: "S")])
  var position = Position.at_start_of(scene)
  for (manoeuvre, words) in [
    (Manoeuvre.wait, "waits at the line, in no hurry"),
    (Manoeuvre.ahead, "joins the roundabout"),
    (Manoeuvre.lane, "moves in a lane"),
    (Manoeuvre.fast, "goes two spaces"),
    (Manoeuvre.lane, "moves out a lane"),
    (Manoeuvre.ahead, "goes ahead"),
    (Manoeuvre.exit, "takes its exit"),
    (Manoeuvre.ahead, "drives off, having forgotten something"),
    (Manoeuvre.ahead, "is back at the W entrance"),
  ] {
    after = position.after(scene, 1, manoeuvre) else panic("it's legal")
    expect deed(scene, position, Move { who: 1, manoeuvre, after }, 1) == words
    position = after
  }
}

test "each of your own moves is told as it happened" {
  for (start, signal, words) in [
    (outer(1), Manoeuvre.lane, "You move in a lane."),
    (inner(1), Manoeuvre.lane, "You move out a lane."),
    (outer(1), Manoeuvre.fast, "You go two spaces, in second gear."),
    (outer(2), Manoeuvre.exit, "You take the exit."),
    (Place.entrance(0, :west), Manoeuvre.ahead, "You join the roundabout."),
  ] {
    (scene, played) = last_turn([player(start)], [signal])
    expect tell(scene, played).last() == words
  }
}

fn random_turn(edit rng: random.Rng, scene: Scene, before: Standing) -> Turn {
  choices = Manoeuvre.all.filter_map(
    signal => (signal, try before.position.with_signal(scene, you, signal))
  )
  (signal, signalled) = pick(edit rng, choices)
  var traffic = List<Move>()
  for who in 1..scene.drivers.size {
    traffic.push(pick(edit rng, legal_moves(scene, traffic.last()?.after else signalled, who)))
  }

  yours = your_move(scene, traffic.last()?.after else signalled)
  Turn {
    before,
    signal,
    signalled,
    traffic,
    yours,
    after: Standing { ..before, position: yours.after },
  }
}

// Returns the first eight turns of a random game, or fewer if you leave.
fn random_turns(edit rng: random.Rng, scene: Scene) -> List<Turn> {
  var standing = Standing { position: Position.at_start_of(scene), fuel: 1, distance: 0 }
  var turns = List<Turn>()
  while turns.size < 8 and not has_left(scene, standing.position) {
    played = random_turn(edit rng, scene, standing)
    standing = played.after
    turns.push(played)
  }

  turns
}

// Reads the rule and the vehicle back out of a printed clause, and expects one of the faults to
// have both. Returns the rule's number.
fn checked_rule(scene: Scene, who: Size, clause: Str, faults: [Breach]) -> Int {
  number = text_after("(rule ", clause)?.trim_suffix(")").to_int() else panic("it cites a rule")
  named = if who != you and clause.words().has("you") {
    some(you)
  } else {
    scene.drivers.find_where(driver => clause.contains("the {driver.name} "))
  }

  expect faults.map(citation).has((number, named))
  number
}

// Checks all that's printed about a turn's refusals. Returns the rules that were cited.
fn checked_rules(edit judge: Referee, scene: Scene, played: Turn) -> List<Int> {
  told = tell(scene, played).join("\n")
  why = verdicts(scene, played)
  var cited = List<Int>()
  for index, move in played.traffic + [played.yours] {
    who = move.who
    name = scene.drivers[who].name
    section = why[index * (1 + Manoeuvre.all.size)..]
    expect section[0] == if who == you { "For you:" } else { "For the {name}:" }
    for row, manoeuvre in Manoeuvre.all {
      faults = judge.faults(who, manoeuvre)
      verdict = section[1 + row].trim_prefix("  {manoeuvre.name}").trim()
      if faults.is_empty() {
        expect verdict == if manoeuvre == move.manoeuvre { "legal, and done" } else { "legal" }
      } else {
        cited.push(checked_rule(scene, who, verdict, faults))
      }
    }

    if judge.pieces[who].signal is some(signal) {
      whose: Text = if who == you { "Your" } else { "The {name}'s" }
      report = text_after("\n{whose} '{signal.name}' is refused: ", told)
      expect (report is none) == (move.manoeuvre == signal)
      if report is some(clause) {
        _ = checked_rule(scene, who, clause, judge.faults(who, signal))
      }
    }

    opening: Text = if who == you { "Nor can you go ahead" } else { "The {name} waits" }
    held_up = text_after("\n{opening}: ", told)
    if held_up is some(clause) {
      _ = checked_rule(scene, who, clause, judge.faults(who, :ahead))
    }

    if who == you {
      expect (held_up is not none)
        == (move.manoeuvre == :wait and played.signal is not :ahead | :wait)
    }

    judge.note_move(who, move.manoeuvre)
    if move.after.vehicles[who].signal is some(next) { judge.note_signal(who, next) }
  }

  cited
}

test "each printed refusal names a rule that's really broken, and the vehicle concerned" {
  var rng = random.new(1), cited = Set<Int>()
  for round in 0..20 * lessons.size {
    roundabouts = lessons[round % lessons.size].roundabouts
    scene = scattered(edit rng, roundabouts, 3 + 3 * roundabouts.size)
    var judge = Referee.new(roundabouts, scene.drivers)
    for played in random_turns(edit rng, scene) {
      judge.note_signal(you, played.signal)
      cited.extend(checked_rules(edit judge, scene, played))
    }
  }

  expect cited.size == 10
}

test "a driver is said to take its exit just when the referee sees it take its own" {
  var rng = random.new(1), own_exits = 0, roads_between = 0
  for round in 0..20 * lessons.size {
    roundabouts = lessons[round % lessons.size].roundabouts
    scene = scattered(edit rng, roundabouts, 2 + 2 * roundabouts.size)
    var judge = Referee.new(roundabouts, scene.drivers)
    for played in random_turns(edit rng, scene) {
      told = tell(scene, played)
      expect told.has("You take the exit.") == (played.yours.manoeuvre == :exit)
      for move in played.traffic {
        judge.note_move(move.who, move.manoeuvre)
        piece = judge.pieces[move.who]
        took_own = piece.has_just_moved and piece.at == judge.exit_of(piece.driver)
        took_road = piece.has_just_moved and piece.at is some(:link(_, _))
        name = piece.driver.name
        expect told.has("The {name} takes its exit.") == took_own
        expect told.has("The {name} takes the road to the next roundabout.") == took_road
        if took_own { own_exits += 1 }
        if took_road { roads_between += 1 }
      }
    }
  }

  expect own_exits > 0 and roads_between > 0
}

test "a road between roundabouts isn't called a driver's exit in play" with scenarios {
  expect_transcript("road-between", "5", ["a a a a a", "undo", "show 2"])
}

test "a road between roundabouts isn't called a driver's exit in show" with scenarios {
  expect_transcript("roads-shown", "7", ["show"])
}
