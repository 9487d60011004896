// Perfect play for both sides, by searching as many turns ahead as there's fuel for.
import ./perfect_play {
  are_turns_on_empty_road, is_sure, is_sure_from, more_turns_are_as_good,
  more_turns_are_as_good_from, traffic_is_no_help,
}
import ./position { Manoeuvre, Position }
import ./real_reply { after_holding, after_reply, first_that_holds, longest_delay }
import ./scene { Scene, you }
import ./turn { Move, follow_in_order, has_left, has_signalled, legal_moves, your_move }

// The likeliest signals come first, which shortens the search. No answer depends on it.
const signal_order: List<Manoeuvre> = [:exit, :fast, :ahead, :lane, :wait, :stall]

// What's known so far about the number of turns that you need from a position.
data Bounds { too_few: Int = 0, enough: Int? = none }

// `known` only saves time. No answer depends on what was asked before.
pub type Search {
  pub readonly scene: Scene,
  turns_on_empty_road: List<Int?>,
  known: Map<Position, Bounds>,
}
  claim are_turns_on_empty_road(@scene, @turns_on_empty_road)
  // All that it remembers is true.
  claim every position, bounds in @known {
    not is_sure(@scene, position, bounds.too_few)
      and if bounds.enough is some(enough) { is_sure(@scene, position, enough) }
  }

// Every signal that begins a quickest sure way out, and the turns that such a way takes.
pub data Advice { signals: List<Manoeuvre>, turns: Int }

pub fn Search.new(scene: Scene) -> Search {
  turns_on_empty_road = scene.road.distances_to(scene.routes[you].exit, may_go_fast: true)
  Search { scene, turns_on_empty_road, known: Map() }
}

// Returns none if the traffic can keep you there until the fuel runs out.
pub fn Search.advice(edit self, position: Position, fuel: Int) -> Advice? {
  // It lists just the signals that are sure to get you out in the turns that it says.
  claim if result is some(best) {
    1 <= best.turns <= fuel and every signal: Manoeuvre {
      best.signals.has(signal)
        == (position.with_signal(@scene, you, signal) is some(signalled)
          and is_sure_from(@scene, signalled, you + 1, best.turns))
    }
  }

  claim if result is some(best) { is_sure(@scene, position, best.turns) }

  // There's no quicker way, and with no advice there's no way at all.
  claim every turns in 1..=fuel {
    if is_sure(@scene, position, turns) { result is some(best) and best.turns <= turns }
  }

  for turns in 1..=fuel {
    if not @can_leave(position, turns) { continue }
    var signals = List<Manoeuvre>()
    for signal in signal_order {
      signalled = position.with_signal(@scene, you, signal) else continue
      if @beats_traffic(signalled, you + 1, turns) { signals.push(signal) }
    }

    return Advice { signals, turns }
  }

  none
}

// Returns the traffic's moves that keep you longest, given a position in which you've signalled.
// `fuel` includes this turn's.
pub fn Search.reply(edit self, signalled: Position, fuel: Int) -> List<Move> {
  proved require has_signalled(signalled)
  claim result.size == max(@scene.drivers.size - 1, 0)
    and follow_in_order(@scene, signalled, result)

  // The traffic only lets you out within some number of turns if no legal reply could prevent it.
  claim every turns in 1..=fuel {
    is_sure_from(@scene, result.last()?.after else signalled, result.size + 1, turns)
      == is_sure_from(@scene, signalled, you + 1, turns)
  }

  // Which of the equally good replies it gives doesn't depend on what it remembers.
  claim (result.last()?.after else signalled) == after_reply(@scene, signalled, fuel)

  var delay = 0
  while delay < fuel and not @beats_traffic(signalled, you + 1, delay + 1) { delay += 1 }

  prove every turns in 1..=fuel {
    is_sure_from(@scene, signalled, you + 1, turns) == (turns > delay)
  } by {
    more_turns_are_as_good_from(@scene, signalled, you + 1, turns, delay)
    more_turns_are_as_good_from(@scene, signalled, you + 1, delay + 1, turns)
  }

  prove delay == longest_delay(@scene, signalled, fuel)

  var moves = List<Move>(), position = signalled
  for who in you + 1..@scene.drivers.size {
    invariant moves.size == who - 1 and follow_in_order(@scene, signalled, moves)
    invariant position == (moves.last()?.after else signalled)
    invariant has_signalled(position)
    invariant after_holding(@scene, position, who, delay) == after_reply(@scene, signalled, fuel)
    invariant every turns in 1..=fuel {
      is_sure_from(@scene, position, who, turns) == (turns > delay)
    }

    move = @move_that_holds(position, who, delay) else panic("some move keeps you that long")
    prove every turns in 1..=delay { not is_sure_from(@scene, move.after, who + 1, turns) } by {
      more_turns_are_as_good_from(@scene, move.after, who + 1, turns, delay)
    }

    position = move.after
    moves.push(move)
  }

  moves
}

// Tests that you can be out within this many turns, whatever the traffic does.
fn Search.can_leave(edit self, position: Position, turns: Int) -> Bool {
  claim result == is_sure(@scene, position, turns)

  if has_left(@scene, position) { return turns >= 0 }
  at = position.vehicles[you].at else panic("you're on the board until you leave")
  at_least = @turns_on_empty_road[at] else panic("you can't take a wrong exit")
  proof traffic_is_no_help(@scene, @turns_on_empty_road, position, turns)
  if turns < at_least { return false }

  if @known.get(position) is some(bounds) {
    proof more_turns_are_as_good(@scene, position, turns, bounds.too_few)
    proof more_turns_are_as_good(@scene, position, bounds.enough else turns, turns)
    if turns <= bounds.too_few { return false }
    if bounds.enough is some(enough) and turns >= enough { return true }
  }

  is_enough = @has_winning_signal(position, turns)
  edit bounds = @known.get_or_insert(position, Bounds {})
  if is_enough {
    // The search may have come round to this position again, and found a quicker way from it.
    bounds.enough = min(turns, bounds.enough else turns)
  } else {
    bounds.too_few = turns
  }

  is_enough
}

fn Search.has_winning_signal(edit self, position: Position, turns: Int) -> Bool {
  claim result == any signal: Manoeuvre {
    position.with_signal(@scene, you, signal) is some(signalled)
      and is_sure_from(@scene, signalled, you + 1, turns)
  }

  for signal in signal_order {
    signalled = position.with_signal(@scene, you, signal) else continue
    if @beats_traffic(signalled, you + 1, turns) { return true }
  }

  false
}

// This is `can_leave` for partway through a turn, when `who` is the next to move.
pub fn Search.beats_traffic(edit self, position: Position, who: Size, turns: Int) -> Bool {
  proved require has_signalled(position) and who > you
  claim result == is_sure_from(@scene, position, who, turns)

  if who < @scene.drivers.size { return @move_that_holds(position, who, turns) is none }
  @can_leave(your_move(@scene, position).after, turns - 1)
}

// Finds a move after which you can't be sure of leaving within this many turns.
fn Search.move_that_holds(edit self, position: Position, who: Size, turns: Int) -> Move? {
  proved require has_signalled(position) and you < who < @scene.drivers.size
  claim (result is none) == is_sure_from(@scene, position, who, turns)
  claim if result is some(move) {
    move.is_legal(@scene, position, who) and not is_sure_from(@scene, move.after, who + 1, turns)
  }

  claim if result is some(move) { first_that_holds(@scene, position, who, turns) == move }

  moves = legal_moves(@scene, position, who)
  spec all = moves
  prove all[0].is_legal(@scene, position, who)
  for tried, move in take moves {
    invariant every index in 0..tried { is_sure_from(@scene, all[index].after, who + 1, turns) }
    invariant tried == 0 or turns > 0

    if not @beats_traffic(move.after, who + 1, turns) { return move }
  }

  none
}
