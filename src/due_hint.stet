// Which signal the instructor should name. Only claims use this, and it mustn't call `best_way`.
import ./drive { Standing, after_real_turn }
import ./perfect_play { is_sure, is_sure_from }
import ./position { Manoeuvre }
import ./real_reply { goes_through }
import ./scene { Scene, you }
import ./turn { after_signal }

// Tests that the signal begins a quickest way that ends on this lap, that no such way ends on an
// earlier one, and that no other signal which does as well is preferred.
pub spec fn is_due_hint(scene: Scene, from: Standing, signal: Manoeuvre, lap: Int) -> Bool {
  opaque
  leads_out_by(scene, from, signal, lap) and every other: Manoeuvre {
    (every earlier: Int {
      if earlier < lap { not leads_out_by(scene, from, other, earlier) }
    }) and if leads_out_by(scene, from, other, lap) { not is_preferred(scene, from, other, signal) }
  }
}

// A signal that goes through is preferred to one that doesn't. Otherwise it's a matter of habit.
spec fn is_preferred(scene: Scene, from: Standing, one: Manoeuvre, other: Manoeuvre) -> Bool {
  is_clear = goes_through(scene, from.position, from.fuel, one)
  if is_clear != goes_through(scene, from.position, from.fuel, other) { return is_clear }
  habit(one) < habit(other)
}

spec fn habit(signal: Manoeuvre) -> Int {
  match signal {
    :exit => 0
    :fast => 1
    :ahead => 2
    :lane => 3
    :wait => 4
    :stall => 5
  }
}

// Tests that the signal is sure to get you out on this fuel, and that no way is quicker.
pub spec fn begins_quickest_way(scene: Scene, from: Standing, signal: Manoeuvre) -> Bool {
  after_signal(scene, from.position, you, signal) is some(signalled)
    and any turns in 1..=from.fuel {
      is_sure_from(scene, signalled, you + 1, turns)
        and every fewer in 1..turns { not is_sure(scene, from.position, fewer) }
    }
}

// Tests that the signal begins a quickest way that ends by this lap, against the real replies.
pub spec fn leads_out_by(scene: Scene, from: Standing, signal: Manoeuvre, lap: Int) -> Bool {
  decreases (from.fuel, 0)

  begins_quickest_way(scene, from, signal)
    and after_real_turn(scene, from, signal) is some(next)
    and can_be_out_by(scene, next, lap)
}

pub spec fn can_be_out_by(scene: Scene, from: Standing, lap: Int) -> Bool {
  decreases (from.fuel, 1)

  if is_sure(scene, from.position, 0) { return from.lap() <= lap }
  any signal: Manoeuvre { leads_out_by(scene, from, signal, lap) }
}

// So whatever names the hint that's due names the same signal.
pub proof fn one_hint_is_due(
  scene: Scene,
  from: Standing,
  signal: Manoeuvre,
  lap: Int,
  other: Manoeuvre,
  other_lap: Int,
) {
  claim if is_due_hint(scene, from, signal, lap) and is_due_hint(scene, from, other, other_lap) {
    signal == other and lap == other_lap
  }
}
