// The rule book: the ten rules in words, and the explanation of each breach. highway_code.stet
// applies them.
import ./highway_code { Breach }
import ./scene { Scene, you }

pub type Rule =
  | road
  | vehicle
  | signal
  | clear
  | give_way
  | room
  | hearse
  | exit
  | moving
  | stalling

pub fn Rule.number(self) -> Int { Int(self) + 1 }

pub fn Rule.wording(self) -> Str {
  match self {
    :road => "Follow the road. Go clockwise, one space ahead. On a roundabout you may instead go fast (two spaces), change lane (one forward and across), or exit from a # space."
    :vehicle => "Know your vehicle. Only cars and learners go fast or change lane. A bus fills two spaces, unless half of it is off the board. A tractor rests for a turn after every move that ends on the board."
    :signal => "Signal. A learner signals each move a turn before making it, and must then make it if it's legal. Everyone else moves in between, in the order listed."
    :clear => "Keep clear. Never drive into or through an occupied space."
    :give_way => "Give way. Don't join a roundabout while anything is in the # space just before your entrance."
    :room => "Leave learners room. Don't join, or change lane, into a space that a learner has signalled to use. A bus may not draw level with a learner."
    :hearse => "Show respect. Never drive into or through the space beside a hearse."
    :exit => "Take your exit. Leave the board only by your own exit, and make no move that isn't towards it while one that is would be legal. The pupil under instruction is excused the second part. Traffic that has left returns to its entrance on its next turn, or else as soon as that's free."
    :moving => "Keep moving. If the move that rule 3 or 8 asks for isn't legal, go one space ahead, and if that isn't either, wait. You may also choose to wait: at an entrance for as long as you like, on a crossing (=) for the one turn after arriving, and in a hearse for one turn after any move that ends on the board."
    :stalling => "Stall considerately. A learner may stall for a turn, as often as the battery allows, anywhere on a roundabout but a # space."
  }
}

pub table broken_rule(reason: Breach) -> Rule {
  :no_other_lane or :no_exit_here or :not_on_roundabout => :road
  :too_heavy or :must_rest                             => :vehicle
  :signalled_otherwise                                 => :signal
  :occupied(_)                                         => :clear
  :must_give_way(_)                                    => :give_way
  :must_leave_room(_)                                  => :room
  :would_pass_hearse(_)                                => :hearse
  :wrong_exit or :exit_is_due                          => :exit
  :must_keep_moving or :must_go_ahead                  => :moving
  :not_a_learner or :battery_flat or :would_block_exit => :stalling
}

// Returns a clause such as "the bus is in the way (rule 4)", about something that `who` may not do.
pub fn explain(scene: Scene, who: Size, reason: Breach) -> Text {
  (they, their) = if who == you { ("you", "your") } else { ("it", "its") }
  clause: Text = match reason {
    :no_other_lane => "this roundabout has only one lane"
    :no_exit_here => "exits leave only from a # space"
    :not_on_roundabout => "that can only be done on a roundabout"
    :too_heavy => "only cars and learners can do that"
    :must_rest => "a tractor rests after every move"
    :signalled_otherwise => "{they} signalled something else"
    :occupied(other) => "{title(scene, other)} {if other == you { "are" } else { "is" }} in the way"
    :must_give_way(other) => "{they} must give way to {title(scene, other)}"
    :must_leave_room(other) => "{they} must leave {title(scene, other)} room"
    :would_pass_hearse(other) => "{they} may not pass {title(scene, other)}"
    :wrong_exit => "this is not {their} exit"
    :exit_is_due => "{they} must head for {their} exit"
    :must_keep_moving => "{they} may not choose to wait here"
    :must_go_ahead => "once blocked, {they} must go ahead, or failing that wait"
    :not_a_learner => "only learners stall"
    :battery_flat => "the battery has no restart left in it"
    :would_block_exit => "{they} may not stall on a # space"
  }

  "{clause} (rule {broken_rule(reason).number()})"
}

// Names a driver in the middle of a sentence.
pub fn title(scene: Scene, who: Size) -> Text {
  if who == you { "you" } else { "the {scene.drivers[who].name}" }
}
