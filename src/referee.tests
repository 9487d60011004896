// A second reading of the ten rules, written from their wording, for the tests to share.
//
// It follows a game on a board of its own. It mustn't use the road's tables, the routes or the
// highway code, or it would share their mistakes.
import ./highway_code { Breach }
import ./position { Manoeuvre }
import ./road { Place, Roundabout, Side }
import ./scene { Driver, you }

pub data Piece {
  driver: Driver,
  at: Place?,
  tail: Place? = none,
  signal: Manoeuvre? = none,
  has_just_moved: Bool = false,
  stalls_made: Int = 0,
  spaces_to_exit: Map<Place, Int>,
}

pub type Referee { roundabouts: List<Roundabout>, pub readonly pieces: List<Piece> }

pub fn Referee.new(roundabouts: [Roundabout], drivers: [Driver]) -> Referee {
  var judge = Referee { roundabouts, pieces: [] }
  for who, driver in drivers {
    at = driver.start else judge.entrance_of(driver)
    var piece = Piece { driver, at, spaces_to_exit: judge.spaces_to(judge.exit_of(driver)) }
    if driver.kind == :bus and at is :outer(index, step) {
      piece.tail = :outer(index, (step + 7) % 8)
    }

    if driver.kind == :learner and who != you { piece.signal = :ahead }
    judge.pieces.push(piece)
  }

  judge
}

const clockwise: List<Side> = [:north, :east, :south, :west]

// Returns the step of the side's # space.
fn hash_step(side: Side) -> Int { 2 * (clockwise.find(side) else panic("it's a side")) }

fn Referee.junction(self, road: Str) -> (Size, Side) {
  for index, roundabout in @roundabouts {
    for (side, name) in roundabout.roads {
      if name == road { return (index, side) }
    }
  }

  panic("a road has that name")
}

fn Referee.entrance_of(self, driver: Driver) -> Place {
  (index, side) = @junction(driver.from)
  :entrance(index, side)
}

pub fn Referee.exit_of(self, driver: Driver) -> Place {
  (index, side) = @junction(driver.to)
  :exit(index, side)
}

fn Referee.next_door(self, index: Size, side: Side) -> Size? {
  (column, row) = (@roundabouts[index].column, @roundabouts[index].row)
  @roundabouts.find_where(other => match side {
    :north => other.column == column and other.row == row - 1
    :east => other.column == column + 1 and other.row == row
    :south => other.column == column and other.row == row + 1
    :west => other.column == column - 1 and other.row == row
  })
}

// Returns the # space just before the place where an entrance or a link joins its roundabout.
fn Referee.priority(self, from: Place) -> Place? {
  match from {
    :entrance(index, side) => :outer(index, hash_step(side))
    :link(index, side) => :outer(try @next_door(index, side), (hash_step(side) + 4) % 8)
    :outer(_, _) | :inner(_, _) | :exit(_, _) => none
  }
}

fn Referee.ahead(self, from: Place) -> Place? {
  match from {
    :outer(index, step) => :outer(index, (step + 1) % 8)
    :inner(index, step) => :inner(index, (step + 1) % 8)
    :entrance(_, _) | :link(_, _) => @ahead(try @priority(from))
    :exit(_, _) => none
  }
}

fn Referee.beside(self, place: Place?) -> Place? {
  if place is some(:inner(index, step)) { return :outer(index, step) }
  some(:outer(index, step)) = place else return none
  if @roundabouts[index].has_inner_lane { :inner(index, step) } else { none }
}

fn Referee.turning(self, from: Place) -> Place? {
  :outer(index, step) = from else return none
  if step % 2 == 1 { return none }
  side = clockwise[step / 2]
  if @next_door(index, side) is none { :exit(index, side) } else { :link(index, side) }
}

// Lists the places that a manoeuvre drives into, in order.
fn Referee.path_from(self, from: Place, manoeuvre: Manoeuvre) -> List<Place> {
  next = match manoeuvre {
    :ahead | :fast => @ahead(from)
    :lane => if @beside(from) is none { none } else { @beside(@ahead(from)) }
    :exit => @turning(from)
    :wait | :stall => none
  }

  first = next else return []
  if manoeuvre == :fast { [first] + @path_from(first, :ahead) } else { [first] }
}

fn Referee.path(self, piece: Piece, manoeuvre: Manoeuvre) -> List<Place> {
  if piece.at is some(at) { return @path_from(at, manoeuvre) }
  if manoeuvre == :ahead { [@entrance_of(piece.driver)] } else { [] }
}

// Counts the spaces to the goal, from each place that leads there.
fn Referee.spaces_to(self, goal: Place) -> Map<Place, Int> {
  var places = List<Place>()
  for index in 0..@roundabouts.size {
    for step in 0..8 { places.extend([:outer(index, step), :inner(index, step)]) }
    for side in clockwise { places.extend([:entrance(index, side), :link(index, side)]) }
  }

  var ways_in = Map<Place, List<Place>>()
  for from in places {
    for to in [Manoeuvre.ahead, :lane, :exit].flat_map(manoeuvre => @path_from(from, manoeuvre)) {
      ways_in.get_or_insert(to, []).push(from)
    }
  }

  var counts = Map.of_pairs([(goal, 0)]), queue = Deque<Place>()
  queue.push_back(goal)
  while queue.pop_front() is some(to) {
    for from in ways_in.get(to) else continue {
      if counts.has(from) { continue }
      counts[from] = counts[to] + 1
      queue.push_back(from)
    }
  }

  counts
}

fn Referee.is_towards_exit(self, piece: Piece, manoeuvre: Manoeuvre) -> Bool {
  from = piece.at else return manoeuvre == :ahead
  if from is :exit(_, _) { return manoeuvre == :ahead }
  to = @path(piece, manoeuvre).last() else return false
  piece.spaces_to_exit.get(to) is some(left) and left < piece.spaces_to_exit[from]
}

// Tests that the manoeuvre carries on round from level with the driver's own exit, in either lane.
pub fn Referee.passes_exit(self, who: Size, manoeuvre: Manoeuvre) -> Bool {
  piece = @pieces[who]
  :exit(index, side) = @exit_of(piece.driver) else panic("it's an exit")
  beyond = hash_step(side) + 1
  piece.at is some(:outer(_, _) | :inner(_, _))
    and @path(piece, manoeuvre)
      .any(to => to == :outer(index, beyond) or to == :inner(index, beyond))
}

// Lists what would be wrong with the manoeuvre even on an empty road.
fn Referee.own_faults(self, piece: Piece, manoeuvre: Manoeuvre) -> List<Breach> {
  var faults = List<Breach>()
  kind = piece.driver.kind
  turning = if piece.at is some(at) { @turning(at) } else { none }

  // Rule 1
  is_circling = piece.at is some(:outer(_, _) | :inner(_, _))
  if manoeuvre is not :ahead | :wait and not is_circling { faults.push(:not_on_roundabout) }
  if manoeuvre == :lane and is_circling and @beside(piece.at) is none {
    faults.push(:no_other_lane)
  }

  if manoeuvre == :exit and turning is none { faults.push(:no_exit_here) }

  // Rule 2
  if manoeuvre is :fast | :lane and kind is not :car | :learner { faults.push(:too_heavy) }
  if kind == :tractor and piece.has_just_moved and drives(manoeuvre) { faults.push(:must_rest) }

  // Rule 8
  if manoeuvre == :exit and turning is some(:exit(_, _)) and turning != @exit_of(piece.driver) {
    faults.push(:wrong_exit)
  }

  // Rule 9
  may_wait = piece.at is some(:entrance(_, _))
    or (piece.has_just_moved and (kind == :hearse or piece.at is some(:exit(_, _) | :link(_, _))))
  if manoeuvre == :wait and not may_wait { faults.push(:must_keep_moving) }

  // Rule 10
  if manoeuvre == :stall {
    if kind != :learner { faults.push(:not_a_learner) }
    if piece.stalls_made == piece.driver.stalls { faults.push(:battery_flat) }
    if turning is not none { faults.push(:would_block_exit) }
  }

  faults
}

fn drives(manoeuvre: Manoeuvre) -> Bool { manoeuvre is not :wait | :stall }

// Adds the wrongs that the manoeuvre would do to others, under rules 4 to 7.
fn Referee.road_faults(self, who: Size, manoeuvre: Manoeuvre) -> List<Breach> {
  piece = @pieces[who]
  path = @path(piece, manoeuvre)
  priority = if manoeuvre == :ahead and piece.at is some(at) { @priority(at) } else { none }
  pulls_in = priority is not none or manoeuvre == :lane

  var faults = @own_faults(piece, manoeuvre)
  for other, them in @pieces {
    if other == who { continue }
    body = [them.at, them.tail]
    if path.any(place => body.has(place)) { faults.push(:occupied(other)) }
    if priority is not none and body.has(priority) { faults.push(:must_give_way(other)) }

    is_wanted = them.signal is some(signal) and @path(them, signal).any(place => path.has(place))
    draws_level = @beside(them.at) is some(place) and path.has(place)
    crowds = (pulls_in and is_wanted) or (piece.driver.kind == :bus and draws_level)
    if them.driver.kind == :learner and crowds { faults.push(:must_leave_room(other)) }
    if them.driver.kind == :hearse and draws_level { faults.push(:would_pass_hearse(other)) }
  }

  faults
}

// Lists every true reason to refuse the manoeuvre. It's legal if there's none.
pub fn Referee.faults(self, who: Size, manoeuvre: Manoeuvre) -> List<Breach> {
  piece = @pieces[who]
  open = Manoeuvre.all.filter(choice => @road_faults(who, choice).is_empty())
  asked_for = open.filter(choice => match piece.signal {
    some(signal) => choice == signal
    none => @is_towards_exit(piece, choice)
  })

  var faults = @road_faults(who, manoeuvre)
  is_bound = piece.signal is not none or drives(manoeuvre)
  if asked_for.is_empty() {
    // Rule 9
    if manoeuvre == (if open.has(:ahead) { :ahead } else { :wait }) { return [] }
    if is_bound { faults.push(:must_go_ahead) }
  } else if is_bound and not asked_for.has(manoeuvre) {
    // Rules 3 and 8
    faults.push(if piece.signal is none { :exit_is_due } else { :signalled_otherwise })
  }

  faults
}

// Tests that this is an ahead, fast, lane or exit that breaks none of rules 1, 2 and 4.
pub fn Referee.could_drive(self, who: Size, manoeuvre: Manoeuvre) -> Bool {
  drives(manoeuvre) and not @faults(who, manoeuvre).any(fault => citation(fault).0 is 1 | 2 | 4)
}

pub fn Referee.signal_faults(self, who: Size, signal: Manoeuvre) -> List<Breach> {
  piece = @pieces[who]
  var faults = @own_faults(piece, signal)
  if who != you and drives(signal) and not @is_towards_exit(piece, signal) {
    faults.push(:exit_is_due)
  }

  faults
}

pub fn Referee.note_signal(edit self, who: Size, signal: Manoeuvre) { @pieces[who].signal = signal }

pub fn Referee.note_move(edit self, who: Size, manoeuvre: Manoeuvre) {
  path = @path(@pieces[who], manoeuvre)
  edit piece = @pieces[who]
  if piece.driver.kind == :bus and (drives(manoeuvre) or piece.at is none) { piece.tail = piece.at }
  if drives(manoeuvre) { piece.at = path.last() }
  if manoeuvre == :stall { piece.stalls_made += 1 }
  piece.has_just_moved = not path.is_empty()
  piece.signal = none
}

// Returns the number of the rule that a reason comes under, and the other vehicle concerned.
pub fn citation(reason: Breach) -> (Int, Size?) {
  match reason {
    :no_other_lane | :no_exit_here | :not_on_roundabout => (1, none)
    :too_heavy | :must_rest => (2, none)
    :signalled_otherwise => (3, none)
    :occupied(other) => (4, other)
    :must_give_way(other) => (5, other)
    :must_leave_room(other) => (6, other)
    :would_pass_hearse(other) => (7, other)
    :wrong_exit | :exit_is_due => (8, none)
    :must_keep_moving | :must_go_ahead => (9, none)
    :not_a_learner | :battery_flat | :would_block_exit => (10, none)
  }
}
