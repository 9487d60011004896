import ./board
import ./dialogue { answer }
import ./fixtures { after_every_reply }
import ./highway_code
import ./position { Manoeuvre, Position }
import ./scene { you }
import ./search { Search }
import ./turn { has_left }

// A separate prototype of the rules, which the lessons were designed with, gave these numbers.
const pars: List<Int> = [7, 8, 12, 8, 15, 13, 16, 10, 22]

// The search only proposes your signals here, and a hint is always one of them. Every legal reply
// to each is then played out, so this doesn't depend on the search being right.
test "every lesson can be won on its fuel, whatever the traffic does" {
  set_time_limit(120s)
  index = each(0..lessons.size)
  attempt = lessons[index].begin()
  scene = attempt.scene()
  var search = Search.new(scene), still_there = Set.of([attempt.start.position]), turns = 0
  while not still_there.is_empty() {
    var next = Set<Position>()
    for position in still_there {
      advice = search.advice(position, lessons[index].fuel - turns) else panic("there's no way out")
      expect not advice.signals.is_empty()
      for signal in advice.signals {
        signalled = position.with_signal(scene, you, signal) else panic("the signal is legal")
        next.extend(after_every_reply(scene, signalled).filter(after => not has_left(scene, after)))
      }
    }

    still_there = next
    turns += 1
  }

  expect turns <= lessons[index].fuel
  expect turns == pars[index]
}

// Gives the signal that would get nearest to the exit if the road were empty.
fn obvious_signal(attempt: Drive) -> Manoeuvre {
  scene = attempt.scene()
  position = attempt.now().position
  signals = [Manoeuvre.exit, :lane, :ahead].filter(
    signal => position.with_signal(scene, you, signal) is not none
  )
  signals.min_by(signal => {
    to = highway_code.course(scene, you, position.vehicles[you].at, signal).to
      else panic("it moves")
    scene.routes[you].distances[to] else panic("it's no wrong exit")
  }) else panic("you can always signal ahead")
}

test "simply driving to the exit never works" {
  set_time_limit(120s)
  var attempt = lessons[each(0..lessons.size)].begin()
  while not attempt.is_over() { _ = attempt.signal(obvious_signal(attempt)) }
  expect not attempt.is_won()
}

test "in lesson 4, a stall pins the bus where it shuts an entrance" {
  expect answer(4, ["f a a f f", "stall"])[1..4] == [
    "You signal stall.",
    "The bus waits: it must leave you room (rule 6).",
    "The Cortina waits: it must give way to the bus (rule 5).",
  ]
  expect answer(4, ["f a a f f", "stall lane exit"]).has(`"You could have left on lap 2. You did."`)
}

test "each board fits the terminal, and each vehicle has its own letter" {
  attempt = lessons[each(0..lessons.size)].begin()
  scene = attempt.scene()
  expect board.draw(scene, attempt.start.position).all(line => line.size < 80)
  letters = List.filled_by(scene.drivers.size, who => board.symbol(scene, who))
  expect Set.of(letters).size == letters.size and not letters.has('O') and not letters.has('V')
}

// It's the one signal that's set down without asking the highway code.
test "the second learner's opening signal is legal" {
  attempt = lessons[each(0..lessons.size)].begin()
  for who, vehicle in attempt.start.position.vehicles {
    signal = vehicle.signal else continue
    expect highway_code.signal_breach(attempt.scene(), who, vehicle, signal) is none
  }
}
