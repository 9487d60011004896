import ./lessons { lessons }

test "the instructor speaks up on a blocked exit, on a new lap and as the fuel runs low" {
  var attempt = lessons[0].begin(), remarks = List<(Int, Text)>()
  for number in 1..=lessons[0].fuel {
    played = attempt.signal(if number == 3 { :exit } else { :ahead })
    if remark(attempt.search.scene, played, 0) is some(words) { remarks.push((number, words)) }
  }

  expect remarks.map(((number, _)) => number) == [3, 8, 16, 20, 24]
  expect Set.of(remarks.map(((_, words)) => words)).size == remarks.size
}

// A turn burns one unit, so every drive that runs dry has a turn that leaves just this much.
test "every lesson starts with enough fuel for it to run low" {
  expect lessons.all(lesson => lesson.fuel > low_fuel)
}
