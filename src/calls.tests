// A loudness of 0 stands for a silent conductor.
fn shouts(levels: [Int]) -> List<Call?> {
  levels.map(level => Loudness.of(level)
    .map(loudness => Call { destination: :mukono, fare: 3, loudness }))
}

test "in a quiet park, a call carries one row for each point of loudness" {
  calls = shouts([2, 0, 0])
  expect Row.all.map(row => is_heard(calls, 0, row)) == [true, true, false]
}

test "a call loses half of its rivals' average loudness" {
  expect reach(shouts([3, 1, 2]), 0) == 3
  expect reach(shouts([3, 2, 2]), 0) == 2
  expect reach(shouts([3, 4, 4]), 0) == 1
  expect reach(shouts([3, 9, 9]), 0) == 0
}

test "conductors who are equally loud are heard as well in a game of six as in one of three" {
  expect reach(shouts(List.filled(each(3..=6), 5)), 0) == 3
}

test "a silent conductor isn't heard, even in a silent park" {
  expect not is_heard(shouts([0, 0, 0]), 0, :front)
}
