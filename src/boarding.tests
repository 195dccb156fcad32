import ./helpers { buses_for }
import ./routes { Stop }

fn crowd_for(stop: Stop, count: Size) -> List<Waiting> {
  List.filled_by(count, id => {
    passenger = Passenger { id, stop, row: :front, purse: 5, patience: 2, tie_seed: u64(id) }
    Waiting { passenger, since_round: 1 }
  })
}

// Returns the ids of the riders in each bus, and of those who were left standing.
fn outcome(crowd: [Waiting], calls: [Call?]) -> (List<List<Int>>, List<Int>) {
  var buses = buses_for(calls)
  standing = board(edit buses, crowd, calls, 1)
  riders = buses.map(bus => bus.riders.map(rider => rider.passenger.id))
  (riders, standing.map(waiting => waiting.passenger.id))
}

const to_kireka = Call { destination: :kireka, fare: 4, loudness: 4 }

test "the last seat goes to whoever has waited longest" {
  (riders, standing) = outcome(crowd_for(:kireka, 10), [to_kireka, none])
  expect riders == [[0, 1, 2, 3, 4, 5, 6, 7], []]
  expect standing == [8, 9]
}

// The first passenger's draw happens to fall on bay 0.
test "one rider draws the next, and the rival gets the overflow" {
  (riders, standing) = outcome(crowd_for(:nakawa, 10), [to_kireka, to_kireka])
  expect riders == [[0, 1, 2, 3, 4, 5, 6, 7], [8, 9]]
  expect standing.is_empty()
}

test "nobody boards for the other road, or in a silent park" {
  expect outcome(crowd_for(:kibuye, 2), [to_kireka, none]).1 == [0, 1]
  expect outcome(crowd_for(:kireka, 2), [none, none]).1 == [0, 1]
}
