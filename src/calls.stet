// What conductors call, and how far each call carries over the others.
import ./routes { Stop }

pub const max_fare = 9
pub const max_loudness = 9

pub type Fare = Int where 1 <= it <= max_fare
pub type Loudness = Int where 1 <= it <= max_loudness

pub data Call { destination: Stop, fare: Fare, loudness: Loudness }

// Where a passenger stands. A call has to carry `depth` rows to reach her.
pub table Row | depth: Int {
  front       | 1
  middle      | 2
  back        | 3
}

// In these functions, `calls` has an item for each bay, which is none if its conductor is silent.

// How many rows into the crowd a bay's call carries. The din is half of the rivals' average
// loudness. A share of their total would drown out every call in a game of six.
pub fn reach(calls: [Call?], bay: Size) -> Int {
  require bay < calls.size
  claim 0 <= result <= loudness_of(calls[bay])

  own = loudness_of(calls[bay])
  rival_count = calls.size - 1
  if rival_count == 0 { return own }
  din = (calls.sum(call => loudness_of(call)) - own) / (2 * rival_count)
  max(own - din, 0)
}

pub fn loudness_of(call: Call?) -> Int { call?.loudness else 0 }

pub fn is_heard(calls: [Call?], bay: Size, row: Row) -> Bool {
  require bay < calls.size
  claim result == carries_to(calls, bay, row)

  reach(calls, bay) >= row.depth
}

// The rule of hearing as README.md gives it, for claims to use.
pub spec fn carries_to(calls: [Call?], bay: Int, row: Row) -> Bool {
  if not (0 <= bay < calls.size) { return false }
  call = calls[bay] else return false
  rivals = calls.sum(other => other?.loudness else 0) - call.loudness
  din = if calls.size == 1 { 0 } else { rivals / (2 * (calls.size - 1)) }
  call.loudness - din >= row.depth
}

// Spending more voice never loses a listener, and never wins one for a rival.
pub proof fn louder_never_hurts(quiet: [Call?], loud: [Call?], bay: Size, call: Call, row: Row) {
  require bay < quiet.size, loudness_of(quiet[bay]) <= call.loudness
  require loud == quiet[..bay] + [call] + quiet[bay + 1..]

  claim if carries_to(quiet, bay, row) { carries_to(loud, bay, row) }
  claim every rival in 0..quiet.size {
    if rival != bay and carries_to(loud, rival, row) { carries_to(quiet, rival, row) }
  }
}
