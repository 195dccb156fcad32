// Proves that it doesn't matter in what order moves reach a park, or how often, with its clock
// running. Nothing calls this code.
part of park

// A player and the move that they send.
pub data Sent { name: Name, move: Move, round: Round? }

// Returns whether the move is accepted.
inline fn Park.accepts(edit self, sent: Sent, now: MonotonicTime) -> Bool {
  var mail = List<Letter>()
  @submit(sent.name, sent.move, sent.round, now, edit mail) catch _ { return false }
  true
}

// Two players' moves arrive, one early and one late, and the park is advanced between them. If each
// would be accepted alone at the later time, both are accepted in either order, with the same
// result. So no move shuts out another.
pub fn either_order_will_do(
  park: Park,
  a: Sent,
  b: Sent,
  early: MonotonicTime,
  late: MonotonicTime,
) -> ProofOnly<Bool> fails nothing {
  proved require park.people().has(a.name), park.people().has(b.name), a.name != b.name
  proved require early <= late
  claim result

  var a_alone = park, b_alone = park
  if not a_alone.accepts(a, late) or not b_alone.accepts(b, late) { return proof_only(true) }

  var a_first = park, b_first = park, mail = List<Letter>()
  if not a_first.accepts(a, early) or not b_first.accepts(b, early) { return proof_only(false) }

  // The round still has time, and still waits for the other player.
  prove not a_first.is_due(early)
  prove not b_first.is_due(early)
  a_first.advance(early, edit mail)
  b_first.advance(early, edit mail)
  if not a_first.accepts(b, late) or not b_first.accepts(a, late) { return proof_only(false) }

  // Each move went to its own player's bay, whichever came first.
  prove a_first.sitting is some(one)
    and b_first.sitting is some(other)
    and every bay in 0..one.game.buses.size {
      one.game.noted_move(bay) == other.game.noted_move(bay)
    }

  // Only the moves have changed, and each bay has the same one, so the games are the same.
  prove a_first.sitting is some(one)
    and b_first.sitting is some(other)
    and identical(one.game, other.game)
  proof_only(identical(a_first, b_first))
}

// Whether this player's move for that round is behind them, as it is once the game has ended.
pub spec fn Park.has_had_turn(self, name: Name, round: Int) -> Bool {
  sitting = @sitting else return true
  sitting.game.round > round
    or (sitting.game.round == round and every bay, conductor in sitting.names {
      if conductor == name { sitting.game.noted_move(bay) is not none }
    })
}

// A move that names its round takes its player's turn, and after that a repeat does nothing.
pub fn a_turn_is_taken_once(
  park: Park,
  name: Name,
  move: Move,
  round: Round,
  now: MonotonicTime,
) -> ProofOnly<Bool> fails nothing {
  claim result

  var after = park
  if after.accepts(Sent { name, move, round }, now) {
    proof_only(not park.has_had_turn(name, round) and after.has_had_turn(name, round))
  } else {
    proof_only(identical(after, park))
  }
}

// Nothing that anyone does in that game, and no passing of time, brings the turn back.
pub fn a_turn_stays_taken(
  take park: Park,
  name: Name,
  round: Round,
  actor: Name,
  action: Action,
  now: MonotonicTime,
) -> ProofOnly<Bool> fails nothing {
  proved require park.has_had_turn(name, round)
  claim result

  if park.sitting is none { return proof_only(true) }
  var mail = List<Letter>()
  _ = park.answer(actor, action, now, edit mail)
  park.advance(now, edit mail)
  proof_only(park.has_had_turn(name, round))
}
