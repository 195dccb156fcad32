// Proves that nothing a park says gives away a secret move before its round is played. Nothing
// calls this code. Each function runs two parks side by side, and compares what they say.
part of park

// Whether two parks are playing the same game, and the same bays have moved, but perhaps not alike.
pub spec fn differ_only_in_secrets(one: Park, other: Park) -> Bool {
  a = one.sitting else return false
  b = other.sitting else return false
  one.members == other.members
    and a.names == b.names
    and a.returns == b.returns
    and a.schedule == b.schedule
    and a.phase == b.phase
    and a.phase_ends == b.phase_ends
    and a.game.differs_only_in_moves(b.game)
    and a.game.awaited_bays() == b.game.awaited_bays()
}

// Two parks that differ only in secrets still do after a player moves, even if the move isn't the
// same in both, and everyone is told the same.
pub fn move_is_not_told(
  take a: Park,
  take b: Park,
  name: Name,
  a_move: Move,
  b_move: Move,
  a_round: Round?,
  b_round: Round?,
  now: MonotonicTime,
) -> ProofOnly<Bool> {
  proved require differ_only_in_secrets(a, b)
  claim result

  var a_mail = List<Letter>(), b_mail = List<Letter>()
  a.submit(name, a_move, a_round, now, edit a_mail) catch _ { return proof_only(true) }
  b.submit(name, b_move, b_round, now, edit b_mail) catch _ { return proof_only(true) }
  prove differ_only_in_secrets(a, b)
  proof_only(a_mail == b_mail and differ_only_in_secrets(a, b))
}

// A secret doesn't show in what's said when a bus is taken back, even if it's that bus's own.
proof fn return_tells_nothing(
  a: Sitting,
  b: Sitting,
  people: [Name],
  name: Name,
  now: MonotonicTime,
) {
  require identical(a, Sitting { ..b, game: a.game })
  require a.game.differs_only_in_moves(b.game), a.game.awaited_bays() == b.game.awaited_bays()
  claim news_of_return(a, people, name, now) == news_of_return(b, people, name, now)
}

// Nor does a secret show in the answer to whatever anyone does next, or in when the round ends.
pub fn move_stays_secret(
  take a: Park,
  take b: Park,
  name: Name,
  action: Action,
  now: MonotonicTime,
) -> ProofOnly<Bool> fails nothing {
  proved require differ_only_in_secrets(a, b)
  claim result

  var a_mail = List<Letter>(), b_mail = List<Letter>()
  a_refusal = a.answer(name, action, now, edit a_mail)
  b_refusal = b.answer(name, action, now, edit b_mail)
  prove a_refusal == b_refusal

  // Without the cases, this takes over a minute to prove.
  prove differ_only_in_secrets(a, b) by { cases action }
  prove if action is :join and a_refusal is none { a_mail == b_mail } by {
    if a.sitting is some(one) and b.sitting is some(other) {
      return_tells_nothing(one, other, a.people(), name, now)
    }
  }

  prove a_mail == b_mail by { cases action }  // Taking one action at a time keeps the search short.
  a_is_due = a.is_due(now)
  b_is_due = b.is_due(now)
  proof_only(
    a_refusal == b_refusal
      and a_mail == b_mail
      and differ_only_in_secrets(a, b)
      and a_is_due == b_is_due
  )
}
