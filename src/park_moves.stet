// Which moves a park accepts. A round's moves are played when the clock closes it.
part of park

// A shorter pause can't be relied on to keep a late or repeated move out of the next round, so each
// move has to say which round it's for.
fn Schedule.needs_named_rounds(self) -> Bool { @pause < 1s }

// `round` is the round that the player said this move was for, if they did.
pub fn Park.submit(
  edit self,
  name: Name,
  move: Move,
  round: Round?,
  now: MonotonicTime,
  edit mail: List<Letter>,
) fails Refusal {
  // A move that names a round is never taken for another.
  claim if succeeds and round is some(named) { @open_round() == named }

  // The move goes to the bus that has this player's name, whoever has left, and to no other.
  claim if succeeds {
    old @sitting is some(before)
      and @sitting is some(after)
      and after.names == before.names
      and after.phase_ends == before.phase_ends
      and after.returns == before.returns
      and after.game.differs_only_in_moves(before.game)
      and every bay, conductor in after.names {
        after.game.noted_move(bay)
          == if conductor == name { some(move) } else { before.game.noted_move(bay) }
      }
  }

  claim if succeeds { mail == old mail + @news_of_move(name) }
  claim if fails { identical(self, old self) and mail == old mail }

  // It's accepted just if its round is open and has time left, and their own bus can make it.
  claim if old @sitting is some(before) {
    every bay, conductor in before.names {
      if conductor == name {
        succeeds
          == (before.phase is :calling
            and now < before.phase_ends
            and (if round is some(named) {
              named == before.game.round
            } else {
              before.schedule.pause >= 1s
            })
            and before.game.is_awaited(bay)
            and if move is :call(call) { call.loudness <= before.game.voices[bay] })
      }
    }
  }

  edit sitting = @sitting else fail Refusal.no_game

  // A round stays open until the park is advanced, which may be a little after its time is up.
  if sitting.phase is not :calling or now >= sitting.phase_ends { fail Refusal.between_rounds }
  open = sitting.game.round
  if round is some(named) and named != open { fail Refusal.wrong_round(open, named) }
  if round is none and sitting.schedule.needs_named_rounds() { fail Refusal.unnamed_round(open) }
  if sitting.game.submit(sitting.bay_of(name), move) is some(reason) {
    fail Refusal.bad_move(reason)
  }

  mail.append(@news_of_move(name))
}
