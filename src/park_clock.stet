// What the passing of time does in a park: rounds open and close, and idle time runs out.
part of park

// Whether `advance` has anything to do.
pub fn Park.is_due(self, now: MonotonicTime) -> Bool {
  // Nobody can hold up a round past its time, and it's cut short only if no person can still move.
  claim result
    == (@sitting is some(current)
      and (now >= current.phase_ends
        or (current.phase is :calling and has_all_moves(current, @people()))))

  // The clock asks this of all parks together, so a panic here would end the whole server.
  claim never panics

  sitting = @sitting else return false
  now >= sitting.phase_ends or (sitting.phase is :calling and sitting.awaited(@people()).is_empty())
}

// Plays a round whose moves are in or whose time is up, and opens the next after the pause. Call it
// after every change, and as time passes.
pub fn Park.advance(edit self, now: MonotonicTime, edit mail: List<Letter>) {
  claim not @is_due(now) and @members == old @members
  claim if not (old self).is_due(now) { identical(self, old self) and mail == old mail }

  // A round that's due is played, and isn't just given more time.
  claim if (old self).is_due(now) and old @sitting is some(before) and before.phase is :calling {
    if @sitting is some(after) { after.game.round > before.game.round }
  }

  // Nothing moves for a person who's still there, or spends their voice, however many rounds pass.
  claim @leaves_people_alone(old self)

  claim @counts_returns_by_round(old self)

  // A game never goes back, and a round keeps its moves until it's played.
  claim @follows(old self)
  claim @last_game_ended
    == if old @sitting is not none and @sitting is none { now } else { old @last_game_ended }

  while @is_due(now) {
    invariant @follows(old self)
    invariant @leaves_people_alone(old self)
    invariant @counts_returns_by_round(old self)

    people = @people()
    edit sitting = @sitting else panic("only a game can be due")
    match sitting.phase {
      :calling => announce(people, sitting.close_round(now), edit mail)
      :pausing if sitting.game.is_over() => {
        announce(people, sitting.finish(), edit mail)
        @sitting = none
        @last_game_ended = now
        announce(people, "\n{@describe_lobby()}", edit mail)
      }
      :starting | :pausing => {
        sitting.begin_round(@members, now)
        for person in people {
          mail.push(Letter { to: person, text: view_of_game(sitting, person, now) })
        }
      }
    }
  }
}

// How much longer a member may stay silent, if their last line came at `last_line`.
pub fn Park.idle_time_left(
  self,
  idle_time: Duration,
  last_line: MonotonicTime,
  now: MonotonicTime,
) -> Duration {
  // It runs out just if there's no game, and both their line and the last game are that long ago.
  claim if idle_time > 0s {
    (result <= 0s)
      == (@sitting is none and now - last_line >= idle_time and now - @last_game_ended >= idle_time)
  }

  if @sitting is not none { return forever }
  idle_time - (now - max(last_line, @last_game_ended))
}
