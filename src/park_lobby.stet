// Who is in a park between games: joining, hiring and firing, and starting the game.
part of park

fn Park.pull_in(edit self, name: Name, edit mail: List<Letter>) fails Refusal {
  proved require @sitting is none

  if @has_member(name) { fail Refusal.name_taken }
  if @members.size >= max_players {
    last_hired =
      @members.find_last_where(member => member.style is not none) else fail Refusal.park_full
    gone = @members.remove(last_hired)
    announce(@people(), "{gone.name} has gone home.\n", edit mail)
  }

  @members.push(Member { name })
  announce(@people(), "{name} pulls in. {@describe_lobby()}", edit mail)
}

pub fn Park.hire(edit self, person: Name, name: Name, style: Style, edit mail: List<Letter>)
    fails Refusal {
  claim @people() == (old self).people() and @last_game_ended == old @last_game_ended
  claim if fails { identical(self, old self) and mail == old mail }

  if @sitting is not none { fail Refusal.already_started }
  if @has_member(name) { fail Refusal.name_taken }
  if @members.size >= max_players { fail Refusal.park_full }
  @members.push(Member { name, style })
  announce(@people(), "{person} hires {name}. {@describe_lobby()}", edit mail)
}

pub fn Park.fire(edit self, person: Name, name: Name, edit mail: List<Letter>) fails Refusal {
  claim @people() == (old self).people() and @last_game_ended == old @last_game_ended
  claim if fails { identical(self, old self) and mail == old mail }

  if @sitting is not none { fail Refusal.already_started }
  at = @members.find_where(member => member.name == name and member.style is not none)
    else fail Refusal.not_hired
  @members.remove(at)
  announce(@people(), "{person} fires {name}. {@describe_lobby()}", edit mail)
}

// The first round opens at the next call of `advance`.
pub fn Park.start(edit self, schedule: Schedule, seed: Int, now: MonotonicTime) fails Refusal {
  claim succeeds == (old @sitting is none and 3 <= @members.size <= 6)
  claim if fails { identical(self, old self) }
  claim if succeeds {
    @sitting is some(sitting) and sitting.names == @members.map(member => member.name)
  }

  if @sitting is not none { fail Refusal.already_started }
  players = PlayerCount.of(@members.size) else fail Refusal.too_few_players
  @sitting = Sitting {
    game: Game.new(players, schedule.rounds, seed),
    names: @members.map(member => Text(member.name)),
    returns: List.filled(players, 0),
    schedule,
    phase: :starting,
    phase_ends: now,
  }
}
