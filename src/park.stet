// One taxi park: the players who have gathered there, their game and its clock. Its methods add to
// `mail` what each player should be told.
part park_sitting, park_words
part park_terms, park_actions, park_order, park_secrecy

import ./command { Name, Round }
import ./computer { Style, choose_move }
import ./game { Game, Move, PlayerCount, max_players, min_players }
import ./narration

pub data Letter { to: Name, text: Text }

// A person, or a computer conductor if it has a style.
data Member { name: Name, style: Style? = none }

// `pause` follows each round. Moves are refused during it, so that one that comes late, or twice,
// isn't taken for a move in the next round.
pub data Schedule { rounds: Int, round_time: Duration, pause: Duration }

// A shorter pause can't be relied on to do that, so each move has to say which round it's for.
fn Schedule.needs_named_rounds(self) -> Bool { @pause < 1s }

// Everyone is told of each return, so without a limit a flood of them could drop a slow reader.
const max_returns = 3

pub type Park {
  members: List<Member> = [],  // in the order that they came
  sitting: Sitting? = none,
  last_game_ended: MonotonicTime = MonotonicTime.distant_past(),
}
  claim @members.size <= max_players
  claim every a, member in @members {
    every b in 0..a { @members[b].name != member.name }
  }
  claim if @sitting is some(sitting) {
    every member in @members { sitting.names.has(member.name) }
  }

  // In a game, they're in the order of their bays, whoever has left and come back.
  claim if @sitting is some(sitting) {
    every a, member in @members {
      every b in 0..a { is_before(sitting.names, @members[b].name, member.name) }
    }
  }

pub type Refusal =
  | name_taken
  | park_full
  | game_under_way
  | too_many_returns
  | already_started
  | not_hired
  | too_few_players
  | no_game
  | between_rounds
  | wrong_round(open: Int, named: Round)
  | unnamed_round(open: Int)
  | bad_move(game.Refusal)

pub fn Park.new() -> Park { Park {} }

// Only these members are told anything, or waited for.
pub fn Park.people(self) -> List<Name> { people_among(@members) }

fn people_among(members: [Member]) -> List<Name> {
  members.filter(member => member.style is none).map(member => member.name)
}

fn Park.has_member(self, name: Name) -> Bool { @members.any(member => member.name == name) }

// During a game, the only way in is to take back a bus that was left.
pub fn Park.join(edit self, name: Name, now: MonotonicTime, edit mail: List<Letter>) fails Refusal {
  // Every move that was made stands, and the round gets no more time.
  claim @last_game_ended == old @last_game_ended
  claim if old @sitting is some(before) {
    @sitting is some(after) and identical(after, Sitting { ..before, returns: after.returns })
  } else {
    @sitting is none
  }

  // A return counts against that bus, and no other.
  claim if succeeds and old @sitting is some(before) and @sitting is some(after) {
    every bay, conductor in before.names {
      after.returns[bay] == before.returns[bay] + if conductor == name { 1 } else { 0 }
    }
  }

  // A bus can be taken just if its conductor has gone and it has a return left, and nobody else's
  // place changes.
  claim if old @sitting is some(before) {
    succeeds
      == (before.names.find(name) is some(bay)
        and before.returns[bay] < 3
        and (old @members).all(member => member.name != name))
  }

  claim if succeeds and @sitting is not none {
    is_person(@members, name) and @members.filter(member => member.name != name) == old @members
  }

  // Only six people can make a park too full to join, and no person is sent home to make room.
  claim if @sitting is none {
    succeeds == (not (old self).has_member(name) and (old self).people().size < 6)
  }

  claim if succeeds and @sitting is none { @people() == (old self).people() + [name] }
  claim if fails { identical(self, old self) and mail == old mail }

  if @sitting is not none { return @come_back(name, now, edit mail) }
  if @has_member(name) { fail Refusal.name_taken }
  if @members.size >= max_players {
    last_hired =
      @members.find_last_where(member => member.style is not none) else fail Refusal.park_full
    gone = @members.remove(last_hired)
    announce(@people(), "{gone.name} has gone home.\n", edit mail)
  }

  @members.push(Member { name })
  announce(@people(), "{name} pulls in. {@describe_lobby()}", edit mail)
}

// Being a member again is all that it takes to be waited for, and to end the stand-in's work.
fn Park.come_back(edit self, name: Name, now: MonotonicTime, edit mail: List<Letter>)
    fails Refusal {
  claim if succeeds {
    @members.filter(member => member.name != name) == old @members
  }

  if @has_member(name) { fail Refusal.game_under_way }
  edit sitting = @sitting else panic("only a game has buses")
  bay = sitting.names.find(name) else fail Refusal.game_under_way
  if sitting.returns[bay] >= max_returns { fail Refusal.too_many_returns }
  sitting.returns[bay] += 1

  place = place_among(@members, sitting.names, bay)

  // Nobody on either side of that place has the name.
  prove @members[..place].filter(member => member.name != name) == @members[..place]
  prove @members[place..].filter(member => member.name != name) == @members[place..]
  @members.insert(place, Member { name })

  // Each member has a bus of their own, so the park can't be overfull.
  proof pigeonhole(@members, member => member.name[..], sitting.names.map(other => other[..]))

  mail.append(news_of_return(sitting, people_among(@members), name, now))
}

// Where this bay's conductor belongs among the members. `names` has each bay's conductor.
fn place_among(members: [Member], names: [Text], bay: Size) -> Size {
  members.find_where(member => names.find(member.name) is some(theirs) and theirs > bay)
    else members.size
}

pub fn Park.hire(edit self, person: Name, name: Name, style: Style, edit mail: List<Letter>)
    fails Refusal {
  claim @people() == (old self).people() and @last_game_ended == old @last_game_ended
  claim if fails { identical(self, old self) and mail == old mail }

  if @sitting is not none { fail Refusal.already_started }
  if @has_member(name) { fail Refusal.name_taken }
  if @members.size >= max_players { fail Refusal.park_full }
  @members.push(Member { name, style })
  announce(@people(), "{person} hires {name}. {@describe_lobby()}", edit mail)
}

pub fn Park.fire(edit self, person: Name, name: Name, edit mail: List<Letter>) fails Refusal {
  claim @people() == (old self).people() and @last_game_ended == old @last_game_ended
  claim if fails { identical(self, old self) and mail == old mail }

  if @sitting is not none { fail Refusal.already_started }
  at = @members.find_where(member => member.name == name and member.style is not none)
    else fail Refusal.not_hired
  @members.remove(at)
  announce(@people(), "{person} fires {name}. {@describe_lobby()}", edit mail)
}

// In a game, their bus stays, and a stand-in works it in each round that opens while they're away.
pub fn Park.leave(edit self, name: Name, edit mail: List<Letter>) {
  // Nobody's bay changes, a move that they made stands, and the round gets no more time.
  claim identical(self, Park { ..old self, members: @members })
  claim @members == (old @members).filter(member => member.name != name)

  @members.retain(member => member.name != name)
  stand_in = if @sitting is none { "" } else { " A stand-in takes the bus." }
  announce(@people(), "{name} has gone home.{stand_in}\n", edit mail)
}

// The first round opens at the next call of `advance`.
pub fn Park.start(edit self, schedule: Schedule, seed: Int, now: MonotonicTime) fails Refusal {
  claim succeeds == (old @sitting is none and 3 <= @members.size <= 6)
  claim if fails { identical(self, old self) }
  claim if succeeds {
    @sitting is some(sitting) and sitting.names == @members.map(member => member.name)
  }

  if @sitting is not none { fail Refusal.already_started }
  players = PlayerCount.of(@members.size) else fail Refusal.too_few_players
  @sitting = Sitting {
    game: Game.new(players, schedule.rounds, seed),
    names: @members.map(member => Text(member.name)),
    returns: List.filled(players, 0),
    schedule,
    phase: :pausing,
    phase_ends: now,
  }
}

// `round` is the round that the player said this move was for, if they did.
pub fn Park.submit(
  edit self,
  name: Name,
  move: Move,
  round: Round?,
  now: MonotonicTime,
  edit mail: List<Letter>,
) fails Refusal {
  // A move that names a round is never taken for another.
  claim if succeeds and round is some(named) { @open_round() == named }

  // The move goes to the bus that has this player's name, whoever has left, and to no other.
  claim if succeeds {
    old @sitting is some(before)
      and @sitting is some(after)
      and after.names == before.names
      and after.phase_ends == before.phase_ends
      and after.returns == before.returns
      and after.game.differs_only_in_moves(before.game)
      and every bay, conductor in after.names {
        after.game.noted_move(bay)
          == if conductor == name { some(move) } else { before.game.noted_move(bay) }
      }
  }

  claim if succeeds { mail == old mail + @news_of_move(name) }
  claim if fails { identical(self, old self) and mail == old mail }

  // It's accepted just if its round is open and has time left, and their own bus can make it.
  claim if old @sitting is some(before) {
    every bay, conductor in before.names {
      if conductor == name {
        succeeds
          == (before.phase is :calling
            and now < before.phase_ends
            and (if round is some(named) {
              named == before.game.round
            } else {
              before.schedule.pause >= 1s
            })
            and before.game.is_awaited(bay)
            and if move is :call(call) { call.loudness <= before.game.voices[bay] })
      }
    }
  }

  edit sitting = @sitting else fail Refusal.no_game

  // A round stays open until the park is advanced, which may be a little after its time is up.
  if sitting.phase is :pausing or now >= sitting.phase_ends { fail Refusal.between_rounds }
  open = sitting.game.round
  if round is some(named) and named != open { fail Refusal.wrong_round(open, named) }
  if round is none and sitting.schedule.needs_named_rounds() { fail Refusal.unnamed_round(open) }
  if sitting.game.submit(sitting.bay_of(name), move) is some(reason) {
    fail Refusal.bad_move(reason)
  }

  mail.append(@news_of_move(name))
}

// How much longer a member may stay silent, if their last line came at `last_line`.
pub fn Park.idle_time_left(
  self,
  idle_time: Duration,
  last_line: MonotonicTime,
  now: MonotonicTime,
) -> Duration {
  // It runs out just if there's no game, and both their line and the last game are that long ago.
  claim if idle_time > 0s {
    (result <= 0s)
      == (@sitting is none and now - last_line >= idle_time and now - @last_game_ended >= idle_time)
  }

  if @sitting is not none { return forever }
  idle_time - (now - max(last_line, @last_game_ended))
}

// Whether `advance` has anything to do.
pub fn Park.is_due(self, now: MonotonicTime) -> Bool {
  // Nobody can hold up a round past its time, and it's cut short only if no person can still move.
  claim result
    == (@sitting is some(current)
      and (now >= current.phase_ends
        or (current.phase is :calling and has_all_moves(current, @people()))))

  // The clock asks this of all parks together, so a panic here would end the whole server.
  claim never panics

  sitting = @sitting else return false
  now >= sitting.phase_ends or (sitting.phase is :calling and sitting.awaited(@people()).is_empty())
}

// Plays a round whose moves are in or whose time is up, and opens the next after the pause. Call it
// after every change, and as time passes.
pub fn Park.advance(edit self, now: MonotonicTime, edit mail: List<Letter>) {
  claim not @is_due(now) and @members == old @members
  claim if not (old self).is_due(now) { identical(self, old self) and mail == old mail }

  // A round that's due is played, and isn't just given more time.
  claim if (old self).is_due(now) and old @sitting is some(before) and before.phase is :calling {
    if @sitting is some(after) { after.game.round > before.game.round }
  }

  // Nothing moves for a person who's still there, or spends their voice, however many rounds pass.
  claim @leaves_people_alone(old self)

  claim @counts_returns_by_round(old self)

  // A game never goes back, and a round keeps its moves until it's played.
  claim @follows(old self)
  claim @last_game_ended
    == if old @sitting is not none and @sitting is none { now } else { old @last_game_ended }

  while @is_due(now) {
    invariant @follows(old self)
    invariant @leaves_people_alone(old self)
    invariant @counts_returns_by_round(old self)

    people = @people()
    edit sitting = @sitting else panic("only a game can be due")
    match sitting.phase {
      :calling => announce(people, sitting.close_round(now), edit mail)
      :pausing if sitting.game.is_over() => {
        announce(people, sitting.finish(), edit mail)
        @sitting = none
        @last_game_ended = now
        announce(people, "\n{@describe_lobby()}", edit mail)
      }
      :pausing => {
        sitting.begin_round(@members, now)
        for person in people {
          mail.push(Letter { to: person, text: view_of_game(sitting, person, now) })
        }
      }
    }
  }
}
