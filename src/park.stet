// One taxi park: the players who have gathered there, their game and its clock. Its methods add to
// `mail` what each player should be told.
part park_sitting, park_moves, park_clock, park_words
part park_terms, park_actions, park_order, park_secrecy

import ./command { Name, Round }
import ./computer { Style, choose_move }
import ./game { Game, Move, PlayerCount, max_players, min_players }
import ./narration

pub data Letter { to: Name, text: Text }

// A person, or a computer conductor if it has a style.
data Member { name: Name, style: Style? = none }

// `pause` follows each round. Moves are refused during it, so that one that comes late, or twice,
// isn't taken for a move in the next round.
pub data Schedule { rounds: Int, round_time: Duration, pause: Duration }

// Everyone is told of each return, so without a limit a flood of them could drop a slow reader.
const max_returns = 3

pub type Park {
  members: List<Member> = [],  // in the order that they came
  sitting: Sitting? = none,
  last_game_ended: MonotonicTime = MonotonicTime.distant_past(),
}
  claim @members.size <= max_players
  claim every a, member in @members {
    every b in 0..a { @members[b].name != member.name }
  }
  claim if @sitting is some(sitting) {
    every member in @members { sitting.names.has(member.name) }
  }

  // In a game, they're in the order of their bays, whoever has left and come back.
  claim if @sitting is some(sitting) {
    every a, member in @members {
      every b in 0..a { is_before(sitting.names, @members[b].name, member.name) }
    }
  }

pub type Refusal =
  | name_taken
  | park_full
  | game_under_way
  | too_many_returns
  | already_started
  | not_hired
  | too_few_players
  | no_game
  | between_rounds
  | wrong_round(open: Int, named: Round)
  | unnamed_round(open: Int)
  | bad_move(game.Refusal)

pub fn Park.new() -> Park { Park {} }

// Only these members are told anything, or waited for.
pub fn Park.people(self) -> List<Name> { people_among(@members) }

fn people_among(members: [Member]) -> List<Name> {
  members.filter(member => member.style is none).map(member => member.name)
}

fn Park.has_member(self, name: Name) -> Bool { @members.any(member => member.name == name) }

// During a game, the only way in is to take back a bus that was left.
pub fn Park.join(edit self, name: Name, now: MonotonicTime, edit mail: List<Letter>) fails Refusal {
  // Every move that was made stands, and the round gets no more time.
  claim @last_game_ended == old @last_game_ended
  claim if old @sitting is some(before) {
    @sitting is some(after) and identical(after, Sitting { ..before, returns: after.returns })
  } else {
    @sitting is none
  }

  // A return counts against that bus, and no other.
  claim if succeeds and old @sitting is some(before) and @sitting is some(after) {
    every bay, conductor in before.names {
      after.returns[bay] == before.returns[bay] + if conductor == name { 1 } else { 0 }
    }
  }

  // A bus can be taken just if its conductor has gone and it has a return left, and nobody else's
  // place changes.
  claim if old @sitting is some(before) {
    succeeds
      == (before.names.find(name) is some(bay)
        and before.returns[bay] < 3
        and (old @members).all(member => member.name != name))
  }

  claim if succeeds and @sitting is not none {
    is_person(@members, name) and @members.filter(member => member.name != name) == old @members
  }

  // Only six people can make a park too full to join, and no person is sent home to make room.
  claim if @sitting is none {
    succeeds == (not (old self).has_member(name) and (old self).people().size < 6)
  }

  claim if succeeds and @sitting is none { @people() == (old self).people() + [name] }
  claim if fails { identical(self, old self) and mail == old mail }

  if @sitting is not none { return @come_back(name, now, edit mail) }
  if @has_member(name) { fail Refusal.name_taken }
  if @members.size >= max_players {
    last_hired =
      @members.find_last_where(member => member.style is not none) else fail Refusal.park_full
    gone = @members.remove(last_hired)
    announce(@people(), "{gone.name} has gone home.\n", edit mail)
  }

  @members.push(Member { name })
  announce(@people(), "{name} pulls in. {@describe_lobby()}", edit mail)
}

// Being a member again is all that it takes to be waited for, and to end the stand-in's work.
fn Park.come_back(edit self, name: Name, now: MonotonicTime, edit mail: List<Letter>)
    fails Refusal {
  claim if succeeds {
    @members.filter(member => member.name != name) == old @members
  }

  if @has_member(name) { fail Refusal.game_under_way }
  edit sitting = @sitting else panic("only a game has buses")
  bay = sitting.names.find(name) else fail Refusal.game_under_way
  if sitting.returns[bay] >= max_returns { fail Refusal.too_many_returns }
  sitting.returns[bay] += 1

  place = place_among(@members, sitting.names, bay)

  // Nobody on either side of that place has the name.
  prove @members[..place].filter(member => member.name != name) == @members[..place]
  prove @members[place..].filter(member => member.name != name) == @members[place..]
  @members.insert(place, Member { name })

  // Each member has a bus of their own, so the park can't be overfull.
  proof pigeonhole(@members, member => member.name[..], sitting.names.map(other => other[..]))

  mail.append(news_of_return(sitting, people_among(@members), name, now))
}

// Where this bay's conductor belongs among the members. `names` has each bay's conductor.
fn place_among(members: [Member], names: [Text], bay: Size) -> Size {
  members.find_where(member => names.find(member.name) is some(theirs) and theirs > bay)
    else members.size
}

pub fn Park.hire(edit self, person: Name, name: Name, style: Style, edit mail: List<Letter>)
    fails Refusal {
  claim @people() == (old self).people() and @last_game_ended == old @last_game_ended
  claim if fails { identical(self, old self) and mail == old mail }

  if @sitting is not none { fail Refusal.already_started }
  if @has_member(name) { fail Refusal.name_taken }
  if @members.size >= max_players { fail Refusal.park_full }
  @members.push(Member { name, style })
  announce(@people(), "{person} hires {name}. {@describe_lobby()}", edit mail)
}

pub fn Park.fire(edit self, person: Name, name: Name, edit mail: List<Letter>) fails Refusal {
  claim @people() == (old self).people() and @last_game_ended == old @last_game_ended
  claim if fails { identical(self, old self) and mail == old mail }

  if @sitting is not none { fail Refusal.already_started }
  at = @members.find_where(member => member.name == name and member.style is not none)
    else fail Refusal.not_hired
  @members.remove(at)
  announce(@people(), "{person} fires {name}. {@describe_lobby()}", edit mail)
}

// In a game, their bus stays, and a stand-in works it in each round that opens while they're away.
pub fn Park.leave(edit self, name: Name, edit mail: List<Letter>) {
  // Nobody's bay changes, a move that they made stands, and the round gets no more time.
  claim identical(self, Park { ..old self, members: @members })
  claim @members == (old @members).filter(member => member.name != name)

  @members.retain(member => member.name != name)
  stand_in = if @sitting is none { "" } else { " A stand-in takes the bus." }
  announce(@people(), "{name} has gone home.{stand_in}\n", edit mail)
}

// The first round opens at the next call of `advance`.
pub fn Park.start(edit self, schedule: Schedule, seed: Int, now: MonotonicTime) fails Refusal {
  claim succeeds == (old @sitting is none and 3 <= @members.size <= 6)
  claim if fails { identical(self, old self) }
  claim if succeeds {
    @sitting is some(sitting) and sitting.names == @members.map(member => member.name)
  }

  if @sitting is not none { fail Refusal.already_started }
  players = PlayerCount.of(@members.size) else fail Refusal.too_few_players
  @sitting = Sitting {
    game: Game.new(players, schedule.rounds, seed),
    names: @members.map(member => Text(member.name)),
    returns: List.filled(players, 0),
    schedule,
    phase: :pausing,
    phase_ends: now,
  }
}
