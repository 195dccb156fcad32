// One taxi park: the players who have gathered there, their game and its clock. Its methods add to
// `mail` what each player should be told.
part park_sitting, park_lobby, park_returns, park_moves, park_clock, park_words
part park_terms, park_actions, park_order, park_secrecy

import ./command { Name, Round }
import ./computer { Style, choose_move }
import ./game { Game, Move, PlayerCount, max_players, min_players }
import ./narration

pub data Letter { to: Name, text: Text }

// A person, or a computer conductor if it has a style.
data Member { name: Name, style: Style? = none }

// `pause` follows each round. Moves are refused during it, so that one that comes late, or twice,
// isn't taken for a move in the next round.
pub data Schedule { rounds: Int, round_time: Duration, pause: Duration }

pub type Park {
  members: List<Member> = [],  // in the order that they came
  sitting: Sitting? = none,
  last_game_ended: MonotonicTime = MonotonicTime.distant_past(),
}
  claim @members.size <= max_players
  claim every a, member in @members {
    every b in 0..a { @members[b].name != member.name }
  }
  claim if @sitting is some(sitting) {
    every member in @members { sitting.names.has(member.name) }
  }

  // In a game, they're in the order of their bays, whoever has left and come back.
  claim if @sitting is some(sitting) {
    every a, member in @members {
      every b in 0..a { is_before(sitting.names, @members[b].name, member.name) }
    }
  }

pub type Refusal =
  | name_taken
  | park_full
  | game_under_way
  | too_many_returns
  | already_started
  | not_hired
  | too_few_players
  | no_game
  | between_rounds
  | wrong_round(open: Int, named: Round)
  | unnamed_round(open: Int)
  | bad_move(game.Refusal)

pub fn Park.new() -> Park { Park {} }

// Only these members are told anything, or waited for.
pub fn Park.people(self) -> List<Name> { people_among(@members) }

fn people_among(members: [Member]) -> List<Name> {
  members.filter(member => member.style is none).map(member => member.name)
}

fn Park.has_member(self, name: Name) -> Bool { @members.any(member => member.name == name) }

// During a game, the only way in is to take back a bus that was left.
pub fn Park.join(edit self, name: Name, now: MonotonicTime, edit mail: List<Letter>) fails Refusal {
  // Every move that was made stands, and the round gets no more time.
  claim @last_game_ended == old @last_game_ended
  claim if old @sitting is some(before) {
    @sitting is some(after) and identical(after, Sitting { ..before, returns: after.returns })
  } else {
    @sitting is none
  }

  // A return counts against that bus, and no other.
  claim if succeeds and old @sitting is some(before) and @sitting is some(after) {
    every bay, conductor in before.names {
      after.returns[bay] == before.returns[bay] + if conductor == name { 1 } else { 0 }
    }
  }

  // A bus can be taken just if its conductor has gone and it has a return left, and nobody else's
  // place changes.
  claim if old @sitting is some(before) {
    succeeds
      == (before.names.find(name) is some(bay)
        and before.returns[bay] < 3
        and (old @members).all(member => member.name != name))
  }

  claim if succeeds and @sitting is not none {
    is_person(@members, name) and @members.filter(member => member.name != name) == old @members
  }

  // Only six people can make a park too full to join, and no person is sent home to make room.
  claim if @sitting is none {
    succeeds == (not (old self).has_member(name) and (old self).people().size < 6)
  }

  claim if succeeds and @sitting is none { @people() == (old self).people() + [name] }
  claim if fails { identical(self, old self) and mail == old mail }

  if @sitting is not none { return @come_back(name, now, edit mail) }
  if @has_member(name) { fail Refusal.name_taken }
  if @members.size >= max_players {
    last_hired =
      @members.find_last_where(member => member.style is not none) else fail Refusal.park_full
    gone = @members.remove(last_hired)
    announce(@people(), "{gone.name} has gone home.\n", edit mail)
  }

  @members.push(Member { name })
  announce(@people(), "{name} pulls in. {@describe_lobby()}", edit mail)
}

// In a game, their bus stays, and a stand-in works it in each round that opens while they're away.
pub fn Park.leave(edit self, name: Name, edit mail: List<Letter>) {
  // Nobody's bay changes, a move that they made stands, and the round gets no more time.
  claim identical(self, Park { ..old self, members: @members })
  claim @members == (old @members).filter(member => member.name != name)

  @members.retain(member => member.name != name)
  stand_in = if @sitting is none { "" } else { " A stand-in takes the bus." }
  announce(@people(), "{name} has gone home.{stand_in}\n", edit mail)
}
