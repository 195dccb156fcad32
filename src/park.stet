// One taxi park: the players who have gathered there, their game and its clock. Its methods add to
// `mail` what each player should be told.
//
// This file has the park itself, and the way in and out. Each other job has a part. The parts on
// the second line are only for claims and proofs.
part park_sitting, park_lobby, park_returns, park_moves, park_clock, park_words
part park_terms, park_actions, park_order, park_secrecy

import ./command { Name, Round }
import ./computer { Style, choose_move }
import ./game { Game, Move, MoveRefusal, PlayerCount, max_players, min_players }
import ./narration

pub data Letter { to: Name, text: Text }

// A person, or a computer conductor if it has a style.
data Member { name: Name, style: Style? = none }

// `pause` follows each round. Moves are refused during it, so that one that comes late, or twice,
// isn't taken for a move in the next round.
pub data Schedule { rounds: Int, round_time: Duration, pause: Duration }

pub type Park {
  members: List<Member> = [],  // in the order that they came
  sitting: Sitting? = none,
  last_game_ended: MonotonicTime = MonotonicTime.distant_past(),
}
  claim @members.size <= max_players
  claim every a, member in @members {
    every b in 0..a { @members[b].name != member.name }
  }

  // In a game, each has a bus, and they're in the order of their bays, whoever has left and come
  // back.
  claim if @sitting is some(sitting) { are_in_bay_order(@members, sitting.names) }

pub type Refusal =
  | name_taken
  | park_full
  | game_under_way
  | too_many_returns
  | already_started
  | not_hired
  | too_few_players
  | no_game
  | between_rounds
  | wrong_round(open: Int, named: Round)
  | unnamed_round(open: Int)
  | bad_move(MoveRefusal)

pub fn Park.new() -> Park { Park {} }

// Only these members are told anything, or waited for.
pub fn Park.people(self) -> List<Name> { people_among(@members) }

fn people_among(members: [Member]) -> List<Name> {
  members.filter(member => member.style is none).map(member => member.name)
}

fn Park.has_member(self, name: Name) -> Bool { @members.any(member => member.name == name) }

// During a game, the only way in is to take back a bus that was left.
pub fn Park.join(edit self, name: Name, now: MonotonicTime, edit mail: List<Letter>) fails Refusal {
  // Between games they pull in, and during one they come back. park_terms.stet says what each
  // means.
  claim if old @sitting is none {
    succeeds == may_pull_in(old self, name) and if succeeds { has_pulled_in(old self, self, name) }
  } else {
    succeeds == may_come_back(old self, name)
      and if succeeds { has_come_back(old self, self, name) }
  }

  claim if fails { identical(self, old self) and mail == old mail }

  edit sitting = @sitting else return @pull_in(name, edit mail)
  come_back(edit sitting, edit @members, name, now, edit mail)
}

// In a game, their bus stays, and a stand-in works it in each round that opens while they're away.
pub fn Park.leave(edit self, name: Name, edit mail: List<Letter>) {
  // Nobody's bay changes, a move that they made stands, and the round gets no more time.
  claim identical(self, Park { ..old self, members: @members })
  claim @members == (old @members).filter(member => member.name != name)

  @members.retain(member => member.name != name)
  stand_in = if @sitting is none { "" } else { " A stand-in takes the bus." }
  announce(@people(), "{name} has gone home.{stand_in}\n", edit mail)
}
