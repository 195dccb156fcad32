// The terms in which the park's claims are written. None of this runs. Keep each apart from the
// code that it checks, however alike they look, or one slip would change both.
part of park

spec fn is_before(names: [Text], one: Str, other: Str) -> Bool {
  names.find(one) is some(a) and names.find(other) is some(b) and a < b
}

spec fn are_in_bay_order(members: [Member], names: [Text]) -> Bool {
  every a, member in members {
    names.has(member.name) and every b in 0..a { is_before(names, members[b].name, member.name) }
  }
}

spec fn is_person(members: [Member], name: Str) -> Bool {
  members.any(member => member.name == name and member.style is none)
}

// Only six people can make a park too full to join.
spec fn may_pull_in(park: Park, name: Name) -> Bool {
  not park.has_member(name) and park.people().size < 6
}

// The newcomer is the last person in the list, and no person was sent home to make room.
spec fn has_pulled_in(before: Park, after: Park, name: Name) -> Bool {
  identical(after, Park { ..before, members: after.members })
    and after.people() == before.people() + [name]
}

// A bus can be taken just if its conductor has gone and it has a return left.
spec fn may_come_back(park: Park, name: Name) -> Bool {
  park.sitting is some(sitting)
    and sitting.names.find(name) is some(bay)
    and sitting.returns[bay] < 3
    and park.members.all(member => member.name != name)
}

// They're a member again, and nobody else's place changes. Every move that was made stands, and the
// round gets no more time. The return counts against their bus, and no other.
spec fn has_come_back(before: Park, after: Park, name: Name) -> Bool {
  earlier = before.sitting else return false
  later = after.sitting else return false
  is_person(after.members, name)
    and after.members.filter(member => member.name != name) == before.members
    and after.last_game_ended == before.last_game_ended
    and identical(later, Sitting { ..earlier, returns: later.returns })
    and every bay, conductor in earlier.names {
      later.returns[bay] == earlier.returns[bay] + if conductor == name { 1 } else { 0 }
    }
}

// The round that's open for moves, if one is.
pub spec fn Park.open_round(self) -> Int? {
  if @sitting is some(sitting) and sitting.phase is :calling { sitting.game.round } else { none }
}

spec fn still_to_move(people: [Name], names: [Text], awaited_bays: [Bool]) -> [Name] {
  people.filter(person => names.find(person) is some(bay) and awaited_bays.get(bay) == true)
}

// Whether none of these people can still move in this round.
spec fn has_all_moves(sitting: Sitting, people: [Name]) -> Bool {
  every bay, conductor in sitting.names {
    if people.any(person => person == conductor) {
      sitting.game.buses[bay].is_on_road or sitting.game.noted_move(bay) is not none
    }
  }
}

// Whether the game has only gone forward, with an open round's moves kept until it's played.
spec fn Park.follows(self, earlier: Park) -> Bool {
  after = @sitting else return true
  before = earlier.sitting else return false
  after.names == before.names
    and (after.game.round > before.game.round
      or identical(after, before)
      or (before.phase is not :calling and after.game.differs_only_in_moves(before.game)))
}

// Whether each person who hadn't moved still hasn't, and has lost no voice.
spec fn Park.leaves_people_alone(self, earlier: Park) -> Bool {
  after = @sitting else return true
  before = earlier.sitting else return false
  after.names == before.names and every bay, conductor in after.names {
    if is_person(@members, conductor) and before.game.noted_move(bay) is none {
      after.game.noted_move(bay) is none and after.game.voices[bay] >= before.game.voices[bay]
    }
  }
}

// The round that's open, or whose pause this is. It's 0 before the first.
spec fn last_opened(sitting: Sitting) -> Int {
  if sitting.phase is :calling { sitting.game.round } else { sitting.game.round - 1 }
}

// Whether the counts of returns are all 0 if another round has opened, and as they were if not.
spec fn Park.counts_returns_by_round(self, earlier: Park) -> Bool {
  after = @sitting else return true
  before = earlier.sitting else return false
  if last_opened(after) > last_opened(before) {
    every count in after.returns { count == 0 }
  } else {
    last_opened(after) == last_opened(before) and after.returns == before.returns
  }
}
