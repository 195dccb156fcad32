// The terms in which the park's claims are written. None of this runs. Keep each apart from the
// code that it checks, however alike they look, or one slip would change both.
part of park

spec fn is_before(names: [Text], one: Str, other: Str) -> Bool {
  names.find(one) is some(a) and names.find(other) is some(b) and a < b
}

spec fn is_person(members: [Member], name: Str) -> Bool {
  members.any(member => member.name == name and member.style is none)
}

// The round that's open for moves, if one is.
pub spec fn Park.open_round(self) -> Int? {
  if @sitting is some(sitting) and sitting.phase is :calling { sitting.game.round } else { none }
}

spec fn still_to_move(people: [Name], names: [Text], awaited_bays: [Bool]) -> [Name] {
  people.filter(person => names.find(person) is some(bay) and awaited_bays.get(bay) == true)
}

// Whether none of these people can still move in this round.
spec fn has_all_moves(sitting: Sitting, people: [Name]) -> Bool {
  every bay, conductor in sitting.names {
    if people.any(person => person == conductor) {
      sitting.game.buses[bay].is_on_road or sitting.game.noted_move(bay) is not none
    }
  }
}

// Whether the game has only gone forward, with an open round's moves kept until it's played.
spec fn Park.follows(self, earlier: Park) -> Bool {
  after = @sitting else return true
  before = earlier.sitting else return false
  after.names == before.names
    and (after.game.round > before.game.round
      or identical(after, before)
      or (before.phase is :pausing and after.game.differs_only_in_moves(before.game)))
}

// Whether each person who hadn't moved still hasn't, and has lost no voice.
spec fn Park.leaves_people_alone(self, earlier: Park) -> Bool {
  after = @sitting else return true
  before = earlier.sitting else return false
  after.names == before.names and every bay, conductor in after.names {
    if is_person(@members, conductor) and before.game.noted_move(bay) is none {
      after.game.noted_move(bay) is none and after.game.voices[bay] >= before.game.voices[bay]
    }
  }
}

// The round that's open, or whose pause this is.
spec fn last_opened(sitting: Sitting) -> Int {
  if sitting.phase is :calling { sitting.game.round } else { sitting.game.round - 1 }
}

// Whether the counts of returns are all 0 if another round has opened, and as they were if not.
spec fn Park.counts_returns_by_round(self, earlier: Park) -> Bool {
  after = @sitting else return true
  before = earlier.sitting else return false
  if last_opened(after) > last_opened(before) {
    every count in after.returns { count == 0 }
  } else {
    last_opened(after) == last_opened(before) and after.returns == before.returns
  }
}
