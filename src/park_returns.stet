// Coming back to a game: who may take a bus back, and where they go among the members.
part of park

// Everyone is told of each return, so without a limit a flood of them could drop a slow reader.
const max_returns = 3

// Being a member again is all that it takes to be waited for, and to end the stand-in's work.
fn come_back(
  edit sitting: Sitting,
  edit members: List<Member>,
  name: Name,
  now: MonotonicTime,
  edit mail: List<Letter>,
) fails Refusal {
  proved require are_in_bay_order(members, sitting.names)
  claim are_in_bay_order(members, sitting.names) and members.size <= max_players
  claim if succeeds { members.filter(member => member.name != name) == old members }

  if members.any(member => member.name == name) { fail Refusal.game_under_way }
  bay = sitting.names.find(name) else fail Refusal.game_under_way
  if sitting.returns[bay] >= max_returns { fail Refusal.too_many_returns }
  sitting.returns[bay] += 1

  place = place_among(members, sitting.names, bay)

  // Nobody on either side of that place has the name.
  prove members[..place].filter(member => member.name != name) == members[..place]
  prove members[place..].filter(member => member.name != name) == members[place..]
  members.insert(place, Member { name })

  // Each member has a bus of their own, so the park can't be overfull.
  proof pigeonhole(members, member => member.name[..], sitting.names.map(other => other[..]))

  mail.append(news_of_return(sitting, people_among(members), name, now))
}

// Where this bay's conductor belongs among the members. `names` has each bay's conductor.
fn place_among(members: [Member], names: [Text], bay: Size) -> Size {
  members.find_where(member => names.find(member.name) is some(theirs) and theirs > bay)
    else members.size
}
