// A park's game while it's under way: who has each bay, and how rounds open and close.
part of park

// `names` has each bay's conductor, including any who have left since the game began.
type Sitting {
  game: Game,
  names: List<Text>,
  returns: List<Int>,  // how often each bay's bus has been taken back since a round last opened
  schedule: Schedule,
  phase: Phase,
  phase_ends: MonotonicTime,
}
  claim @names.size == @game.buses.size and @names.size <= max_players
  claim every a, name in @names {
    every b in 0..a { @names[b] != name }
  }

  claim @returns.size == @names.size and every count in @returns { 0 <= count <= 3 }

  // Nobody has moved in a round that has yet to open.
  claim if @phase is not :calling {
    every bay in 0..@names.size { @game.noted_move(bay) is none }
  }

type Phase =
  | starting  // The first round is due at once, so no player sees this.
  | calling   // A round is open for moves.
  | pausing   // A round has been played. The next one follows, or else the result.

fn Sitting.bay_of(self, member: Name) -> Size {
  @names.find(member) else panic("every member has a bus in the game")
}

fn Sitting.awaited(self, people: [Name]) -> List<Name> {
  claim result == still_to_move(people, @names, @game.awaited_bays())

  people.filter(person => @game.is_awaited(@bay_of(person)))
}

// A stand-in is just a bay whose conductor isn't a member as a round opens. So it goes when they
// come back, or when the game ends.
const stand_in_style = Style.steady

// The style in which the server works this conductor's bus, or none if a person works it.
fn style_of(members: [Member], conductor: Str) -> Style? {
  claim if result is none { is_person(members, conductor) }
  claim if members.all(member => member.name != conductor) {
    result == :steady
  } else {
    members.any(member => member.name == conductor and member.style == result)
  }

  member = members.first_where(member => member.name == conductor) else return stand_in_style
  member.style
}

// Computer conductors move here, before any person can, and by the same `Game.submit`.
fn Sitting.begin_round(edit self, members: [Member], now: MonotonicTime) {
  proved require @phase is not :calling
  claim never panics
  claim @phase is :calling and @names == old @names and @game.differs_only_in_moves(old @game)
  claim every count in @returns { count == 0 }

  // Each computer in the park gets the move that it would choose if nobody had moved. No other bus
  // gets one.
  claim every bay, conductor in @names {
    @game.noted_move(bay)
      == if style_of(members, conductor) is some(style) and not @game.buses[bay].is_on_road {
        some(choose_move(style, old @game, bay))
      } else {
        none
      }
  }

  @phase = :calling
  @phase_ends = now + @schedule.round_time
  @returns = List.filled(@names.size, 0)
  for bay, conductor in @names {
    style = style_of(members, conductor) else continue
    if not @game.is_awaited(bay) { continue }
    move = choose_move(style, @game, bay)
    if @game.submit(bay, move) is not none { panic("a computer conductor keeps to the rules") }
  }
}

fn Sitting.close_round(edit self, now: MonotonicTime) -> Text {
  heading = "\n--- What happened in round {@game.round} ---\n"
  @phase = :pausing
  @phase_ends = now + @schedule.pause
  heading + narration.describe_events(@game.play_round(), @names)
}

fn Sitting.finish(edit self) -> Text {
  events = @game.finish_trips()
  heading = if events.is_empty() { "" } else { "\n--- The last trips ---\n" }
  result = narration.describe_result(@game.buses.map(bus => bus.takings), @names)
  heading + narration.describe_events(events, @names) + result
}
