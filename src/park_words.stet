// What a park tells its players. The words for the game itself are in narration.stet.
part of park

fn announce(people: [Name], text: Str, edit mail: List<Letter>) {
  for person in people { mail.push(Letter { to: person, text }) }
}

pub fn Refusal.explanation(self) -> Text {
  match self {
    :name_taken => "someone in that park has that name"
    :park_full => "that park is full. Try another, with join NAME PARK"
    :game_under_way => "a game is under way in that park. Try another, with join NAME PARK"
    :too_many_returns => "that bus has been taken back three times this round. Wait for the next"
    :already_started => "the game has already started"
    :not_hired => "no computer conductor here has that name"
    :too_few_players => "a game needs at least {min_players} conductors"
    :no_game => "no game has started"
    :between_rounds => "that round is over. Wait for the next"
    :wrong_round(open, named) => "this is round {open}, not round {named}"
    :unnamed_round(open) => "end your move with round {open}"
    :bad_move(:on_the_road) => "you're on the road"
    :bad_move(:already_moved) => "you've made your move for this round"
    :bad_move(:too_hoarse(voice)) => "you have only {voice} voice left"
  }
}

fn Member.describe(self) -> Text {
  if @style is some(style) { "{@name} ({style.name})" } else { @name }
}

fn Park.describe_lobby(self) -> Text {
  missing = min_players - @members.size
  next = if missing > 0 { "Waiting for {missing} more." } else { "Anyone may type start." }
  "Here: {@members.map(member => member.describe()).join(", ")}. {next}\n"
}

pub fn Park.view(self, member: Name, now: MonotonicTime) -> Text {
  if @sitting is some(sitting) { view_of_game(sitting, member, now) } else { @describe_lobby() }
}

// What this member sees of a game as a round opens, or on asking to look.
fn view_of_game(sitting: Sitting, member: Name, now: MonotonicTime) -> Text {
  if sitting.phase is not :calling { return "The round is over. Wait a moment.\n" }
  bay = sitting.bay_of(member)
  seconds = max((sitting.phase_ends - now).ms(), 0).ceil_div(1000)
  prompt = if sitting.game.is_awaited(bay) {
    ending = if sitting.schedule.needs_named_rounds() { " round {sitting.game.round}" } else { "" }
    "Your move, {member}, within {seconds}s: call DESTINATION FARE LOUDNESS{ending}, or rest{ending}."
  } else if sitting.game.buses[bay].is_on_road {
    "You're on the road."
  } else {
    "You've made your move."
  }

  "{narration.describe_round(sitting.game, sitting.names)}{prompt}\n"
}

// The others are told that a move was made, but not even whether it was a call or a rest.
pub fn Park.news_of_move(self, name: Name) -> List<Letter> {
  awaited = if @sitting is some(sitting) { sitting.awaited(@people()) } else { [] }
  waiting = if awaited.is_empty() { "" } else { " Waiting for {awaited.join(", ")}." }
  var mail = List<Letter>()
  announce(@people(), "{name} is ready.{waiting}\n", edit mail)
  mail
}

fn news_of_return(
  sitting: Sitting,
  people: [Name],
  name: Name,
  now: MonotonicTime,
) -> List<Letter> {
  var mail = List<Letter>()
  announce(people, "{name} takes the bus back.\n", edit mail)

  // Anyone may be using the name, so this mustn't give away a call in the open round.
  reminder = narration.describe_last_call(sitting.game.last_calls[sitting.bay_of(name)])
  mail.push(Letter { to: name, text: reminder + view_of_game(sitting, name, now) })
  mail
}
