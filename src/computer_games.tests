// Random games of people and computer conductors. Each computer's move is worked out again from
// nothing but the printed board, by README.md's words. Don't share code with computer.stet.
import random
import ./calls { Call }
import ./command { Name, Round }
import ./computer { Style }
import ./helpers { news_at, row_of }
import ./park { Letter, Park, Schedule }
import ./routes { Stop }

const roads: List<List<Text>> = [
  ["nakawa"],
  ["nakawa", "ntinda"],
  ["nakawa", "kireka"],
  ["nakawa", "kireka", "mukono"],
  ["kibuye"],
  ["kibuye", "nateete"],
  ["kibuye", "kajjansi"],
  ["kibuye", "kajjansi", "entebbe"],
]

fn busiest_road(board: Str) -> List<Text> {
  var best = 0, most = -1
  for at, road in roads {
    cells = road.flat_map(stop => copy row_of(board, stop)[..3])
    waiting = cells.filter_map(cell => cell.to_int()).sum()
    if waiting > most {
      best = at
      most = waiting
    }
  }

  roads[best]
}

// How a computer conductor's move should be announced, if its bus is in the park.
fn plain_move(board: Str, name: Str, style: Style) -> Text {
  row = row_of(board, name)
  voice = row[1].to_int() else panic("no voice")
  if voice < 4 { return "is silent." }
  road = if row[2] == "empty" {
    busiest_road(board)
  } else {
    copy (roads.first_where(stops => stops.last() == row[4].trim_suffix(",")) else panic("no road"))
  }

  fare = road.size + if style is :cheap { 1 } else { 2 }
  loudness = match style {
    :cheap => 4
    :steady => 5
    :loud => 7
  }

  "calls {road[road.size - 1]} for {fare} at loudness {min(loudness, voice)},"
}

// Makes a random call or none, and returns how that should be announced.
fn random_move(
  edit park: Park,
  edit rng: random.Rng,
  name: Name,
  round: Round,
  now: MonotonicTime,
) -> Text {
  if rng.chance(0.3) { return "is silent." }
  destination = Stop.all[rng.below(Stop.all.size)]
  call = Call { destination, fare: rng.between(1, 6), loudness: rng.between(1, 9) }
  var mail = List<Letter>()
  park.submit(name, :call(call), round, now, edit mail) catch refusal {
    expect refusal is :bad_move(:too_hoarse(_))
    return "is silent."
  }

  "calls {destination.name} for {call.fare} at loudness {call.loudness},"
}

// A person has no style, unless they're away. `reminder` is what they should be told on coming
// back.
data Conductor {
  name: Name,
  style: Style?,
  is_away: Bool = false,
  reminder: Text = "No call to report.\n",
}

type Rivals = List<Style?> where 2 <= it.size <= 5

// Now and then, a person other than ann goes home, or comes back, or both.
fn let_some_come_and_go(
  edit park: Park,
  edit rng: random.Rng,
  edit conductors: List<Conductor>,
  now: MonotonicTime,
) {
  for edit conductor in conductors[1..] {
    var mail = List<Letter>()
    name = conductor.name
    if conductor.style is none and rng.chance(0.1) {
      park.leave(name, edit mail)
      conductor.style = :steady
      conductor.is_away = true
    }

    if not conductor.is_away {
      expect park.join(name, now, edit mail) fails :game_under_way
    } else if rng.chance(0.15) {
      park.join(name, now, edit mail)
      expect mail.last() == Letter { to: name, text: conductor.reminder + park.view(name, now) }
      conductor.style = none
      conductor.is_away = false
    }
  }
}

fn Conductor.note_call(edit self, outcome: Str, round: Int) {
  rest = outcome.cut_text("  {@name} calls ").1 else return
  @reminder = "Last call: {rest.cut(',').0}, in round {round}.\n"
}

test "a computer's move follows from the printed board, and a person's is their own" (
  rivals: Rivals,
  seed: Int,
) {
  set_time_limit(120s)
  var conductors: List<Conductor> = [Conductor { name: "ann", style: none }]
  for at, style in rivals {
    conductors.push(Conductor { name: Name("rival{at}"), style })
  }

  var park = Park.new()
  var mail = List<Letter>()
  var rng = random.stream(seed, 1)
  var now = Clock.monotonic()
  for conductor in conductors {
    match conductor.style {
      some(style) => park.hire("ann", conductor.name, style, edit mail)
      none => park.join(conductor.name, now, edit mail)
    }
  }

  lobby = park.view("ann", now)

  // If every person is on the road, a round is played as it opens. The long pause keeps the next
  // from opening early.
  park.start(Schedule { rounds: 15, round_time: 45s, pause: 1m }, seed, now)
  for round in 1..=15 {
    board = news_at(edit park, now)

    // It may be over already.
    for edit conductor in conductors { conductor.note_call(board, round) }
    var expected = List<Text>()
    for conductor in conductors {
      if row_of(board, conductor.name).has("road") { continue }
      move = match conductor.style {
        some(style) => plain_move(board, conductor.name, style)
        none => random_move(edit park, edit rng, conductor.name, round, now)
      }

      expected.push("  {conductor.name} {move}")
    }

    let_some_come_and_go(edit park, edit rng, edit conductors, now)
    outcome = board + news_at(edit park, now + 45s)
    moves =
      outcome.lines().filter(line => line.contains(" calls ") or line.ends_with(" is silent."))
    expect moves.size == expected.size
    for at, move in moves { expect move.starts_with(expected[at]) }
    for edit conductor in conductors { conductor.note_call(outcome, round) }
    let_some_come_and_go(edit park, edit rng, edit conductors, now + 45s)
    now += 45s + 1m
  }

  // Even after the last round, all who are away can get their old places back.
  for conductor in conductors {
    if conductor.is_away { park.join(conductor.name, now - 1s, edit mail) }
  }

  ending = news_at(edit park, now)
  expect ending.contains("The park closes") and ending.ends_with(lobby)
}
