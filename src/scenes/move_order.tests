// Moves that come in any order, twice or for another round never change who boards.
import tasks
import server/scenarios { wait }
import ../game { Move }
import ../main { with_options, with_server }
import ./helpers { gather, line_for, names, outcome_in, players_in, receive, send, start_game }

with scenarios

// Ends a move in the way that the last prompt in `seen` asks for.
fn as_prompted(move: Str, seen: Str) -> Text {
  prompt = seen.lines().last_where(line => line.starts_with("Your move"))
  ending = prompt?.cut_text("or rest").1 else panic("there's no prompt")
  "{move.trim()}{ending.trim_suffix(".")}\n"
}

test "calls that arrive at once, in any order, board the same passengers" {
  with_server(() => {
    calls = ["call mukono 3 5\n", "call mukono 3 5\n", "call ntinda 3 5\n"]
    _ = start_game()
    for bay, name in names { _ = send(name, calls[bay]) }
    expected = outcome_in(receive("ann"))

    players = players_in("new")
    _ = start_game(players)
    replies = simulate(only: [], () => tasks.map_index(3, i => send(players[i], calls[i])))
    for bay, reply in replies { expect outcome_in(reply + receive(players[bay])) == expected }
  })
}

test "three equal calls come out the same on a fresh server, in each of the six orders" {
  var stories = Set<Text>()
  for first in names {
    for second in names.filter(name => name != first) {
      order = [first, second] + names.filter(name => name != first and name != second)
      with_options(["--pause", "0s"], () => {
        _ = start_game() + receive("cy")
        var seen = ""
        for name in order {
          reply = send(name, "call mukono 3 9 round 1\n")
          if name == "cy" { seen.add(reply) }
        }

        seen.add(receive("cy"))
        expect seen.contains("=== Round 2")
        _ = stories.add(seen.cut_text("--- What happened").1 else panic("no round was played"))
      })
    }
  }

  expect stories.size == 1
}

test "with a pause of under a second, a move has to name its round" {
  with_options(["--pause", "999ms"], () => {
    prompt = "call DESTINATION FARE LOUDNESS round 1, or rest round 1.\n"
    expect start_game().ends_with(prompt) and send("ann", "look\n").ends_with(prompt)
    expect send("ann", "rest\n") == "Sorry: end your move with round 1.\n"
    expect receive("bob") == ""
    expect send("ann", "REST Round 1\n") == "ann is ready. Waiting for bob, cy.\n"
  })
}

test "with a pause of a second, a move needn't name its round" {
  with_options(["--pause", "1s"], () => {
    expect start_game().ends_with("call DESTINATION FARE LOUDNESS, or rest.\n")
    expect send("ann", "rest\n") == "ann is ready. Waiting for bob, cy.\n"
  })
}

test "a move for a round that isn't open yet isn't kept for it" {
  with_server(() => {
    gather()
    expect send("ann", "rest round 1\n").ends_with("Sorry: no game has started.\n")
    _ = send("ann", "start\n")
    expect send("ann", "rest round 2\n") == "Sorry: this is round 1, not round 2.\n"
    for name in names { _ = send(name, "rest\n") }
    _ = receive("ann")
    expect send("ann", "rest round 2\n") == "Sorry: that round is over. Wait for the next.\n"
    wait(3s)
    for name in ["bob", "cy"] { _ = send(name, "rest\n") }
    expect receive("ann").ends_with("cy is ready. Waiting for ann.\n")
  })
}

test "the last caller's repeated call isn't taken for the next round" {
  with_server(() => {
    _ = start_game()
    for name in ["ann", "bob"] { _ = send(name, "rest\n") }
    reply = send("cy", "call nakawa 9 9\ncall nakawa 9 9\n")
    expect reply.ends_with("Sorry: that round is over. Wait for the next.\n")
    wait(3s)
    expect send("cy", "look\n").ends_with("call DESTINATION FARE LOUDNESS, or rest.\n")
  })
}

test "with no pause, a call that's repeated isn't played in the next round" {
  senders = each(["ann", "bob", "ann", "cy"], ["ann", "bob", "cy", "ann"])
  with_options(["--pause", "0s"], () => {
    opening = start_game()
    for name in senders {
      _ = send(name, as_prompted(if name == "ann" { "call mukono 4 2" } else { "rest" }, opening))
    }

    seen = receive("bob")
    expect outcome_in(seen).contains("heard to the middle: 3 climb on.")
    for name in names { _ = send(name, as_prompted("rest", seen)) }
    expect outcome_in(receive("bob")).contains("ann is silent.")
  })
}

test "a player who repeats a move that names its round is told why it's refused" {
  with_options(["--pause", "0s"], () => {
    _ = start_game()
    call = "call mukono 4 2 round 1\n"
    _ = send("ann", call)
    expect send("ann", call) == "Sorry: you've made your move for this round.\n"
    for name in ["bob", "cy"] { _ = send(name, "rest round 1\n") }
    _ = receive("ann")
    expect send("ann", call) == "Sorry: this is round 2, not round 1.\n"
    expect receive("cy") == ""
  })
}

table Gap | pause: Duration {
  no_gap  | 0s
  instant | 1ms
  short   | 999ms
  second  | 1s
  usual   | 2s
}

// One copy of a player's move, which arrives this long after the one before.
data Delivery { bay: Bay, after_ms: Delay }

type Bay = Int where 0 <= it < 3
type Delay = Int where 0 <= it <= 3000
type Deliveries = List<Delivery> where it.size <= 6

// What happens in the first two rounds, if all that arrives is these copies of round 1's moves.
fn outcomes_of(gap: Gap, moves: [Move], deliveries: [Delivery]) -> List<Text> {
  var story = ""
  with_options(["--pause", "{gap.pause}"], () => {
    opening = start_game()
    lines = moves.map(move => {
      line = line_for(move)
      if gap.pause < 1s { as_prompted(line, opening) } else { "{line.trim()} round 1\n" }
    })

    for delivery in deliveries {
      wait(Duration.from_ms(delivery.after_ms))
      reply = send(names[delivery.bay], lines[delivery.bay])
      if delivery.bay == 0 { story.add(reply) }
    }

    wait(50s)
    story.add(receive("ann"))
  })

  // Ann is also told why her own repeats are refused, which is no part of an outcome.
  announced = story.lines().filter(line => not line.starts_with("Sorry:")).join("\n")
  announced.split_text("=== Round").list().first_items(2).map(round => outcome_in(round))
}

test "a round's moves come out the same in any order, however often repeated, with any pause" (
  gap: Gap,
  moves: [Move; 3],
  early: Deliveries,
  late: Deliveries,
) {
  set_time_limit(120s)
  once_each = List.filled_by(3, bay => Delivery { bay, after_ms: 0 })
  expect outcomes_of(gap, moves, early + once_each + late) == outcomes_of(gap, moves, once_each)
}
