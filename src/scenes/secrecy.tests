// Nobody learns a call before its round is played.
import server/scenarios { checkpoint, close, wait }
import ../calls { Call }
import ../game { Move }
import ../main { with_options, with_server }
import ../routes { Stop }
import ./helpers {
  Probe, ann_is_back, bob_and_cy_rest, come_back, line_for, names, players_in, receive, send,
  start_game, wait_until,
}

with scenarios

test "whichever call is made, a rival's connection gets the same one line" {
  set_time_limit(120s)
  destination = each(Stop.all)
  with_server(() => {
    for fare in 1..=9 {
      for loudness in 1..=9 {
        players = players_in("f{fare}l{loudness}")
        _ = start_game(players)
        _ = send(players[0], "call {destination.name} {fare} {loudness}\n")
        expect receive(players[1]) == "ann is ready. Waiting for bob, cy.\n"
        for player in players { close(player) }
      }
    }
  })
}

test "rivals hear nothing of a call that's refused" {
  with_server(() => {
    _ = start_game()
    for _ in 0..2 {
      for name in names { _ = send(name, "call nakawa 9 9\n") }
      wait(3s)
    }

    _ = receive("ann") + receive("bob")
    expect send("ann", "call mukono 4 3\n") == "Sorry: you have only 2 voice left.\n"
    expect send("ann", "call mukono 4\n").starts_with("Sorry: type call")
    expect receive("bob") == ""
    expect send("ann", "call mukono 4 2\n") == "ann is ready. Waiting for bob, cy.\n"
    expect send("ann", "call ntinda 4 2\n").starts_with("Sorry: you've made your move")
    expect receive("bob") == "ann is ready. Waiting for bob, cy.\n"
  })
}

test "whoever takes a bus back isn't told its call in the open round, even a stand-in's" {
  is_her_own = each(true, false)
  with_options(["--pause", "0s"], () => {
    _ = start_game() + send("ann", "call mukono 4 2 round 1\n")
    if is_her_own {
      _ = bob_and_cy_rest(1) + send("ann", "call mukono 5 5 round 2\n")
    }

    close("ann")
    if not is_her_own { _ = bob_and_cy_rest(1) }

    welcome = come_back("ann")
    expect welcome.starts_with("{ann_is_back}Last call: mukono for 4 at loudness 2, in round 1.\n")
    expect welcome.ends_with("You've made your move.\n")
    expect bob_and_cy_rest(2).contains("ann calls mukono for 5 at loudness 5")
  })
}

// What can happen between ann's move and the end of the round, which waits for cy.
type Interlude =
  | bob_moves(Move)
  | ann_tries_again(Move)
  | bob_types(Probe)
  | cy_types(Probe)
  | visitor_knocks
  | ann_hangs_up

type Interludes = List<Interlude> where it.size <= 6

// All that each connection but ann's receives, step by step, from her move until just before the
// round's time is up.
fn overheard(secret: Move, interludes: [Interlude]) -> List<Text> {
  var heard = List<Text>()
  with_server(() => {
    _ = send("neighbor", "join ann new\n")
    _ = start_game()

    // `look` shows the seconds that are left, and the time that a send takes varies by
    // milliseconds. So the steps keep to a timetable, which starts well inside the round's first
    // second.
    since = checkpoint()
    expect send("ann", line_for(secret)).starts_with("ann is ready.")
    for at, interlude in interludes {
      wait_until(since, 5s * (at + 1))
      match interlude {
        :bob_moves(move) => heard.push(send("bob", line_for(move)))
        :ann_tries_again(move) => _ = send("ann", line_for(move))
        :bob_types(probe) => heard.push(send("bob", "{probe.name}\n"))
        :cy_types(probe) => heard.push(send("cy", "{probe.name}\n"))
        :visitor_knocks => heard.push(send("visitor", "join ann\n"))
        :ann_hangs_up => {
          _ = receive("ann")  // This reconnects if she has hung up already.
          close("ann")
        }
      }

      for rival in ["bob", "cy", "neighbor"] { heard.push(receive(rival)) }
    }

    wait_until(since, 43s)
    for rival in ["bob", "cy", "neighbor"] { heard.push(send(rival, "look\n")) }

    // The secret was there to be found.
    wait(45s)
    expect receive("cy").contains(if secret is :rest { "ann is silent" } else { "ann calls" })
  })

  heard
}

test "no byte that others receive depends on a secret move" (secret: Call, interludes: Interludes) {
  set_time_limit(120s)
  expect overheard(:call(secret), interludes) == overheard(:rest, interludes)
}

test "a rival who takes the caller's bus gets no byte that depends on her call" (secret: Call) {
  set_time_limit(120s)
  theft: List<Interlude> = [:ann_hangs_up, :visitor_knocks]
  heard = overheard(:call(secret), theft)
  expect heard == overheard(:rest, theft) and heard.has(ann_is_back)
}
