// How long a round lasts, and what becomes of calls that come as it ends.
import tasks
import server/scenarios { checkpoint, close, wait, write_bytes, write_bytes_until }
import ../main { with_server }
import ./helpers {
  gather, outcome_in, players_in, receive, send, start_game, time_since, wait_until,
}

with scenarios

// What happens in round 1 if these players call 10 ms apart, starting this long after it opened.
fn outcome_of_calls(callers: [Str], after: Duration) -> Text {
  var outcome = ""
  with_server(() => {
    gather()
    since = checkpoint()
    _ = send("cy", "start\n")
    _ = tasks.map_index(callers.size, at => {
      wait_until(since, after + 10ms * at)
      write_bytes(callers[at], "call mukono 3 5\n", 0s)
    })

    wait(1s)
    outcome = outcome_in(receive("cy"))
  })

  outcome
}

test "a call counts until the round's time is up, and no longer" {
  expect outcome_of_calls(["ann"], 44_960ms).contains("ann calls mukono")
  expect outcome_of_calls(["ann"], 45_020ms).contains("ann is silent")
}

test "two calls that come as time runs out board the same passengers in either order" {
  after = 44_960ms + 60ms * each(0..6)  // from just in time, until after the clock's next tick
  expect outcome_of_calls(["ann", "bob"], after) == outcome_of_calls(["bob", "ann"], after)
}

test "a round waits 45 seconds for a quiet player, and not at all for one who hangs up" {
  with_server(() => {
    _ = start_game()
    for name in ["ann", "bob"] { _ = send(name, "rest\n") }
    wait(40s)
    expect not receive("ann").contains("What happened")
    wait(7s)
    expect receive("ann").contains("What happened in round 1")

    for name in ["ann", "bob"] { _ = send(name, "rest\n") }
    close("cy")
    expect receive("ann").contains("What happened in round 2")
  })
}

test "a player who keeps typing anything but a move gets no more time" {
  with_server(() => {
    _ = start_game()
    for name in ["ann", "bob"] { _ = send(name, "rest\n") }
    since = checkpoint()
    while time_since(since) < 45s {
      _ = send("cy", "look\nstart\ncall mukono 3\n")
      wait(1s)
    }

    expect receive("ann").contains("What happened in round 1")
  })
}

test "rounds end within a quarter of a second of their time, in many parks at once" {
  parks = List.filled_by(8, at => "park{at}")
  with_server(() => {
    for park in parks { gather(players_in(park)) }
    wait(125ms * each(0..8))  // The clock's ticks can fall anywhere in a round.
    _ = tasks.map(parks, park => {
      since = checkpoint()
      _ = write_bytes_until(
        "cy {park}",
        "start\n",
        1m,
        reply => reply.bytes().contains("What happened"),
      )

      // A scene hands over a reply 100 ms after it arrives.
      expect 45s <= time_since(since) - 100ms <= 45_250ms
    })
  })
}
