// The idle time: who is dropped for typing nothing, and when.
import tasks
import server/scenarios { checkpoint, wait, write_bytes, write_bytes_until }
import ../main { with_options, with_server }
import ./helpers {
  Probe, connection_buffer, gather, helps_to_overflow, names, receive, send, start_game,
  time_of_drop, time_since, wait_until,
}

with scenarios

test "ten minutes of silence closes a visitor's connection" {
  with_server(() => {
    _ = receive("visitor")
    wait(9m + 55s)
    expect receive("visitor") == ""
    wait(10s)
    reply = write_bytes("visitor", "", 1s)
    expect reply.bytes() == "You were silent for too long. Goodbye.\n" and reply.is_closed()
  })
}

test "a silent visitor is dropped when --idle-time is up" {
  with_options(["--idle-time", "2s"], () => {
    _ = receive("visitor")
    wait(1s)
    since = checkpoint()
    _ = send("visitor", "map\n")
    expect 2s <= time_of_drop("visitor", since) <= 3s
  })
}

test "a visitor who takes longer than the idle time to type a line isn't dropped" {
  with_options(["--idle-time", "2s"], () => {
    _ = receive("ann")
    since = checkpoint()
    var seen = ""
    for at, key in "join ann\n".char_list() {
      wait_until(since, 500ms * (at + 1))
      seen.add(send("ann", "{key}"))
    }

    expect seen == "ann pulls in. Here: ann. Waiting for 2 more.\n"
  })
}

test "six silent players hold a park for ten minutes, and no longer" {
  with_server(() => {
    for at in 0..6 { _ = send("p{at}", "join p{at}\n") }
    wait(9m + 55s)
    expect send("ann", "join ann\n").contains("that park is full")
    wait(10s)
    expect send("ann", "join ann\n") == "ann pulls in. Here: ann. Waiting for 2 more.\n"
  })
}

test "blank lines keep a player's place, and they see the silent ones go home" {
  with_options(["--idle-time", "2s"], () => {
    since = checkpoint()
    _ = tasks.map_index(6, at => send("p{at}", "join p{at}\n"))
    expect send("seventh", "join ann\n").contains("that park is full")
    var seen = ""
    for beat in 1..=6 {
      wait_until(since, 500ms * beat)
      seen.add(send("p5", "\n"))
    }

    for at in 0..5 {
      expect receive("p{at}").ends_with("You were silent for too long. Goodbye.\n")
      expect seen.contains("p{at} has gone home.\n")
    }

    expect send("newcomer", "join ann\n").contains("Here: p5, ann.")
  })
}

test "neither others' coming and going nor part of a line keeps a silent player" {
  is_trickling = each(false, true)
  gap = each(60ms, 500ms)
  with_options(["--idle-time", "2s"], () => {
    since = checkpoint()
    var seen = send("ann", "join ann\n")
    while not seen.contains("Goodbye") and time_since(since) < 4s {
      wait(gap)
      _ = write_bytes("bob at {time_since(since)}", "join bob\nquit\n", 0s)
      seen.add(send("ann", if is_trickling { "l" } else { "" }))
    }

    expect seen.contains("bob has gone home.")
    expect seen.ends_with("You were silent for too long. Goodbye.\n")
    expect 2s <= time_since(since) <= 3s
  })
}

test "with a long idle time, a player may wait a day for others, even in the middle of a line" {
  (typed, rest) = each(("", "look\n"), ("lo", "ok\n"))
  with_options(["--idle-time", "25h"], () => {
    _ = send("ann", "join ann\n{typed}")
    wait(24h)
    expect send("ann", rest) == "Here: ann. Waiting for 2 more.\n"
    expect send("bob", "join bob\n").contains("Here: ann, bob.")
  })
}

test "a player who types while their replies are held up isn't taken for silent" {
  with_options(["--idle-time", "20s"], () => {
    _ = send("ann", "join ann\n")
    help = send("ann", "help\n")

    // The last one or two of the replies don't fit.
    flood = helps_to_overflow(connection_buffer + each(0, help.size))
    _ = write_bytes("ann", flood, 0s)
    wait(30s)

    // A scene can't type without reading. But her line is there when the send ends, and the server
    // can't tell for how long it has been.
    expect send("ann", "\n") == help.repeat(flood.count("help"))
    expect send("ann", "look\n") == "Here: ann. Waiting for 2 more.\n"
  })
}

test "players may be silent all through a game, and their idle time starts at its result" {
  with_options(
    ["--idle-time", "2s", "--rounds", "1", "--round-time", "5s", "--pause", "1s"],
    () => {
      _ = start_game()
      _ = tasks.map(names, name => {
        story = write_bytes_until(name, "", 10s, reply => reply.bytes().contains("share the win."))
        expect story.bytes().ends_with("Here: ann, bob, cy. Anyone may type start.\n")
        expect 2s <= time_of_drop(name, checkpoint()) <= 3s
      })
    },
  )
}

test "a game that starts as a player's idle time runs out has them all through, or not at all" {
  start_at = 1900ms + 25ms * each(0..12)
  with_options(["--idle-time", "2s"], () => {
    since = checkpoint()
    _ = send("ann", "join ann\n")
    wait(1s)
    gather(["bob", "cy"])
    wait_until(since, start_at)
    has_started = send("cy", "start\n").contains("=== Round 1")
    wait(10s)
    expect has_started == not receive("ann").contains("Goodbye")
  })
}

test "a computer conductor isn't dropped for silence" {
  with_server(() => {
    _ = send("ann", "join ann\nhire kato\n")
    for _ in 0..3 {
      wait(9m)
      expect send("ann", "look\n") == "Here: ann, kato (steady). Waiting for 1 more.\n"
    }
  })
}

// What can happen while ann sits in a park, and how many minutes after the last thing.
data Incident { kind: IncidentKind, after: Minutes }

type IncidentKind = types(Probe) | types_blank | types_no_newline | passerby | game_starts
type Minutes = Int where 1 <= it <= 9
type Incidents = List<Incident> where it.size <= 5

test "a player is dropped just when their idle time is up, whatever goes on" (
  incidents: Incidents,
) {
  set_time_limit(120s)
  game_time = 10m + 30s
  with_options(["--rounds", "1", "--round-time", "630s", "--pause", "0s"], () => {
    since = checkpoint()
    _ = send("ann", "join ann\n")
    var now = 0s, last_line = 0s, game_ends = 0s
    for incident in incidents {
      now += 1m * incident.after
      if now >= max(last_line, game_ends) + 10m { break }
      wait_until(since, now)
      match incident.kind {
        :types(probe) => _ = send("ann", "{probe.name}\n")
        :types_blank => _ = send("ann", "\n")
        :types_no_newline => _ = send("ann", " ")
        :passerby => _ = send("bob", "join bob\nquit\n")
        :game_starts if now < game_ends => {}
        :game_starts => {
          gather(["bob", "cy"])
          game_ends = time_since(since) + game_time
          _ = send("bob", "start\nquit\n") + send("cy", "quit\n")
        }
      }

      if incident.kind is :types(_) | :types_blank { last_line = now }
      expect not receive("ann").contains("Goodbye")
    }

    deadline = max(last_line, game_ends) + 10m
    expect deadline <= time_of_drop("ann", since) <= deadline + 1s
    expect send("other", "join ann\n").contains("Here: ann. Waiting for 2 more.")
  })
}
