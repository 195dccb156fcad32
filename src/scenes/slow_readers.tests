// Clients who stop reading: the lost time, and falling 64 KB behind. A line that's really dead
// needs real sockets, so that's in test/lost_lines.py.
import server/scenarios { checkpoint, wait, write_bytes, write_bytes_until }
import ../main { with_options, with_server }
import ./helpers {
  ann_is_back, connection_buffer, gather, helps_to_overflow, machine_buffer, receive, send,
  start_game, time_since, under_way,
}

with scenarios

test "by default, a player who reads nothing has a minute to catch up, and then loses nothing" {
  with_server(() => {
    _ = send("ann", "join ann\n")
    _ = send("bob", "join bob\n")
    _ = receive("ann")
    help = send("bob", "help\n")

    // Bob doesn't stay to read the replies.
    flood = helps_to_overflow(5 * connection_buffer)
    expect write_bytes("bob", flood, 0s).bytes().is_empty()
    wait(55s)
    expect receive("bob") == help.repeat(flood.count("help"))

    _ = write_bytes("bob", flood, 0s)
    wait(55s)
    expect receive("ann") == ""
    wait(10s)
    expect receive("ann") == "bob has gone home.\n"
  })
}

test "a player or a visitor who reads nothing is dropped after --lost-time, and not before" {
  lost_time = each(5s, 3m)
  greeting = each("join bob\n", "")
  with_options(["--lost-time", "{lost_time}"], () => {
    _ = send("bob", greeting)
    help = send("bob", "help\n")
    flood = helps_to_overflow(5 * connection_buffer)
    _ = write_bytes("bob", flood, 0s)
    wait(lost_time - 1s)
    expect receive("bob") == help.repeat(flood.count("help"))

    _ = write_bytes("bob", flood, 0s)
    wait(lost_time + 2s)
    expect write_bytes("bob", "", 1s).is_closed()
  })
}

test "a player who stops reading is dropped, and the others finish their game" {
  set_time_limit(120s)
  schedule = ["--rounds", "200", "--round-time", "1s", "--pause", "0s"]
  with_options(schedule, seed: none, () => {
    gather()
    var story = send("ann", "start\n")
    for _ in 0..25 {
      wait(10s)
      story.add(receive("ann"))
      _ = receive("bob")
    }

    expect story.contains("cy has gone home.") and story.contains("The park closes")
    expect not story.contains("bob has gone home.")
  })
}

test "a player who falls 64 KB behind is told so when they read again, and is dropped" {
  set_time_limit(120s)
  schedule = ["--rounds", "200", "--round-time", "250ms", "--pause", "0s"]
  with_options(schedule, seed: none, () => {
    gather()
    _ = write_bytes("cy", helps_to_overflow(3 * connection_buffer), 0s)
    _ = send("ann", "start\n")
    for _ in 0..4 {
      wait(10s)
      _ = receive("ann") + receive("bob")
    }

    reply = write_bytes("cy", "", 1s)
    expect reply.bytes().ends_with("You fell too far behind. Goodbye.\n") and reply.is_closed()
    expect receive("ann").contains("cy has gone home.")
  })
}

test "a player who has fallen behind keeps the bus until dropped, and can then come back" {
  set_time_limit(120s)
  with_options(["--rounds", "200", "--round-time", "250ms", "--pause", "0s"], () => {
    _ = start_game()
    _ = write_bytes("ann", helps_to_overflow(3 * connection_buffer), 0s)
    for _ in 0..4 {
      wait(10s)
      _ = receive("bob") + receive("cy")
    }

    expect send("visitor", "join ann\n").ends_with(under_way)
    expect receive("ann").ends_with("You fell too far behind. Goodbye.\n")
    expect send("visitor", "join ann\n").starts_with(ann_is_back)
  })
}

// More news for a player, this long after the last.
data Burst { after_seconds: BurstGap, hirings: Hirings }

type BurstGap = Int where 0 <= it <= 9
type Hirings = Int where 1 <= it <= 150
type Bursts = List<Burst> where it.size <= 3

test "a player who receives nothing leaves in the lost time, whatever else is sent to them" (
  bursts: Bursts,
  is_send_held_up: Bool,
) {
  set_time_limit(120s)
  with_options(["--lost-time", "30s"], () => {
    gather(["ann", "bob"])
    _ = receive("ann")
    flood = helps_to_overflow(if is_send_held_up { connection_buffer } else { machine_buffer })
    since = checkpoint()
    _ = write_bytes("ann", flood, 0s)
    for burst in bursts {
      wait(1s * burst.after_seconds)
      expect not send("bob", "hire kato\nfire kato\n".repeat(burst.hirings)).contains("gone home")
    }

    news = write_bytes_until("bob", "", 1m, reply => not reply.bytes().is_empty())
    expect news.bytes() == "ann has gone home.\n"
    expect 30s <= time_since(since) - 100ms <= 32s
  })
}
