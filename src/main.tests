// A scene runs the real main on a simulated network and clock. These are about its options and its
// shutdown. The others are in src/scenes, with a file for each subject.
import tasks
import server/scenarios { checkpoint, send_sigterm, wait, write_bytes }
import ./scenes/helpers {
  connection_buffer, gather, helps_to_overflow, names, players_in, receive, send, start_game,
  time_since,
}

with scenarios

// Runs a scene against a server that has these options, and `--seed` unless `seed` is none.
pub fn with_options(options: [Str], seed: Int? = 7, scenario: fn()) {
  seeding: List<Text> = if seed is some(number) { ["--seed", "{number}"] } else { [] }
  settings = ["--listen", "127.0.0.1:8090"] + seeding.map(word => word[..]) + options
  scenarios.run(main, settings: settings, scenario)
}

pub fn with_server(scenario: fn()) { with_options(["--rounds", "3"], scenario) }

test "by default, a game has 15 rounds of 45 seconds, with 2 between them" {
  with_options([], seed: none, () => {
    gather()
    opening = send("ann", "start\n")
    expect opening.contains("=== Round 1 of 15 ===") and opening.contains("within 45s")
    for name in names { _ = send(name, "rest\n") }
    wait(1500ms)
    expect not receive("cy").contains("Round 2")
    wait(500ms)
    expect receive("cy").contains("=== Round 2 of 15 ===")
  })
}

test "--help covers rounds and the idle time, which has to be over 0s" {
  scenarios.run(main, autostart: false, () => {
    usage = scenarios.run_command("--help").stdout
    expect usage.contains("round N") and usage.contains("--idle-time")
    expect scenarios.run_command("--listen 127.0.0.1:8090 --idle-time 0s").exit_code == 2
  })
}

test "--help covers the lost time, which has to be over 0s" {
  scenarios.run(main, autostart: false, () => {
    expect scenarios.run_command("--help").stdout.contains("--lost-time")
    expect scenarios.run_command("--listen 127.0.0.1:8090 --lost-time 0s").exit_code == 2
  })
}

test "the server doesn't start with no rounds or no time for them, and exits with 2" {
  option = each("--rounds 0", "--round-time 0s")
  scenarios.run(main, autostart: false, () => {
    run = scenarios.run_command("--listen 127.0.0.1:8090 --seed 7 {option}")
    expect run.exit_code == 2 and run.stdout == ""
  })
}

test "the server exits with 1 if its port is in use" {
  with_server(() => {
    expect scenarios.run_command("--listen 127.0.0.1:8090 --seed 7").exit_code == 1
  })
}

// The first crowd of a game in each of two parks, and then of a second game in one of them.
fn first_crowds(seed: Int?) -> List<Text> {
  var openings = List<Text>()
  with_options(["--rounds", "1"], seed, () => {
    for park in ["old", "new"] {
      gather(players_in(park))
      openings.push(send("cy {park}", "start\n"))
    }

    wait(1m)
    _ = receive("cy old")
    openings.push(send("cy old", "start\n"))
  })

  openings.map(opening => Text(opening.cut_text("waiting for").1 else panic("no game started")))
}

test "without a seed, each game gets its own passengers" {
  expect Set.of(first_crowds(none)).size == 3
}

test "with a seed, every game gets the same passengers, and another seed brings others" {
  crowds = first_crowds(7)
  expect Set.of(crowds).size == 1
  expect first_crowds(7) == crowds
  expect first_crowds(8)[0] != crowds[0]
}

test "a shutdown doesn't wait for an idle client" {
  with_server(() => {
    _ = send("ann", "join ann\n")
    since = checkpoint()
    send_sigterm()
    expect since.exit_codes() == [0]
    expect time_since(since) < 1s
    expect receive("ann") == "The server is closing. Goodbye.\n"
  })
}

test "a shutdown in the middle of a game says goodbye to each player, and plays no round" {
  with_server(() => {
    _ = start_game()
    since = checkpoint()
    send_sigterm()
    expect since.exit_codes() == [0]
    for name in names { expect receive(name) == "The server is closing. Goodbye.\n" }
  })
}

test "a shutdown gives a player who is behind a moment to catch up" {
  is_own_doing = each(true, false)
  with_server(() => {
    gather(["ann", "bob"])
    _ = receive("ann")
    if is_own_doing {
      _ = write_bytes("ann", helps_to_overflow(2 * connection_buffer), 0s)
    } else {
      for _ in 0..7 { _ = send("bob", "hire kato\nfire kato\n".repeat(90)) }
    }

    (_, rest) = tasks.all(
      () => send_sigterm(),
      () => {
        wait(1s)
        receive("ann")
      },
    )

    expect rest.size > connection_buffer and rest.ends_with("The server is closing. Goodbye.\n")
  })
}
