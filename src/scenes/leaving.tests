// Leaving a game: what becomes of the leaver's move, bus and park.
import server/scenarios { close, wait, write_bytes }
import ../main { with_options, with_server }
import ./helpers {
  ann_is_back, ann_is_gone, bob_and_cy_rest, connection_buffer, helps_to_overflow, machine_buffer,
  names, outcome_in, receive, send, start_game,
}

with scenarios

test "a leaver's call stands, and a stand-in works her bus until the game ends" {
  with_options(["--pause", "0s", "--rounds", "3"], () => {
    _ = start_game() + send("ann", "call mukono 4 2 round 1\n")
    close("ann")
    for name in ["bob", "cy"] {
      expect receive(name).ends_with("\nann has gone home. A stand-in takes the bus.\n")
    }

    expect bob_and_cy_rest(1)
      .contains("ann calls mukono for 4 at loudness 2, heard to the middle: 3 climb")
    second = bob_and_cy_rest(2)
    expect second.starts_with("bob is ready. Waiting for cy.\ncy is ready.\n")
    expect second.contains("ann calls mukono for 5 at loudness 5, heard by all: 4 climb on.")
    third = bob_and_cy_rest(3)
    expect third.contains("FULL! ann leaves for mukono.") and third.contains("  1. ann, 37 coins\n")
    expect third.ends_with("ann wins.\n\nHere: bob, cy. Waiting for 1 more.\n")
  })
}

test "a leaver who hasn't moved rests, and her stand-in starts in the next round" {
  with_options(["--pause", "0s", "--rounds", "2"], () => {
    _ = start_game() + send("ann", "quit\n")
    expect bob_and_cy_rest(1).contains("ann is silent.")
    second = bob_and_cy_rest(2)
    expect second.contains("ann calls ntinda for 4 at loudness 5, heard by all: 8 climb on.")
    expect second.contains("  1. ann, 32 coins\n")

    // When she comes back for the next game, the bus is hers again.
    _ = send("ann again", "join ann\nstart\nrest round 1\n")
    expect bob_and_cy_rest(1).contains("ann is silent.")
  })
}

test "after a player hangs up, a call still fills its caller's bus, and earns for them" {
  with_server(() => {
    _ = start_game()
    close("ann")
    _ = send("bob", "call mukono 2 6\n")
    expect send("cy", "rest\n").contains("  ann is silent.\n  bob calls mukono for 2 at loudness 6")
    wait(3s)
    _ = send("bob", "call mukono 2 6\n")
    wait(2m)

    // Ann's stand-in fills her bus on the other road, at 4 coins a seat.
    expect receive("cy")
      .contains("  1. ann, 32 coins\n  2. bob, 16 coins\n  3. cy, 0 coins\nann wins.\n")
  })
}

test "a park that everyone leaves in the middle of a game is free again" {
  with_server(() => {
    _ = start_game()
    for name in names { close(name) }
    wait(1m)
    expect send("di", "join di\n").contains("Here: di. Waiting for 2 more.")
  })
}

type Exit = quits | hangs_up | sends_long_line | is_lost
type Millis = Int where 0 <= it <= 3

test "however a player leaves, her move is played just if the park announced it" (
  exit: Exit,
  is_held_up: Bool,
  gap: Millis,
  comes_back: Bool,
) {
  set_time_limit(120s)
  with_options(["--pause", "0s", "--lost-time", "2s"], () => {
    _ = start_game()

    // The server never gets to a line that's behind more replies than her connection holds.
    before = if is_held_up {
      helps_to_overflow(3 * connection_buffer)
    } else if exit is :is_lost {
      helps_to_overflow(machine_buffer)
    } else {
      ""
    }

    after = match exit {
      :quits => "quit\n"
      :sends_long_line => "x".repeat(300) + "\n"
      :hangs_up | :is_lost => ""
    }

    _ = write_bytes("bob", "rest round 1\n", 0s)
    wait(1ms * gap)
    _ = write_bytes("ann", "{before}call mukono 4 5 round 1\n{after}", 0s)
    if exit is not :is_lost { close("ann") }
    wait(5s)
    if comes_back {
      expect send("ann again", "join ann\nquit\n").contains(ann_is_back)
    }

    story = send("cy", "rest round 1\n")
    expect story.contains(ann_is_gone)
    is_played = outcome_in(story).contains("ann calls mukono for 4 at loudness 5")
    expect is_played == story.contains("ann is ready.")
    if exit is :is_lost { expect is_played == not is_held_up }
  })
}
