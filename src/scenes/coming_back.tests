// Taking back a bus that was left, and the limit of three returns in a round.
import tasks
import server/scenarios { checkpoint, close, wait, write_bytes_until }
import ../main { with_options }
import ./helpers {
  ann_is_back, ann_is_gone, bob_and_cy_rest, come_back, gather, names, outcome_in, receive, send,
  start_game, time_since, under_way, wait_until,
}

with scenarios

const too_often = "Sorry: that bus has been taken back three times this round. Wait for the next.\n"

fn quit_and_come_back(name: Str) {
  _ = send(name, "quit\n")
  expect come_back(name).starts_with("{name} takes the bus back.\n")
}

test "a player who hangs up takes her bus back, and the round waits for her" {
  with_options(["--pause", "0s"], () => {
    _ = start_game()
    board = send("ann", "look\n").cut_text("within").0
    close("ann")
    for name in ["bob", "cy"] { expect receive(name) == ann_is_gone }
    _ = receive("ann")
    expect board.ends_with("Your move, ann, ")
    expect send("ann", "JOIN Ann\n").starts_with("{ann_is_back}No call to report.\n{board}")
    for name in ["bob", "cy"] { expect receive(name) == ann_is_back }

    expect send("bob", "rest round 1\n") == "bob is ready. Waiting for ann, cy.\n"
    _ = send("ann", "call nateete 3 9 round 1\n")
    expect send("cy", "rest round 1\n")
      .contains("ann calls nateete for 3 at loudness 9, heard by all: 7 climb on.")
  })
}

test "a player who comes back in a pause is told the stand-in's call, and stays after the game" {
  with_options(["--rounds", "3", "--pause", "2s"], () => {
    _ = start_game() + send("ann", "call mukono 4 2 round 1\n")
    close("ann")
    _ = bob_and_cy_rest(1)
    wait(3s)
    _ = bob_and_cy_rest(2)
    expect come_back("ann").lines() == [
      "ann takes the bus back.",
      "Last call: mukono for 5 at loudness 5, in round 2.",
      "The round is over. Wait a moment.",
    ]

    wait(3s)
    expect receive("ann").contains("  ann               0     13  7/8 for mukono")
    expect bob_and_cy_rest(3).ends_with("cy is ready. Waiting for ann.\n")
    expect send("ann", "call mukono 3 3 round 3\n").contains("FULL! ann leaves for mukono.")
    wait(3s)
    ending = receive("ann")
    expect ending.contains("  1. ann, 35 coins\n")
    expect ending.ends_with("ann wins.\n\nHere: ann, bob, cy. Anyone may type start.\n")
  })
}

test "a player can leave and come back in the pause after the last round" {
  with_options(["--rounds", "1", "--pause", "2s"], () => {
    _ = start_game() + send("ann", "rest\n") + bob_and_cy_rest(1) + receive("bob")
    _ = send("ann", "quit\n")
    expect receive("bob") == ann_is_gone
    expect come_back("ann")
      == "{ann_is_back}No call to report.\nThe round is over. Wait a moment.\n"
    wait(2s)
    expect receive("ann")
      .ends_with("share the win.\n\nHere: ann, bob, cy. Anyone may type start.\n")
  })
}

test "a player whose bus is on the road when she comes back isn't waited for until it's in" {
  with_options(["--pause", "0s"], () => {
    _ = start_game() + send("ann", "quit\n") + bob_and_cy_rest(1) + bob_and_cy_rest(2)
    welcome = come_back("ann")
    expect welcome.starts_with("{ann_is_back}Last call: ntinda for 4 at loudness 5, in round 2.\n")
    expect welcome.ends_with("You're on the road.\n")
    for round in 3..=4 {
      expect bob_and_cy_rest(round).contains("What happened in round {round}")
    }

    expect receive("ann").cut_text("=== Round 5").1?.contains("  ann              32     19  ")
      == true
    expect bob_and_cy_rest(5).ends_with("cy is ready. Waiting for ann.\n")
  })
}

test "when a player comes back, her stand-in's move in the open round stands, and is its last" {
  with_options(["--pause", "0s"], () => {
    _ = start_game() + send("ann", "call nakawa 9 9 round 1\n") + bob_and_cy_rest(1)
    _ = send("ann", "call nakawa 9 9 round 2\n")
    close("ann")
    _ = bob_and_cy_rest(2)
    welcome = come_back("ann")
    expect welcome.starts_with("{ann_is_back}Last call: nakawa for 9 at loudness 9, in round 2.\n")
    expect welcome.ends_with("You've made your move.\n")
    expect send("ann", "call nakawa 3 2 round 3\n")
      == "Sorry: you've made your move for this round.\n"
    expect bob_and_cy_rest(3).contains("ann is silent.")
    expect bob_and_cy_rest(4).ends_with("cy is ready. Waiting for ann.\n")
  })
}

test "a bus's last call outlasts a rest, but not its game" {
  with_options(["--rounds", "3", "--pause", "0s"], () => {
    _ = start_game() + send("ann", "call mukono 4 2 round 1\n") + bob_and_cy_rest(1)
    _ = send("ann", "rest round 2\n") + bob_and_cy_rest(2)
    close("ann")
    expect come_back("ann").contains("\nLast call: mukono for 4 at loudness 2, in round 1.\n")

    _ = send("ann", "rest round 3\n") + bob_and_cy_rest(3)
    expect send("ann", "start\n").contains("=== Round 1 of 3 ===")
    close("ann")
    expect come_back("ann").starts_with("{ann_is_back}No call to report.\n")
  })
}

test "during a game, nobody joins as a newcomer, a hired conductor or a person who's there" {
  with_options(["--pause", "0s"], () => {
    _ = send("ann", "join ann\n") + send("bob", "join bob\nhire kato\nstart\n")
    close("ann")
    _ = receive("bob") + receive("visitor")
    for name in ["dee", "bob", "kato"] { expect send("visitor", "join {name}\n") == under_way }
    expect receive("bob") == ""
    expect come_back("ann").starts_with(ann_is_back)
    expect send("visitor", "join ann\n") == under_way
    expect receive("ann") == "" and receive("bob") == ann_is_back
  })
}

test "of those who ask for a bus at once, one gets it, and everyone has their old place" {
  with_options(["--pause", "0s", "--rounds", "1"], () => {
    _ = start_game() + send("ann", "quit\n") + send("bob", "quit\n") + receive("cy")
    replies = simulate(only: [], () => tasks.map_index(6, i => {
      send("client-{i}", "join {names[i % 3]}\nrest round 1\n")
    }))

    expect replies.count(reply => reply.contains(under_way)) == 4
    story = send("cy", "rest round 1\n")
    for name in ["ann", "bob"] { expect story.count("{name} takes the bus back.") == 1 }
    expect story.ends_with("Here: ann, bob, cy. Anyone may type start.\n")
  })
}

test "the last person to leave a game has nothing to come back to" {
  with_options(["--pause", "0s"], () => {
    expect send("ann", "join ann\nhire kato\nhire zed\nstart\n").contains("=== Round 1")
    close("ann")
    expect come_back("ann") == "ann pulls in. Here: ann. Waiting for 2 more.\n"
  })
}

test "after the result, a leaver joins as a newcomer" {
  with_options(["--pause", "0s", "--rounds", "1"], () => {
    _ = start_game() + send("ann", "quit\n") + bob_and_cy_rest(1)
    expect come_back("ann") == "ann pulls in. Here: bob, cy, ann. Anyone may type start.\n"
  })
}

test "coming back gives a round no more time, and can be done again" {
  with_options(["--pause", "0s", "--round-time", "3s"], () => {
    gather()
    wait(50ms * each(0..5))  // The clock's ticks can fall anywhere in a round.
    _ = send("ann", "start\n")
    since = checkpoint()  // A scene takes as long to hand over the outcome as it did the board.
    close("ann")
    _ = receive("ann")
    wait_until(since, 2s)
    expect send("ann", "join ann\n").contains("Your move, ann")
    outcome = write_bytes_until("ann", "", 5s, reply => reply.bytes().contains("What happened"))
    expect 3s <= time_since(since) <= 3250ms
    expect outcome.bytes().contains("ann is silent.")

    close("ann")
    for name in ["bob", "cy"] {
      expect receive(name).ends_with("or rest round 2.\n{ann_is_gone}")
    }

    expect come_back("ann").starts_with("{ann_is_back}No call to report.\n\n=== Round 2 of 15")
  })
}

test "a player who keeps leaving and coming back gets no second move, and no more time" {
  with_options(["--pause", "0s", "--round-time", "5s"], () => {
    _ = start_game()
    since = checkpoint()
    _ = send("ann", "call mukono 4 2 round 1\nquit\n")
    for time in [0s, 2s, 4s] {
      wait_until(since, time)
      expect send("ann", "join ann\ncall nateete 3 9 round 1\n")
        .ends_with("Sorry: you've made your move for this round.\n")
      close("ann")
    }

    wait_until(since, 5s)
    expect outcome_in(receive("bob")).contains("ann calls mukono for 4 at loudness 2")
  })
}

test "a bus is taken back three times in a round, and each bus has its own count" {
  with_options(["--pause", "0s"], () => {
    _ = start_game()
    for _ in 0..3 { quit_and_come_back("ann") }
    _ = send("ann", "quit\n") + receive("bob")
    expect come_back("ann") == too_often and receive("bob") == ""

    quit_and_come_back("bob")
    _ = bob_and_cy_rest(1)
    expect send("ann", "join ann\n").starts_with(ann_is_back)
  })
}

test "returns in a pause count with the round before it" {
  with_options(["--pause", "2s"], () => {
    _ = start_game() + receive("visitor") + receive("ann again")
    for _ in 0..2 { quit_and_come_back("ann") }
    _ = send("ann", "rest round 1\n") + bob_and_cy_rest(1)
    quit_and_come_back("ann")
    expect send("visitor", "join ann\n") == under_way
    _ = send("ann", "quit\n")
    expect send("ann again", "join ann\n") == too_often

    wait(2s)
    expect receive("bob").contains("=== Round 2")
    expect send("ann again", "join ann\n").starts_with(ann_is_back)
  })
}

test "a new game's first round allows three returns, whatever the last game used" {
  with_options(["--rounds", "1", "--pause", "0s"], () => {
    _ = start_game()
    for _ in 0..3 { quit_and_come_back("ann") }
    _ = send("ann", "rest round 1\n")
    expect bob_and_cy_rest(1).contains("The park closes")

    expect send("ann", "start\n").contains("=== Round 1 of 1 ===")
    for _ in 0..3 { quit_and_come_back("ann") }
    _ = send("ann", "quit\n")
    expect come_back("ann") == too_often
  })
}

test "a player hears of only three returns of a bus in a round, however many try at once" {
  with_options(["--pause", "0s"], () => {
    _ = start_game() + send("ann", "quit\n") + receive("bob")
    _ = simulate(only: [], () => tasks.map_index(4, i => {
      for _ in 0..3 { _ = send("client-{i}", "join ann\nquit\n") }
    }))

    expect receive("bob") == (ann_is_back + ann_is_gone).repeat(3)
  })
}
