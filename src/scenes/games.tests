// Whole games and rounds, played by people and by computer conductors.
import server/scenarios { wait }
import ../main { with_options, with_server }
import ./helpers { outcome_in, receive, send, start_game }

with scenarios

const readme: [u8] = embed "../../README.md"

// Whether README.md has this text as an indented block.
fn is_in_readme(text: Str) -> Bool {
  block = text.trim().lines().map(line => if line == "" { Text("") } else { "    {line}" })
  readme.contains("\n\n{block.join("\n")}\n\n")
}

test "README.md's first game runs as it's shown" {
  with_options([], () => {
    typed = "join ann\nhire kato\nhire zed loud\nstart\n"
    board = send("ann", typed).cut_text("Anyone may type start.\n").1 else panic("no game")
    expect is_in_readme(typed) and is_in_readme(board)

    call = "call mukono 4 5\n"
    expect is_in_readme(call) and is_in_readme(send("ann", call))
    wait(3s)
    expect receive("ann").contains("  ann               0     15  3/8 for mukono\n")
  })
}

test "a game is played from the first call to the result" {
  with_server(() => {
    expect send("visitor", "rest\n").contains("Sorry: first type join NAME.")
    expect start_game().contains("=== Round 1 of 3 ===")
    expect send("visitor", "join di\n").contains("a game is under way")
    expect send("ann", "call mukono 3 6\n") == "ann is ready. Waiting for bob, cy.\n"
    expect send("ann", "call ntinda 3 6\n") == "Sorry: you've made your move for this round.\n"
    expect send("bob", "call entebbe 3 6\n").starts_with("ann is ready.")
    expect send("cy", "rest\n").contains("ann calls mukono for 3 at loudness 6, heard by all")
    wait(3s)
    expect receive("ann").contains("  ann               0     14  5/8 for mukono\n")
    _ = send("ann", "call mukono 2 4\n")
    wait(2m)

    // Five riders pay 3 coins, and the three who filled the bus pay 2.
    story = receive("cy")
    expect story.contains("FULL! ann leaves for mukono.")
    expect story.contains("--- The last trips ---")
    expect story.contains("  1. ann, 21 coins\n  2. bob, 0 coins\n  2. cy, 0 coins\nann wins.\n")
  })
}

test "look shows the board, and the time that's left, to just the player who asks" {
  with_server(() => {
    _ = start_game()
    wait(30s)
    expect send("bob", "look\n").contains("Your move, bob, within 15s")
    expect receive("ann") + receive("cy") == ""
  })
}

test "one person plays a whole game against two computer conductors, and then another" {
  with_options(["--pause", "0s"], () => {
    list = "Here: ann, kato (steady), zed (loud). Anyone may type start.\n"
    _ = send("ann", "join ann\nhire kato\n")
    expect send("ann", "HIRE Zed LOUD\n") == "ann hires zed. {list}"

    var games = List<List<Text>>()
    for _ in 0..2 {
      _ = send("ann", "start\n")
      games.push(List.filled_by(15, at => send("ann", "rest round {at + 1}\n")))
    }

    replies = games[0]
    for at, reply in replies {
      expect reply.starts_with("ann is ready.\n\n--- What happened in round {at + 1} ---\n")
    }

    for (round, news) in [
      (1, "kato calls nateete for 4 at loudness 5, heard by all: 0 climb on."),
      (1, "zed calls nateete for 4 at loudness 7, heard by all: 7 climb on."),
      (2, "FULL! kato leaves for ntinda."),
      (2, "FULL! zed leaves for nateete."),
      (7, "kato calls mukono for 5 at loudness 4, heard by all: 3 climb on."),
      (8, "kato is silent."),
      (15, "  1. zed, 144 coins\n  2. kato, 112 coins\n  3. ann, 0 coins\nzed wins.\n"),
    ] {
      expect replies[round - 1].contains(news)
    }

    expect replies[14].ends_with(list) and games[1] == replies
  })
}

test "a computer conductor isn't waited for, and makes its call whatever a person has called" {
  (move, own_outcome, kato_outcome) = each(
    ("call nateete 3 9", "loudness 9, heard by all: 7 climb on.", "heard to the middle: 0"),
    ("rest", "ann is silent.", "heard by all: 7"),
  )
  with_options(["--pause", "0s"], () => {
    _ = send("ann", "join ann\n")
      + send("bob", "join bob\nhire kato cheap\nstart\n")
      + receive("ann")
    news = "ann is ready. Waiting for bob.\n"
    expect send("ann", "{move} round 1\n") == news and receive("bob") == news
    outcome = outcome_in(send("bob", "rest round 1\n"))
    expect outcome.contains(own_outcome)
    expect outcome.contains("kato calls nateete for 3 at loudness 4, {kato_outcome} climb on.")
  })
}

test "a conductor who is hired as loud has that name, and plays in the steady style" {
  with_options([], () => {
    _ = send("ann", "join ann\nhire loud\n")
    expect send("ann", "hire zed loud\n")
      == "ann hires zed. Here: ann, loud (steady), zed (loud). Anyone may type start.\n"
    _ = send("ann", "start\n")
    expect outcome_in(send("ann", "call mukono 4 5\n")).lines()[1..] == [
      "  ann calls mukono for 4 at loudness 5, heard to the middle: 3 climb on.",
      "  loud calls nateete for 4 at loudness 5, heard to the middle: 0 climb on.",
      "  zed calls nateete for 4 at loudness 7, heard by all: 7 climb on.",
    ]
  })
}

test "of two routes with eight waiting, computer conductors call the first on the board" {
  with_options(["--pause", "0s"], seed: 0, () => {
    outcome = outcome_in(send("ann", "join ann\nhire kato\nhire zed\nstart\nrest round 1\n"))
    for name in ["kato", "zed"] {
      expect outcome.contains("{name} calls ntinda for 4 at loudness 5")
    }
  })
}
