// Joining and leaving a park between games, and hiring and firing computer conductors.
import tasks
import server/scenarios { checkpoint, close, write_bytes }
import ../main { with_options, with_server }
import ./helpers { gather, receive, send, time_of_drop }

with scenarios

test "players gather in a park, and hear who comes and goes" {
  with_server(() => {
    expect send("ann", "join ann\n").contains("ann pulls in. Here: ann.")
    expect send("bob", "join bob\n").contains("bob pulls in. Here: ann, bob.")
    expect send("cy", "join ann new\n").contains("ann pulls in. Here: ann.")
    expect receive("ann").starts_with("bob pulls in.")
    close("bob")
    expect receive("ann") == "bob has gone home.\n"
    expect send("bob", "join bob\n").contains("Here: ann, bob.")
    expect receive("cy") == ""
  })
}

test "a player who quits frees their name, and the others are told" {
  with_server(() => {
    gather(["ann", "bob"])
    _ = receive("ann")
    reply = write_bytes("bob", "quit\n", 1s)
    expect reply.bytes() == "Goodbye.\n" and reply.is_closed()
    expect receive("ann") == "bob has gone home.\n"
    expect send("other", "join bob\n").contains("Here: ann, bob.")
  })
}

test "of those who ask for a name at once, one gets it" {
  with_server(() => {
    replies = simulate(only: [], () => tasks.map_index(3, i => send("client-{i}", "join ann\n")))
    expect replies.count(reply => reply.contains("ann pulls in")) == 1
    expect replies.count(reply => reply.contains("has that name")) == 2
  })
}

test "of seven who join at once, six get in" {
  with_server(() => {
    replies = simulate(only: [], () => tasks.map_index(7, i => send("client-{i}", "join p{i}\n")))
    expect replies.count(reply => reply.contains("pulls in")) == 6
    expect replies.count(reply => reply.contains("that park is full")) == 1
  })
}

test "everyone is told who is hired and fired, and each list shows styles" {
  with_server(() => {
    _ = send("ann", "join ann\n")
    expect send("ann", "hire kato\n")
      == "ann hires kato. Here: ann, kato (steady). Waiting for 1 more.\n"
    list = "Here: ann, kato (steady), bob. Anyone may type start.\n"
    expect send("bob", "join bob\n").ends_with("bob pulls in. {list}")
    expect send("ann", "look\n") == "bob pulls in. {list}{list}"

    news = "bob hires zed. Here: ann, kato (steady), bob, zed (cheap). Anyone may type start.\n"
      + "bob fires kato. Here: ann, bob, zed (cheap). Anyone may type start.\n"
    expect send("bob", "hire zed cheap\nfire kato\n") == news and receive("ann") == news
  })
}

test "a refused hire or fire says why, and changes nothing" {
  with_options(["--pause", "0s"], () => {
    expect send("visitor", "hire kato\n").ends_with("Sorry: first type join NAME.\n")
    gather(["ann", "bob"])
    _ = receive("ann")
    for line in ["hire\n", "hire kato fast\n", "hire abcdefghijklm\n"] {
      expect send("ann", line) == "Sorry: type hire NAME, then cheap, steady or loud if you like.\n"
    }

    expect send("ann", "fire\n") == "Sorry: type fire NAME.\n"
    expect send("ann", "hire bob\n") == "Sorry: someone in that park has that name.\n"
    expect send("ann", "fire bob\n") == "Sorry: no computer conductor here has that name.\n"
    expect send("bob", "look\n") == "Here: ann, bob. Waiting for 1 more.\n"

    _ = send("ann", "hire kato\nstart\n") + receive("bob")
    for line in ["hire zed\n", "fire kato\n", "hire bob\n", "fire bob\n"] {
      expect send("ann", line) == "Sorry: the game has already started.\n"
    }

    expect send("ann", "fire\n") == "Sorry: type fire NAME.\n"
    expect receive("bob") == ""
  })
}

test "the conductor who was hired last makes room for a person, unless the join is refused" {
  with_options(["--pause", "0s"], () => {
    _ = send("ann", "join ann\nhire a\nhire b\nhire c\nhire d\nhire e\n") + receive("bob")
    expect send("ann", "hire f\n")
      == "Sorry: that park is full. Try another, with join NAME PARK.\n"
    expect send("ann", "hire e\n") == "Sorry: someone in that park has that name.\n"
    expect send("bob", "join e\n") == "Sorry: someone in that park has that name.\n"
    expect receive("ann") == ""

    news = "bob pulls in. Here: ann, a (steady), b (steady), c (steady), d (steady), bob. "
      + "Anyone may type start.\n"
    expect send("bob", "join bob\n") == news and receive("ann") == "e has gone home.\n{news}"
    expect send("bob", "fire b\n").starts_with("bob fires b. Here: ann, a (steady), c (steady),")

    _ = send("bob", "hire b\n") + send("cy", "join cy\n") + send("di", "join di\n")
    gone = receive("bob").lines().filter(line => line.ends_with("gone home.")).join(" ")
    expect gone == "b has gone home. d has gone home."

    _ = send("ann", "start\n")
    expect send("ed", "join ed\n").contains("a game is under way") and receive("ann") == ""
  })
}

test "of six who join while a person hires, five get in, and no computer conductor is left" {
  with_server(() => {
    _ = send("ann", "join ann\n")
    replies = simulate(only: [], () => tasks.map_index(7, i => {
      if i == 0 {
        send("ann", "hire a\nhire b\nhire c\nhire d\nhire e\n")
      } else {
        send("client-{i}", "join p{i}\nhire c{i}\n")
      }
    }))

    expect replies[1..].count(reply => reply.contains("pulls in")) == 5
    _ = receive("ann")
    list = send("ann", "look\n")
    expect list.count(",") == 5 and not list.contains("steady")
  })
}

test "computer conductors don't keep a park whose last person is dropped, or leaves its game" {
  has_started = each(false, true)
  with_options(["--pause", "0s", "--idle-time", "2s"], () => {
    since = checkpoint()
    _ = send("ann", "join ann\nhire kato\nhire zed\n")
    if has_started {
      expect send("ann", "start\nquit\n").contains("=== Round 1")
    } else {
      expect 2s <= time_of_drop("ann", since) <= 3s
    }

    expect send("other", "join kato\n")
      .ends_with("kato pulls in. Here: kato. Waiting for 2 more.\n")
  })
}
