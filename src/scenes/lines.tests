// What the server makes of a line, from a visitor or a player, and which lines end a connection.
import server/scenarios { write_bytes }
import ../main { with_server }
import ./helpers { receive, send, start_game }

with scenarios

test "a visitor is greeted, and can read the map" {
  with_server(() => {
    expect receive("ann").starts_with("Welcome to Leaving When Full.")
    expect send("ann", "map\r\n").contains("  mukono    nakawa > kireka > mukono\n")
    expect write_bytes("ann", "quit\n", 1s).is_closed()
  })
}

test "a visitor who tries to play is told to join, and gets the same map once she has" {
  with_server(() => {
    _ = receive("ann")
    for line in ["look\n", "start\n", "fire kato\n", "call mukono 4 5\n"] {
      reply = write_bytes("ann", line, 1s)
      expect reply.bytes() == "Sorry: first type join NAME.\n" and not reply.is_closed()
    }

    expect send("ann", "call mukono 0 5\n") == "Sorry: a fare is from 1 to 9.\n"
    map = send("ann", "map\n")
    expect map.starts_with("A bus makes one stop each round:")
    expect send("ann", "join ann\n").starts_with("ann pulls in.")
    expect send("ann", "map\n") == map
  })
}

test "help is there before and after joining, and fits a terminal" {
  with_server(() => {
    _ = receive("ann")
    help = send("ann", "help\n")
    expect help.contains("call DESTINATION FARE LOUDNESS") and help.ends_with("\n")
    expect help.lines().all(line => line.size <= 80)
    _ = send("ann", "join ann\n")
    expect send("ann", "help\n") == help
  })
}

test "help gives the numbers that the game plays by" {
  with_server(() => {
    help = send("ann", "help\n")
    for rule in [
      "with 8 seats",
      "once 3 to 6 are there",
      "A fare is 1 to 9, and a loudness 1 to 9.",
      "as in: rest round 2",
      "You start with 20,",
      "you get 2 back",
      "reach - 2 x fare - empty seats",
      "If several tie for best, each has an even chance",
      "haven't left 2 to 4 rounds later",
      "disconnected if you type nothing for",
      "hire NAME [STYLE]",
      "fire NAME",
      "rests with under 4 voice",
      "cheap   its route's stops + 1 for a fare, at loudness 4",
      "steady  its route's stops + 2 for a fare, at loudness 5",
      "loud    its route's stops + 2 for a fare, at loudness 7",
      "If you leave a game, your move stands, and a steady conductor",
      "\"NAME is ready.\" Wait for that line before you leave",
      "To come back, join with the same name and park before the result.",
      "taken back three times in a round",
    ] {
      expect help.contains(rule)
    }
  })
}

test "a player's typing mistake doesn't cost them their place" {
  with_server(() => {
    expect send("ann", "\njoin a.n.n\n").contains("Sorry: type join NAME")
    _ = send("ann", "join ann\n")
    expect send("ann", "\ndance\n") == "Sorry: that isn't a command. Try help.\n"
    expect send("ann", "join anna\n") == "Sorry: you're already in a park.\n"
  })
}

test "a bad round number is explained, and closes neither a player's connection nor a visitor's" {
  with_server(() => {
    _ = start_game() + receive("visitor")
    for connection in ["ann", "visitor"] {
      for line in ["rest round\n", "rest round 0\n", "call mukono 4 2 round x\n"] {
        reply = write_bytes(connection, line, 1s)
        expect reply.bytes() == "Sorry: a round is a number from 1 up.\n" and not reply.is_closed()
      }
    }
  })
}

test "a visitor who speaks some other protocol is shown out" {
  with_server(() => {
    reply = write_bytes("mailer", "EHLO example.com\nmap\n", 1s)
    expect reply.is_closed()
    expect not reply.bytes().contains("mukono")
  })
}

test "a visitor who begins as HTTP does is sent nothing but the greeting" {
  with_server(() => {
    reply = write_bytes("browser", "GET / HTTP/1.1\r\n", 1s)
    expect reply.is_closed()
    expect reply.bytes()
      == "Welcome to Leaving When Full. Type join NAME to play, or help for the rules.\n"
  })
}

test "a visitor who is shown out for a typing mistake is told to connect again" {
  with_server(() => {
    _ = receive("ann")
    reply = write_bytes("ann", "jion ann\n", 1s)
    expect reply.is_closed()
    expect reply.bytes().utf8_lossy()
      == "Sorry: that isn't a command. Connect again, and type join NAME or help. Goodbye.\n"
  })
}

type Word = join | call | help | map | look | start | rest | quit | hire | fire | mukono | jion
type Words = List<Word> where it.size <= 3

test "a line ends the connection just if the reply says goodbye" (
  words: Words,
  is_too_long: Bool,
  has_joined: Bool,
) {
  set_time_limit(120s)
  line = words.map(word => word.name).join(" ").pad_end(if is_too_long { 257 } else { 0 })
  with_server(() => {
    _ = send("ann", if has_joined { "join ann\n" } else { "" })
    reply = write_bytes("ann", "{line}\n", 1s)
    expect reply.is_closed() == reply.bytes().ends_with("Goodbye.\n")
  })
}

test "a line may have 256 bytes, and no more" {
  ending = each("\n", "\r\n")
  with_server(() => {
    _ = send("ann", "join ann\n")
    expect send("ann", "look".pad_end(256) + ending).starts_with("Here: ann.")
    expect send("ann", "look".pad_end(257) + ending) == "Sorry: that line is too long. Goodbye.\n"
  })
}

test "a line that's too long ends the connection, and frees the name" {
  with_server(() => {
    _ = send("ann", "join ann\n")
    expect send("ann", "x".repeat(300) + "\n") == "Sorry: that line is too long. Goodbye.\n"
    expect send("other", "join ann\n").contains("ann pulls in.")
  })
}

test "replies to lines that come together keep their order, through a join and up to a bad line" {
  with_server(() => {
    _ = receive("ann")
    map = send("ann", "map\n")
    here = "Here: ann. Waiting for 2 more.\n"
    expect send("ann", "map\njoin ann\nlook\nmap\n{"x".repeat(257)}\n")
      == "{map}ann pulls in. {here}{here}{map}Sorry: that line is too long. Goodbye.\n"
  })
}
