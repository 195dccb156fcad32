// These tests run the real main on a simulated network and clock.
import tasks
import server/scenarios { checkpoint, close, send_sigterm, write_bytes }

with scenarios

fn with_server(scenario: fn()) {
  scenarios.run(main, settings: ["--listen", "127.0.0.1:8090"], scenario)
}

// Sends text on the named connection, which stays open, and returns what arrives soon afterward.
fn send(connection: Str, text: Str) -> Text {
  write_bytes(connection, text, 200ms).bytes().utf8_lossy()
}

fn receive(connection: Str) -> Text { send(connection, "") }

test "a visitor is greeted, and can read the map" {
  with_server(() => {
    expect receive("ann").starts_with("Welcome to Leaving When Full.")
    expect send("ann", "map\r\n").contains("  mukono    nakawa > kireka > mukono\n")
    expect write_bytes("ann", "quit\n", 1s).is_closed()
  })
}

test "a visitor who speaks some other protocol is shown out" {
  with_server(() => {
    reply = write_bytes("mailer", "EHLO example.com\nmap\n", 1s)
    expect reply.is_closed()
    expect not reply.bytes().contains("mukono")
  })
}

test "players gather in a park, and hear who comes and goes" {
  with_server(() => {
    expect send("ann", "join ann\n").contains("ann pulls in. Here: ann.")
    expect send("bob", "join bob\n").contains("bob pulls in. Here: ann, bob.")
    expect send("cy", "join ann new\n").contains("ann pulls in. Here: ann.")
    expect receive("ann").starts_with("bob pulls in.")
    close("bob")
    expect receive("ann") == "bob has gone home.\n"
    expect send("bob", "join bob\n").contains("Here: ann, bob.")
    expect receive("cy") == ""
  })
}

test "a player's typing mistake doesn't cost them their place" {
  with_server(() => {
    expect send("ann", "\njoin a.n.n\n").contains("Sorry: type join NAME")
    _ = send("ann", "join ann\n")
    expect send("ann", "\ndance\n") == "Sorry: that isn't a command. Try help.\n"
    expect send("ann", "join anna\n") == "Sorry: you're already in a park.\n"
  })
}

test "of those who ask for a name at once, one gets it" {
  with_server(() => {
    replies = simulate(only: [], () => tasks.map_index(3, i => send("client-{i}", "join ann\n")))
    expect replies.count(reply => reply.contains("ann pulls in")) == 1
    expect replies.count(reply => reply.contains("has that name")) == 2
  })
}

test "of seven who join at once, six get in" {
  with_server(() => {
    replies = simulate(only: [], () => tasks.map_index(7, i => send("client-{i}", "join p{i}\n")))
    expect replies.count(reply => reply.contains("pulls in")) == 6
    expect replies.count(reply => reply.contains("that park is full")) == 1
  })
}

test "a shutdown doesn't wait for an idle client" {
  with_server(() => {
    _ = send("ann", "join ann\n")
    since = checkpoint()
    send_sigterm()
    expect since.exit_codes() == [0]
    expect checkpoint().at - since.at < 1000
    expect receive("ann") == "The server is closing. Goodbye.\n"
  })
}
