// These tests run the real main on a simulated network and clock.
import server/scenarios { checkpoint, send_sigterm, write_bytes }

with scenarios

fn with_server(scenario: fn()) {
  scenarios.run(main, settings: ["--listen", "127.0.0.1:8090"], scenario)
}

// Sends text on the named connection, which stays open, and returns what arrives soon afterward.
fn send(connection: Str, text: Str) -> Text {
  write_bytes(connection, text, 200ms).bytes().utf8_lossy()
}

fn receive(connection: Str) -> Text { send(connection, "") }

test "a visitor is greeted, and can read the map" {
  with_server(() => {
    expect receive("ann").starts_with("Welcome to Leaving When Full.")
    expect send("ann", "map\r\n").contains("  mukono    nakawa > kireka > mukono\n")
    expect write_bytes("ann", "quit\n", 1s).is_closed()
  })
}

test "a visitor who speaks some other protocol is shown out" {
  with_server(() => {
    reply = write_bytes("mailer", "EHLO example.com\nmap\n", 1s)
    expect reply.is_closed()
    expect not reply.bytes().contains("mukono")
  })
}

test "a shutdown doesn't wait for an idle client" {
  with_server(() => {
    _ = send("ann", "map\n")
    since = checkpoint()
    send_sigterm()
    expect since.exit_codes() == [0]
    expect checkpoint().at - since.at < 1000
    expect receive("ann") == "The server is closing. Goodbye.\n"
  })
}
