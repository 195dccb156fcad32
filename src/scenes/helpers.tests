// What the scenes in this folder share. src/main.tests starts their server.
import server/scenarios { Checkpoint, checkpoint, wait, write_bytes, write_bytes_until }
import ../game { Move }
import ../help { rules }

// Sends text on the named connection, which stays open, and returns what arrives soon afterward.
pub fn send(connection: Str, text: Str) -> Text {
  write_bytes(connection, text, 200ms).bytes().utf8_lossy()
}

pub fn receive(connection: Str) -> Text { send(connection, "") }

pub fn time_since(since: Checkpoint) -> Duration { Duration.from_ms(checkpoint().at - since.at) }

pub fn wait_until(since: Checkpoint, time: Duration) { wait(time - time_since(since)) }

// Waits for the goodbye to a silent client, and returns how long after `since` it came.
pub fn time_of_drop(connection: Str, since: Checkpoint) -> Duration {
  reply = write_bytes_until(connection, "", 30m, _ => false)
  expect reply.bytes().ends_with("You were silent for too long. Goodbye.\n") and reply.is_closed()
  time_since(since)
}

// How much can be unread in a scene. A client's machine takes 32 KB, and the server's holds as much
// again. After that, the server's sends wait.
pub const machine_buffer = 32 << 10
pub const connection_buffer = 2 * machine_buffer

// The fewest `help` lines whose replies come to more than `size` bytes.
pub fn helps_to_overflow(size: Int) -> Text { "help\n".repeat(size / rules().size + 1) }

// A player's connection is named by what follows `join`, as in "ann", or "ann new" in another park.
pub const names: List<Text> = ["ann", "bob", "cy"]

pub fn players_in(park: Str) -> List<Text> { names.map(name => "{name} {park}") }

pub fn gather(players: [Text] = names) {
  for player in players { _ = send(player, "join {player}\n") }
}

// Gathers the players and starts their game. Returns what the first of them sees, and leaves nobody
// with anything unread.
pub fn start_game(players: [Text] = names) -> Text {
  gather(players)
  opening = send(players[0], "start\n")
  expect opening.contains("=== Round 1 of ")
  for player in players[1..] { _ = receive(player) }
  opening
}

// Joins on a new connection that has the player's name, and returns what follows the greeting.
pub fn come_back(name: Str) -> Text {
  expect receive(name).starts_with("Welcome")
  send(name, "join {name}\n")
}

pub fn line_for(move: Move) -> Text {
  :call(call) = move else return "rest\n"
  "call {call.destination.name} {call.fare} {call.loudness}\n"
}

// Returns what cy is told.
pub fn bob_and_cy_rest(round: Int) -> Text {
  _ = send("bob", "rest round {round}\n")
  send("cy", "rest round {round}\n")
}

pub fn outcome_in(text: Str) -> Text {
  (_, rest) = text.cut_text("--- What happened")
  (outcome, _) = (rest else panic("no round was played")).cut_text("\n===")
  outcome
}

pub const ann_is_gone = "ann has gone home. A stand-in takes the bus.\n"
pub const ann_is_back = "ann takes the bus back.\n"
pub const under_way = "Sorry: a game is under way in that park. Try another, with join NAME PARK.\n"

// Words that a player can type without making a move.
pub type Probe = look | start | help | map | nonsense
