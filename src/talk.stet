// Handles one connection: it reads each line, parses it, and sends the reply.
import net
import shared_state
import tasks
import server/listener
import ./buffers { memory_per_connection }
import ./command { BadLine, Name, ParkCommand, parse_command }
import ./help
import ./routes
import ./sender { Sender }
import ./state { Player, Shared }

const max_line_size = 256
const last_chance = 100ms  // how long to listen for a line before dropping a silent player

pub fn options(idle_time: Duration, lost_time: Duration) -> listener.Options {
  listener.Options {
    files_per_connection: 0,
    memory_per_connection,
    idle_timeout: idle_time,   // for a visitor
    write_timeout: lost_time,  // for a visitor
    shutdown_timeout: 4s,
    limits: tasks.Limits { cpu: :per_slice(10s), memory: 1 << 20 },
  }
}

const greeting = "Welcome to Leaving When Full. Type join NAME to play, or help for the rules.\n"
const goodbye = "Goodbye.\n"

const shown_out =
  "Sorry: that isn't a command. Connect again, and type join NAME or help. Goodbye.\n"

fn sorry(explanation: Str) -> Text { "Sorry: {explanation}.\n" }

// However the connection ends, even in a panic, its Membership is dropped and the player leaves.
unique type Membership { player: Player } cleanup leave(player)

fn leave(player: Player) {
  shared_state.change(Shared, (state, tx) => state.leave(edit tx, player))
}

pub fn handle_connection(edit connection: listener.Connection, lost_time: Duration) {
  connection.send(greeting)
  membership = serve_visitor(edit connection) else return

  // `wait_for_activity` times a player's silence, and their Sender notices a dead line.
  connection.idle_timeout = forever
  serve_player(edit connection, membership.player, lost_time)
}

// What a line asks of the server.
type Request =
  | nothing
  | reply(Text)  // A visitor and a player get the same answer.
  | quit
  | not_a_command
  | join(name: Name, park: Name)
  | in_park(ParkCommand)

fn request_in(line: [u8]) -> Request {
  if line.trim().is_empty() { return :nothing }
  command = parse_command(line) catch e {
    return if e is :not_a_command { :not_a_command } else { :reply(sorry(e.explanation())) }
  }

  match take command {
    :help => :reply(help.rules())
    :map => :reply(routes.describe_routes())
    :quit => :quit
    :join(name, park) => :join(name, park)
    :in_park(action) => :in_park(action)
  }
}

// Answers a visitor until they join a park. Returns none if the connection should end instead.
fn serve_visitor(edit connection: listener.Connection) -> Membership? {
  loop {
    connection.mark_idle()
    match request_in(connection.read_line(max_line_size)) {
      :nothing => {}
      :reply(text) => connection.send(text)
      :quit => {
        connection.send(goodbye)
        return none
      }
      :not_a_command => {
        connection.send(shown_out)  // The client may be speaking some other protocol.
        return none
      }
      :in_park(_) => connection.send(sorry("first type join NAME"))
      :join(name, park) => {
        connection.flush()  // What a player's Sender writes mustn't overtake an earlier reply.
        player = Player { park, name }
        shared_state.change(Shared, (state, tx) => state.join(edit tx, player)) catch e {
          connection.send(sorry(e.explanation()))
          continue
        }

        return Membership { player }
      }
    }
  }
}

// Replies go through the outbox too, which keeps them in order with the park's announcements.
fn serve_player(edit connection: listener.Connection, player: Player, lost_time: Duration) {
  var sender = Sender(connection.socket, lost_time)
  var last_line = Clock.monotonic()
  loop {
    outbox = shared_state.change(Shared, (state, _) => state.take_outbox(player))
    if outbox.is_last { return sender.send(outbox.text) }

    // The replies to lines that came together go out together.
    if is_line_ready(connection) {
      sender.hold(outbox.text)
    } else {
      sender.send(outbox.text)
      sender.check_for_dead_line()  // The wait below ends in time for the next check.
    }

    connection.mark_idle()
    line = read_line_without_waiting(edit connection, player) else {
      wait_for_activity(edit connection, player, last_line, sender.time_until_check())
      continue
    }

    last_line = Clock.monotonic()
    match request_in(line) {
      :nothing => {}
      :reply(text) => tell(player, text)
      :quit => return sender.send(goodbye)
      :not_a_command => tell(player, sorry(BadLine.not_a_command.explanation()))
      :join(_, _) => tell(player, sorry("you're already in a park"))
      :in_park(action) => {
        shared_state.change(Shared, (state, tx) => state.run(edit tx, player, action)) catch e {
          tell(player, sorry(e.explanation()))
        }
      }
    }
  }
}

// Whether the next line can be read without waiting or failing.
fn is_line_ready(connection: listener.Connection) -> Bool {
  connection.buffered().first_items(max_line_size + 1).has('\n')
}

// Returns none if no whole line has arrived. `read_line_or` stops waiting once its test is true, so
// this one never waits. That's left to `wait_for_activity`, because the listener's own wait can't
// be timed by the park's idle time, or by the Sender's next check.
fn read_line_without_waiting(edit connection: listener.Connection, player: Player) -> List<u8>? {
  connection.read_line_or(max_line_size, player.output_key(), () => true)
}

// Waits up to `max_wait` for more input, for something to send, or for the player's idle time to
// run out. Fails with `:idle` if it already has.
fn wait_for_activity(
  edit connection: listener.Connection,
  player: Player,
  last_line: MonotonicTime,
  max_wait: Duration,
) {
  time_left = idle_time_left(player, last_line)
  if time_left > 0s {
    _ = connection.wait_for_more_input_or(
      player.output_key(),
      min(time_left, max_wait),
      () => shared_state.read(Shared, state => state.has_output(player)),
    )
    return
  }

  // Nothing is read while a send is held up, so a line may have come in time and not been seen.
  _ = connection.wait_for(player.output_key(), last_chance, () => false)
  if connection.buffered().has('\n') { return }

  // A game may have started meanwhile. Nothing may wait between this test and the player's leaving.
  if idle_time_left(player, last_line) <= 0s { fail listener.EndReason.idle }
}

fn idle_time_left(player: Player, last_line: MonotonicTime) -> Duration {
  now = Clock.monotonic()
  shared_state.read(Shared, state => state.idle_time_left(player, last_line, now))
}

fn tell(player: Player, text: Str) {
  shared_state.change(Shared, (state, tx) => state.tell(edit tx, player, text))
}

// The listener calls this whenever a connection ends, unless handle_connection returned normally.
pub fn send_goodbye(socket: net.Conn, reason: listener.EndReason) {
  match reason {
    :full => _ = Net.write(socket, "Sorry: the server is full.\n")
    :draining => _ = Net.write(socket, "The server is closing. Goodbye.\n")
    :idle => _ = Net.write(socket, "You were silent for too long. Goodbye.\n")
    :too_long => _ = Net.write(socket, "Sorry: that line is too long. Goodbye.\n")
    :stopped(_) | :closed | :aborted => {}
  }
}
