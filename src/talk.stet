// Handles one connection: it reads each line, parses it, and sends the reply.
import net
import tasks
import server/listener
import ./command { parse_command }
import ./routes

const max_line_size = 256

pub const options: listener.Options = listener.Options {
  files_per_connection: 0,
  shutdown_timeout: 4s,
  limits: tasks.Limits { cpu: :per_slice(10s), memory: 1 << 20 },
}

pub fn handle_connection(edit connection: listener.Connection) {
  connection.send("Welcome to Leaving When Full.\n")
  loop {
    connection.mark_idle()
    line = connection.read_line(max_line_size)

    // A line that's no command closes the connection, since the client may be speaking some other
    // protocol.
    command = parse_command(line) catch _ {
      return connection.send("Sorry: that isn't a command.\n")
    }

    match command {
      :map => connection.send(routes.describe_routes())
      :quit => return connection.send("Goodbye.\n")
    }
  }
}

// The listener calls this whenever a connection ends, unless handle_connection returned normally.
pub fn send_goodbye(socket: net.Conn, reason: listener.EndReason) {
  match reason {
    :full => _ = Net.write(socket, "Sorry: the server is full.\n")
    :draining => _ = Net.write(socket, "The server is closing. Goodbye.\n")
    :idle => _ = Net.write(socket, "You were silent for too long. Goodbye.\n")
    :too_long => _ = Net.write(socket, "Sorry: that line is too long.\n")
    :stopped(_) | :closed | :aborted => {}
  }
}
