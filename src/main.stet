// Leaving When Full: a game of minibus conductors, played over TCP a line at a time.

import cli
import net
import tasks
import server/listener
import ./park { Schedule }
import ./state { Shared }
import ./talk

type RoundCount = Int where it >= 1
type RoundTime = Duration where it > 0s
type Pause = Duration where it >= 0s
type IdleTime = Duration where it > 0s
type LostTime = Duration where it > 0s

data Options is cli.Cli {
  listen: net.Address,          // where players connect
  rounds: RoundCount = 15,      // how many rounds a game has
  round_time: RoundTime = 45s,  // how long conductors have to make a move
  pause: Pause = 2s,            // the gap between rounds; under 1s, moves end with "round N"
  idle_time: IdleTime = 10m,    // how long anyone who isn't in a game may stay silent
  lost_time: LostTime = 1m,     // how long a player's machine may receive none of what it's sent
  seed: Int?,                   // gives games of one size the same passengers
}

// The exit code is 2 for a bad option, and 1 for any other failure.
fn main() {
  Options { listen: address, rounds, round_time, pause, idle_time, lost_time, seed } =
    cli.read<Options>("leaving-when-full")
  with Shared = state.new(Schedule { rounds, round_time, pause }, idle_time, seed) {
    has_listened = listener.serve(
      address.host,
      address.port,
      talk.options(idle_time, lost_time),
      port => Console.line("listening on {address.line_with_port(port)}"),
      connection => talk.handle_connection(edit connection, lost_time),
      talk.send_goodbye,
      background: state.run_clock,
    )
    if not has_listened { tasks.quit(1) }
  }
}
