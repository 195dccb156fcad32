// Sends text to a player, and gives up on them once their machine has received none of what's
// waiting for the lost time.
//
// The listener's `write_timeout` can't do this. It times only a write that has to wait, and only
// from that write's start, but the system accepts many rounds' worth of text for a dead line.
import net
import tasks
import server/listener
import ./buffers { max_held_size }

const check_interval = 250ms  // A lost player is noticed up to two of these late.

// The player's machine had `received` bytes at `since`, and hasn't been seen to receive more.
data Wait { received: Int, since: MonotonicTime, next_check: MonotonicTime }

fn Wait.new(received: Int, now: MonotonicTime) -> Wait {
  Wait { received, since: now, next_check: now + check_interval }
}

// Nothing else may write to the socket while this is in use, or its count would be off.
pub type Sender {
  socket: net.ConnId,
  lost_time: Duration,
  held: Text = "",
  written: Int = 0,    // how many bytes the system has accepted
  wait: Wait? = none,  // It's none once everything has been seen to get through.
}

pub fn Sender.new(socket: net.ConnId, lost_time: Duration) -> Sender {
  Sender { socket, lost_time }
}

// Keeps the text for the next `send`, unless a lot is being kept already.
pub fn Sender.hold(edit self, text: Str) {
  if @held.size + text.size > max_held_size { @send(text) } else { @held.add(text) }
}

// Sends what's held and then the text, which may be empty. Fails with `:aborted` if the player is
// lost, or their connection has broken.
pub fn Sender.send(edit self, text: Str) {
  output = replace(edit @held, "") + text
  var unsent = output.bytes
  while not unsent.is_empty() {
    @check_for_dead_line()
    if @wait is none { @wait = Wait(@written, Clock.monotonic()) }
    (ending, count) = net.write_counted(@socket, unsent, check_interval)
    if ending is not (:sent | :timed_out) or tasks.is_canceled() { fail listener.EndReason.aborted }
    @written += count
    unsent = unsent[count..]
  }
}

// How soon `check_for_dead_line` has to be called again.
pub fn Sender.time_until_check(self) -> Duration {
  if @wait is some(wait) { wait.next_check - Clock.monotonic() } else { forever }
}

// Fails with `:aborted` if the player is lost. A line can be dead long after `send` has returned,
// so keep calling this while there's nothing to send.
pub fn Sender.check_for_dead_line(edit self) {
  edit wait = @wait else return
  now = Clock.monotonic()
  if now < wait.next_check { return }

  waiting = Net.unacked_bytes(@socket)
  received = @written - waiting
  if waiting == 0 {
    @wait = none
  } else if received != wait.received {
    wait = Wait(received, now)
  } else if now - wait.since < @lost_time {
    wait.next_check = now + check_interval
  } else {
    fail listener.EndReason.aborted
  }
}
