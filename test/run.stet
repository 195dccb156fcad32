// Plays many full games of six at once against the built server, over real sockets. PROGRAM is its
// path, and PORT is a free port.
import exec
import net
import settings
import tasks

const park_count = 50
const players_per_park = 6
const destinations = ["mukono", "entebbe", "ntinda", "nateete", "mukono", "entebbe"]

// Plays one game, and returns all that the player was told.
fn play(port: net.Port, park: Int, bay: Int) -> Text {
  socket = net.connect("127.0.0.1", port)
  socket.add("join p{bay} park{park}\n".bytes)
  var story = "", unread = "", round = 0
  loop {
    unread.add((socket.next() else panic("the server hung up")).utf8_lossy())
    (whole_lines, rest) = unread.cut_last('\n')
    partial = rest else continue
    for line in whole_lines.lines() {
      story.add("{line}\n")
      if line.ends_with(" wins.") or line.ends_with(" share the win.") { return story }
      if line.starts_with("=== Round") { round += 1 }
      if reply_to(line, bay, round) is some(reply) { socket.add("{reply}\n".bytes) }
    }

    unread = copy partial
  }
}

fn reply_to(line: Str, bay: Int, round: Int) -> Text? {
  is_last_to_join = line.starts_with("p{bay} pulls in") and line.count(",") == players_per_park - 1
  if is_last_to_join { return "start" }
  if line.starts_with("Your move") { return "call {destinations[bay]} 4 5 round {round}" }
  if line.starts_with("Sorry: you have only") { return "rest round {round}" }
  if line.starts_with("Sorry") { panic("refused: {line}") }
  none
}

// The result has to agree with the payments that were announced along the way.
fn check_story(story: Str, bay: Int) {
  var paid = 0
  for line in story.lines() {
    if line.starts_with("  p{bay} drops ") {
      (_, rest) = line.cut_text("is paid ")
      paid += rest?.words().first()?.to_int() else panic("no amount in: {line}")
    }
  }

  if not story.contains(". p{bay}, {paid} coins\n") {
    panic("p{bay} wasn't given {paid}:\n{story}")
  }

  if not story.contains("FULL!") { panic("no bus ever left:\n{story}") }
}

fn main() {
  program = Env.get("PROGRAM") else panic("PROGRAM isn't set")
  port = settings.port("PORT") else panic("PORT isn't set")
  command = exec.any_program(program, ["--listen", "127.0.0.1:{port}", "--pause", "0s"])
  :started(server) = exec.start(command, exec.Start { output: :pipe, error: :inherit })
    else panic("the server didn't start")
  if Exec.stream(server, :output)?.next() is none { panic("the server didn't start") }

  stories = tasks.limit_waits(60s, () => {
    tasks.map_index(park_count * players_per_park, i => {
      play(port, i / players_per_park, i % players_per_park)
    })
  })

  for i, story in stories { check_story(story, i % players_per_park) }

  if exec.stop(server, :term, 10s) is not :exited(0) { panic("the server didn't stop cleanly") }
}
