// What all connections share: the parks, and what each player has yet to be sent. A change runs on
// a draft, so if it fails or panics, the state stays as it was and the other players carry on.
import shared_state { SharedState, Table, Tx, Visitor }
import tasks
import ./buffers { max_outbox_size }
import ./command { Name, ParkCommand }
import ./park { Letter, Park, Schedule }

const clock_tick = 250ms
const output_added = tasks.Notify.new()

pub data Player { park: Name, name: Name }

// The key that wakes this player's connection when there's something to send.
pub fn Player.output_key(self) -> tasks.Notify { output_added.derive_from_text("{@park} {@name}") }

// If `is_last` is set, the connection ends once `text` has been sent.
pub data Outbox { text: Text = "", is_last: Bool = false }

type Outboxes = Table<Player, Outbox>

pub shared port Shared = SharedState<State>

// A park exists for as long as it has people in it, and each of them has an outbox.
pub type State {
  schedule: Schedule,
  idle_time: Duration,
  seed: Int?,  // If it's set, games of one size get the same passengers.
  parks: Table<Name, Park> = Table(),
  outboxes: Outboxes = Table(),
}

fn State.visit_tables(edit self, edit visitor: Visitor) {
  @parks.visit(edit visitor)
  @outboxes.visit(edit visitor)
}

pub fn new(schedule: Schedule, idle_time: Duration, seed: Int?) -> SharedState<State> {
  shared_state.new(State { schedule, idle_time, seed }, State.visit_tables)
}

pub fn State.tell(edit self, edit tx: Tx, player: Player, text: Str) {
  add_to_outbox(edit @outboxes, edit tx, player, text)
}

fn add_to_outbox(edit outboxes: Outboxes, edit tx: Tx, player: Player, text: Str) {
  edit outbox = outboxes.at_to_edit(player)
  if outbox.is_last { return }
  outbox.is_last = outbox.text.size + text.size > max_outbox_size
  outbox.text.add(if outbox.is_last { "You fell too far behind. Goodbye.\n" } else { text })
  tx.wake_all(player.output_key())
}

// It's given just the outboxes, so it can't add anything from a park to what the park said.
fn deliver(edit outboxes: Outboxes, edit tx: Tx, park: Name, mail: [Letter]) {
  for letter in mail {
    add_to_outbox(edit outboxes, edit tx, Player { park, name: letter.to }, letter.text)
  }
}

// What the outboxes would hold once this mail was delivered. Only claims use it.
fn delivered(take outboxes: Outboxes, take tx: Tx, park: Name, mail: [Letter]) -> Outboxes {
  deliver(edit outboxes, edit tx, park, mail)
  outboxes
}

pub fn State.has_output(self, player: Player) -> Bool { @outboxes.at(player).text != "" }

pub fn State.take_outbox(edit self, player: Player) -> Outbox {
  replace(edit @outboxes.at_to_edit(player), Outbox {})
}

pub fn State.idle_time_left(
  self,
  player: Player,
  last_line: MonotonicTime,
  now: MonotonicTime,
) -> Duration {
  @parks.at(player.park).idle_time_left(@idle_time, last_line, now)
}

pub fn State.join(edit self, edit tx: Tx, player: Player) {
  var mail = List<Letter>()
  @parks.get_or_insert(player.park, Park.new()).join(player.name, Clock.monotonic(), edit mail)
  @outboxes.put(player, Outbox {})
  deliver(edit @outboxes, edit tx, player.park, mail)
}

pub fn State.leave(edit self, edit tx: Tx, player: Player) {
  var mail = List<Letter>()
  edit park = @parks.at_to_edit(player.park)
  park.leave(player.name, edit mail)
  if park.people().is_empty() { @parks.remove(player.park) }
  @outboxes.remove(player)
  deliver(edit @outboxes, edit tx, player.park, mail)
  @advance(edit tx, player.park)
}

pub fn State.run(edit self, edit tx: Tx, player: Player, command: ParkCommand) {
  // Unless a move ends the round, the park's news of it is all that anyone is sent.
  claim if succeeds
      and command is :move(_, _)
      and (old @parks).get(player.park) is some(before)
      and @parks.get(player.park) is some(after)
      and after.open_round() == before.open_round() {
    identical(
      @outboxes,
      delivered(old @outboxes, old tx, player.park, after.news_of_move(player.name)),
    )
  }

  var mail = List<Letter>()
  edit park = @parks.at_to_edit(player.park)
  now = Clock.monotonic()
  match command {
    :start => park.start(@schedule, @seed else Random.below(Int.max_value()), now)
    :look => mail.push(Letter { to: player.name, text: park.view(player.name, now) })
    :move(move, round) => park.submit(player.name, move, round, now, edit mail)
    :hire(name, style) => park.hire(player.name, name, style, edit mail)
    :fire(name) => park.fire(player.name, name, edit mail)
  }

  // A move is accepted only in an open round, and only `advance` can close that round.
  spec moved = park
  prove if command is :move(_, _) {
    moved.open_round() is not none
      and (old @parks).get(player.park) is some(before)
      and before.open_round() == moved.open_round()
  }

  deliver(edit @outboxes, edit tx, player.park, mail)
  @advance(edit tx, player.park)
}

// Does nothing if everyone has left that park.
fn State.advance(edit self, edit tx: Tx, park_name: Name) {
  // While a round stays open, this changes nothing and tells nobody anything.
  claim if (old @parks).get(park_name) is some(before)
      and before.open_round() is some(round)
      and @parks.get(park_name) is some(after)
      and after.open_round() == round {
    identical(after, before) and identical(@outboxes, old @outboxes)
  }

  var mail = List<Letter>()
  edit park = @parks.get_to_edit(park_name) else return
  park.advance(Clock.monotonic(), edit mail)
  deliver(edit @outboxes, edit tx, park_name, mail)
}

// Ends rounds and pauses as their time runs out, until it's canceled.
pub fn run_clock() {
  while tasks.sleep(clock_tick) is :woke {
    now = Clock.monotonic()
    due = shared_state.read(Shared, state => state.parks.keys_where((_, park) => park.is_due(now)))
    for park_name in due {
      // A bug in one park's game mustn't stop the others.
      tasks.isolated(() => {
        shared_state.change(Shared, (state, tx) => state.advance(edit tx, park_name))
      }) catch why {
        Log.line("the clock failed in park {park_name}: {why}")
      }
    }
  }
}
