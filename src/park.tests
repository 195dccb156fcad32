import random
import tasks
import ./calls { Call }
import ./helpers { news_at }

const schedule = Schedule { rounds: 2, round_time: 45s, pause: 2s }
const shout: Move = :call(Call { destination: :mukono, fare: 9, loudness: 3 })

fn park_of(names: [Name]) -> Park {
  var park = Park.new(), mail = List<Letter>()
  for name in names {
    park.join(name, Clock.monotonic(), edit mail) catch _ { panic("{name} couldn't join") }
  }

  park
}

// Lets time pass, and returns what ann is told.
fn Park.after(edit self, time: Duration) -> Text {
  _ = tasks.sleep(time)
  news_at(edit self, Clock.monotonic())
}

fn Park.play(edit self, name: Name, move: Move, round: Round? = none) -> List<Letter> {
  var mail = List<Letter>()
  @submit(name, move, round, Clock.monotonic(), edit mail)
  mail
}

fn park_in_play() -> Park {
  var park = park_of(["ann", "bob", "cy"])
  park.start(schedule, 1, Clock.monotonic())
  expect park.after(0s).contains("Your move, ann, within 45s")
  park
}

test "a game needs three, and can't be joined or started again once it's under way" {
  var pair = park_of(["ann", "bob"]), park = park_in_play(), mail = List<Letter>()
  expect pair.start(schedule, 1, Clock.monotonic()) fails :too_few_players
  expect pair.play("ann", :rest) fails :no_game
  expect park.start(schedule, 1, Clock.monotonic()) fails :already_started
  expect park.join("di", Clock.monotonic(), edit mail) fails :game_under_way
}

test "a round is played as soon as the last move is in" {
  var park = park_in_play()
  for name in [Name("ann"), "bob"] { _ = park.play(name, shout) }
  expect park.after(0s) == ""
  _ = park.play("cy", :rest)
  expect park.after(0s).contains("bob calls mukono for 9 at loudness 3")
}

test "a round is played without the quiet ones when its time is up, and a late move is refused" {
  var park = park_in_play()
  _ = park.play("ann", shout)
  expect park.after(44s) == ""
  expect park.after(1s).contains("bob is silent.")
  expect park.play("bob", shout) fails :between_rounds
  expect park.after(1s) == ""
  expect park.after(1s).contains("=== Round 2 of 2 ===")
}

test "no round waits for a player who has gone, but a call that they made stands" {
  var park = park_in_play(), mail = List<Letter>()
  for name in [Name("ann"), "bob"] { _ = park.play(name, shout) }
  for name in [Name("bob"), "cy"] { park.leave(name, edit mail) }
  expect park.after(0s).contains("bob calls mukono")
}

test "after the last round, those who are still there can play again" {
  var park = park_in_play()
  for time in [45s, 2s, 45s] { expect not park.after(time).contains("The park closes") }
  expect park.after(2s).ends_with("share the win.\n\nHere: ann, bob, cy. Anyone may type start.\n")
  park.start(schedule, 2, Clock.monotonic())
  expect park.after(0s).contains("=== Round 1 of 2 ===")
}

test "nothing that anyone sees depends on a secret move" (secret: Move, reply: Move) {
  var park = park_in_play(), other = park_in_play()
  expect park.play("ann", secret) == other.play("ann", :rest)
  expect park.play("bob", reply) == other.play("bob", reply)
  for name in park.people() {
    expect park.view(name, Clock.monotonic()) == other.view(name, Clock.monotonic())
  }
}

test "after a player has left, each of the others still plays their own bus" {
  var park = park_in_play(), mail = List<Letter>()
  park.leave(each(Name("ann"), "bob", "cy"), edit mail)
  [first, second] = park.people() else panic("two are left")
  expect park.play(first, shout)[0].text == "{first} is ready. Waiting for {second}.\n"
  expect park.view(first, Clock.monotonic()).ends_with("You've made your move.\n")
  expect park.view(second, Clock.monotonic()).contains("Your move, {second},")

  _ = park.play(second, :call(Call { destination: :entebbe, fare: 8, loudness: 7 }))
  park.advance(Clock.monotonic(), edit mail)
  outcome = mail.last()?.text else panic("nothing was announced")
  expect outcome.contains("{first} calls mukono for 9 at loudness 3")
  expect outcome.contains("{second} calls entebbe for 8 at loudness 7")
}

test "the lobby says how many more are needed" {
  expect park_of(["ann"]).describe_lobby() == "Here: ann. Waiting for 2 more.\n"
  expect park_of(["ann", "bob"]).describe_lobby() == "Here: ann, bob. Waiting for 1 more.\n"
  expect park_of(["ann", "bob", "cy"]).describe_lobby().ends_with("Anyone may type start.\n")
}

test "a conductor on the road is told so, can't move, and isn't waited for" {
  var park = park_of(["ann", "bob", "cy"])
  park.start(Schedule { ..schedule, rounds: 15 }, 1, Clock.monotonic())
  _ = park.after(0s)
  while not park.after(2s).ends_with("You're on the road.\n") {
    _ = park.play("ann", :call(Call { destination: :mukono, fare: 1, loudness: 3 }))
    _ = park.after(45s)
    expect park.view("ann", Clock.monotonic()) == "The round is over. Wait a moment.\n"
  }

  expect park.play("ann", :rest, 1) fails :wrong_round(_, 1)
  expect park.play("ann", :rest) fails :bad_move(:on_the_road)
  expect Refusal.bad_move(:on_the_road).explanation() == "you're on the road"
  expect park.play("bob", :rest)[0].text == "bob is ready. Waiting for cy.\n"
  _ = park.play("cy", :rest)
  expect park.after(0s).contains("What happened")
}

test "the next game has a bus for just those who are there" {
  var park = park_in_play(), mail = List<Letter>()
  park.leave("bob", edit mail)
  for time in [45s, 2s, 45s, 2s] { _ = park.after(time) }
  park.join("di", Clock.monotonic(), edit mail)
  park.start(schedule, 2, Clock.monotonic())
  board = park.after(0s)
  expect board.contains("  di                0     20  empty\n") and not board.contains("bob")
  expect park.play("di", shout)[0].text == "di is ready. Waiting for ann, cy.\n"
}

test "a move's round is looked at after the clock, and before its bus, and costs nothing" {
  var park = park_of(["ann", "bob", "cy"])
  (round, refusal) = each<(Round?, Refusal)>(
    (2, :wrong_round(3, 2)),
    (4, :wrong_round(3, 4)),
    (none, :unnamed_round(3)),
  )
  expect park.play("ann", :rest, round) fails :no_game
  park.start(Schedule { ..schedule, rounds: 5, pause: 0s }, 1, Clock.monotonic())
  _ = park.after(0s)
  roar: Move = :call(Call { destination: :nakawa, fare: 9, loudness: 9 })
  for played in 1..=2 {
    _ = park.play("ann", roar, Round(played))
    _ = park.after(45s)
  }

  _ = park.play("bob", :rest, 3)
  expect park.play("ann", roar, 3) fails :bad_move(:too_hoarse(2))
  expect park.play("bob", roar, 3) fails :bad_move(:already_moved)
  for name in [Name("ann"), "bob", "cy"] { expect park.play(name, roar, round) fails refusal }

  expect park.play("ann", :rest, 3)[0].text == "ann is ready. Waiting for cy.\n"
  _ = tasks.sleep(45s)
  expect park.play("cy", :rest, round) fails :between_rounds
}

// Ann stays all through, and the count goes by what she's told.
test "whatever goes on, a left bus can be taken back just until its third return since a board" (
  players: PlayerCount,
  has_pause: Bool,
  seed: Int,
) {
  set_time_limit(120s)
  names = List.filled_by(players, bay => Name(if bay == 0 { "ann" } else { "rival{bay}" }))
  var park = park_of(names), rng = random.new(seed), returns = Map<Text, Int>()
  park.start(
    Schedule { ..schedule, rounds: 4, pause: if has_pause { 45s } else { 0s } },
    seed,
    Clock.monotonic(),
  )
  var news = park.after(0s), round = 0
  while not news.contains("The park closes") {
    round += news.count("=== Round")
    if news.contains("=== Round") { returns.clear() }

    var mail = List<Letter>()
    name = names[rng.between(1, players - 1)]
    if rng.chance(0.1) {
      _ = park.play(name, :rest, Round(round)) catch _ { [] }
    }

    if rng.chance(0.7) { park.leave(name, edit mail) }
    if rng.chance(0.7) {
      expected = if park.people().has(name) {
        "a game is under way in that park. Try another, with join NAME PARK"
      } else if returns.get(name) == 3 {
        "that bus has been taken back three times this round. Wait for the next"
      } else {
        "accepted"
      }

      mail.clear()
      var answer = "accepted"
      park.join(name, Clock.monotonic(), edit mail) catch e { answer = e.explanation() }
      expect answer == expected and mail.is_empty() == (answer != "accepted")
      if mail.has(Letter { to: "ann", text: "{name} takes the bus back.\n" }) {
        returns.increment(name)
      }
    }

    news = park.after(2s)
  }
}
