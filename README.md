# Leaving When Full

This is a server for a text game, which people play over TCP with a client such as `nc`. Three to six
minibus conductors compete for the crowd in a taxi park. In each round, everyone secretly picks a
destination, a fare and a loudness. A bus leaves only when its 8 seats are full, riders pay at their
stops, and whoever has earned the most after 15 rounds wins.

## A first game
Build the server and start it. The seed brings the same passengers as in this example.

    stet build
    tmp/main --listen 127.0.0.1:7000 --seed 7

In another terminal, connect with `nc 127.0.0.1 7000`. A game needs three conductors, so to play
alone, join and then hire two that the server plays. Type these lines:

    join ann
    hire kato
    hire zed loud
    start

The first round opens with the board:

    === Round 1 of 15 ===
      conductor     coins  voice  bus
      ann               0     20  empty
      kato              0     20  empty
      zed               0     20  empty

      waiting for   front middle   back  can pay
      nakawa            2      2      1  3 to 7
        ntinda          .      1      .  4 to 8
        kireka          .      .      .  4 to 8
          mukono        .      .      .  5 to 9
      kibuye            .      .      1  3 to 7
        nateete         2      3      1  4 to 8
        kajjansi        1      .      .  4 to 8
          entebbe       .      1      3  5 to 9
    Your move, ann, within 45s: call DESTINATION FARE LOUDNESS, or rest.

The top half shows what each conductor has earned, how much voice they have left to call with, and
how full their bus is. Each bus has a *bay*, which is its place in that list. The bottom half counts the
passengers who want each stop, by where they stand in the crowd, and a dot means nobody. The most
that each of them will pay is somewhere in the range under "can pay". A stop is indented under the
one before it on the road, so a bus for mukono also takes passengers for nakawa and kireka.

Within 45 seconds, call mukono for a fare of 4, at a loudness of 5:

    call mukono 4 5

The computer conductors have already moved, so the round is played at once:

    ann is ready.

    --- What happened in round 1 ---
      ann calls mukono for 4 at loudness 5, heard to the middle: 3 climb on.
      kato calls nateete for 4 at loudness 5, heard to the middle: 0 climb on.
      zed calls nateete for 4 at loudness 7, heard by all: 7 climb on.

Over her rivals' din, ann's call carried only to the middle of the crowd. Four passengers for nakawa
heard it, and the three who could pay 4 climbed on. Kato and zed called the same route for the same
fare, but zed was louder, and took all seven who were waiting for kibuye and nateete.

Nobody has earned anything yet, since no bus is full. Two seconds later, round 2's board shows ann
with 15 voice and a bus that's "3/8 for mukono". She needs five more riders before those three lose
patience.

To play with friends, listen on an address that they can reach. Each of them connects and joins under
a name of their own, and then anyone types `start`.

## Commands and options
| Command | What it does |
|-|-|
| `join NAME [PARK]` | Joins a park, which is `old` unless you name one. Each park has its own game. During one that you left, it takes your bus back |
| `hire NAME [STYLE]` | Adds a computer conductor, who is `cheap`, `steady` (the default) or `loud` |
| `fire NAME` | Sends a computer conductor home |
| `start` | Starts the game, once three to six conductors are there, hired ones included |
| `call DESTINATION FARE LOUDNESS` | Your secret move. The fare and the loudness are each 1 to 9 |
| `rest` | Stays silent for this round |
| `call mukono 4 5 round 2`, `rest round 2` | The same moves, for that round and no other |
| `look`, `map`, `help`, `quit` | Shows the board, the routes or the rules, or leaves |

| Server option | What it sets | Default |
|-|-|-|
| `--listen ADDRESS:PORT` | Where players connect | It has to be given |
| `--rounds N` | How many rounds a game has | 15 |
| `--round-time TIME` | How long conductors have to move | 45s |
| `--pause TIME` | The gap between rounds | 2s |
| `--idle-time TIME` | How long you may be silent outside a game | 10m |
| `--lost-time TIME` | How long your machine may receive none of what it's sent | 1m |
| `--seed N` | Gives games with equally many conductors the same passengers | Each game gets its own |

A game has at least one round, and every time but the pause has to be over 0s. The server exits with
2 for a bad option, and with 1 if it can't listen.

## The rules
    park -+- nakawa -+- ntinda
          |          +- kireka --- mukono
          +- kibuye -+- nateete
                     +- kajjansi - entebbe

- **Rounds.** A round is played when every conductor in the park has moved, or when its time is up.
  A move can't be taken back, and making none is a rest.
- **When a move is made.** A broken connection can lose a line, so your move is made when the park
  announces "NAME is ready." Wait for that line before you leave. Such a move is always played,
  however you then leave, unless your park is forgotten. One that was never announced is never played.
- **Naming the round.** A move that ends with `round N` is refused if another round is open, and
  isn't kept for later. With a `--pause` under 1s, every move has to name its round, and the prompt
  shows how. Otherwise you may leave it out, but such a move counts for the round that's open when it
  arrives. If it's late by more than the pause, that's a round whose board you haven't seen.
  A move doesn't name its game, so one that's delayed until the same round of your park's next game
  is played there.
- **Voice.** You start with 20, and a call costs its loudness. In each round that you don't call,
  you get 2 back, up to 20.
- **The din.** A call's *reach* is its loudness less the din. The din is half of your rivals'
  average loudness, rounded down, and a rival who is silent or away counts as 0. A reach of 1 is
  heard at the front of the crowd, 2 in the middle and 3 at the back.
- **Boarding.** Passengers choose one by one, longest standing first. Each considers the buses that
  she hears, that go by her stop, that she can pay for and that have room. She takes the best by
  `reach - 2 x fare - empty seats`, so a bus that's nearly full draws a crowd. If several tie for
  best, each has an even chance of her, whatever its bay. The same seed and moves give the same draws.
- **Patience.** A rider climbs off if you haven't left 2 to 4 rounds after she boarded, or if you
  call a route that misses her stop. She then avoids your bus until she has climbed off another.
- **The road.** A full bus makes one stop each round, and is back for the round after it reaches its
  destination. Each rider pays the fare that was being called when she boarded.
- **The end.** After the last round, buses that have left finish their trips. Riders in a bus that
  never left pay nothing.

## Computer conductors
While a park has no game, anyone in it may hire or fire one. It stays from game to game, and is never
dropped for silence. Bays are in the order that conductors joined or were hired.

It decides from the board as each round opens, so no round waits for it. With less than 4 voice, it
rests. If it has riders, it keeps its destination. Otherwise it calls the route whose stops have the
most passengers waiting, and a tie goes to the first on the board.

| Style | Fare | Loudness, or all its voice if that's less |
|-|-|-|
| `cheap` | the route's number of stops + 1 | 4 |
| `steady` | the route's number of stops + 2 | 5 |
| `loud` | the route's number of stops + 2 | 7 |

- **People come first.** If you join a full park between games, the conductor who was hired last goes
  home. A park is forgotten when its last person leaves or is dropped, even during a game.
- **Stand-ins.** If you leave during a game, for any reason, your move in the open round stands, or
  you rest if none was announced. From the next round to open, a steady conductor works your bus under
  your name, with its voice, riders and coins. It goes when you come back, or the game ends.

## Coming back
If you've left a game, however you left, connect again and type `join NAME [PARK]` as before. You take
your bus back as it now stands, keep your old place in every list, and stay after the game. Everyone
is told. You alone are reminded of the bus's last call, yours or the stand-in's, and then shown what
`look` would show. A call in the open round is still secret, so the reminder is of the one before it.

A move that the bus already has in the open round stands, even the stand-in's. If it has none and is
in the park, you may move, and the round waits for you, though it gets no more time.

- **The name is enough.** Anyone who types it while you're away gets your bus, and you can't have it
  back while they're there.
- **The server has to have seen you go.** If your connection dies without closing, you're refused until
  the next thing that's sent to you has waited for the lost time. Every other join during a game is
  refused too, including one under a hired conductor's name.
- **Someone has to have stayed.** A park is forgotten when its last person leaves, so if you were
  playing alone, there's no game to come back to.
- **A bus may be taken back three times in a round,** counting the pause after it, until the result
  is announced. A further join is told to wait for the next round. Its connection stays open, and
  nobody else is told. Each bus has its own count, which starts afresh as each round opens, and
  refused joins don't count. Anyone who uses your name while you're away uses up your returns.

## Connections and their limits
**Silence.** While your park has no game, or before you join one, you're disconnected once you've been
silent for the idle time. That counts from your own last line, even a blank or refused one, or from
the end of your park's last game if that's later. During a game, you may be silent for any time. While
you've stopped reading and the server can't send to you, it can't see your lines either. You then
stay, even past your idle time, until you catch up or the lost time is up.

**Dead lines and slow readers.** Once something sent to you has waited for the lost time, with none of
what's waiting getting through to your machine, you leave as if you had hung up, at most two seconds
later. That holds in a game or between games, however little is waiting. As long as your machine
receives what's sent, you needn't type anything. If you stop reading, it receives until its buffer is
full, and may take no more until you've read most of that. So a very slow reader who is that far
behind can be dropped too. The system may give up on a dead line before a long lost time is up. It
does so after a few minutes with nothing waiting, or else after about a quarter of an hour.

**Who can get in.** The server saves nothing. It has no passwords or encryption, so anyone who can
reach it can join a park that isn't playing, and anyone in a park may start its game. There's no cap
for one address, since a club may share one, so one address can take nearly every connection. One
person may keep a park to themselves, even `old`, by playing alone and starting each game at once.
Others are told to try another.

**Floods.** A player who falls 64 KB behind is dropped. Between games, joining, leaving, hiring and
firing have no limit in pace. Everyone is told of each, so a flood of them can put a slow reader that
far behind.

## What's proved
The proofs are about the rules of a park and its game, with the map as it's written in
src/routes.stet. They cover the steps that finish, and most don't rule out a crash. The next section
says what they leave to tests.

**Boarding**
- Whoever boards a bus heard its call in that round. Its route includes her stop, and she's down for
  the fare that was called, which she can afford.
- She draws her bus from a list that has each of those she likes best exactly once, and no other.
- When the crowd has chosen, nobody is left standing while a bus that suits her has room, apart from
  the one that she avoids.
- No bus holds more riders than seats, and a bus in the park leaves exactly when it's full.
- The crowd is in order of how long each has stood, and nobody stands for a fifth round. Riders who
  climb off go to the back, and count their rounds afresh.
- Calling louder never loses you a listener, and never wins one for a rival.

**Fares and voice**
- Every rider's stop is still ahead of her bus. In each round, a bus on the road makes its next stop,
  and earns exactly the fares of those who wanted it, who get off. A bus in the park earns nothing.
  The last trips pay the fares of everyone on the road, and no others.
- A call costs exactly its loudness, and is never accepted from a conductor with less voice left.
  Everyone else gets 2 back, up to 20.

**Moves and time**
- Your move goes to your own bus, and to no other. The park accepts and announces it exactly when the
  round is open and has time left, the move names that round (or none, with a pause of 1s or more),
  and your bus is in the park, hasn't moved and has the voice for it.
- Once a move that names its round is accepted, a repeat changes nothing for the rest of that game.
- If two players' moves arrive in time, and each would be accepted alone, either order leaves the park
  the same. A round's outcome depends on nothing but the state of the game.
- A park ends a round exactly when it finds that the time is up, or that no person who's still there
  can move. Moving, leaving and coming back don't change the deadline.
- A player's idle time is up exactly when their park has no game, and both their last line and the end
  of its last game are at least that long ago.

**Secrecy**
- Until the round is played, what your move was makes no difference to how it's announced, to when the
  round ends, or to the park's answer to anything that anyone does, even taking your bus back.
- Unless your move ends the round, the server queues that announcement and nothing more.

**Computer conductors**
- A computer's move depends only on its style, its voice, its load and destination, and how many wait
  for each stop. It rests exactly when it has less than 4 voice, and never calls a route that misses
  one of its riders.
- Each one makes the move that it would choose if nobody had moved, and a stand-in plays as steady.
  The game checks that move as it does a person's, and never refuses it.
- As time passes, a person who's there and hasn't moved is given no move and loses no voice.

**Joining and coming back**
- Between games, a join is accepted exactly when the name is free and fewer than six people are there.
  Joining, hiring and firing send no person home, and change nothing if they're refused.
- During a game, a join is accepted exactly when a bus has that name, its conductor is no longer in
  the park, and its count of returns is under three. You get your old place, and that count goes up by
  one. Nothing else in the park changes, so no bus gets a second move.
- Moves and leaving change no such count, and they all go back to 0 exactly when another round opens.
- Once a round is played, each call in it is its bus's last call. Other buses keep the one they had.

## What's only tested
**The server's own work is only tested.** That covers reading each line, passing on the right name,
move, round and time, checking each park's clock on time, and sending the right words to the right
people. It covers the options, the limits on a connection, dropping the silent and the lost, and
taking a person out of their park when their connection ends and no sooner.

**So is every rule that isn't listed above.** These are the ones that come closest to a proved rule:
- Each round lets the crowd choose. A passenger likes a bus as much as the rules say, and her draw is
  even. Her fare stays the same while she waits, and she climbs off or walks away at the right time.
- Each round gets the right deadline, and a game has all its rounds and then its last trips.
- An announced move is played however its player leaves, and a repeat gets the right refusal. A move
  that names no round isn't protected from repeats, so a late one can be played in the next round.
- Apart from a move's announcement, the server adds no secret to what the park says.
- Computer conductors move as every round opens, in the styles that they were hired with. They pick
  the destination, fare and loudness given above, from facts that the board shows.
- The right conductor makes room for a person, no hired one is taken out during a game, and a park
  with no people is forgotten. A game starts with no last calls.

**The tests work in these ways:**
- Random games are played beside a plain version of the rules (src/plain_game.tests), and have to
  agree on every move, event, rider and coin. Buses that tie have to get their share of passengers
  (src/ties.tests).
- The board is checked against the game, and computers' moves are worked out again from nothing but
  the printed board (src/computer_games.tests).
- The scenes in src/scenes run the whole server on a simulated network and clock. Players act at once,
  repeat moves, hang up, come back, stay silent and stop reading. For secrecy, a scene is run with a
  call and with a rest, and every byte that the others receive is compared.
- Against the built server, test/lost_lines.py drops a player's packets or leaves her replies unread,
  and test/run.stet plays 50 games of six at once.

Nothing checks how long a reply takes, and no test fills the server.

Indexes and arithmetic that aren't proved safe are checked at run time. A failure there undoes that
one change, and other parks carry on. If it's in playing a round, that park is stuck until the server
is restarted. No input is known to cause one, and no test does. A failure in asking whether a park is
due would end the server, so that step is proved not to fail.
