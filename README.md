# Leaving When Full

Three to six minibus conductors compete for the crowd in a taxi park. In each round, everyone
secretly picks a destination, a fare and a loudness. A bus leaves only when its 8 seats are full,
riders pay at their stops, and whoever has earned the most after 15 rounds wins.

## Running it
    stet build
    tmp/main --listen 127.0.0.1:7000

Each player connects with any line-by-line client, such as `nc 127.0.0.1 7000`, and types:

    join ann
    start
    call mukono 4 5

| Command | What it does |
|-|-|
| `join NAME [PARK]` | Joins a park, which is `old` unless you name one. Each park has its own game |
| `start` | Starts the game, once three to six players are there |
| `call DESTINATION FARE LOUDNESS` | Your secret move. The fare and the loudness are each 1 to 9 |
| `rest` | Stays silent for this round |
| `look`, `map`, `help`, `quit` | Shows the board, the routes or the rules, or leaves |

The server's options are `--rounds 15`, `--round-time 45s`, `--pause 2s` (between rounds) and
`--seed N`, which gives every game the same passengers. It saves nothing. It has no passwords or
encryption, so anyone who can reach it can join a park that isn't playing.

## The rules
    park -+- nakawa -+- ntinda
          |          +- kireka --- mukono
          +- kibuye -+- nateete
                     +- kajjansi - entebbe

- **Rounds.** A round is played when every conductor in the park has moved, or when its time is up.
  A move can't be taken back, and making none is a rest.
- **Voice.** You start with 20, and a call costs its loudness. In each round that you don't call,
  you get 2 back, up to 20.
- **The din.** A call's *reach* is its loudness less the din. The din is half of your rivals'
  average loudness, rounded down, and a rival who is silent or away counts as 0. A reach of 1 is
  heard at the front of the crowd, 2 in the middle and 3 at the back.
- **Boarding.** Passengers choose one by one, longest standing first. Each considers the buses that
  she hears, that go by her stop, that she can pay for and that have room. She takes the best by
  `reach - 2 x fare - empty seats`, so a bus that's nearly full draws a crowd.
- **Patience.** A rider climbs off if you haven't left 2 to 4 rounds after she boarded, or if you
  call a route that misses her stop. She then avoids your bus until she has climbed off another.
- **The road.** A full bus makes one stop each round, and is back for the round after it reaches its
  destination. Each rider pays the fare that was being called when she boarded.
- **The end.** After the last round, buses that have left finish their trips. Riders in a bus that
  never left pay nothing.

## What's proved
- Whoever is newly aboard a bus after a round heard its call in that round. Its route includes her
  stop, and she's down for the fare that was called, which she can afford.
- A passenger picks no bus only if none that suits her has room, apart from the one that she avoids.
- No bus holds more riders than seats, and a bus that has just left is full.
- Swapping the order of two conductors' moves changes neither the game nor whether each is accepted.
  Playing a round depends on nothing but the game.
- Every rider's stop is still ahead of her bus. At each stop, just those who wanted it get off, and
  the bus earns exactly their fares.
- A call costs exactly its loudness, and is never accepted from a conductor with less voice left.
- Calling louder never loses you a listener, and never wins one for a rival.

## What's only tested
The map itself, which bus a passenger likes best, patience, that no passenger is lost or doubled, and
that final takings are the fares of the buses that left. So is everything around the game: reading
commands, what players are told, that nothing they see gives away a secret move, the clock, and
players who act at once, hang up or stop reading. test/run.stet plays 50 games of six at once against
the built server.

Indexes and arithmetic that aren't proved safe are checked at run time. A failure there undoes that
one change, and other parks carry on.
