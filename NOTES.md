# Notes

## Rules that must always hold
1. A passenger boards only a bus whose call she heard and whose route includes her stop. A
   conductor's bay gives no advantage with any passenger.
2. No bus holds more riders than seats, and no bus leaves until it's full.
3. A rider pays once, when she reaches her stop, and pays the fare that she boarded for.
4. Nobody shouts with voice that they don't have.
5. The order in which secret calls reach the server never changes who boards. A move that names a
   round is played in that round or not at all, however often it's repeated and whatever the pause.
6. Nobody learns a call before its round is played, even by joining under the caller's name.
7. A bus makes at most one move in a round, however its conductor leaves and comes back. A move that
   the park has announced is played, unless the park is forgotten, and a person's move that was never
   announced is never played. A move that a stand-in made while they were away stands.
8. A player's move goes to their own bus, whoever has left. While they're there, nobody else takes
   that bus, and no computer conductor moves for them.
9. Nobody can hold up a round past its time, whether they go quiet, hang up, stop reading, or leave
   and come back.
10. No bus is taken back more than three times in a round, counting the pause after it.
11. A dead line frees its bus in the lost time, but nobody is dropped for silence during a game, or
    before their idle time is up.
12. A computer conductor never cheats. Its move depends only on its style and on what the board shows
    as the round opens, never on anyone's secret move or when it arrives. It's bound by every rule of
    the game that binds a person.
13. A computer conductor never costs a person their place in a park between games.

## Other rules that a player would notice
**Passengers and buses**
- Three passengers for each bus arrive in each round, and a third of them are a party for one stop.
  Two such groups arrive before the first round. Nearer stops are more popular.
- A passenger can pay from 2 to 6 coins more than the number of stops that she rides.
- A passenger who is still standing after four rounds walks away. One who climbs off goes to the back
  of the crowd, and that round is the first of her four.
- Riders who climb off several buses at once rejoin the crowd in bay order.
- A rider who is put off by a new destination can board a rival's bus in the same round.
- A bus drives all the way to its destination, even if it's empty before then.
- Conductors with equal takings share a place.

**Moves and refusals**
- The others are told that you've moved, but not whether you called or rested.
- A move that arrives when its round's time is up is refused. The round's outcome, or the next round,
  can come up to a quarter of a second late.
- A move is refused for the first of these that applies: it can't be read, no game has started, the
  round is over, it names the wrong round or has to name one, the bus is on the road, the player has
  moved, or there's too little voice.
- `hire` and `fire` are refused for the first of these that applies: the line can't be read, the
  sender hasn't joined, the game has started, the name is taken (for `fire`, it's no computer
  conductor's), or for `hire` the park is full.
- A refusal costs nothing, and nobody else is told.
- Anything after `round` but one number from 1 up, that fits in 64 bits, gets "a round is a number
  from 1 up". That doesn't close even a visitor's connection.
- The first word after `hire` is always the name, so `hire loud` hires a steady conductor called loud.
- Names of conductors and parks are 1 to 12 letters (a to z) or digits. Case never matters.

**Leaving and coming back**
- A round that waits only for someone who leaves is played at once, however soon they come back.
- A bus's last call is kept through rests and trips, even if it was drowned out, until the game ends.
- A game lasts until its result is announced. So a stand-in is announced even for someone who leaves
  in the last round, or in the pause after it, though it never gets to move, and they can still
  come back in that pause.
- After the result, those who are there can start another game, and a leaver who joins then goes to
  the end of the list.

**Connections**
- A connection is closed for a line of over 256 bytes. Before joining, it's also closed for a line
  that's no command, or once a reply has been held up for the lost time.
- If a line closes the connection, the reply ends with "Goodbye." A connection that begins as HTTP,
  TLS or STUN does is closed with nothing sent but the greeting.
- Typing doesn't put off the lost time. A player who is lost gets no goodbye, and their connection is
  reset.
- Part of a line doesn't end a player's silence, though it does a visitor's. A player whose idle time
  is up stays if their line arrives, or their game starts, in the next tenth of a second.
