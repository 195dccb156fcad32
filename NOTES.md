# Notes

## Open questions about the spec
- Should a move name its game too? Here it names only a round. So one that's delayed until the same
  park has started another game, and has that round open, is played in the new game.
- Should a player who has stopped reading be dropped as soon as their idle time is up? While they're
  too far behind to be sent anything, their lines aren't read, so the server can't tell whether
  they're silent. Here rule 10 wins, and they stay until they catch up or read nothing for a minute.

## Rules that must always hold
1. A passenger boards only a bus whose call she heard and whose route includes her stop.
2. No bus holds more riders than seats, and no bus leaves until it's full.
3. The order in which secret calls reach the server never changes who boards. Moves that name the
   open round board the same passengers in whatever order they arrive, however often each is
   repeated, with any pause.
4. Nobody learns my call before the round is played.
5. A rider pays once, when she reaches her stop, and pays the fare that she boarded for.
6. Nobody shouts with voice that they don't have.
7. A player who goes quiet, hangs up or stops reading can't hold up a round past its time.
8. A player's move goes to their own bus, whoever has left.
9. A move that names a round is played in that round or not at all.
10. Nobody is dropped for silence during a game, or before their idle time is up.

## Other rules that a player would notice
- Three passengers for each bus arrive in each round, and a third of them are a party for one stop.
  Two such groups arrive before the first round. Nearer stops are more popular.
- A passenger can pay from 2 to 6 coins more than the number of stops that she rides.
- Between buses that she likes equally, a passenger takes the first from a bay that's drawn for her
  at random.
- A passenger who is still standing after four rounds walks away. One who climbs off goes to the back
  of the crowd, and that round is the first of her four.
- A rider who is put off by a new destination can board a rival's bus in the same round.
- A bus drives all the way to its destination, even if it's empty before then.
- The others are told that you've moved, but not whether you called or rested.
- A move that arrives when its round's time is up is refused. The round's outcome, or the next round,
  can come up to a quarter of a second late.
- A move is refused for the first of these that applies: it can't be read, no game has started, the
  round is over, it names the wrong round or has to name one, the bus is on the road, the player has
  moved, or there's too little voice. A refusal costs nothing, and nobody else is told.
- Anything after `round` but one number from 1 up, that fits in 64 bits, gets "a round is a number
  from 1 up". That doesn't close even a visitor's connection.
- Conductors with equal takings share a place.
- Nobody can join a park during its game. Afterward, those who are still there can start another.
- The bus of a player who leaves stays in the game and in the result, with a silent conductor. A call
  that they had already made stands, and they can't get the bus back by connecting again. A park is
  forgotten when its last player leaves.
- Names of players and parks are 1 to 12 letters (a to z) or digits. Case never matters.
- A connection is closed for a line of over 256 bytes, or for falling 64 KB behind or reading nothing
  of what's waiting for a minute. Before joining, it's also closed for a line that's no command.
- Part of a line doesn't end a player's silence, though it does a visitor's. A player whose idle time
  is up stays if their line arrives, or their game starts, in the next tenth of a second.
- If a line closes the connection, the reply ends with "Goodbye." A connection that begins as HTTP,
  TLS or STUN does is closed with no reply.
- Without `--seed`, each game gets its own passengers.
