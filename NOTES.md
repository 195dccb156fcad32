# Notes

## Open questions about the spec
- Should riders who climb off several buses at once rejoin the crowd in a random order? Here they go
  in the order of those buses' bays. No passenger weighs a bay, but this settles who chooses first.
  Changing it would alter games that have no tie, and the ticket lets only ties fall differently. Over
  40,000 games of conductors who all call alike, bays' averages differed by half a coin at most.

## Rules that must always hold
1. A passenger boards only a bus whose call she heard and whose route includes her stop.
2. No bus holds more riders than seats, and no bus leaves until it's full.
3. The order in which secret calls reach the server never changes who boards. Moves that name the
   open round board the same passengers in whatever order they arrive, however often each is
   repeated, with any pause.
4. Nobody learns my call before the round is played, even by joining under my name.
5. A rider pays once, when she reaches her stop, and pays the fare that she boarded for.
6. Nobody shouts with voice that they don't have.
7. A player who goes quiet, hangs up or stops reading can't hold up a round past its time.
8. A player's move goes to their own bus, whoever has left.
9. A move that names a round is played in that round or not at all.
10. Nobody is dropped for silence during a game, or before their idle time is up.
11. A computer conductor never cheats. Its move depends only on its style and on what the board shows
    as the round opens, never on anyone's secret move or when it arrives. It's bound by every rule of
    the game that binds a person.
12. A computer conductor never moves for a person who's still there, and never costs a person their
    place in a park between games. A move that a stand-in made while they were away stands.
13. Leaving and coming back never gives a bus a second move in a round, or a round more time.
14. Nobody takes a bus from a person who's still there.
15. A dead line frees its bus in the lost time, and a player who's only quiet keeps theirs.
16. A conductor's bay gives no advantage with any passenger.
17. No bus is taken back more than three times in a round, counting the pause after it.
18. A move that the park has announced is played however its player leaves, unless the park is
    forgotten. One that was never announced is never played.

## Other rules that a player would notice
- Three passengers for each bus arrive in each round, and a third of them are a party for one stop.
  Two such groups arrive before the first round. Nearer stops are more popular.
- A passenger can pay from 2 to 6 coins more than the number of stops that she rides.
- A passenger who is still standing after four rounds walks away. One who climbs off goes to the back
  of the crowd, and that round is the first of her four.
- A rider who is put off by a new destination can board a rival's bus in the same round.
- A bus drives all the way to its destination, even if it's empty before then.
- The others are told that you've moved, but not whether you called or rested.
- A move that arrives when its round's time is up is refused. The round's outcome, or the next round,
  can come up to a quarter of a second late.
- A move is refused for the first of these that applies: it can't be read, no game has started, the
  round is over, it names the wrong round or has to name one, the bus is on the road, the player has
  moved, or there's too little voice. A refusal costs nothing, and nobody else is told.
- Anything after `round` but one number from 1 up, that fits in 64 bits, gets "a round is a number
  from 1 up". That doesn't close even a visitor's connection.
- Conductors with equal takings share a place.
- During a game, a join is accepted only under the name of a person who has left that game. Afterward,
  those who are there can start another, and a leaver who joins then goes to the end of the list.
- A bus's last call is kept through rests and trips, even if it was drowned out, until the game ends.
- A round that waits only for someone who leaves is played at once, however soon they come back.
- A game lasts until its result is announced. So a stand-in is announced even for someone who leaves
  in the last round, or in the pause after it, though it never gets to move, and they can still
  come back in that pause.
- `hire` and `fire` are refused for the first of these that applies: the line can't be read, the
  sender hasn't joined, the game has started, the name is taken (for `fire`, it's no computer
  conductor's), or for `hire` the park is full. Nobody else is told.
- The first word after `hire` is always the name, so `hire loud` hires a steady conductor called loud.
- Names of conductors and parks are 1 to 12 letters (a to z) or digits. Case never matters.
- A connection is closed for a line of over 256 bytes, or for falling 64 KB behind. Before joining,
  it's also closed for a line that's no command, or once a reply has been held up for the lost time.
- Typing doesn't put off the lost time. A player who is lost gets no goodbye, and their connection is
  reset.
- Part of a line doesn't end a player's silence, though it does a visitor's. A player whose idle time
  is up stays if their line arrives, or their game starts, in the next tenth of a second.
- If a line closes the connection, the reply ends with "Goodbye." A connection that begins as HTTP,
  TLS or STUN does is closed with no reply.
- Without `--seed`, each game gets its own passengers.
