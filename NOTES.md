# Notes

## Open questions about the spec
- The spec gives no map, no numbers and no ending. They are chosen here, and README.md lists them.
- May a conductor change a secret call? Here the first call of a round is final. Otherwise it would
  matter whether the change reached the server before or after the last rival's call.

## Rules that must always hold
1. A passenger boards only a bus whose call she heard and whose route includes her stop.
2. No bus holds more riders than seats, and no bus leaves until it's full.
3. The order in which secret calls reach the server never changes who boards.
4. Nobody learns my call before the round is played.
5. A rider pays once, when she reaches her stop, and pays the fare that she boarded for.
6. Nobody shouts with voice that they don't have.
7. A player who goes quiet, hangs up or stops reading can't hold up the game.
