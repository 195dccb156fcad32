# Reviews

## 2027-01-07, at bb5621e
**No bug found.** Three things are left for the owner to decide, below.

### What was tried, on the built server
- 600 random games of three to six, with hired conductors and 5,707 returns. Each was checked from the
  printed text alone: every move against what was sent, computers' and stand-ins' moves, reach, voice,
  loads, departures, coins, last calls, and the order of the list afterward.
- Odd lines (capitals, CR LF, tabs, NUL, escapes, a byte order mark, 256 and 257 bytes, huge rounds), a
  line typed in pieces across two rounds, and extreme values of each option but `--listen`.
- Floods of blank lines, `look`, `help`, `hire` and `fire`, and returns. Rounds kept their time under
  the first three. Under the rest, a player who kept reading was answered at once and never dropped.
- 14,936 games of six at once, which filled the server. All reached their result, in 265 MB. A full
  server turned newcomers away and put out no player. A shutdown in mid-game said goodbye.
- A rival's `look` took the same time after a call as after a rest (medians within 1 microsecond).

### For the owner to decide, worst first
1. **Should a player whose network drops have to miss the whole game?** The ticket and README.md refuse
   a return while the server still sees the player, but don't say how long that is. With the default
   options, ann's packets were silently dropped from round 1, and `join ann` was tried every second.
   It was still refused after 13 minutes, when the game was over. No stand-in took her bus, she ended
   with 0 coins, and bob waited the full 45 s in each of the 15 rounds. So coming back helps after a
   closed client, but not after this kind of lost connection.
2. **Is it acceptable that a flood of returns lets a rival take a paused player's bus?** NOTES.md asks
   about the pace, and this is what it can cost. Mal sent `join mal` and `quit` over and over for 25 s
   (166,000 returns) while bob wasn't reading. Bob was dropped with "You fell too far behind", and a
   stranger's `join bob` then got his bus.
3. **Should a move count if its connection is reset right after it?** Bob sends `rest`. A few
   microseconds later, ann sends `call mukono 4 5` and `quit`, and closes with the board still unread,
   which resets the connection. In 15 of 500 tries, the round said "ann is silent." Her call was always
   played (500 of 500 each) if it came first, if it came 1 ms later, or if she had read the board. So
   here the order of arrival can change who boards. It isn't counted as a bug, because she broke the
   connection before she was told "ann is ready."
