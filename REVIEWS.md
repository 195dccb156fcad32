# Reviews

## 2027-01-07, at bb5621e
**No bug found.** Three things are left for the owner to decide, below.

### What was tried, on the built server
- 600 random games of three to six, with hired conductors and 5,707 returns. Each was checked from the
  printed text alone: every move against what was sent, computers' and stand-ins' moves, reach, voice,
  loads, departures, coins, last calls, and the order of the list afterward.
- Odd lines (capitals, CR LF, tabs, NUL, escapes, a byte order mark, 256 and 257 bytes, huge rounds), a
  line typed in pieces across two rounds, and extreme values of each option but `--listen`.
- Floods of blank lines, `look`, `help`, `hire` and `fire`, and returns. Rounds kept their time under
  the first three. Under the rest, a player who kept reading was answered at once and never dropped.
- 14,936 games of six at once, which filled the server. All reached their result, in 265 MB. A full
  server turned newcomers away and put out no player. A shutdown in mid-game said goodbye.
- A rival's `look` took the same time after a call as after a rest (medians within 1 microsecond).

### For the owner to decide, worst first
1. **Should a player whose network drops have to miss the whole game?** The ticket and README.md refuse
   a return while the server still sees the player, but don't say how long that is. With the default
   options, ann's packets were silently dropped from round 1, and `join ann` was tried every second.
   It was still refused after 13 minutes, when the game was over. No stand-in took her bus, she ended
   with 0 coins, and bob waited the full 45 s in each of the 15 rounds. So coming back helps after a
   closed client, but not after this kind of lost connection.
2. **Is it acceptable that a flood of returns lets a rival take a paused player's bus?** NOTES.md asks
   about the pace, and this is what it can cost. Mal sent `join mal` and `quit` over and over for 25 s
   (166,000 returns) while bob wasn't reading. Bob was dropped with "You fell too far behind", and a
   stranger's `join bob` then got his bus.
3. **Should a move count if its connection is reset right after it?** Bob sends `rest`. A few
   microseconds later, ann sends `call mukono 4 5` and `quit`, and closes with the board still unread,
   which resets the connection. In 15 of 500 tries, the round said "ann is silent." Her call was always
   played (500 of 500 each) if it came first, if it came 1 ms later, or if she had read the board. So
   here the order of arrival can change who boards. It isn't counted as a bug, because she broke the
   connection before she was told "ann is ready."

## 2027-01-07, at 5c48bae
**No bug found.** This review looked where the one above didn't. It adds one thing for the owner to
decide, and the three above are still open.

### What was tried, on the built server
- 400 random games of three to six people, checked from the printed text. The crowd added up in every
  round, and no call boarded more than could hear it and take it. Each of 3,080 trips on which nobody
  had climbed off paid exactly the fares boarded for, including 1,060 whose fare changed as they filled.
- Up to 8,000 open connections asking for one left bus at once, and hanging up. Up to 830 KB of news
  came of a burst, in a game or between games, but a player who kept reading was never dropped.
- Floods from up to 400 visitors, or players in other parks. Rounds kept their time, and the slowest
  reply to a player took 0.4 s.
- Five players of a park 64 KB behind at once, while the sixth came and went. Also a server with a
  memory limit of 32 or 128 MB, filled with slow readers. A game in another park carried on, even for
  a player in the middle of a line. Memory stayed at 3 MB while 100,000 parks came and went.
- Idle time on the real clock: a visitor, part of a line, and a player who had come back. In 300 races
  of `start` against a player's idle time, nobody was dropped from a game that had begun.
- `--listen` with a name, IPv6, bad addresses and a port in use, and a restart on the same port. A
  shutdown in the last round, with one move made, announced no false result.
- A whole game piped in at once, 5,000 piped `help`s, and commands in capitals that resemble HTTP.
- The server suspended for 8 s in a round of 2 s. It played just that round when it resumed. A call
  sent meanwhile was refused as late, and wasn't played in the next round.

### For the owner to decide
1. **Should a tie favor whoever joined just before their rival?** NOTES.md says that a passenger who
   likes two buses equally takes "the first from a bay that's drawn for her at random". That isn't an
   even chance: of two neighboring bays, the earlier wins the draw 2 to 1 in a game of three, and 5 to
   1 in a game of six. One more rider then draws the crowd, and bays stay the same from game to game.
   These ran with `--pause 0s` and no seed:
   - With `--rounds 1`, ann and bob join first, both call `mukono 3 9`, and the others rest. Moves are
     sent in random order. In 1,000 games of three, ann boarded more in 666, and bob in 331. In 1,000
     games of six, it was 575 to 119. For opposite bays, it was about even (371 to 332).
   - Ann hires kato and then zed, both steady, and always rests. In 3,000 whole games, kato won or
     shared the win in 1,999, and zed in 1,382. They averaged 147 and 137 coins.

   It isn't counted as a bug, because it's the rule that NOTES.md gives, and the order in which calls
   arrive plays no part. But neither README.md nor `help` tells players that their bay matters.
