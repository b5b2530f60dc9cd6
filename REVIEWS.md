# Reviews

## 2027-01-09, of 21b3759

**No bug found.**

### What was tried

All of this was on the built server, over sockets.

- 8,668 random rounds with 22,001 wipes, while people joined, quit, named wrongly and took leavers' names. Refusals, boards, `review`, `review NAME` and 56,273 score tables all matched a model that was written for this review.
- 120 rounds against 1 to 5 bots, in 60 rooms at once, with `--turn-time 1s`. All 902 of the bots' wipes were the ones that NOTES.md calls for. Wipes and namings came on time, or at most about a quarter of a second late.
- Six players starting, wiping and naming at once, 300 times. Each time there was one round, one wipe and one win.
- Capitals, tabs, CR LF, telnet's opening bytes, escape codes, accents, malformed paths, lines of 256 and 257 bytes, and turn times from 1s to 99999999h.
- A half-closed connection, a reset one, 5,000 `look`s sent before reading, 900 rooms, and a shutdown during a round followed by a restart.
- Six ways to guess the true face from a shortlist alone, over 12,000 deals. Each was right 12 to 13% of the time, which is chance.

Working out a deal's seed wasn't tried, and nor was learning a secret from how long a reply takes.

### For the owner to decide

These follow README.md and NOTES.md, but could hurt a player. Each was seen.

1. **During a race, `score` holds back faces, so a row can change when someone else leaves.** ann's wipe crossed off 3 of her faces, and she then named a wrong one. Her row was `ann 1 0 1 0 0`. bob quit, which ended the round, and it became `ann 1 0 1 3 0`. The ticket says that nobody else's row changes because a player left. `help` explains the delay, but the table doesn't. Is holding them back what you want? This is NOTES.md's open question.
2. **A lost connection wipes out an evening's score.** ann had a win, her connection was reset, and she joined again at once as `ann 0 0 0 0 0`. The limit on silence does the same to someone who is only waiting. In a simulated round, bob was out and ann took 110 seconds a turn. After 30 minutes bob was cut off, and his win went with him. You settled that limit before there was a score. Should it still apply while a round is under way?
3. **A bot's wipe shows when it's down to one face.** It then wipes the first tile that hasn't been shown, which is usually one where faces never differ, such as A1. Bots wiped A1 75 times, and every time they had one face left. The rules allow this, since it's a move, but a player who knows it is warned to guess before the bot names the face. Should a bot hide it?
4. **A stranger can spoil a room.** Someone joined, and between rounds sent `bot easy` and `dismiss bot1` 400,000 times. A player there was sent 9.6 MB of notices. In a second try, a player who read 80 KB a second was cut off for falling behind, and so lost their row. Other rooms weren't slowed. Also, one person with two connections won before the first wipe, by naming the one face on both lists. You settled that players are trusted, so this matters only if strangers can reach the server.

## 2027-01-09, a second review, of d52d8ef

**No bug found.** The code is the same as in the review above, so this one looked elsewhere.

### What was tried

All of this was on the built server, over sockets.

- 320 rounds in which five people made long, smearing wipes between a bot's turns, some until every tile was shown. All 1,415 of the bots' wipes were the right ones. A sharp bot's was checked against every legal path.
- 100 clients at a time in 20 rooms, joining, quitting, resetting, and seating and dismissing bots at random, with `--turn-time 1s`. In 146,903 commands there was no panic, no cut-off and no line over 80 columns, and every room closed afterwards.
- Bots' timing with 3,000 rooms of five sharp bots, and with 30 while 200 connections flooded the server. No wipe was early, or over about a quarter of a second late. After the server was paused for 12 seconds, play went on in order and nobody lost a turn to the pause.
- The limit on silence, in real time. An unseated connection, a seated player, a watcher and one with half a line typed were each closed at 30 minutes. Players who were still in a round weren't.
- 100,000 rounds on one connection, and 40,000 rooms that were dropped. The score stayed right, and memory stayed at about 3 MB.
- Reply times, as a way to learn a secret. Over 3,000 wipes on loopback, the time told whether a wipe had helped a rival 48 to 54% of the time, which is about chance. The time of `score` showed nothing either.
- 200 fresh starts, which dealt 200 different walls. Working out a seed still hasn't been tried.
- A full server, a port in use, signals, 2,000 rejoins straight after `quit`, news arriving during half a line, and odd forms of tiles, line ends and turn times. A player who stops reading altogether is cut off, but keeps their seat for about a minute first.

### For the owner to decide

These follow README.md and NOTES.md, but could hurt a player. Each was seen. The four questions above are still open.

5. **A name that comes too late can put a player out of the next round.** ann named Cleo and won, and typed `start` at once. bob's `name Cleo`, meant for the round that she'd just won, arrived after the deal. His new list had a Cleo too, so he was out before the first wipe. In 600 tries, the late name put him out 100 times, won him the new round 10 times, and was refused the rest. It takes a quick `start`, but a close race is just when a rival is still typing. Should there be a short pause before the next deal, or should a deal avoid the last true face's name?
6. **Someone who has walked away holds up each round, and can't be removed.** bob stayed connected and typed nothing. ann named a wrong face, and then had to wait 4 minutes for his two turns to run out, since `start` is refused during a round. `dismiss bob` is refused too, and he was dealt into the next round. That can go on until his 30 minutes of silence are up. Moving to another room costs everyone their score. Should a player who is put out for missing turns sit out the next deals, until they type something?
