# Reviews

## 2027-01-09, of 21b3759

**No bug found.**

### What was tried

All of this was on the built server, over sockets.

- 8,668 random rounds with 22,001 wipes, while people joined, quit, named wrongly and took leavers' names. Refusals, boards, `review`, `review NAME` and 56,273 score tables all matched a model that was written for this review.
- 120 rounds against 1 to 5 bots, in 60 rooms at once, with `--turn-time 1s`. All 902 of the bots' wipes were the ones that NOTES.md calls for. Wipes and namings came on time, or at most about a quarter of a second late.
- Six players starting, wiping and naming at once, 300 times. Each time there was one round, one wipe and one win.
- Capitals, tabs, CR LF, telnet's opening bytes, escape codes, accents, malformed paths, lines of 256 and 257 bytes, and turn times from 1s to 99999999h.
- A half-closed connection, a reset one, 5,000 `look`s sent before reading, 900 rooms, and a shutdown during a round followed by a restart.
- Six ways to guess the true face from a shortlist alone, over 12,000 deals. Each was right 12 to 13% of the time, which is chance.

Working out a deal's seed wasn't tried, and nor was learning a secret from how long a reply takes.

### For the owner to decide

These follow README.md and NOTES.md, but could hurt a player. Each was seen.

1. **During a race, `score` holds back faces, so a row can change when someone else leaves.** ann's wipe crossed off 3 of her faces, and she then named a wrong one. Her row was `ann 1 0 1 0 0`. bob quit, which ended the round, and it became `ann 1 0 1 3 0`. The ticket says that nobody else's row changes because a player left. `help` explains the delay, but the table doesn't. Is holding them back what you want? This is NOTES.md's open question.
2. **A lost connection wipes out an evening's score.** ann had a win, her connection was reset, and she joined again at once as `ann 0 0 0 0 0`. The limit on silence does the same to someone who is only waiting. In a simulated round, bob was out and ann took 110 seconds a turn. After 30 minutes bob was cut off, and his win went with him. You settled that limit before there was a score. Should it still apply while a round is under way?
3. **A bot's wipe shows when it's down to one face.** It then wipes the first tile that hasn't been shown, which is usually one where faces never differ, such as A1. Bots wiped A1 75 times, and every time they had one face left. The rules allow this, since it's a move, but a player who knows it is warned to guess before the bot names the face. Should a bot hide it?
4. **A stranger can spoil a room.** Someone joined, and between rounds sent `bot easy` and `dismiss bot1` 400,000 times. A player there was sent 9.6 MB of notices. In a second try, a player who read 80 KB a second was cut off for falling behind, and so lost their row. Other rooms weren't slowed. Also, one person with two connections won before the first wipe, by naming the one face on both lists. You settled that players are trusted, so this matters only if strangers can reach the server.
