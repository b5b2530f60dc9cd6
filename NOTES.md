# Notes

## Open questions about the spec

- **Does "name the face at any turn" include a rival's turn?** Here it does, since the game is a race. The first right name to reach the server wins.
- **What does a wrong name cost?** Here it puts the player out of the round. Otherwise they could just try every name.
- **Does a smear take back what a tile showed?** Here it doesn't. The tile is hidden again, but it "has been shown", so the faces that it crossed off stay crossed off.
- **Will strangers play each other?** Here players are trusted. Someone who joins twice sees two lists with just one name in common, and wins before the first wipe. Giving the true face another name on each list wouldn't stop them, since the pictures match too. It would take accounts, or one seat for each address, which shuts out players who share one.
- **Does a deal have to resist a determined attacker?** Here it comes from a fresh 64-bit seed and a generator that isn't meant for secrets. Trying every seed would take one core about 150 years, for each round, and no shortcut is known to us. If there are prizes, draw the deal from the system's randomness instead.
- **Should waiting count as silence?** Here it does, except while a player is still in a round. So a watcher or a player who is out can be disconnected during a long round, and one who last typed over 30 minutes ago is disconnected as the round ends. They lose their wins. Without the limit, someone who has walked away would hold a seat, and slow every round.

## What must always hold

1. The true face is on my shortlist exactly once, and any two of my faces differ in some tile and in name. My shortlist and the true face stay as they were dealt.
2. Every uncovered tile is the true portrait's tile.
3. A face of mine is crossed off when a tile that has been shown contradicts it, and only then. So the true face never is.
4. Until the round is over, I learn nothing of the hidden tiles or of a rival's shortlist.
5. I win if I'm the first to name the true face, and in no other way.
6. Nobody wipes out of turn, and a refused move changes nothing.
7. The review tells which tiles each wipe uncovered and smeared, and counts exactly the faces that it crossed off for each player.

## Other rules that a player would notice

- A name of a player or a room is 1 to 12 letters or digits, and is shown in lower case. Case never matters in a command.
- Anyone in a room may start a round. Whoever joins during one watches the wall, and is dealt into the next.
- The first wipe moves along by one player each round: at a deal, whoever last had it goes to the back of the line. A newcomer joins at the back too, and `who` lists the line in order.
- Grout starts 1 to 3 layers deep, and a smear never takes it past 4, so a fresh sponge can uncover any tile.
- A wipe can't go over a tile twice, and has to uncover one that hasn't been shown yet. So a round has at most 70 wipes.
- Naming a face that's crossed off, or isn't on your list, is refused and costs nothing.
- A wrong name crosses nothing off. Rivals hear that it was wrong, but not which face it was until the review.
- A turn that runs out passes on. A player who misses two in one round is out, as is one who disconnects.
- The last player in still has to name the face. If nobody is left, the face is revealed and nobody wins.
- The review counts no help for a player who was already out. It can be read again until the next round is dealt.
- Wins, including those in practice, are counted for as long as the player stays connected.
- A refusal begins with `!`, and leaves the connection open. A line of over 256 bytes closes it, and so does falling 128 KB behind in reading.
- A connection that has sent nothing for 30 minutes is closed, but not while its player is still in a round.
