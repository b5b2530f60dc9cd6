# Notes

## What must always hold

1. The true face is on my shortlist exactly once, and any two of my faces differ in some tile and in name. My shortlist and the true face stay as they were dealt.
2. Every uncovered tile is the true portrait's tile.
3. A face of mine is crossed off when a tile that has been shown contradicts it, and only then. So the true face never is.
4. Until the round is over, I learn nothing of the hidden tiles or of a rival's shortlist beyond the moves that are made, whether the rival is a person or a bot.
5. I win if I'm the first to name the true face, and in no other way.
6. Nobody wipes out of turn, and a refused move changes nothing.
7. The review tells which tiles each wipe uncovered and smeared, and counts exactly the faces that it crossed off for each player.
8. A bot doesn't cheat. What it does, and when, depends only on what a person in its seat could see. It's bound by the same rules of wiping and naming as I am, never names a wrong face, and never stalls a round.
9. The score counts no wipe twice, or for anyone but the player who made it. Asking for it changes nothing, and nobody else hears of it.
10. A name from my room's previous round, even from a leaver's list, never puts me out of this one, or wins it.
11. I'm dealt into a round exactly if I'm in the room and not away. Being away takes nothing off my score.
12. I'm cut off after 30 minutes of silence, but never while I'm still in a round. Unless I'm away, waiting for a round to end never gets me cut off either, and my 30 minutes start afresh when it does. If I'm away, they run from when I last typed, so I can be cut off while I watch, or as my round ends.

## Other rules that a player would notice

### Connections and rooms

- A name of a player or a room is 1 to 12 letters or digits, and is shown in lower case. No two players in a room share a name. Case never matters in a command.
- A refusal begins with `!`, and leaves the connection open. A line of over 256 bytes closes it, and so does falling 128 KB behind in reading.
- Anyone in a room may start a round. Whoever joins during one watches the wall, even under a leaver's name, and is dealt into the next.
- The first wipe moves along by one player each round: at a deal, whoever last had it goes to the back of the line, even if they're away, and the first in line who isn't away wipes first. A newcomer joins at the back too, and `who` lists the line in order.
- The roll call shows `bob`, `bob (away, 2 wins)` or `bot1 (easy, 2 wins)`. It and a round's opening line wrap between players, to fit 80 columns.
- When the last person leaves, the room closes, bots and all. Whoever joins an empty room is told about bots.

### A round

- A face's name is 3 or 4 letters, and gives no hint of which face is true.
- Grout starts 1 to 3 layers deep, and a smear never takes it past 4, so a fresh sponge can uncover any tile.
- A smear hides a tile again, but the faces that the tile crossed off stay crossed off.
- A wipe can't go over a tile twice, and has to uncover one that hasn't been shown yet. So a round has at most 70 wipes.
- Naming a face that's crossed off, or isn't on your list, is refused and costs nothing.
- A wrong name crosses nothing off. Rivals hear that it was wrong, but not which face it was until the review.
- A turn that runs out passes on. A player who misses two in one round is out, as is one who disconnects.
- The last player in still has to name the face. If nobody is left, the face is revealed and nobody wins.

### The review

- The review counts no help for a player who was already out. It can be read again until the next round is dealt.
- `review NAME` answers only the asker, even if NAME has left, and says which face was true. It's refused whenever `review` is, or if NAME wasn't dealt in.
- The tile in `Opal by C4` is from the first wipe to contradict the face, even if its holder was out by then. If that wipe has several, it's the first in reading order, which is A1, B1 and so on to G10. The board and `review NAME` always give the same tile.

### Being away

- Only `back`, or a wipe, a name (right or wrong) or a `start` that's accepted, ends being away. Being away makes no difference to the round that the player is in.
- `back` tells the room `bob is back.`, and is refused from someone who isn't away. The other ways of coming back aren't announced.
- Whoever is away at a deal watches that round, even if they then come back, and it isn't counted for them. They keep their seat in the room and their place in the line.
- Each prompt to someone who is away ends with the line `You're away. Type back to be dealt in.`, and none promises them the next round.

### The score

- `score` can be typed whenever `who` can, and takes no other words. Its table fits 80 columns, and has a row for each person or bot now in the room.
- A round is counted as it's dealt, and a wipe as it's accepted. Practice counts, wins included, and so does a round that nobody wins.
- A wipe's faces are added when the round is over, even if it ends because its last player leaves. Only a player who wiped with no rival still in, as in practice, sees them at once.
- While the asker's room has a round under way, even in practice, the table is followed by `This round's faces may not be counted until it's over.`
- Most wins comes first. A tie goes to the larger `for themselves` minus `for rivals`, as the table shows them, and then by the order of `who`.
- A row starts at zero when its player joins, even under a leaver's name, and goes when they leave. What others' wipes did for a leaver still counts for those others.

### Bots

- Anyone in a room may seat a bot, unless the room is full. It joins as a person does, and is called bot1, bot2 and so on, by the lowest number whose name is free there. A person can't then take that name.
- Anyone may dismiss a bot, but not during a round, even if the bot is only watching.
- When someone whose name is free joins a full room with bots, the most recently seated bot first leaves, as if it had quit, even during a round.
- A bot wipes 3 seconds after its turn begins, and the turn clock never runs out on it.
- An easy bot wipes the first tile in reading order where its remaining faces differ.
- A sharp bot makes the legal wipe that leaves it the fewest faces on average, taking each remaining face as equally likely. Ties go to the shorter path, and then by reading order, tile by tile.
- With one face left, either kind wipes just the first tile that hasn't been shown, or waits if there's none. Its wait to name the face runs through anyone's turn, and nothing restarts it.
- A bot may act up to a second late, but never early. Bots' moves happen in the order that they fell due. At a tie, naming comes before wiping, and then the earlier seat goes first.
- Bots play on when every person is out. Nothing that was due carries into another round.
- Thirty rooms of five sharp bots don't make replies noticeably slow for anyone.
