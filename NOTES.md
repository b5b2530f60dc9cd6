# Notes

## Open questions about the spec

1. Should someone who goes away keep the fresh 30 minutes that an earlier round's end gave them? The ticket leaves the limit as it was for anyone who is away, so they don't. A player who silently waits out a long round, and then misses a turn in the next, is cut off as soon as that one ends.

## What must always hold

1. The true face is on my shortlist exactly once, and any two of my faces differ in some tile and in name. My shortlist and the true face stay as they were dealt.
2. Every uncovered tile is the true portrait's tile.
3. A face of mine is crossed off when a tile that has been shown contradicts it, and only then. So the true face never is.
4. Until the round is over, I learn nothing of the hidden tiles or of a rival's shortlist.
5. I win if I'm the first to name the true face, and in no other way.
6. Nobody wipes out of turn, and a refused move changes nothing.
7. The review tells which tiles each wipe uncovered and smeared, and counts exactly the faces that it crossed off for each player.
8. A bot doesn't cheat. What it does, and when, depends only on what a person in its seat could see, and never on a hidden tile or another player's shortlist.
9. Until the round is over, I learn nothing of a bot's shortlist beyond the moves that it makes.
10. A bot is bound by the same rules of wiping and naming as I am, never names a wrong face, and never stalls a round.
11. The score counts no wipe twice, or for anyone but the player who made it.
12. Asking for the score changes nothing, and nobody else hears of it.
13. A name from my room's previous round never puts me out of this one, or wins it.
14. I'm dealt into a round exactly if I'm in the room and not away. Being away takes nothing off my score.
15. Unless I'm away, waiting for a round to end never gets me cut off for silence.

## Other rules that a player would notice

- A face can be named on anyone's turn, and the first right name to reach the server wins.
- A wrong name puts the player out of the round.
- A face's name is 3 or 4 letters, and gives no hint of which face is true. No face has a name that was on any list in its room's previous round, even a leaver's.
- A smear hides a tile again, but the faces that the tile crossed off stay crossed off.
- Players are trusted. Nothing stops one person from joining twice and comparing lists.
- A deal comes from a fresh 64-bit seed and a generator that isn't meant for secrets, and that's enough.
- A name of a player or a room is 1 to 12 letters or digits, and is shown in lower case. Case never matters in a command.
- Anyone in a room may start a round. Whoever joins during one watches the wall, and is dealt into the next.
- The first wipe moves along by one player each round: at a deal, whoever last had it goes to the back of the line, even if they're away, and the first in line who isn't away wipes first. A newcomer joins at the back too, and `who` lists the line in order.
- Grout starts 1 to 3 layers deep, and a smear never takes it past 4, so a fresh sponge can uncover any tile.
- A wipe can't go over a tile twice, and has to uncover one that hasn't been shown yet. So a round has at most 70 wipes.
- Naming a face that's crossed off, or isn't on your list, is refused and costs nothing.
- A wrong name crosses nothing off. Rivals hear that it was wrong, but not which face it was until the review.
- A turn that runs out passes on. A player who misses two in one round is out, as is one who disconnects.
- The last player in still has to name the face. If nobody is left, the face is revealed and nobody wins.
- The review counts no help for a player who was already out. It can be read again until the next round is dealt.
- `review NAME` shows the asker all eight faces that NAME held in the finished round, even if NAME has left. It's refused whenever `review` is, or if NAME wasn't dealt in.
- It says which face was true, and which tile crossed off each one that went, even after NAME was out. That's a tile of the first wipe to contradict the face, and if there are several, the first in reading order.
- The board's "Crossed off" line always gives the tile that `review NAME` will give.
- Wins, including those in practice, are counted for as long as the player stays in the room.
- The roll call and a round's opening line wrap between players, to fit 80 columns.
- A refusal begins with `!`, and leaves the connection open. A line of over 256 bytes closes it, and so does falling 128 KB behind in reading.
- A connection that has sent nothing for 30 minutes is closed, but not while its room has a round under way, and the 30 minutes start afresh when that ends.
- Someone who is away is only spared while they're still in a round, and their 30 minutes always run from when they last typed. So they can be disconnected while they watch, or as their round ends.

### Being away

- A person is away from when their turn runs out until they type `back`, or have a wipe, a name (right or wrong) or a `start` accepted. Nothing else ends it, and it makes no difference to the round that they're in.
- `back` tells the room `bob is back.`, and is refused from someone who isn't away. The other ways of coming back aren't announced.
- Whoever is away at a deal watches that round, even if they then come back, and it isn't counted for them. They keep their seat, their score and their place in the line.
- The roll call shows `bob (away)`, or `bob (away, 2 wins)`. Each prompt to him ends with the line `You're away. Type back to be dealt in.`, and none promises him the next round.

### The score

- `score` can be typed whenever `who` can, and takes no other words. It shows a table within 80 columns, with a row for each person or bot now in the room.
- A row has the rounds that its player has been dealt into, their wins, their accepted wipes, and the faces that those crossed off for themselves and for rivals, as the review counts them. Practice counts, and so does a round that nobody wins.
- A round is counted as it's dealt, and a wipe as it's made. The wipe's faces are added when the round is over. Only a player who wiped with no rival still in, as in practice, sees them at once. If the round ends because its last player leaves, they appear then.
- While the asker's room has a round under way, even in practice, the table is followed by `This round's faces may not be counted until it's over.`
- Most wins comes first. A tie goes to the larger `for themselves` minus `for rivals`, as the table shows them, and then by the order of `who`.
- A row starts at zero when its player joins, even under a leaver's name, and goes when they leave. What others' wipes did for a leaver still counts for those others.

### Bots

- Anyone in a room may seat a bot, unless the room is full. It's called bot1, bot2 and so on, by the lowest number whose name is free there, and a person can't then take that name.
- A bot joins as a person does, and gets its own shortlist, turns, wins and rows in the review. The roll call shows `bot1 (easy)`, or `bot1 (easy, 2 wins)`.
- Anyone may dismiss a bot, but not during a round, even if the bot is only watching.
- When someone whose name is free joins a full room with bots, the most recently seated bot first leaves, as if it had quit, even during a round.
- When the last person leaves, the room closes, bots and all. Whoever joins an empty room is told about bots.
- A bot wipes 3 seconds after its turn begins, and the turn clock never runs out on it. Reading order is A1, B1 and so on to G10.
- An easy bot wipes one tile: the first in reading order where its remaining faces differ.
- A sharp bot makes the legal wipe that leaves it the fewest faces on average, taking each remaining face as equally likely. Ties go to the shorter path, and then by reading order, tile by tile.
- With one face left, either kind wipes just the first tile that hasn't been shown. If there's none, it waits.
- A bot never guesses. Once it has one face left, it names it after 5 seconds if sharp, or 20 if easy, on anyone's turn. Nothing restarts that wait.
- A bot may act up to a second late, but never early. Bots' moves happen in the order that they fell due. At a tie, naming comes before wiping, and then the earlier seat goes first.
- Bots play on when every person is out. Nothing that was due carries into another round.
- Thirty rooms of five sharp bots don't make replies noticeably slow for anyone.
