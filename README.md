# Faces Under the Grout

A recognition race for up to six players, over plain TCP. A portrait of 7 by 10 tiles is hidden under grout. Each player gets a private shortlist of eight similar faces, one of which is the portrait. You take turns wiping tiles, and everyone sees what's uncovered, so a wipe that helps you may help a rival more. The first to name the face wins.

## Running it

    stet build
    tmp/main --listen 127.0.0.1:7000

`--turn-time 45s` changes how long a turn lasts, from two minutes. Nothing is saved, and there are no accounts.

Each player connects with any line-by-line client, in a UTF-8 terminal that's 80 columns wide. With 45 rows, a whole shortlist fits.

    nc 127.0.0.1 7000

## Playing

| Type | To |
|-|-|
| `join ann`, or `join ann attic` | take a seat in the room "main", or in another |
| `bot easy`, or `bot sharp` | seat a computer player in your room |
| `dismiss bot1` | make a bot leave, between rounds |
| `start` | deal a round to everyone in the room who isn't away. Alone, it's practice |
| `back` | be dealt in again, after your turn has run out |
| `wipe C4 C5 D5` | on your turn, drag the sponge over 1 to 6 tiles, each sharing a side with the one before |
| `name Opal` | name the face, on anyone's turn. If you're wrong, you're out of the round |
| `look` | see your remaining faces and the wall again |
| `review` | see how much each wipe of the finished round helped each player |
| `review bot1` | see the faces that a bot or a person held in that round, and which tile crossed off each |
| `score` | see how everyone in the room has done since they joined |
| `who`, `help`, `quit` | list the players and their wins, read the rules, or leave |

Find the tiles where your faces differ, and plan a path through them. A tile such as `▒2▒` is under two layers of grout, and the sponge holds four. It clogs at the first tile that doesn't fit, and smears a layer onto that tile and the rest of the path, which can spoil a rival's route. Clean tiles are free to cross. Faces that don't match a shown tile are crossed off for you, but you still have to be first with the name.

If your turn runs out, you're away. You can finish that round, but you only watch the next ones, and keep your score and your place in the line. Type `back`, or wipe, name a face or start a round, and you're dealt in again.

After 30 minutes of silence you're disconnected, and lose your score. Waiting for a round to end doesn't count, and you have the full 30 minutes once it does, unless you're away.

A round uses none of the names from the one before, so a name that arrives just after the next deal is refused. But a name that's two deals late, or a late wipe, counts in the round that it reaches.

A bot sees only what you would in its seat, and wipes 3 seconds into its turn. An easy one wipes the first tile where its faces differ, and a sharp one finds the path that leaves it the fewest on average. Neither guesses. Once it has one face left, a sharp bot names it after 5 seconds and an easy one after 20, so you can still get there first. In a full room, the newest bot gives up its seat to a person.

Every round ends with the review:

    1. ann uncovered A1 B1 and smeared C1.
         ann    ooooxxxx  4 crossed off, 4 left
         bob    oooooxxx  3 crossed off, 5 left

`score` adds up the reviews. Most wins comes first, and then whoever has helped themselves most, less what they did for rivals.

    Player  rounds  wins  wipes  for themselves  for rivals
    ann          3     2      7              18           4
    bot1         3     1      6              15           9

The last two columns are faces crossed off. A round's are added when it's over, since they'd give away how close a rival is, and until then a line below the table says so. If you wipe with no rival still in, as in practice, you see yours at once.

## What's proved

**The round** (src/gallery.stet, src/wall.stet, src/round.stet and src/review.stet)

- Every shortlist has eight faces and holds the true one exactly once. Any two of them differ in some tile, and in name, whatever case it's typed in.
- The true face, the players and their shortlists stay as they were dealt.
- Every tile that has been shown is the true portrait's. A round starts with none shown, and only a wipe changes the wall.
- A face is crossed off exactly when a shown tile contradicts it, and the true face never is.
- A path is accepted exactly when it's a chain of 1 to 6 different tiles. A wipe is accepted exactly when it's that player's turn and it shows a new tile. It uncovers as much of its path as the sponge holds, smears the rest, and changes no other tile.
- A player who is still in wins by giving the true face's name, and nobody wins any other way. Naming another face that they have left puts them out, and any other name is refused. A result is final.
- The turn passes to the next player who is still in. Leaving or missing a second turn puts out just that player, and a player who is out stays out.
- Each wipe is recorded: who made it, which tiles it uncovered and smeared, and how many faces each player who was still in had before and after it. A record never changes, and a finished round hands over its own true face, players and records for the review.
- The tile that's given for a crossed-off face, as in `Opal by D9`, comes from the first wipe that contradicted the face. If several of that wipe's tiles did, it's the first in reading order. Later wipes don't change it, so the board and `review NAME` get the same tile.

**The room** (src/room.stet, src/line.stet and src/hall.stet)

- Anyone gets in whose name is free, if the room has fewer than six people. If it's full, just the newest bot leaves, as any leaver does. A newcomer has no seat in the current round, even under a leaver's name.
- A member wipes, names and leaves only for the seat that was dealt to their name. Their wins go up by one exactly when they're first to name the true face.
- A refused move changes nothing, not even the clock, and the room tells only the sender. Only `start` deals a round, and never over one that's under way.
- No face has a name that was on any list in the room's previous round, so such a name is refused.
- At each deal, whoever had the first turn in the last round goes to the back of the line, and everyone else keeps their order. Exactly those who aren't away are dealt in, in the order of the line.
- A person becomes away exactly when their turn runs out, and stays so until their `back`, wipe, name or `start` is accepted. `back` is refused exactly if they aren't away. Being away costs no wins.
- A member's silence is excused exactly if they're still in a round, or if they aren't away and a round is under way or ended less than 30 minutes ago. That their connection is kept or closed to match is only tested.
- Each message is queued, in order, for the player it's addressed to and for nobody else. A queue only overflows, which cuts its player off, if it would hold over 128 KB.

**The score** (src/counting.stet and src/score.stet)

- Everyone starts at zero. A deal counts one round for each member who isn't away. An accepted wipe counts once, with the faces that it crossed off, for the member who made it. Nothing else counts as a round, a wipe or a face, and neither being away nor someone else's leaving takes any off.
- There's one row for each member, with their own wins, rounds and wipes. Between rounds it has all their faces too. During a round the faces can lag, so a row may jump when the round ends, even if it ends because someone left.
- Rows are ranked by wins, then by `for themselves` minus `for rivals`, and otherwise stay in the order of `who`.
- Asking for the score changes nothing, and only the asker is answered.

**The bots** (src/bots.stet and src/strategy.stet)

- A bot is seated at the back of the line unless the room is full, and dismissed only between rounds. Neither changes the round, and a person can't be dismissed.
- A bot only picks a legal move. It wipes on its own turn, starting at a tile that hasn't been shown. It names only the true face, and only when that's the last one it has.
- A wipe falls due 3 seconds into a bot's turn, unless every tile has been shown, and then the bot is waiting to name the face. The turn clock never runs out on a bot.
- A naming falls due 5 or 20 seconds after the move that left the bot one face. Nothing restarts that wait, and a deal cancels it.
- The next move is the one that fell due first. At a tie it's a naming, and then the earlier seat's.

**The secrets** (src/privacy.stet)

- During a round, you're told the moves: who wiped where, the tiles that were uncovered, who guessed, and whether they were right. Beyond those, nothing that a room sends you depends on a hidden tile, on a rival's shortlist or on which wrong face a rival named.
- That holds whether you're playing or watching, and whether the rival is a person or a bot. It covers the deal, joining, leaving, seating and dismissing bots, the clock, and every command to the room, including `score` and any refusal.
- A bot's move, and when it falls due, don't depend on a tile that hasn't been shown or on another player's shortlist, except that another bot's move may come first.

### Where the proofs stop

- They're about calls that return. They don't rule out a panic, or say that dealing always finishes.
- They stop at the round's facts and the room's messages. Drawing those facts, reading commands and writing to sockets are only tested.
- The moves themselves can give things away. A bot's wipe shows where its faces differ. With one face left it wipes the first tile that hasn't been shown, such as A1, so you can often tell that it's about to name the face.
- The proof of secrecy takes the wall and your own shortlist as things that you may know. That those don't hint at the true face isn't proved. A deal comes from a fresh 64-bit seed and a generator that isn't cryptographic, so someone who worked out the seed would know the face.
- The proofs say which bot's move is due. That the server then makes it, within a second and under the same rules as a person's, is only tested.
- The proof of secrecy says nothing of how long a reply or a bot's search takes, or of players who compare their lists. There are no accounts, so one person with two connections can do that, and win before the first wipe.

## What's checked at run time

- That a connection acts only in a room that it's a member of, and doesn't join it twice.
- That there's a name for each face of a gallery that the last round didn't use, and for each bot.

## What's only tested

- That the screens, the news and the review draw those facts correctly, including who is away, and that the review's totals add up.
- That the score's table draws its rows correctly, when the line below it appears, and what its last two columns show during a round, beyond keeping secrets. It's compared with a score that's kept move by move.
- That each connection speaks for its own member and is written its own messages, so that no rival's face or hidden tile reaches it.
- That a room passes a departure on to the round, and that every face's name is 3 or 4 letters and can be typed.
- That deals don't repeat, that players' lists differ, and that a list doesn't give the true face away by its names, by its place or by being the most average.
- Which wipe a bot chooses. A sharp one's is compared with a search of every legal wipe.
- That a bot takes the lowest free name, that later bots get higher ids, and that a room closes with its last person.
- When a turn begins and runs out, and when a silent connection is closed.
- Reading commands, and players who act at once, leave or stop reading.
- The built server, with 30 full rooms each playing the longest possible round, and its reply times with 30 rooms of five sharp bots (test/load.py).
