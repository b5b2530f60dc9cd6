# Faces Under the Grout

This is a server for a recognition race, which up to six people or bots play over plain TCP. A portrait of 7 by 10 tiles is hidden under grout, and each player gets a private shortlist of eight similar faces, one of which is the portrait. You take turns wiping tiles, and everyone sees what's uncovered, so a wipe that helps you may help a rival more. The first to name the face wins.

## A first game

Build the server and start it. A turn lasts two minutes, unless you add an option such as `--turn-time 45s`, which has to be at least a second. Nothing is saved, and there are no accounts.

    stet build
    tmp/main --listen 127.0.0.1:7000

In another terminal, connect with any line-by-line client, such as `nc 127.0.0.1 7000` or curl. The terminal needs UTF-8 and 80 columns, and with 45 rows a whole shortlist fits.

    curl -N telnet://127.0.0.1:7000

Type these three lines, to take a seat, add a rival and deal a round.

    join ann
    bot easy
    start

You're shown your eight faces and then the wall, so the screen ends like this.

        Suki                       Vera                       THE WALL
        A  B  C  D  E  F  G        A  B  C  D  E  F  G        A  B  C  D  E  F  G
     1     .-----------.        1     .-----------.        1 ▓3▓▓3▓▓3▓▓3▓░1░░1░░1░
     2 ____|__________(*)___    2 ____|__________(*)___    2 ▒2▒░1░░1░▒2▒▓3▓▓3▓░1░
     3   |       6       |      3   |      ===      |      3 ░1░▓3▓▓3▓▓3▓▓3▓░1░░1░
     4   |   .-.   .-.   |      4   |   .-.   .-.   |      4 ▒2▒░1░▓3▓▒2▒▓3▓▒2▒░1░
     5  (|   (o)   (o)   |)     5  (|   (o)   (o)   |)     5 ▒2▒▓3▓░1░▓3▓▒2▒▒2▒▓3▓
     6  o|      /_\      |      6  o|       L       |      6 ▒2▒▓3▓░1░▓3▓▒2▒░1░▒2▒
     7   | #          ++ |      7   | #          ++ |      7 ▓3▓░1░▓3▓▒2▒░1░▒2▒░1░
     8   |     .---.     |      8   |     .---.     |      8 ▒2▒▓3▓▒2▒░1░░1░▒2▒▒2▒
     9   '._____WWW_____.'      9   '._____WWW_____.'      9 ░1░▒2▒░1░▓3▓▓3▓░1░▒2▒
    10  /~~~~~| ooo |~<3~~\    10  /~~~~~| ooo |~<3~~\    10 ░1░░1░░1░▒2▒░1░▒2▒▒2▒

    Round 1. The order is ann, bot1. A turn lasts 120s.
    Wipe where your faces differ, as in wipe C4 C5 D5. To guess, type name FACE.
    Your turn. You have 8 faces left.

In this deal, these two faces have different noses, so uncover that tile.

    wipe D6

Your remaining faces are drawn again, and that screen ends like this.

        Vera                       THE WALL
        A  B  C  D  E  F  G        A  B  C  D  E  F  G
     1     .-----------.        1 ▓3▓▓3▓▓3▓▓3▓░1░░1░░1░
     2 ____|__________(*)___    2 ▒2▒░1░░1░▒2▒▓3▓▓3▓░1░
     3   |      ===      |      3 ░1░▓3▓▓3▓▓3▓▓3▓░1░░1░
     4   |   .-.   .-.   |      4 ▒2▒░1░▓3▓▒2▒▓3▓▒2▒░1░
     5  (|   (o)   (o)   |)     5 ▒2▒▓3▓░1░▓3▓▒2▒▒2▒▓3▓
     6  o|       L       |      6 ▒2▒▓3▓░1░ L ▒2▒░1░▒2▒
     7   | #          ++ |      7 ▓3▓░1░▓3▓▒2▒░1░▒2▒░1░
     8   |     .---.     |      8 ▒2▒▓3▓▒2▒░1░░1░▒2▒▒2▒
     9   '._____WWW_____.'      9 ░1░▒2▒░1░▓3▓▓3▓░1░▒2▒
    10  /~~~~~| ooo |~<3~~\    10 ░1░░1░░1░▒2▒░1░▒2▒▒2▒

    Crossed off: Cal by D6, Inez by D6, Lux by D6, Suki by D6.
    ann uncovered D6.
    Waiting for bot1 to wipe. You have 4 faces left.

Three seconds later the bot wipes, and it's your turn again. When one face is left, type `name` and its name before the bot does.

The faces, their names and the depths of grout differ with each deal. So does what D6 shows, and which faces it crosses off, if any. The commands work in every deal.

## Playing

| Type | To |
|-|-|
| `join ann`, or `join ann attic` | take a seat in the room "main", or in another |
| `bot easy`, or `bot sharp` | seat a computer player in your room |
| `dismiss bot1` | make a bot leave, between rounds |
| `start` | deal a round to everyone in the room who isn't away. Alone, it's practice |
| `wipe C4 C5 D5` | on your turn, drag the sponge over 1 to 6 tiles, each sharing a side with the one before |
| `name Opal` | name the face, on anyone's turn. If you're wrong, you're out of the round |
| `look` | see your remaining faces and the wall again |
| `review` | see again how much each wipe helped each player, as you do when a round ends |
| `review bot1` | see the eight faces that a player held in that round, and which tile crossed off each |
| `score` | see everyone's rounds, wins and wipes, and the faces that those crossed off for themselves and for rivals |
| `back` | be dealt in again, after your turn has run out |
| `who`, `help`, `quit` | list the players and their wins, read the rules, or leave |

A tile such as `▒2▒` is under two layers of grout, and the sponge holds four. It clogs at the first tile that doesn't fit, and smears a layer onto that tile and the rest of the path, which can spoil a rival's route. Clean tiles are free to cross.

A bot sees only what you would in its seat, and never guesses. Once it has one face left, a sharp bot names it after 5 seconds and an easy one after 20, so you can still get there first.

If your turn runs out, you're away. You can finish that round, but you only watch the next ones until you're back. After 30 minutes of silence you're disconnected and lose your score, though waiting for a round to end doesn't count unless you're away.

A round uses none of the names from the one before, so a name that arrives just after the next deal is refused. But a name that's two deals late, or a late wipe, counts in the round that it reaches.

NOTES.md has the finer rules.

## What's proved

`stet prove --thorough` proves these for every deal and every order of moves, and `stet prove --list-claims` prints the exact claims.

- **The puzzle is fair.** Every shortlist holds the true face exactly once, and its faces differ in some tile and in name. Every tile that has been shown is the true portrait's, and a face is crossed off exactly when such a tile contradicts it. No name comes back from the room's previous round.
- **Moves follow the rules.** A wipe is accepted exactly when it's your turn and it shows a new tile, and it uncovers and smears just what the sponge should. You win by naming the true face first, and in no other way. A refused move changes nothing.
- **The records are right.** Each wipe is recorded with the faces that it crossed off for each player, and the score counts each round and each wipe once, for the right player.
- **The room keeps order.** The first wipe moves along by one player each round, and exactly those who aren't away are dealt in. Your silence is excused exactly if you're still in a round, or if you aren't away and a round is under way or ended less than 30 minutes ago. Each message is queued for the player it's addressed to, unless they've fallen 128 KB behind, and for nobody else.
- **Secrets are kept.** During a round, you're told who wiped where, what was uncovered, who guessed and whether they were right. Beyond that, nothing that the room sends you depends on a hidden tile, on a rival's shortlist or on which wrong face a rival named.
- **Bots don't cheat.** A bot's move doesn't depend on a hidden tile or on another player's shortlist, except that another bot's move may come first. It picks only legal moves, never names a wrong face, and has its moves fall due on time.

### Where the proofs stop

- They're about calls that return. They don't rule out a panic, or say that dealing always finishes.
- They stop at the round's facts and the room's messages, and don't reach the drawing of those facts or the sockets.
- The moves themselves can give things away. A bot's wipe shows where its faces differ, and a bot that wipes A1 is often about to name the face.
- The proof of secrecy takes the wall and your own shortlist as things that you may know, and doesn't show that they give no hint of the true face. A deal comes from a fresh 64-bit seed and a generator that isn't cryptographic, so someone who worked out the seed would know the face.
- That proof says nothing of how long a reply or a bot's search takes, or of players who compare their lists. Players are trusted, so one person with two connections can do that, and win before the first wipe.

The server checks as it runs that a connection acts only in its own room and doesn't join it twice, and that there are enough names for the faces and the bots.

## What's only tested

`stet test --thorough --scripts` runs the tests, which are all that check the following.

- Commands are read correctly, and the boards, the news, the review with its totals and the score's table show the facts correctly. That includes which faces the score holds back during a round.
- Each connection speaks for its own player and is sent only their messages, even when players act at once, leave or stop reading. A leaver is taken out of the round, and a room closes with its last person.
- Turns begin and run out on time, silent connections are closed on time, and the server makes a bot's move within a second, under the same rules as a person's.
- Each bot gets the right name and chooses the right wipe, and the bot that makes way in a full room is the one that was seated last.
- Deals don't repeat, players' lists differ, and every face's name can be typed. A list doesn't give the true face away by its names, by its place or by being the most average.
- The built server copes with 30 full rooms that play the longest possible round, and replies quickly beside 30 rooms of five sharp bots (test/load.py).
