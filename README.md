# Faces Under the Grout

A recognition race for up to six players, over plain TCP. A portrait of 7 by 10 tiles is hidden under grout. Each player gets a private shortlist of eight similar faces, one of which is the portrait. You take turns wiping tiles, and everyone sees what's uncovered, so a wipe that helps you may help a rival more. The first to name the face wins.

## Running it

    stet build
    tmp/main --listen 127.0.0.1:7000

`--turn-time 45s` changes how long a turn lasts, from two minutes. Nothing is saved, and there are no accounts.

Each player connects with any line-by-line client, in a UTF-8 terminal that's 80 columns wide. With 45 rows, a whole shortlist fits.

    nc 127.0.0.1 7000

## Playing

| Type | To |
|-|-|
| `join ann`, or `join ann attic` | take a seat in the room "main", or in another |
| `start` | deal a round to everyone in the room. Alone, it's practice |
| `wipe C4 C5 D5` | on your turn, drag the sponge over 1 to 6 tiles, each sharing a side with the one before |
| `name Opal` | name the face, on anyone's turn. If you're wrong, you're out of the round |
| `look` | see your remaining faces and the wall again |
| `review` | see how much each wipe of the finished round helped each player |
| `who`, `help`, `quit` | list the players and their wins, read the rules, or leave |

Find the tiles where your faces differ, and plan a path through them. A tile such as `▒2▒` is under two layers of grout, and the sponge holds four. It clogs at the first tile that doesn't fit, and smears a layer onto that tile and the rest of the path, which can spoil a rival's route. Clean tiles are free to cross. Faces that don't match a shown tile are crossed off for you, but you still have to be first with the name.

Every round ends with the review:

    1. ann uncovered A1 B1 and smeared C1.
         ann    ooooxxxx  4 crossed off, 4 left
         bob    oooooxxx  3 crossed off, 5 left

## What's proved

These are about the rules of a round, in src/gallery.stet, src/wall.stet and src/round.stet.

- Every shortlist has eight faces and holds the true one exactly once, and any two of them differ in some tile.
- Every tile that has been shown is the true portrait's. A round starts with none shown, and only a wipe shows any.
- A face is crossed off exactly when a shown tile contradicts it, and the true face never is.
- A wipe uncovers as much of its path as the sponge holds, smears the rest, and changes no other tile.
- A wipe out of turn is refused, and a refused wipe or name changes nothing in the round.
- A player who is still in wins when the face that they name is the true one, and nobody wins any other way. The turn never rests with a player who is out.
- Each wipe records how many faces every player who was still in had, before and after it.

## What's only tested

- That the screens and the review draw those facts correctly, and that each connection acts for its own seat.
- That nobody is sent a rival's faces or a hidden tile during a round.
- That the faces on a list have different names, that players' lists differ, and that a list doesn't give the true face away by its place or by being the most average.
- The order of turns, the clock, reading commands, and players who act at once, leave or stop reading.
- The built server, with 30 full rooms each playing the longest possible round (test/load.py).
